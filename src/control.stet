// The ways in which a plan's steps nest: a branch on a tag, a loop over an array, and a loop over
// a counted field's live elements. Body is whatever a stage of planning keeps for a list of fields.

import ./length { Length }
import ./model
import ./scalar { Scalar }
import ./words

// The arms are sorted by key. None has the same body as `otherwise`, so a Branch with no arms has
// no need to read its tag.
pub type Branch<Body: Owned> {
  pub readonly tag: Scalar,
  pub readonly arms: List<Arm<Body>>,
  pub readonly otherwise: Body,
}
  claim every j in 0..@arms.size {
    every i in 0..j { @arms[i].key < @arms[j].key }
  }

pub data Arm<Body: Owned> { key: u64, body: Body }

// The body that a tag's key selects.
pub spec fn Branch.body(self, key: u64) -> Body { look_up(@arms, @otherwise, key) }

pub spec fn look_up<Body: Owned>(arms: [Arm<Body>], otherwise: Body, key: u64) -> Body {
  if arms.find_where(arm => arm.key == key) is some(at) { arms[at].body } else { otherwise }
}

pub spec fn have_their_own_keys<Body: Owned>(arms: [Arm<Body>]) -> Bool {
  every j in 0..arms.size {
    every i in 0..j { arms[i].key != arms[j].key }
  }
}

internal fn Branch.new<Body: Owned + Equal>(
  tag: Scalar,
  take arms: List<Arm<Body>>,
  take otherwise: Body,
) -> Branch<Body> {
  proved require have_their_own_keys(arms)
  claim result.tag == tag, result.otherwise == otherwise
  claim every arm in result.arms { arms.has(arm) }
  claim every key: u64 { result.body(key) == look_up(arms, otherwise, key) }

  arms.retain(arm => arm.body != otherwise)
  arms.sort_by(arm => arm.key)
  Branch { tag, arms, otherwise }
}

// Replaces the tag and each body, and keeps every arm.
internal fn Branch.with_parts(
  self,
  tag: Scalar,
  take arms: List<Arm<Body>>,
  take otherwise: Body,
) -> Branch<Body> {
  proved require arms.size == @arms.size, every i, arm in arms { arm.key == @arms[i].key }
  claim result.tag == tag, identical(result.arms, arms), identical(result.otherwise, otherwise)

  Branch { tag, arms, otherwise }
}

internal inline fn Branch.select(self, record: [u8], base: Size) -> read Body {
  proved require base + @tag.limit() <= record.size
  claim identical(result, @body(@tag.key_at(record, base)))

  @body_for(@tag.read_key(record, base))
}

pub inline fn Branch.body_for(self, key: u64) -> read Body {
  claim identical(result, @body(key))

  // Most unions number their cases without gaps, and then the key gives the arm's position.
  guess = Int.wrap(key -% (@arms.first()?.key else 0))
  if @arms.get(guess) is some(arm) and arm.key == key { return arm.body }

  at = @arms.partition_point(arm => arm.key < key)
  if @arms.get(at) is some(arm) and arm.key == key { arm.body } else { @otherwise }
}

// The offsets in the body count from the start of an element. `is_wasteful` says that an element
// may have too many unused bytes to be worth reading whole, as waste.stet guesses.
pub data Repeat<Body: Owned> {
  span: words.Span,
  stride: Stride,
  body: Body,
  is_wasteful: Bool = false,
}

pub type Stride = Size where it > 0

pub spec fn Repeat.count(self) -> Int { @span.size / @stride }

// Whether it has a whole number of elements, which lie in the first `room` bytes.
pub spec fn Repeat.fits(self, room: Int) -> Bool {
  @count() > 0 and @span.size == @count() * @stride and @span.offset + @span.size <= room
}

// Whether its first `size` bytes are a whole number of its elements.
pub spec fn Repeat.has_prefix(self, size: Int) -> Bool {
  0 <= size <= @span.size and size == size / @stride * @stride
}

// Returns the bytes that its first `count` elements take.
internal inline fn Repeat.prefix_size(self, count: Size) -> Size {
  proved require count <= @count()
  claim result == count * @stride, result / @stride == count, @has_prefix(result)

  count * @stride
}

pub fn Repeat.with_body<Body: Owned, New: Owned>(self, take body: New) -> Repeat<New> {
  Repeat { span: @span, stride: @stride, body, is_wasteful: @is_wasteful }
}

pub fn Repeat.moved<Body: Owned + Copy>(self, distance: Size) -> Repeat<Body> {
  require @span.offset + @span.size + distance <= model.max_size

  Repeat { ..self, span: @span.moved(distance) }
}

pub spec fn Repeat.is_moved_to(self, later: Repeat<Body>, distance: Int) -> Bool {
  later.span.offset == @span.offset + distance
    and later.span.size == @span.size
    and later.stride == @stride
    and later.is_wasteful == @is_wasteful
    and identical(later.body, @body)
}

// Returns the offset of the first element, from the one at `start` up to `end`, that has to be
// compared. Elements with the same bytes are equal whatever they mean, so this passes over them
// with wide reads. But if they're wasteful, it returns each in turn, whether or not it differs.
internal inline fn Repeat.next_to_compare(self, a: [u8], b: [u8], start: Size, end: Size) -> Size? {
  proved require a.size == b.size, start <= end <= a.size
  claim model.are_same(a, b, start, result else end)
  claim if result is some(found) { start <= found < end and (found - start) % @stride == 0 }

  if @is_wasteful and start < end { return start }

  distance = (try words.first_difference(a, b, start, end)) - start

  // This spares a division for each element of an array whose padding differs throughout.
  if distance < @stride { start } else { start + distance - distance % @stride }
}

// A counted field. Its slots are an array of the full capacity, or none if they'd have nothing to
// compare.
pub data CountedRepeat<Body: Owned> { length: Length, slots: Repeat<Body>? }

pub spec fn CountedRepeat.fits(self, room: Int) -> Bool {
  @length.fits(room)
    and if @slots is some(slots) { slots.fits(room) and slots.count() == @length.capacity }
}
