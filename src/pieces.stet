// Flattens a checked layout into the pieces that a comparison visits, in declared order. Nested
// records disappear and short arrays are unrolled, so that their fields can merge with neighbors.

import ./control { Arm, Branch, CountedRepeat, Repeat, Stride }
import ./layout { Bits, Counted, Field, Layout, Meaning, Union, size_of }
import ./length { Length }
import ./model { Pair, first_unequal, then }
import ./order { Order }
import ./scalar { Kind, Scalar }
import ./words { Span }

part proofs/pieces

// A larger array stays a loop, so a plan's size doesn't depend on its arrays' lengths.
const max_unrolled_size = 32

// Wide reads get through about this many bytes in the time that one step of a plan takes.
const bytes_per_step = 128

// No piece is empty. A branch always follows the piece for its own tag, so a comparison that gets
// to one may read the tag from either record.
pub type Piece =
  | scalar(Scalar)
  | bytes(Span)
  | text(Span)
  | padded_text(Span)
  | repeat(Repeat<List<Piece>>)
  | branch(Branch<List<Piece>>)
  | counted(CountedRepeat<List<Piece>>)

// How two records are ordered by these pieces. Each later form of a plan is proved to keep this.
pub spec fn order(run: [Piece], pair: Pair) -> Order {
  first_unequal(run.map(piece => piece.order(pair)))
}

pub spec fn Piece.order(self, pair: Pair) -> Order {
  (a, b, base) = (pair.a, pair.b, pair.base)
  match self {
    :scalar(number) => number.order(pair)
    :bytes(span) => model.bytes_order(a, b, base + span.offset, base + span.offset + span.size)
    :text(span) => model.text_order(a, b, base + span.offset, base + span.offset + span.size)
    :padded_text(span) =>
      model.padded_order(a, b, base + span.offset, base + span.offset + span.size)
    :repeat(repeat) =>
      elements_order(repeat.body, repeat.stride, repeat.count(), pair.moved(repeat.span.offset))
    :branch(branch) => {
      key = branch.tag.key_at(a, base)
      at = branch.arms.find_where(arm => arm.key == key) else return order(branch.otherwise, pair)
      order(branch.arms[at].body, pair)
    }
    :counted(counted) => {
      slots = counted.slots else return counted.length.order(pair)
      count = counted.length.live_in_both(pair)
      then(
        elements_order(slots.body, slots.stride, count, pair.moved(slots.span.offset)),
        counted.length.order(pair),
      )
    }
  }
}

pub spec fn elements_order(body: [Piece], stride: Int, count: Int, pair: Pair) -> Order {
  if count <= 0 { return :equal }
  then(elements_order(body, stride, count - 1, pair), order(body, pair.moved((count - 1) * stride)))
}

// Whether the pieces lie in the first `room` bytes, and are as the comment on Piece says.
pub spec fn fit(run: [Piece], room: Int) -> Bool {
  every i, piece in run { piece.fits(room) and follows_its_tag(run, i) }
}

pub spec fn follows_its_tag(run: [Piece], at: Int) -> Bool {
  require 0 <= at < run.size

  if run[at] is :branch(branch) { at > 0 and run[at - 1] == :scalar(branch.tag) } else { true }
}

pub spec fn Piece.fits(self, room: Int) -> Bool {
  match self {
    :scalar(number) => number.limit() <= room
    :bytes(span) | :text(span) | :padded_text(span) =>
      span.size > 0 and span.offset + span.size <= room
    :repeat(repeat) => repeat.fits(room) and fit(repeat.body, repeat.stride)
    :branch(branch) => branch.tag.limit() <= room
      and branch.tag.kind is not :float(_)
      and fit(branch.otherwise, room)
      and every arm in branch.arms { arm.key <= branch.tag.mask and fit(arm.body, room) }
    :counted(counted) => counted.fits(room)
      and if counted.slots is some(slots) { fit(slots.body, slots.stride) }
  }
}

internal fn flatten(layout: Layout) -> List<Piece> {
  proved require model.are_valid(layout.fields, layout.size)
  claim fit(result, layout.size)
  claim every pair: Pair {
    order(result, pair) == model.fields_order(layout.fields, false, pair)
  }

  of_fields(layout.fields, 0, false, proof_only(layout.size))
}

// Returns the offset just after the last byte of any piece, in any case of a union.
internal fn end_of(run: [Piece]) -> Size {
  proved require fit(run, model.max_size)
  claim every room: Size { fit(run, room) == (result <= room) }

  var end: Size = 0
  for piece in run { end = max(end, piece.end()) }

  end
}

fn Piece.end(self) -> Size {
  proved require @fits(model.max_size)
  claim every room: Size { @fits(room) == (result <= room) }

  match self {
    :scalar(number) => number.end()
    :bytes(span) | :text(span) | :padded_text(span) => span.end()
    :repeat(repeat) => repeat.span.end()
    :branch(branch) => {
      var end = max(branch.tag.end(), end_of(branch.otherwise))
      spec start = end
      for done, arm in branch.arms {
        invariant every room: Size {
          (start <= room and every i in 0..done { fit(branch.arms[i].body, room) }) == (end <= room)
        }

        end = max(end, end_of(arm.body))
      }

      end
    }
    :counted(counted) => max(counted.length.count.end(), counted.slots?.span.end() else 0)
  }
}

// Returns the same pieces, for a value that lies `distance` bytes later.
internal fn moved(run: [Piece], distance: Size) -> List<Piece> {
  proved require fit(run, model.max_size - distance)
  claim are_moved(run, result, distance)

  var later = List<Piece>()
  for piece in run { later.push(piece.moved(distance)) }

  later
}

fn Piece.moved(self, distance: Size) -> Piece {
  proved require @fits(model.max_size - distance)
  claim @is_moved_to(result, distance)

  match self {
    :scalar(number) => :scalar(number.moved(distance))
    :bytes(span) => :bytes(span.moved(distance))
    :text(span) => :text(span.moved(distance))
    :padded_text(span) => :padded_text(span.moved(distance))
    :repeat(repeat) => :repeat(repeat.moved(distance))
    :branch(branch) => {
      var arms = List<Arm<List<Piece>>>()
      for arm in branch.arms {
        arms.push(Arm { key: arm.key, body: moved(arm.body, distance) })
      }

      :branch(
        branch.with_parts(branch.tag.moved(distance), arms, moved(branch.otherwise, distance))
      )
    }
    :counted(counted) => :counted(CountedRepeat {
      length: counted.length.moved(distance),
      slots: counted.slots.map(slots => slots.moved(distance)),
    })
  }
}

pub spec fn are_moved(run: [Piece], later: [Piece], distance: Int) -> Bool {
  later.size == run.size and every i, piece in run { piece.is_moved_to(later[i], distance) }
}

pub spec fn Piece.is_moved_to(self, later: Piece, distance: Int) -> Bool {
  match (self, later) {
    (:scalar(number), :scalar(other)) => number.is_moved_to(other, distance)
    (:bytes(span), :bytes(other))
      | (:text(span), :text(other))
      | (:padded_text(span), :padded_text(other)) =>
        other.offset == span.offset + distance and other.size == span.size
    (:repeat(repeat), :repeat(other)) => repeat.is_moved_to(other, distance)
    (:branch(branch), :branch(other)) => branch.tag.is_moved_to(other.tag, distance)
      and are_moved(branch.otherwise, other.otherwise, distance)
      and other.arms.size == branch.arms.size
      and every i, arm in branch.arms {
        other.arms[i].key == arm.key and are_moved(arm.body, other.arms[i].body, distance)
      }
    (:counted(counted), :counted(other)) => counted.length.is_moved_to(other.length, distance)
      and match (counted.slots, other.slots) {
        (some(slots), some(other_slots)) => slots.is_moved_to(other_slots, distance)
        (none, none) => true
        else => false
      }
    else => false
  }
}

fn of_fields(
  fields: [Field],
  base: Size,
  is_big_endian: Bool,
  room: ProofOnly<Size>,
) -> List<Piece> {
  proved require model.are_valid(fields, room - base)
  claim fit(result, room)
  claim every pair: Pair {
    order(result, pair) == model.fields_order(fields, is_big_endian, pair.moved(base))
  }

  var pieces = List<Piece>()
  add_fields(edit pieces, fields, base, is_big_endian, room)
  pieces
}

fn add_fields(
  edit pieces: List<Piece>,
  fields: [Field],
  base: Size,
  is_big_endian: Bool,
  room: ProofOnly<Size>,
) {
  proved require fit(pieces, room), model.are_valid(fields, room - base)
  claim fit(pieces, room)
  claim every pair: Pair {
    order(pieces, pair)
      == then(order(old pieces, pair), model.fields_order(fields, is_big_endian, pair.moved(base)))
  }

  for done, field in fields {
    invariant every pair: Pair {
      order(pieces, pair) == then(
        order(old pieces, pair),
        model.fields_order(fields[..done], is_big_endian, pair.moved(base)),
      )
    }

    add(edit pieces, field.meaning, base + field.offset, is_big_endian, room)
  }
}

fn add(
  edit pieces: List<Piece>,
  meaning: Meaning,
  offset: Size,
  is_big_endian: Bool,
  room: ProofOnly<Size>,
) {
  proved require fit(pieces, room), can_lie_at(meaning, offset, room)
  claim fit(pieces, room)
  claim every pair: Pair {
    order(pieces, pair) == then(
      order(old pieces, pair),
      model.value_order(meaning, is_big_endian, pair.moved(offset)),
    )
  }

  span = Span { offset, size: size_of(meaning) else panic("a checked layout's fields have sizes") }
  if span.size == 0 {
    prove every pair: Pair { model.value_order(meaning, is_big_endian, pair) is :equal } by {
      nothing_is_equal(meaning, is_big_endian, pair)
    }

    return
  }

  match meaning {
    :unsigned(_) | :signed(_) | :unsigned_bits(_) | :signed_bits(_) | :boolean(_) | :float(_) =>
      pieces.push(:scalar(scalar_of(meaning, offset, is_big_endian)))
    :bytes(_) => pieces.push(:bytes(span))
    :text(_) => pieces.push(:text(span))
    :padded_text(_) => pieces.push(:padded_text(span))
    :array(count, element) => add_array(edit pieces, element, count, span, is_big_endian, room)
    :record(layout) => add_fields(edit pieces, layout.fields, offset, is_big_endian, room)
    :union(union) => add_union(edit pieces, union, offset, is_big_endian, room)
    :big_endian(inner) => add(edit pieces, inner, offset, true, room)
    :counted(counted) =>
      pieces.push(:counted(counted_repeat_of(counted, offset, is_big_endian, room)))
  }
}

fn add_array(
  edit pieces: List<Piece>,
  element: Meaning,
  count: Size,
  span: Span,
  is_big_endian: Bool,
  room: ProofOnly<Size>,
) {
  proved require fit(pieces, room), model.is_valid(element), model.has_a_size(element)
  proved require span.size == count * model.size_of(element), 0 < span.size <= room - span.offset
  claim fit(pieces, room)
  claim every pair: Pair {
    order(pieces, pair) == then(
      order(old pieces, pair),
      model.elements_order(element, count, is_big_endian, pair.moved(span.offset)),
    )
  }

  stride = span.size / count
  if count == 1 or span.size <= max_unrolled_size {
    for i in 0..count {
      add(edit pieces, element, span.offset + i * stride, is_big_endian, room)
    }

    return
  }

  if repeat_of(element, span, stride, is_big_endian) is some(repeat) {
    pieces.push(:repeat(repeat))
  }
}

// Returns none if the element has nothing to compare.
fn repeat_of(
  element: Meaning,
  span: Span,
  stride: Stride,
  is_big_endian: Bool,
) -> Repeat<List<Piece>>? {
  proved require model.is_valid(element),
    model.has_a_size(element),
    stride == model.size_of(element)
  claim if result is some(repeat) {
    repeat.span == span and repeat.stride == stride and fit(repeat.body, stride)
  }

  claim every count: Int, pair: Pair {
    model.elements_order(element, count, is_big_endian, pair)
      == if result is some(repeat) {
        elements_order(repeat.body, stride, count, pair)
      } else {
        :equal
      }
  }

  var body = List<Piece>()
  add(edit body, element, 0, is_big_endian, proof_only(stride))
  prove every count: Int, pair: Pair {
    model.elements_order(element, count, is_big_endian, pair)
      == if body.size > 0 { elements_order(body, stride, count, pair) } else { :equal }
  } by {
    elements_are_the_models(body, element, count, is_big_endian, pair)
  }

  if body.is_empty() { return none }
  is_wasteful = has_wasteful_piece(body) or wasted_bytes(body, stride) > bytes_per_step
  Repeat { span, stride, body, is_wasteful }
}

// A counted field is always wasteful, so its stale slots cost nothing however few they are.
fn has_wasteful_piece(run: [Piece]) -> Bool {
  run.any(piece => match piece {
    :scalar(_) | :bytes(_) | :text(_) | :padded_text(_) => false
    :repeat(repeat) => repeat.is_wasteful
    :branch(branch) =>
      has_wasteful_piece(branch.otherwise) or branch.arms.any(arm => has_wasteful_piece(arm.body))
    :counted(_) => true
  })
}

// Estimates how many of `size` bytes wide reads would have left, in the time that these pieces take
// to tie at their quickest. That's when each text is empty, and each union is in its smallest case.
fn wasted_bytes(run: [Piece], size: Size) -> Size {
  var left = size
  for piece in run {
    // A number pays for as much padding as it has bytes.
    paid_for = match piece {
      :scalar(number) => 2 * number.mask.count_ones().ceil_div(8)
      :bytes(span) => span.size
      :text(span) | :padded_text(span) => min(span.size, bytes_per_step)
      :repeat(repeat) => repeat.span.size
      :branch(branch) => {
        var most = wasted_bytes(branch.otherwise, left)
        for arm in branch.arms { most = max(most, wasted_bytes(arm.body, left)) }
        left - most + bytes_per_step
      }
      :counted(_) => 0
    }

    left = max(left - paid_for, 0)
  }

  left
}

fn counted_repeat_of(
  counted: Counted,
  offset: Size,
  is_big_endian: Bool,
  room: ProofOnly<Size>,
) -> CountedRepeat<List<Piece>> {
  proved require model.is_valid_counted(counted), offset + counted.size <= room
  claim Piece.counted(result).fits(room)
  claim every pair: Pair {
    Piece.counted(result).order(pair)
      == model.counted_order(counted, is_big_endian, pair.moved(offset))
  }

  proof counts_are_integers(counted.count.meaning)
  length = Length {
    count: scalar_of(counted.count.meaning, offset + counted.count.offset, is_big_endian),
    counts_free: counted.counts is :free,
    capacity: counted.capacity,
  }

  stride = size_of(counted.element) else panic("a checked layout's elements have sizes")
  span = Span { offset: offset + counted.elements_offset, size: counted.capacity * stride }

  // With no capacity, the element may be larger than its field. Planning it anyway would let nested
  // arrays unroll without limit.
  slots = if span.size == 0 {
    none
  } else {
    repeat_of(counted.element, span, stride, is_big_endian)
  }

  flat = CountedRepeat { length, slots }
  prove length.fits(room)
  prove span.size == 0 or span.size / stride == counted.capacity
  prove every pair: Pair {
    Piece.counted(flat).order(pair)
      == model.counted_order(counted, is_big_endian, pair.moved(offset))
  } by {
    if span.size == 0 {
      no_elements_are_equal(
        counted.element,
        length.live_in_both(pair),
        is_big_endian,
        pair.moved(span.offset),
      )
    }
  }

  flat
}

fn add_union(
  edit pieces: List<Piece>,
  union: Union,
  offset: Size,
  is_big_endian: Bool,
  room: ProofOnly<Size>,
) {
  proved require fit(pieces, room), model.is_valid_union(union), offset + union.size <= room
  claim fit(pieces, room)
  claim every pair: Pair {
    order(pieces, pair)
      == then(order(old pieces, pair), model.union_order(union, is_big_endian, pair.moved(offset)))
  }

  branch = branch_of(union, offset, is_big_endian, room)
  pieces.push(:scalar(branch.tag))
  if branch.arms.is_empty() {
    pieces.extend(branch.otherwise)
  } else {
    pieces.push(:branch(branch))
  }
}

fn branch_of(
  union: Union,
  offset: Size,
  is_big_endian: Bool,
  room: ProofOnly<Size>,
) -> Branch<List<Piece>> {
  proved require model.is_valid_union(union), offset + union.size <= room
  claim Piece.branch(result).fits(room)
  claim every pair: Pair {
    then(result.tag.order(pair), Piece.branch(result).order(pair))
      == model.union_order(union, is_big_endian, pair.moved(offset))
  }

  tag = scalar_of(union.tag.meaning, offset + union.tag.offset, is_big_endian)
  var arms = List<Arm<List<Piece>>>()
  for done, case in union.cases {
    invariant arms.size == done
    invariant every i, arm in arms {
      arm.key == union.cases[i].tag + tag.bias() and arm.key <= tag.mask and fit(arm.body, room)
    }

    invariant every i, arm in arms {
      every pair: Pair {
        order(arm.body, pair)
          == model.fields_order(union.cases[i].fields, is_big_endian, pair.moved(offset))
      }
    }

    body = of_fields(case.fields, offset, is_big_endian, room)
    arms.push(Arm { key: tag.key_of(case.tag), body })
  }

  Branch<List<Piece>>.new(tag, arms, of_fields(union.otherwise, offset, is_big_endian, room))
}

fn scalar_of(meaning: Meaning, offset: Size, is_big_endian: Bool) -> Scalar {
  proved require model.is_valid(meaning), meaning is :float(_) or model.can_be_a_tag(meaning)
  proved require offset + model.size_of(meaning) <= model.max_size
  claim result.limit() <= offset + model.size_of(meaning)
  claim (result.kind is :float(_)) == (meaning is :float(_))
  claim if model.can_be_a_count(meaning) { result.kind is :integer(_) }
  claim every value: i128 {
    if model.can_hold(meaning, value) { 0 <= value + result.bias() <= result.mask }
  }

  claim every pair: Pair {
    result.key_at(pair.a, pair.base) - result.bias()
        == model.number(meaning, is_big_endian, pair.a, pair.base + offset)
      and result.key_at(pair.b, pair.base) - result.bias()
        == model.number(meaning, is_big_endian, pair.b, pair.base + offset)
  }

  (bits, kind) = match meaning {
    :unsigned(size) => (all_of(size), Kind.integer(0))
    :signed(size) => (all_of(size), signed(8 * size))
    :unsigned_bits(bits) => (bits, Kind.integer(0))
    :signed_bits(bits) => (bits, signed(bits.count))
    :boolean(size) => (all_of(size), Kind.boolean)
    :float(size) => (all_of(size), Kind.float(scalar.infinity_bits(size)))
    :big_endian(inner) => return scalar_of(inner, offset, true)
    :bytes(_) | :text(_) | :padded_text(_) | :array(_, _) | :record(_) | :union(_) | :counted(_) =>
      panic("not a number")
  }

  number = Scalar(Span { offset, size: bits.size }, is_big_endian, bits.low, bits.count, kind)
  prove every pair: Pair {
    number.key_at(pair.a, pair.base) - number.bias()
        == model.number(meaning, is_big_endian, pair.a, pair.base + offset)
      and number.key_at(pair.b, pair.base) - number.bias()
        == model.number(meaning, is_big_endian, pair.b, pair.base + offset)
  } by {
    key_is_the_models(number, bits, meaning, pair.a, pair.base)
    key_is_the_models(number, bits, meaning, pair.b, pair.base)
  }

  number
}

fn all_of(size: Size) -> Bits {
  require size <= 8

  Bits { size, low: 0, count: 8 * size }
}

fn signed(bit_count: Size) -> Kind {
  require 1 <= bit_count <= 64

  :integer(u64(1) << (bit_count - 1))
}
