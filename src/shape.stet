// Compares or hashes many fields at once, without a branch for each. Some bytes of a record are
// loaded into a row of n lanes, which is a vector, and a shape says what each lane means. Bit k of
// a mask stands for lane k.

import masks
import ./mixing
import ./model { byte }
import ./order { Order }
import ./proofs/lanes { lane, lowest }
import ./proofs/roles { Group }

part proofs/shape

// A group is a run of lanes that's ordered as one little-endian number. The groups are in declared
// order, so the lowest group that differs decides, by its highest lane that differs.
pub type Shape<n> {
  // A byte is lowered to its cap, which is 0 if it's unused and 1 if it's a boolean.
  caps: [u8; n] = [0; n],
  // Vectors compare signed bytes, so the top bit is flipped in all but a number's sign byte.
  flips: [u8; n] = [0x80; n],
  // The highest lane of each group.
  tops: u64 = u64.max_value(),
  // The first and last lanes of each text. Any other lane counts as a text of one byte.
  text_starts: u64 = u64.max_value(),
  text_ends: u64 = u64.max_value(),
  // The sign byte of each float, and the rest of its lanes.
  float_tops: u64 = 0,
  float_rests: u64 = 0,
  // The fields that it was given, in order.
  pub readonly groups: ProofOnly<List<Group>> = proof_only([]),
} where n is 16 | 32 | 64
  claim every group in @groups { @holds(group) }
  claim every j in 0..@groups.size {
    every i in 0..j { @groups[i].last < @groups[j].first }
  }
  claim every k in 0..64 {
    @is_blank(k) or any group in @groups { group.has(k) }
  }
  claim @text_starts == (@text_ends <<% 1) | 1

// What a run of lanes holds. The first three are little-endian, and a big-endian unsigned integer
// is bytes.
pub type Role = unsigned | signed | float | boolean | bytes | signed_big_endian | text

// Every NaN's sign byte is at least this, once its sign is cleared. So are those of the infinities
// and of a few huge numbers, which are left to the general steps along with the NaNs.
pub const huge: u8 = 0x7c

// Whether the first group that doesn't tie has this verdict. It's :equal if they all tie.
pub spec fn Shape.has_verdict(self, a: [u8], b: [u8], verdict: Order?) -> Bool {
  if verdict is some(:equal) { return @ties_before(a, b, @groups.size) }
  any i, group in @groups { group.verdict(a, b) == verdict and @ties_before(a, b, i) }
}

pub spec fn Shape.ties_before(self, a: [u8], b: [u8], count: Int) -> Bool {
  every i, group in @groups { i >= count or group.verdict(a, b) is some(:equal) }
}

pub spec fn Shape.ties(self, a: [u8], b: [u8]) -> Bool { @ties_before(a, b, @groups.size) }

// Whether some group is sure to be unequal.
pub spec fn Shape.tells_apart(self, a: [u8], b: [u8]) -> Bool {
  any group in @groups { group.verdict(a, b) is some(:less | :greater) }
}

pub fn Shape.new<n>() -> Shape<n> {
  claim result.groups.size == 0

  Shape<n> {}
}

// Gives a role to the lanes from `first` to `last`, which have none yet.
internal fn Shape.add(edit self, role: Role, first: Size, last: Size) {
  require first <= last < n <= 64
  proved require every group in @groups { group.last < first }
  proved require role is not :boolean or first == last
  claim @groups == old @groups + [Group { role, first, last }]

  proof lanes.of_run(first, last)
  prove every k in first..64 { @is_blank(k) }
  spec before = self
  top = u64(1) << last
  rest = top - (u64(1) << first)
  @caps[first..last + 1].fill(if role is :boolean { 1 } else { 0xff })
  if role is :unsigned | :signed | :float { @tops &= ~rest }
  match role {
    :unsigned | :boolean | :bytes => {}
    :signed => @flips[last] = 0
    :signed_big_endian => @flips[first] = 0
    :float => {
      @flips[last] = 0
      @float_tops |= top
      @float_rests |= rest
    }
    :text => {
      @text_starts &= ~(rest << 1)
      prove rest << 1 == rest <<% 1
      prove every k in 0..64 { lane(rest <<% 1, k) == (first < k <= last) }
      @text_ends &= ~rest
    }
  }

  @groups = proof_only(@groups + [Group { role, first, last }])
  prove every k in 0..64 { first <= k <= last or @has_same_lane(before, k) }
  prove every k in first..last + 1 { @gives_lane_to(Group { role, first, last }, k) }
}

// Whether every byte that's used counts, whatever the other bytes hold.
pub fn Shape.is_plain(self) -> Bool { @float_tops == 0 and @text_ends == u64.max_value() }

// The lanes of the deciding group in which each record is ahead. As numbers, these are ordered as
// the records are. A caller's test of the order then comes down to one comparison.
pub data Lead { a: u64, b: u64 }

// The answer when the deciding float may be a NaN. No lane can really be ahead in both records.
pub const undecided = Lead { a: 1, b: 1 }

// The order that it stands for, or none if it's undecided.
pub spec fn Lead.verdict(self) -> Order? {
  if @a & @b != 0 { none } else { model.order_of(@a, @b) }
}

// Whether it's undecided, or else stands for this order.
pub spec fn Lead.allows(self, found: Order) -> Bool { @verdict() is none or @verdict() == found }

pub inline fn Lead.is_tie(self) -> Bool {
  claim result == (@verdict() is some(:equal))

  @a | @b == 0
}

pub inline fn Lead.is_undecided(self) -> Bool { @a & @b != 0 }

pub inline fn Lead.equality(self) -> Bool? {
  claim result == @verdict().map(found => found is :equal)

  if @is_undecided() { none } else { @is_tie() }
}

pub inline fn Lead.order(self) -> Order { order.of_keys(@a, @b) }

// Whether the rows are the same in every byte that's used. Equal texts and floats may not be.
pub inline fn Shape.have_same_bytes(self, a: [u8; n], b: [u8; n]) -> Bool {
  claim if result { @ties(a, b) }
  claim if @is_plain() and not result { @tells_apart(a, b) }

  proof live_differences_tell(self, a, b, @differences(a, b), @live_lanes(a))
  proof if @is_plain() { plain_differences_tell(self, a, b, @differences(a, b)) }
  @differences(a, b) == 0
}

// The same, but for what follows a terminator.
pub inline fn Shape.have_same_live_bytes(self, a: [u8; n], b: [u8; n]) -> Bool {
  claim if result { @ties(a, b) }

  proof live_differences_tell(self, a, b, @differences(a, b), @live_lanes(a))
  @differences(a, b) & @live_lanes(a) == 0
}

inline fn Shape.differences(self, a: [u8; n], b: [u8; n]) -> u64 {
  claim @are_differences(a, b, result)

  mask_of<n>(k => min(a[k], @caps[k]) != min(b[k], @caps[k]))
}

// Returns none if a float may be a NaN.
pub inline fn Shape.equal(self, a: [u8; n], b: [u8; n]) -> Bool? {
  claim if result is some(is_equal) {
    if is_equal { @ties(a, b) } else { @tells_apart(a, b) }
  }

  proof live_differences_tell(self, a, b, @differences(a, b), @live_lanes(a))
  differences = @differences(a, b) & @live_lanes(a)
  only_floats_differ = (differences != 0) & (differences & ~(@float_tops | @float_rests) == 0)
  if not only_floats_differ { return differences == 0 }

  @compare(a, b).equality()
}

// Does less work than `compare`, but is only right for a plain shape.
pub inline fn Shape.compare_plain(self, a: [u8; n], b: [u8; n]) -> Lead {
  claim if @is_plain() { @has_verdict(a, b, result.verdict()) }

  ahead = @lanes_ahead(a, b)
  group = @first_group(ahead.a | ahead.b)
  proof if @is_plain() { plain_group_decides(self, a, b, ahead, group) }
  Lead { a: ahead.a & group, b: ahead.b & group }
}

pub inline fn Shape.compare(self, a: [u8; n], b: [u8; n]) -> Lead {
  claim @has_verdict(a, b, result.verdict())

  ahead = @lanes_ahead(a, b)
  differences = (ahead.a | ahead.b) & @live_lanes(a)
  var group = @first_group(differences)

  spec real = differences & ~@signs_of_zeros(a, b)

  // These are the lanes that differ in more than spelling. Both paths below find their first group.
  prove @are_real_differences(a, b, real)
  proof {
    first_group_decides(
      self,
      a,
      b,
      ahead,
      real,
      @first_group(real),
      huge_tops(a, b),
      negative_tops(a, b),
    )
  }

  // Bits misorder floats only if both are zeros or one is a NaN, which the sign bytes can rule out.
  if group & @float_tops & odd_tops(a, b) != 0 {
    group = @first_group(differences & ~@signs_of_zeros(a, b))
    if group & @float_tops & huge_tops(a, b) != 0 { return undecided }
  } else {
    proof ordinary_tops_change_nothing(
      @tops,
      differences,
      @signs_of_zeros(a, b),
      @float_tops,
      odd_tops(a, b),
      huge_tops(a, b),
    )
  }

  // Of two negative floats, the one with the greater bits comes first.
  prove group == @first_group(real), group & @float_tops & huge_tops(a, b) == 0
  is_reversed = group & @float_tops & negative_tops(a, b) != 0
  Lead {
    a: group & if is_reversed { ahead.b } else { ahead.a },
    b: group & if is_reversed { ahead.a } else { ahead.b },
  }
}

// Hashes the one spelling that all equal rows share. Returns none if a float may be a NaN, which
// is so of all those rows or none of them.
pub inline fn Shape.mix(self, state: u64, row: [u8; n]) -> u64? {
  claim never panics

  if @has_huge_float(row) { return none }
  mixing.mix_row(state, @spelling(row))
}

pub inline fn Shape.mix_plain(self, state: u64, row: [u8; n]) -> u64 {
  claim never panics

  mixing.mix_row(state, @plain_spelling(row))
}

// Rule 2 rests on this. Rows that are alike have the same hash, or else neither has one.
pub proof fn alike_rows_mix_alike<n>(shape: Shape<n>, state: u64, a: [u8; n], b: [u8; n]) {
  require every group in shape.groups { group.is_alike(a, b) }
  claim shape.mix(state, a) == shape.mix(state, b)
  claim if shape.is_plain() { shape.mix_plain(state, a) == shape.mix_plain(state, b) }

  alike_rows_are_spelled_alike(shape, a, b)
}

inline fn Shape.has_huge_float(self, row: [u8; n]) -> Bool {
  claim result == any group in @groups { group.is_huge(row) }

  found = @float_tops & mask_of<n>(k => row[k] & 0x7f >= huge)
  prove every group in @groups { lane(found, group.last) == group.is_huge(row) }
  prove found == 0 or lane(found, lowest(found))
  found != 0
}

inline fn Shape.spelling(self, row: [u8; n]) -> [u8; n] {
  claim every k in 0..n {
    if @is_blank(k) { result[k] == 0 }
  }

  claim every group in @groups {
    every k in group.first..group.last + 1 { result[k] == group.spelling(row, k) }
  }

  signs = @negative_zeros(mask_of<n>(k => row[k] == 0), mask_of<n>(k => row[k] == 0x80))
  kept = @live_lanes(row) & ~signs
  prove every group in @groups {
    every k in group.first..group.last + 1 {
      lane(signs, k) == (group.is_zero(row) and byte(row, k) == 0x80)
    }
  }

  var spelling = [u8(0); n]
  for k in 0..n {
    invariant every j in 0..k {
      spelling[j] == if lane(kept, j) { min(row[j], @caps[j]) } else { 0 }
    }

    spelling[k] = if (kept >> k) & 1 != 0 { min(row[k], @caps[k]) } else { 0 }
  }

  spelling
}

inline fn Shape.plain_spelling(self, row: [u8; n]) -> [u8; n] {
  claim every k in 0..n { result[k] == min(row[k], @caps[k]) }

  var spelling = [u8(0); n]
  for k in 0..n { spelling[k] = min(row[k], @caps[k]) }
  spelling
}

inline fn Shape.lanes_ahead(self, a: [u8; n], b: [u8; n]) -> Lead {
  claim @is_ahead_in(a, b, result.a), @is_ahead_in(b, a, result.b)

  var x = [i8(0); n], y = [i8(0); n]
  for k in 0..n { x[k] = i8.wrap(min(a[k], @caps[k]) ^ @flips[k]) }
  for k in 0..n { y[k] = i8.wrap(min(b[k], @caps[k]) ^ @flips[k]) }
  prove every k in 0..n { x[k] == @signed_lane(a, k) and y[k] == @signed_lane(b, k) }
  proof signed_lanes_are_weights(self, a, b)
  Lead { a: mask_of<n>(k => x[k] > y[k]), b: mask_of<n>(k => y[k] > x[k]) }
}

// Returns the lanes from the first difference to the top of its group, where the borrow stops.
inline fn Shape.first_group(self, differences: u64) -> u64 {
  claim @is_first_group(differences, result) by { borrow_stops_at_top(self, differences) }

  @tops ^ (@tops -% (differences & (0 -% differences)))
}

// Returns every lane that doesn't follow a terminator. A borrow runs from the start of each text to
// its first zero, or else to its end.
inline fn Shape.live_lanes(self, row: [u8; n]) -> u64 {
  claim @are_live(row, result)

  stops = mask_of<n>(k => row[k] == 0) | @text_ends
  proof borrow_stops_at_terminator(self, row, stops)
  stops ^ (stops -% @text_starts)
}

// Returns the sign bytes of the floats that are -0, given the lanes that hold 0 and those that hold
// 0x80. Any other byte in the rest of a float borrows from its top.
inline fn Shape.negative_zeros(self, zeros: u64, signs: u64) -> u64 {
  claim @are_negative_zeros(zeros, signs, result) by { nonzero_bytes_borrow(self, zeros, signs) }

  (@float_tops -% (@float_rests & ~zeros)) & @float_tops & signs
}

// Returns the sign bytes that differ only because one float is -0 and the other is 0, and perhaps
// some of those where both are -0.
inline fn Shape.signs_of_zeros(self, a: [u8; n], b: [u8; n]) -> u64 {
  claim @are_signs_of_zeros(a, b, result)
  claim result & ~(@float_tops & odd_tops(a, b)) == 0

  zeros = mask_of<n>(k => a[k] | b[k] == 0)
  signs = mask_of<n>(k => a[k] | b[k] == 0x80)
  prove every k in 0..n { lane(zeros, k) == (byte(a, k) == 0 and byte(b, k) == 0) }
  prove every k in 0..n {
    lane(signs, k)
      == (byte(a, k) is 0 | 0x80 and byte(b, k) is 0 | 0x80 and byte(a, k) + byte(b, k) > 0)
  }

  proof lanes.is_empty(signs & ~odd_tops(a, b))
  @negative_zeros(zeros, signs)
}

// The next three find the lanes that would call for care if they were floats' sign bytes. An odd
// one may be that of two zeros, or of a huge float.
inline fn odd_tops<n>(a: [u8; n], b: [u8; n]) -> u64 {
  claim every k in 0..n { lane(result, k) != (0 < larger_top(a[k], b[k]) < huge) }
  claim huge_tops(a, b) & ~result == 0

  mask_of<n>(k => larger_top(a[k], b[k]) -% 1 >= huge - 1)
}

inline fn huge_tops<n>(a: [u8; n], b: [u8; n]) -> u64 {
  claim every k in 0..64 {
    lane(result, k) == (k < n and max(byte(a, k) % 0x80, byte(b, k) % 0x80) >= huge)
  }

  mask_of<n>(k => larger_top(a[k], b[k]) >= huge)
}

inline fn negative_tops<n>(a: [u8; n], b: [u8; n]) -> u64 {
  claim every k in 0..n { lane(result, k) == (min(byte(a, k), byte(b, k)) >= 0x80) }

  mask_of<n>(k => i8.wrap(a[k] & b[k]) < 0)
}

inline fn larger_top(x: u8, y: u8) -> u8 { max(x & 0x7f, y & 0x7f) }

inline fn mask_of<n>(is_set: fn(Int) -> Bool) -> u64 {
  claim every k: Int { lane(result, k) == (0 <= k < n and is_set(k)) }

  match n {
    16 => masks.bitmask_x16(k => is_set(k))
    32 => masks.bitmask_x32(k => is_set(k))
    else => masks.bitmask_x64(k => is_set(k))
  }
}
