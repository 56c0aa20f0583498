// Compares or hashes many fields at once, without a branch for each. Some bytes of a record are
// loaded into a row of n lanes, which is a vector, and a shape says what each lane means. Bit k of
// a mask stands for lane k.

import masks
import ./mixing
import ./order { Order }

// A group is a run of lanes that's ordered as one little-endian number. The groups are in declared
// order, so the lowest group that differs decides, by its highest lane that differs.
pub type Shape<n> {
  // A byte is lowered to its cap, which is 0 if it's unused and 1 if it's a boolean.
  caps: [u8; n] = [0; n],
  // Vectors compare signed bytes, so the top bit is flipped in all but a number's sign byte.
  flips: [u8; n] = [0x80; n],
  // The highest lane of each group.
  tops: u64 = u64.max_value(),
  // The first and last lanes of each text. Any other lane counts as a text of one byte.
  text_starts: u64 = u64.max_value(),
  text_ends: u64 = u64.max_value(),
  // The sign byte of each float, and the rest of its lanes.
  float_tops: u64 = 0,
  float_rests: u64 = 0,
}

// What a run of lanes holds. The first three are little-endian, and a big-endian unsigned integer
// is bytes.
pub type Role = unsigned | signed | float | boolean | bytes | signed_big_endian | text

// Every NaN's sign byte is at least this, once its sign is cleared. So are those of the infinities
// and of a few huge numbers, which are left to the general steps along with the NaNs.
const huge: u8 = 0x7c

pub fn Shape.new<n>() -> Shape<n> { Shape<n> {} }

// Gives a role to the lanes from `first` to `last`, which have none yet.
pub fn Shape.add(edit self, role: Role, first: Size, last: Size) {
  require first <= last < n <= 64

  top = u64(1) << last
  rest = top - (u64(1) << first)
  @caps[first..last + 1].fill(if role is :boolean { 1 } else { 0xff })
  if role is :unsigned | :signed | :float { @tops &= ~rest }
  match role {
    :unsigned | :boolean | :bytes => {}
    :signed => @flips[last] = 0
    :signed_big_endian => @flips[first] = 0
    :float => {
      @flips[last] = 0
      @float_tops |= top
      @float_rests |= rest
    }
    :text => {
      @text_starts &= ~(rest << 1)
      @text_ends &= ~rest
    }
  }
}

// Whether every byte that's used counts, whatever the other bytes hold.
pub fn Shape.is_plain(self) -> Bool { @float_tops == 0 and @text_ends == u64.max_value() }

// The lanes of the deciding group in which each record is ahead. As numbers, these are ordered as
// the records are. A caller's test of the order then comes down to one comparison.
pub data Lead { a: u64, b: u64 }

// The answer when the deciding float may be a NaN. No lane can really be ahead in both records.
pub const undecided = Lead { a: 1, b: 1 }

pub inline fn Lead.is_tie(self) -> Bool { @a | @b == 0 }

pub inline fn Lead.is_undecided(self) -> Bool { @a & @b != 0 }

pub inline fn Lead.equality(self) -> Bool? {
  if @is_undecided() { none } else { @is_tie() }
}

pub inline fn Lead.order(self) -> Order { order.of_keys(@a, @b) }

// Whether the rows are the same in every byte that's used. Equal texts and floats may not be.
pub inline fn Shape.have_same_bytes(self, a: [u8; n], b: [u8; n]) -> Bool {
  @differences(a, b) == 0
}

// The same, but for what follows a terminator.
pub inline fn Shape.have_same_live_bytes(self, a: [u8; n], b: [u8; n]) -> Bool {
  @differences(a, b) & @live_lanes(a) == 0
}

inline fn Shape.differences(self, a: [u8; n], b: [u8; n]) -> u64 {
  mask_of<n>(k => min(a[k], @caps[k]) != min(b[k], @caps[k]))
}

// Returns none if a float may be a NaN.
pub inline fn Shape.equal(self, a: [u8; n], b: [u8; n]) -> Bool? {
  differences = @differences(a, b) & @live_lanes(a)
  only_floats_differ = (differences != 0) & (differences & ~(@float_tops | @float_rests) == 0)
  if not only_floats_differ { return differences == 0 }

  @compare(a, b).equality()
}

// Does less work than `compare`, but is only right for a plain shape.
pub inline fn Shape.compare_plain(self, a: [u8; n], b: [u8; n]) -> Lead {
  ahead = @lanes_ahead(a, b)
  group = @first_group(ahead.a | ahead.b)
  Lead { a: ahead.a & group, b: ahead.b & group }
}

pub inline fn Shape.compare(self, a: [u8; n], b: [u8; n]) -> Lead {
  ahead = @lanes_ahead(a, b)
  differences = (ahead.a | ahead.b) & @live_lanes(a)
  var group = @first_group(differences)

  // Bits misorder floats only if both are zeros or one is a NaN, which the sign bytes can rule out.
  if group & @float_tops & mask_of<n>(k => larger_top(a[k], b[k]) -% 1 >= huge - 1) != 0 {
    zeros = @negative_zeros(mask_of<n>(k => a[k] | b[k] == 0), mask_of<n>(k => a[k] | b[k] == 0x80))
    group = @first_group(differences & ~zeros)
    if group & @float_tops & mask_of<n>(k => larger_top(a[k], b[k]) >= huge) != 0 {
      return undecided
    }
  }

  // Of two negative floats, the one with the greater bits comes first.
  is_reversed = group & @float_tops & mask_of<n>(k => i8.wrap(a[k] & b[k]) < 0) != 0
  Lead {
    a: group & if is_reversed { ahead.b } else { ahead.a },
    b: group & if is_reversed { ahead.a } else { ahead.b },
  }
}

// Hashes the one spelling that all equal rows share. Returns none if a float may be a NaN, which
// is so of all those rows or none of them.
pub inline fn Shape.mix(self, state: u64, row: [u8; n]) -> u64? {
  if @float_tops & mask_of<n>(k => row[k] & 0x7f >= huge) != 0 { return none }

  signs = @negative_zeros(mask_of<n>(k => row[k] == 0), mask_of<n>(k => row[k] == 0x80))
  kept = @live_lanes(row) & ~signs
  var spelling = [u8(0); n]
  for k in 0..n {
    spelling[k] = if (kept >> k) & 1 != 0 { min(row[k], @caps[k]) } else { 0 }
  }

  mixing.mix_row(state, spelling)
}

pub inline fn Shape.mix_plain(self, state: u64, row: [u8; n]) -> u64 {
  var spelling = [u8(0); n]
  for k in 0..n { spelling[k] = min(row[k], @caps[k]) }
  mixing.mix_row(state, spelling)
}

inline fn Shape.lanes_ahead(self, a: [u8; n], b: [u8; n]) -> Lead {
  var x = [i8(0); n], y = [i8(0); n]
  for k in 0..n { x[k] = i8.wrap(min(a[k], @caps[k]) ^ @flips[k]) }
  for k in 0..n { y[k] = i8.wrap(min(b[k], @caps[k]) ^ @flips[k]) }
  Lead { a: mask_of<n>(k => x[k] > y[k]), b: mask_of<n>(k => y[k] > x[k]) }
}

// Returns the lanes from the first difference to the top of its group, where the borrow stops.
inline fn Shape.first_group(self, differences: u64) -> u64 {
  @tops ^ (@tops -% (differences & (0 -% differences)))
}

// Returns every lane that doesn't follow a terminator. A borrow runs from the start of each text to
// its first zero, or else to its end.
inline fn Shape.live_lanes(self, row: [u8; n]) -> u64 {
  stops = mask_of<n>(k => row[k] == 0) | @text_ends
  stops ^ (stops -% @text_starts)
}

// Returns the sign bytes of the floats that are -0, given the lanes that hold 0 and those that hold
// 0x80. Any other byte in the rest of a float borrows from its top.
inline fn Shape.negative_zeros(self, zeros: u64, signs: u64) -> u64 {
  (@float_tops -% (@float_rests & ~zeros)) & @float_tops & signs
}

inline fn larger_top(x: u8, y: u8) -> u8 { max(x & 0x7f, y & 0x7f) }

inline fn mask_of<n>(is_set: fn(Int) -> Bool) -> u64 {
  match n {
    16 => masks.bitmask_x16(k => is_set(k))
    32 => masks.bitmask_x32(k => is_set(k))
    else => masks.bitmask_x64(k => is_set(k))
  }
}
