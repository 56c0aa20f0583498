part of shape

spec fn Shape.holds(self, group: Group) -> Bool {
  group.is_sound()
    and 0 <= group.first
    and group.last < min(n, 64)
    and every k in group.first..group.last + 1 { @gives_lane_to(group, k) }
}

spec fn Shape.gives_lane_to(self, group: Group, k: Int) -> Bool {
  require 0 <= k < n

  @caps[k] == (if group.role is :boolean { 1 } else { 0xff })
    and @flips[k] == (if group.has_sign_at(k) { 0 } else { 0x80 })
    and lane(@tops, k) == (k == group.last or not group.is_little_endian())
    and lane(@text_starts, k) == (k == group.first or group.role is not :text)
    and lane(@text_ends, k) == (k == group.last or group.role is not :text)
    and lane(@float_tops, k) == (k == group.last and group.role is :float)
    and lane(@float_rests, k) == (k < group.last and group.role is :float)
}

spec fn Shape.is_blank(self, k: Int) -> Bool {
  (not (0 <= k < n) or (@caps[k] == 0 and @flips[k] == 0x80))
    and lane(@tops, k)
    and lane(@text_starts, k)
    and lane(@text_ends, k)
    and not lane(@float_tops, k)
    and not lane(@float_rests, k)
}

spec fn Shape.has_same_lane(self, other: Shape<n>, k: Int) -> Bool {
  (not (0 <= k < n) or (@caps[k] == other.caps[k] and @flips[k] == other.flips[k]))
    and lane(@tops, k) == lane(other.tops, k)
    and lane(@text_starts, k) == lane(other.text_starts, k)
    and lane(@text_ends, k) == lane(other.text_ends, k)
    and lane(@float_tops, k) == lane(other.float_tops, k)
    and lane(@float_rests, k) == lane(other.float_rests, k)
}

// Whether every lane of the mask belongs to a group.
spec fn Shape.covers(self, mask: u64) -> Bool {
  every k in 0..64 {
    if lane(mask, k) {
      any group in @groups { group.has(k) }
    }
  }
}

spec fn Shape.are_differences(self, a: [u8], b: [u8], mask: u64) -> Bool {
  @covers(mask) and every group in @groups {
    every k in group.first..group.last + 1 {
      lane(mask, k) == (group.weight(a, k) != group.weight(b, k))
    }
  }
}

spec fn Shape.is_ahead_in(self, a: [u8], b: [u8], mask: u64) -> Bool {
  @covers(mask) and every group in @groups {
    every k in group.first..group.last + 1 {
      lane(mask, k) == (group.weight(a, k) > group.weight(b, k))
    }
  }
}

spec fn Shape.is_first_group(self, differences: u64, mask: u64) -> Bool {
  (differences != 0 or mask == 0) and every group in @groups {
    if group.has(lowest(differences)) {
      is_run(mask, lowest(differences), end_of(group, differences))
    }
  }
}

spec fn end_of(group: Group, differences: u64) -> Int {
  if group.is_little_endian() { group.last } else { lowest(differences) }
}

spec fn is_run(mask: u64, first: Int, last: Int) -> Bool {
  every k in 0..64 { lane(mask, k) == (first <= k <= last) }
}

spec fn Shape.are_live(self, row: [u8], mask: u64) -> Bool {
  every group in @groups {
    every k in group.first..group.last + 1 { lane(mask, k) == group.is_live(row, k) }
  }
}

spec fn Shape.are_negative_zeros(self, zeros: u64, signs: u64, mask: u64) -> Bool {
  every group in @groups {
    every k in group.first..group.last + 1 {
      lane(mask, k)
        == (group.role is :float
          and k == group.last
          and lane(signs, k)
          and every j in group.first..group.last { lane(zeros, j) })
    }
  }
}

spec fn Shape.are_signs_of_zeros(self, a: [u8], b: [u8], mask: u64) -> Bool {
  every group in @groups {
    every k in group.first..group.last + 1 {
      lane(mask, k) == (group.is_zero(a) and group.is_zero(b) and byte(a, k) + byte(b, k) > 0)
    }
  }
}

spec fn Shape.are_real_differences(self, a: [u8], b: [u8], mask: u64) -> Bool {
  @covers(mask) and every group in @groups {
    every k in group.first..group.last + 1 { lane(mask, k) == group.differs_at(a, b, k) }
  }
}

spec fn Shape.signed_lane(self, row: [u8], k: Int) -> Int {
  opaque

  require 0 <= k < n

  i8.wrap(min(byte(row, k), @caps[k]) ^ @flips[k])
}

proof fn signed_lanes_are_weights<n>(shape: Shape<n>, a: [u8], b: [u8]) {
  claim every k in 0..n {
    if shape.is_blank(k) { shape.signed_lane(a, k) == shape.signed_lane(b, k) }
  }

  claim every group in shape.groups {
    every k in group.first..group.last + 1 {
      shape.signed_lane(a, k) - shape.signed_lane(b, k) == group.weight(a, k) - group.weight(b, k)
    }
  } by {
    prove shape.signed_lane(a, k) + shape.flips[k] == group.weight(a, k) by {
      flipping_moves_the_range(min(byte(a, k), shape.caps[k]))
    }

    prove shape.signed_lane(b, k) + shape.flips[k] == group.weight(b, k) by {
      flipping_moves_the_range(min(byte(b, k), shape.caps[k]))
    }
  }
}

proof fn flipping_moves_the_range(value: u8) {
  claim i8.wrap(value ^ 0x80) == Int(value) - 0x80
  claim i8.wrap(value ^ 0) == if value >= 0x80 { Int(value) - 0x100 } else { Int(value) }
}

proof fn live_differences_tell<n>(shape: Shape<n>, a: [u8], b: [u8], differences: u64, live: u64) {
  spec sure = differences & live & ~(shape.float_tops | shape.float_rests)

  require shape.are_differences(a, b, differences), shape.are_live(a, live)

  claim if differences & live == 0 { shape.ties(a, b) }
  claim if sure != 0 { shape.tells_apart(a, b) }

  prove every group in shape.groups {
    if group.verdict(a, b) is not some(:equal) { lane(differences & live, group.decider(a, b)) }
  }

  prove every group in shape.groups {
    if group.has(lowest(sure)) { group.verdict(a, b) is some(:less | :greater) }
  } by {
    prove shape.gives_lane_to(group, lowest(sure))
  }

  prove sure == 0 or lane(differences, lowest(sure))
}

proof fn plain_groups_are_simple<n>(shape: Shape<n>) {
  require shape.is_plain()
  claim every group in shape.groups {
    group.role is not :float and (group.role is not :text or group.first == group.last)
  } by {
    prove shape.gives_lane_to(group, group.first), shape.gives_lane_to(group, group.last)
  }
}

proof fn plain_differences_tell<n>(shape: Shape<n>, a: [u8], b: [u8], differences: u64) {
  require shape.is_plain(), shape.are_differences(a, b, differences)
  claim if differences != 0 { shape.tells_apart(a, b) }

  plain_groups_are_simple(shape)

  prove differences == 0 or lane(differences, lowest(differences))
}

proof fn ordinary_tops_change_nothing(
  tops: u64,
  differences: u64,
  signs: u64,
  float_tops: u64,
  odd: u64,
  huges: u64,
) {
  spec real = differences & ~signs
  spec group = tops ^ (tops -% (differences & (0 -% differences)))

  require group & float_tops & odd == 0, signs & ~(float_tops & odd) == 0, huges & ~odd == 0

  claim real & (0 -% real) == differences & (0 -% differences) by bits
  claim group & float_tops & huges == 0 by bits
}

proof fn plain_group_decides<n>(shape: Shape<n>, a: [u8], b: [u8], ahead: Lead, mask: u64) {
  require shape.is_plain(), shape.is_first_group(ahead.a | ahead.b, mask)
  require shape.is_ahead_in(a, b, ahead.a), shape.is_ahead_in(b, a, ahead.b)
  claim shape.has_verdict(a, b, Lead { a: ahead.a & mask, b: ahead.b & mask }.verdict())

  plain_groups_are_simple(shape)
  first_group_decides(shape, a, b, ahead, ahead.a | ahead.b, mask, 0, 0)
}

spec fn verdict_of(ahead: Lead, mask: u64, is_huge: Bool, is_reversed: Bool) -> Order? {
  if is_huge {
    none
  } else if is_reversed {
    Lead { a: mask & ahead.b, b: mask & ahead.a }.verdict()
  } else {
    Lead { a: mask & ahead.a, b: mask & ahead.b }.verdict()
  }
}

proof fn first_group_decides<n>(
  shape: Shape<n>,
  a: [u8],
  b: [u8],
  ahead: Lead,
  real: u64,
  mask: u64,
  huges: u64,
  negatives: u64,
) {
  spec float_top = mask & shape.float_tops
  spec verdict = verdict_of(ahead, mask, float_top & huges != 0, float_top & negatives != 0)

  require shape.is_ahead_in(a, b, ahead.a), shape.is_ahead_in(b, a, ahead.b)
  require shape.are_real_differences(a, b, real), shape.is_first_group(real, mask)
  require every group in shape.groups {
    if group.role is :float {
      lane(huges, group.last) == (group.is_huge(a) or group.is_huge(b))
        and lane(negatives, group.last) == (group.is_negative(a) and group.is_negative(b))
    }
  }

  claim shape.has_verdict(a, b, verdict)

  low = lowest(real)
  prove every group in shape.groups {
    if group.last < low { group.verdict(a, b) is some(:equal) }
  }

  // With no real difference, every group has tied. Otherwise the one that has the lowest decides.
  if real == 0 { return }

  prove every group in shape.groups {
    if group.has(low) {
      group.verdict(a, b) == verdict and verdict is not some(:equal)
    }
  } by {
    one_lane_meets(float_top, huges, group)
    one_lane_meets(float_top, negatives, group)

    group_decides(group, a, b, ahead, low, mask)
  }
}

proof fn one_lane_meets(float_top: u64, other: u64, group: Group) {
  require 0 <= group.last < 64
  require every k in 0..64 {
    lane(float_top, k) == (group.role is :float and k == group.last)
  }

  claim (float_top & other != 0) == (group.role is :float and lane(other, group.last))

  lanes.is_empty(float_top & other)
}

proof fn group_decides(group: Group, a: [u8], b: [u8], ahead: Lead, low: Int, mask: u64) {
  spec is_huge = group.is_huge(a) or group.is_huge(b)
  spec is_reversed = group.is_negative(a) and group.is_negative(b)

  require group.is_sound(), 0 <= group.first, group.last < 64, group.has(low)
  require group.differs_at(a, b, low), every k in group.first..low { not group.differs_at(a, b, k) }
  require is_run(mask, low, if group.is_little_endian() { group.last } else { low })
  require every k in group.first..group.last + 1 {
    lane(ahead.a, k) == (group.weight(a, k) > group.weight(b, k))
      and lane(ahead.b, k) == (group.weight(b, k) > group.weight(a, k))
  }

  claim group.verdict(a, b) == verdict_of(ahead, mask, is_huge, is_reversed)
  claim group.verdict(a, b) is not some(:equal)

  at = group.decider(a, b)
  roles.ties_unless_it_differs(group, a, b)
  prove group.differs_at(a, b, at)
  (x, y) = (mask & ahead.a, mask & ahead.b)
  lanes.is_empty(x & y)
  if group.weight(a, at) > group.weight(b, at) {
    lanes.highest_decides(x, y, at)
  } else {
    lanes.highest_decides(y, x, at)
  }
}

proof fn alike_rows_are_spelled_alike<n>(shape: Shape<n>, a: [u8; n], b: [u8; n]) {
  require every group in shape.groups { group.is_alike(a, b) }
  claim shape.has_huge_float(a) == shape.has_huge_float(b)
  claim shape.has_huge_float(a) or shape.spelling(a) == shape.spelling(b)
  claim if shape.is_plain() { shape.plain_spelling(a) == shape.plain_spelling(b) }

  prove every group in shape.groups {
    every k in group.first..group.last + 1 {
      group.is_huge(a) or group.spelling(a, k) == group.spelling(b, k)
    }
  }

  if not shape.has_huge_float(a) {
    prove every k in 0..n { shape.spelling(a)[k] == shape.spelling(b)[k] }
  }

  if shape.is_plain() { plain_groups_are_simple(shape) }
}

// Each of the three subtractions is proved by saying how a lane follows from the one below it.

proof fn borrow_stops_at_top<n>(shape: Shape<n>, differences: u64) {
  spec mask = shape.tops ^ (shape.tops -% (differences & (0 -% differences)))
  claim shape.is_first_group(differences, mask)

  prove every group in shape.groups {
    if group.has(lowest(differences)) {
      is_run(mask, lowest(differences), end_of(group, differences))
    }
  } by {
    borrow_runs_up(shape.tops, differences, end_of(group, differences))
  }
}

proof fn borrow_runs_up(tops: u64, differences: u64, top: Int) {
  spec low = differences & (0 -% differences)
  spec mask = tops ^ (tops -% low)

  require lowest(differences) <= top, lane(tops, top)
  require every k in lowest(differences)..top { not lane(tops, k) }

  claim is_run(mask, lowest(differences), top)

  prove mask == low | ((mask & ~tops) <<% 1) by bits
  prove every k in 0..64 {
    lane(mask, k) == (k == lowest(differences) or (lane(mask, k - 1) and not lane(tops, k - 1)))
  }

  prove every k in 0..64 { lane(mask, k) == (lowest(differences) <= k <= top) }
}

proof fn borrow_stops_at_terminator<n>(shape: Shape<n>, row: [u8], stops: u64) {
  spec mask = stops ^ (stops -% shape.text_starts)

  require stops & shape.text_ends == shape.text_ends
  require every k in 0..n {
    lane(stops, k) == (byte(row, k) == 0 or lane(shape.text_ends, k))
  }

  claim shape.are_live(row, mask)

  live_lanes_follow(shape.text_starts, shape.text_ends, stops)
  prove every group in shape.groups {
    every k in group.first..group.last + 1 { lane(mask, k) == group.is_live(row, k) }
  } by {
    prove every j in group.first..group.last + 1 { lane(mask, j) == group.is_live(row, j) }
  }
}

proof fn live_lanes_follow(starts: u64, ends: u64, stops: u64) {
  spec mask = stops ^ (stops -% starts)

  require starts == (ends <<% 1) | 1, stops & ends == ends

  claim every k in 0..64 {
    lane(mask, k) == (lane(starts, k) or (lane(mask, k - 1) and not lane(stops, k - 1)))
  } by {
    prove lane(mask, k) == lane(starts | ((mask & ~stops) <<% 1), k)
  }
}

proof fn nonzero_bytes_borrow<n>(shape: Shape<n>, zeros: u64, signs: u64) {
  spec rests = shape.float_rests & ~zeros
  spec mask = (shape.float_tops -% rests) & shape.float_tops & signs
  claim shape.are_negative_zeros(zeros, signs, mask)

  borrows = (shape.float_tops -% rests) ^ shape.float_tops ^ rests

  borrows_follow(shape.float_tops, shape.float_rests, zeros)
  prove every group in shape.groups {
    if group.role is :float {
      lane(borrows, group.last) == not every j in group.first..group.last { lane(zeros, j) }
    }
  } by {
    prove every k in group.first..group.last + 1 { shape.gives_lane_to(group, k) }
    prove not lane(shape.float_rests, group.first - 1)
    prove every k in group.first..group.last + 1 {
      lane(borrows, k) == not every j in group.first..k { lane(zeros, j) }
    }
  }
}

proof fn borrows_follow(tops: u64, rests: u64, zeros: u64) {
  spec difference = tops -% (rests & ~zeros)
  spec borrows = difference ^ tops ^ (rests & ~zeros)

  require tops & rests == 0
  require every k in 0..64 {
    if lane(rests, k) { lane(rests | tops, k + 1) }
  }

  claim every k in 0..64 {
    lane(borrows, k) == (lane(rests, k - 1) and (lane(borrows, k - 1) or not lane(zeros, k - 1)))
  }

  claim every k in 0..64 { lane(difference & tops, k) == lane(tops & ~borrows, k) }

  prove borrows == (rests & (borrows | ~zeros)) <<% 1 by bits
}
