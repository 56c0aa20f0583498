// Lets proofs treat a mask as a row of lanes, each of which is set or not.

pub spec fn lane(mask: u64, k: Int) -> Bool {
  opaque

  0 <= k < 64 and (mask >> k) & 1 == 1
}

// The lowest lane that's set, or 64.
pub spec fn lowest(mask: u64) -> Int {
  opaque

  claim 0 <= result <= 64, (result == 64) == (mask == 0)
  claim result == 64 or lane(mask, result)
  claim every k: Int {
    if lane(mask, k) { result <= k < 64 }
  }

  mask.trailing_zeros()
}

pub proof fn of_and(x: u64, y: u64, k: Int) {
  about lane(x & y, k)
  claim lane(x & y, k) == (lane(x, k) and lane(y, k))
}

pub proof fn of_or(x: u64, y: u64, k: Int) {
  about lane(x | y, k)
  claim lane(x | y, k) == (lane(x, k) or lane(y, k))
}

pub proof fn of_not(x: u64, k: Int) {
  about lane(~x, k)
  claim lane(~x, k) == (0 <= k < 64 and not lane(x, k))
}

pub proof fn of_shift(x: u64, k: Int) {
  about lane(x <<% 1, k)
  claim lane(x <<% 1, k) == (k < 64 and lane(x, k - 1))
}

pub proof fn of_run(first: Int, last: Int) {
  require 0 <= first <= last < 64
  claim every k: Int { lane(u64(1) <<% last, k) == (k == last) }
  claim every k: Int {
    lane((u64(1) <<% last) -% (u64(1) <<% first), k) == (first <= k < last)
  }
}

pub proof fn is_empty(mask: u64) {
  claim (mask == 0) == every k in 0..64 { not lane(mask, k) }
}

// As numbers, masks are ordered by the highest lane in which they differ.
pub proof fn highest_decides(x: u64, y: u64, at: Int) {
  require lane(x, at), not lane(y, at)
  require every k in at + 1..64 { not lane(y, k) }
  claim x > y

  is_empty(y >> at)
}
