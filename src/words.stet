// Reads a record eight bytes at a time. A word is little-endian, so its low byte comes first.

import ./model { are_same, byte }

// A stretch of consecutive bytes.
pub data Span { offset: Size, size: Size } where offset + size <= model.max_size

pub fn Span.end(self) -> Size { @offset + @size }

pub fn Span.moved(self, distance: Size) -> Span {
  require @offset + @size + distance <= model.max_size

  Span { ..self, offset: @offset + distance }
}

// Returns the eight bytes from `at` on, with zeros for any that lie past the end. That lets a plan
// use wide reads anywhere, even in a short record or in the last element of an array.
pub inline fn load(record: [u8], at: Int) -> u64 {
  require 0 <= at < record.size
  claim never panics
  claim every k in 0..8 {
    byte_of(result, k) == if at + k < record.size { record[at + k] } else { 0 }
  }

  claim result == word_at(record, at)

  excess = at + 8 - record.size
  if excess <= 0 {
    record.load_le64(at)
  } else if record.size >= 8 {
    record.load_le64(record.size - 8) >> (8 * excess)
  } else {
    record[at..].load_le64_padded()
  }
}

pub spec fn word_at(record: [u8], at: Int) -> u64 {
  opaque

  claim every k in 0..8 { byte_of(result, k) == byte(record, at + k) }

  u64(byte(record, at))
    | (u64(byte(record, at + 1)) << 8)
    | (u64(byte(record, at + 2)) << 16)
    | (u64(byte(record, at + 3)) << 24)
    | (u64(byte(record, at + 4)) << 32)
    | (u64(byte(record, at + 5)) << 40)
    | (u64(byte(record, at + 6)) << 48)
    | (u64(byte(record, at + 7)) << 56)
}

pub proof fn masks_apply_to_bytes(x: u64, y: u64, mask: u64) {
  claim ((x ^ y) & mask == 0)
    == every k in 0..8 { (byte_of(x, k) ^ byte_of(y, k)) & byte_of(mask, k) == 0 }
}

pub spec fn first_masked_difference(x: u64, y: u64, mask: u64) -> Int {
  opaque

  require (x ^ y) & mask != 0
  claim 0 <= result < 8 and (byte_of(x, result) ^ byte_of(y, result)) & byte_of(mask, result) != 0

  ((x ^ y) & mask).trailing_zeros() / 8
}

pub proof fn same_under_the_mask(x: u64, y: u64, mask: u64) {
  claim ((x ^ y) & mask == 0) == (x & mask == y & mask)
}

pub proof fn loads_a_word(record: [u8], at: Int) {
  require 0 <= at, at + 8 <= record.size
  claim record.load_le64(at) == word_at(record, at)
}

pub proof fn word_of_the_rest(record: [u8], start: Int, at: Int) {
  require 0 <= start <= record.size, 0 <= at
  claim word_at(record[start..], at) == word_at(record, start + at)
}

// Returns a mask of the lowest `count` bits.
pub inline fn low_bits(count: Int) -> u64 {
  require 1 <= count <= 64

  u64.max_value() >> (64 - count)
}

// Returns the first position from `start` up to `end` at which the records' bytes differ.
pub inline fn first_difference(a: [u8], b: [u8], start: Int, end: Int) -> Int? {
  require a.size == b.size, 0 <= start <= end <= a.size
  claim are_same(a, b, start, result else end)
  claim if result is some(found) { start <= found < end and a[found] != b[found] }

  var at = start
  while at + 32 <= end {
    var difference = u64(0)
    for k in 0..4 {
      difference |= a.load_le64(at + 8 * k) ^ b.load_le64(at + 8 * k)
    }

    if difference != 0 { break }
    prove every k in 0..4 { a.load_le64(at + 8 * k) == b.load_le64(at + 8 * k) }
    proof {
      same_loads(a, b, at)
      same_loads(a, b, at + 8)
    }

    at += 32
  }

  while at < end {
    invariant at >= start, are_same(a, b, start, at)

    proof lowest_bit_is_first_byte(a, b, at)
    difference = load(a, at) ^ load(b, at)
    if difference != 0 {
      found = at + difference.trailing_zeros() / 8
      return if found < end { found } else { none }
    }

    at += 8
  }

  none
}

proof fn same_loads(a: [u8], b: [u8], at: Int) {
  require 0 <= at, at + 8 <= min(a.size, b.size), a.load_le64(at) == b.load_le64(at)
  claim are_same(a, b, at, at + 8)
}

proof fn lowest_bit_is_first_byte(a: [u8], b: [u8], at: Int) {
  spec (x, y) = (word_at(a, at), word_at(b, at))
  spec count = (x ^ y).trailing_zeros() / 8
  claim are_same(a, b, at, at + count)
  claim if x ^ y == 0 {
    count == 8
  } else {
    count < 8 and byte(a, at + count) != byte(b, at + count)
  }

  lowest_bit_is_in_first_byte(x, y)
}

proof fn lowest_bit_is_in_first_byte(x: u64, y: u64) {
  spec count = (x ^ y).trailing_zeros() / 8
  claim every k in 0..8 { k >= count or byte_of(x, k) == byte_of(y, k) }
  claim if x ^ y == 0 { count == 8 } else { count < 8 and byte_of(x, count) != byte_of(y, count) }
}

// Returns a mask of the bytes of a word up to and including its first zero byte, or none if it has
// no zero byte.
pub inline fn through_terminator(word: u64) -> u64? {
  claim (result is none) == every k in 0..8 { byte_of(word, k) != 0 }
  claim if result is some(mask) {
    every k in 0..8 {
      byte_of(mask, k) == if every j in 0..k { byte_of(word, j) != 0 } { 0xff } else { 0 }
    }
  }

  zeros = mark_zeros(word)
  if zeros == 0 { none } else { zeros ^ (zeros - 1) }
}

// Sets the top bit of each zero byte. A borrow can set others, but only above the first.
pub inline fn mark_zeros(word: u64) -> u64 {
  (word -% 0x0101_0101_0101_0101) & ~word & 0x8080_8080_8080_8080
}

pub spec fn byte_of(word: u64, position: Int) -> u8 {
  require 0 <= position < 8

  u8.wrap(word >> (8 * position))
}
