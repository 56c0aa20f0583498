// Runs integers and bytes that lie in a record's first two words. Such keys are common, and their
// calls are so short that each instruction shows.

import masks
import ./frame
import ./mixing
import ./pieces { Piece }
import ./shape { Lead }

pub const size = 16

type Position = u8 where it < size

// For ordering, the record's bytes are shuffled into one 128-bit number, with the most significant
// in the last lane. So the fields may be declared in any order.
pub type Key {
  // The bits that count, in each word.
  low_mask: u64,
  high_mask: u64,
  // The byte that each lane takes, and 0x80 unless it's a sign byte, as in a Shape.
  sources: [Position; size],
  flips: [u8; size],
}

pub fn Key.fit(run: [Piece], room: Size) -> Key? {
  if room < size { return none }

  // These start with the most significant byte.
  var bytes = List<(Position, u8)>(), mask = [u8(0); size]
  for piece in run {
    (role, span) = try frame.role_of(piece)
    if role is :float | :boolean | :text or span.end() > size or bytes.size + span.size > size {
      return none
    }

    mask[span.offset..span.end()].fill(0xff)
    for i in 0..span.size {
      position = if role is :unsigned | :signed { span.end() - 1 - i } else { span.offset + i }
      bytes.push(
        (u8(position), if i == 0 and role is :signed | :signed_big_endian { 0 } else { 0x80 })
      )
    }
  }

  // Spare lanes repeat the least significant byte, which can't change the order.
  (source, flip) = try bytes.last()
  var key = Key {
    low_mask: mask.load_le64(0),
    high_mask: mask.load_le64(8),
    sources: [source; size],
    flips: [flip; size],
  }

  for i, byte in bytes { (key.sources[size - 1 - i], key.flips[size - 1 - i]) = byte }
  key
}

pub inline fn Key.equal(self, a: [u8], b: [u8]) -> Bool {
  require a.size >= size, b.size >= size

  low = (a.load_le64(0) ^ b.load_le64(0)) & @low_mask
  high = (a.load_le64(8) ^ b.load_le64(8)) & @high_mask
  low | high == 0
}

pub simd fn Key.compare(self, a: [u8], b: [u8]) -> Lead {
  require a.size >= size, b.size >= size

  var x = [u8(0); size], y = [u8(0); size]
  for k in 0..size { x[k] = a[k] }
  for k in 0..size { y[k] = b[k] }
  @compare_rows(x, y)
}

pub inline fn Key.mix(self, state: u64, record: [u8]) -> u64 {
  require record.size >= size

  mixing.mix_pair(state, record.load_le64(0) & @low_mask, record.load_le64(8) & @high_mask)
}

inline fn Key.compare_rows(self, a: [u8; size], b: [u8; size]) -> Lead {
  var x = [i8(0); size], y = [i8(0); size]
  for k in 0..size { x[k] = i8.wrap(a[Int(@sources[k])] ^ @flips[k]) }
  for k in 0..size { y[k] = i8.wrap(b[Int(@sources[k])] ^ @flips[k]) }
  Lead { a: masks.bitmask_x16(k => x[k] > y[k]), b: masks.bitmask_x16(k => y[k] > x[k]) }
}

// The key of a record that's no longer than a word, and is read as one.
pub type ShortKey { pub readonly end: Size, key: Key }

pub fn ShortKey.fit(run: [Piece], room: Size) -> ShortKey? {
  if room > 8 { none } else { ShortKey { end: room, key: try Key.fit(run, size) } }
}

pub inline fn ShortKey.equal(self, a: [u8], b: [u8]) -> Bool {
  require a.size >= @end, b.size >= @end

  (@word_of(a) ^ @word_of(b)) & @key.low_mask == 0
}

pub simd fn ShortKey.compare(self, a: [u8], b: [u8]) -> Lead {
  require a.size >= @end, b.size >= @end

  var x = [u8(0); size], y = [u8(0); size]
  x.store_le64(0, @word_of(a))
  y.store_le64(0, @word_of(b))
  @key.compare_rows(x, y)
}

pub inline fn ShortKey.mix(self, state: u64, record: [u8]) -> u64 {
  require record.size >= @end

  mixing.mix(state, @word_of(record) & @key.low_mask)
}

inline fn ShortKey.word_of(self, record: [u8]) -> u64 {
  require record.size >= @end

  record[..@end].load_le64_padded()
}
