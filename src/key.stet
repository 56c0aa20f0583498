// Runs integers and bytes that lie in a record's first two words. Such keys are common, and their
// calls are so short that each instruction shows.

import masks
import ./frame
import ./mixing
import ./pieces { Piece }
import ./shape { Lead }

pub const size = 16

type Position = u8 where it < size

// For ordering, the record's bytes are shuffled into one 128-bit number, with the most significant
// in the last lane. So the fields may be declared in any order.
pub type Key {
  // The bits that count, in each word.
  low_mask: u64,
  high_mask: u64,
  // The byte that each lane takes, and 0x80 unless it's a sign byte, as in a Shape.
  sources: [Position; size],
  flips: [u8; size],
}

pub fn Key.fit(run: [Piece], room: Size) -> Key? {
  if room < size { return none }

  // These start with the most significant byte.
  var bytes = List<(Position, u8)>(), mask = [u8(0); size]
  for piece in run {
    (role, span) = try frame.role_of(piece)
    if role is :float | :boolean | :text or span.end() > size or bytes.size + span.size > size {
      return none
    }

    mask[span.offset..span.end()].fill(0xff)
    for i in 0..span.size {
      position = if role is :unsigned | :signed { span.end() - 1 - i } else { span.offset + i }
      bytes.push(
        (u8(position), if i == 0 and role is :signed | :signed_big_endian { 0 } else { 0x80 })
      )
    }
  }

  // Spare lanes repeat the least significant byte, which can't change the order.
  (source, flip) = try bytes.last()
  var key = Key {
    low_mask: mask.load_le64(0),
    high_mask: mask.load_le64(8),
    sources: [source; size],
    flips: [flip; size],
  }

  for i, byte in bytes { (key.sources[size - 1 - i], key.flips[size - 1 - i]) = byte }
  key
}

pub inline fn Key.equal(self, a: [u8], b: [u8]) -> Bool {
  require a.size >= size, b.size >= size

  low = (a.load_le64(0) ^ b.load_le64(0)) & @low_mask
  high = (a.load_le64(8) ^ b.load_le64(8)) & @high_mask
  low | high == 0
}

pub simd fn Key.compare(self, a: [u8], b: [u8]) -> Lead {
  require a.size >= size, b.size >= size

  (x, y) = (@shuffled(a), @shuffled(b))
  Lead { a: masks.bitmask_x16(k => x[k] > y[k]), b: masks.bitmask_x16(k => y[k] > x[k]) }
}

pub inline fn Key.mix(self, state: u64, record: [u8]) -> u64 {
  require record.size >= size

  mixing.mix_pair(state, record.load_le64(0) & @low_mask, record.load_le64(8) & @high_mask)
}

inline fn Key.shuffled(self, record: [u8]) -> [i8; size] {
  require record.size >= size

  var row = [u8(0); size], lanes = [i8(0); size]
  for k in 0..size { row[k] = record[k] }
  for k in 0..size { lanes[k] = i8.wrap(row[Int(@sources[k])] ^ @flips[k]) }
  lanes
}
