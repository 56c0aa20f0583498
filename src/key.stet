// Runs integers and bytes that lie in a record's first two words. Such keys are common, and their
// calls are so short that each instruction shows.

import masks
import ./frame
import ./mixing
import ./model { Pair, byte }
import ./order { Order }
import ./pieces { Piece }
import ./proofs/lanes { lane }
import ./proofs/roles { Group }
import ./shape { Lead, Role }
import ./words { Span, byte_of }

part proofs/key

pub const size = 16

type Position = u8 where it < size

// One byte of the key's number. Its flip is 0x80 unless it's a sign byte, as in a Shape.
data Digit { source: Position, flip: u8 }

// For ordering, the record's bytes are shuffled into one 128-bit number, with the most significant
// in the last lane. So the fields may be declared in any order.
pub type Key {
  // The bits that count, in each word.
  low_mask: u64,
  high_mask: u64,
  // Each lane's digit.
  sources: [Position; size],
  flips: [u8; size],
  // These start with the most significant.
  digits: ProofOnly<List<Digit>>,
}
  claim 1 <= @digits.size <= size
  claim every k in 0..size {
    Digit { source: @sources[k], flip: @flips[k] } == @digits[min(size - 1 - k, @digits.size - 1)]
  }
  claim is_mask_of(@low_mask, @digits, 0), is_mask_of(@high_mask, @digits, 8)

pub spec fn Key.order(self, pair: Pair) -> Order { digits_order(@digits, pair) }

internal fn Key.fit(run: [Piece], room: Size) -> Key? {
  proved require pieces.fit(run, room)
  claim if result is some(key) {
    room >= size and every pair: Pair { key.order(pair) == pieces.order(run, pair) }
  }

  if room < size { none } else { Key.of_digits(try digits_of(run, proof_only(room))) }
}

// Returns none unless the pieces are integers and bytes, and fit in a key.
fn digits_of(run: [Piece], room: ProofOnly<Size>) -> List<Digit>? {
  proved require pieces.fit(run, room)
  claim if result is some(digits) {
    1 <= digits.size <= size
      and (every digit in digits { digit.source < room })
      and every pair: Pair { digits_order(digits, pair) == pieces.order(run, pair) }
  }

  var digits = List<Digit>()
  for done, piece in run {
    invariant digits.size <= size, every digit in digits { digit.source < room }
    invariant every pair: Pair {
      digits_order(digits, pair) == pieces.order(run[..done], pair)
    }

    (role, span) = try frame.role_of(piece)
    if role is :float | :boolean | :text or span.end() > size or digits.size + span.size > size {
      return none
    }

    prove piece.fits(room)
    more = field_digits(role, span)
    prove every pair: Pair {
      digits_order(digits + more, pair) == pieces.order(run[..done + 1], pair)
    } by {
      group = roles.group_of(piece, role, pair.base)
      prove roles.plays(piece, role)
      prove group.first == pair.base + span.offset, group.last + 1 - group.first == span.size
      prove group.is_little_endian() == (role is :unsigned | :signed)
      digits_have_the_order(piece, role, more, pair)
      order_of_both(digits, more, pair)

      // Without this step, the proof needs the longer search.
      prove pieces.order(run[..done + 1], pair)
        == model.then(pieces.order(run[..done], pair), piece.order(pair))
    }

    digits.append(more)
  }

  if digits.is_empty() { none } else { digits }
}

fn field_digits(role: Role, span: Span) -> List<Digit> {
  require span.offset + span.size <= size
  claim result.size == span.size,
    every i, digit in result {
      digit.source
          == (if role is :unsigned | :signed {
            span.offset + span.size - 1 - i
          } else {
            span.offset + i
          })
        and digit.flip == if i == 0 and role is :signed | :signed_big_endian { 0 } else { 0x80 }
    }

  var digits = List<Digit>()
  for i in 0..span.size {
    source = if role is :unsigned | :signed { span.end() - 1 - i } else { span.offset + i }
    is_sign = i == 0 and role is :signed | :signed_big_endian
    digits.push(Digit { source: u8(source), flip: if is_sign { 0 } else { 0x80 } })
  }

  digits
}

fn Key.of_digits(digits: [Digit]) -> Key {
  require 1 <= digits.size <= size
  claim result.digits == digits

  var mask = [u8(0); size]
  for done, digit in digits {
    invariant every k in 0..size {
      mask[k] == if has_source(digits[..done], k) { 0xff } else { 0 }
    }

    mask[Int(digit.source)] = 0xff
  }

  // Spare lanes repeat the least significant digit, which can't change the order.
  var sources = [Position(0); size], flips = [u8(0); size]
  for k in 0..size {
    invariant every j in 0..k {
      Digit { source: sources[j], flip: flips[j] } == digits[min(size - 1 - j, digits.size - 1)]
    }

    digit = digits[min(size - 1 - k, digits.size - 1)]
    (sources[k], flips[k]) = (digit.source, digit.flip)
  }

  proof {
    words.loads_a_word(mask, 0)
    words.loads_a_word(mask, 8)
  }

  Key {
    low_mask: mask.load_le64(0),
    high_mask: mask.load_le64(8),
    sources,
    flips,
    digits: proof_only(digits),
  }
}

pub inline fn Key.equal(self, a: [u8], b: [u8]) -> Bool {
  require a.size >= size, b.size >= size
  claim result == (@order(Pair { a, b }) is :equal)

  proof masks_tell_equality(self, a, b)
  low = (a.load_le64(0) ^ b.load_le64(0)) & @low_mask
  high = (a.load_le64(8) ^ b.load_le64(8)) & @high_mask
  low | high == 0
}

pub simd fn Key.compare(self, a: [u8], b: [u8]) -> Lead {
  require a.size >= size, b.size >= size
  claim result.verdict() == @order(Pair { a, b })

  var x = [u8(0); size], y = [u8(0); size]
  for k in 0..size { x[k] = a[k] }
  for k in 0..size { y[k] = b[k] }
  proof copies_have_the_order(@digits, x, y, a, b)
  @compare_rows(x, y)
}

pub inline fn Key.mix(self, state: u64, record: [u8]) -> u64 {
  require record.size >= size

  mixing.mix_pair(state, record.load_le64(0) & @low_mask, record.load_le64(8) & @high_mask)
}

inline fn Key.compare_rows(self, a: [u8; size], b: [u8; size]) -> Lead {
  claim result.verdict() == @order(Pair { a, b })

  var x = [i8(0); size], y = [i8(0); size]
  for k in 0..size { x[k] = i8.wrap(a[Int(@sources[k])] ^ @flips[k]) }
  for k in 0..size { y[k] = i8.wrap(b[Int(@sources[k])] ^ @flips[k]) }
  lead = Lead { a: masks.bitmask_x16(k => x[k] > y[k]), b: masks.bitmask_x16(k => y[k] > x[k]) }

  proof highest_lane_decides(self, a, b, lead)
  lead
}

// The key of a record that's no longer than a word, and is read as one.
pub type ShortKey { pub readonly end: Size, key: Key }
  claim @end <= 8, every digit in @key.digits { digit.source < @end }

pub spec fn ShortKey.order(self, pair: Pair) -> Order { @key.order(pair) }

internal fn ShortKey.fit(run: [Piece], room: Size) -> ShortKey? {
  proved require pieces.fit(run, room)
  claim if result is some(key) {
    key.end == room and every pair: Pair { key.order(pair) == pieces.order(run, pair) }
  }

  if room > 8 { return none }
  ShortKey { end: room, key: Key.of_digits(try digits_of(run, proof_only(room))) }
}

pub inline fn ShortKey.equal(self, a: [u8], b: [u8]) -> Bool {
  require a.size >= @end, b.size >= @end
  claim result == (@order(Pair { a, b }) is :equal)

  proof mask_tells_equality(self, a, b)
  (@word_of(a) ^ @word_of(b)) & @key.low_mask == 0
}

pub simd fn ShortKey.compare(self, a: [u8], b: [u8]) -> Lead {
  require a.size >= @end, b.size >= @end
  claim result.verdict() == @order(Pair { a, b })

  var x = [u8(0); size], y = [u8(0); size]
  x.store_le64(0, @word_of(a))
  y.store_le64(0, @word_of(b))

  proof copies_have_the_order(@key.digits, x, y, a, b)
  @key.compare_rows(x, y)
}

pub inline fn ShortKey.mix(self, state: u64, record: [u8]) -> u64 {
  require record.size >= @end

  mixing.mix(state, @word_of(record) & @key.low_mask)
}

inline fn ShortKey.word_of(self, record: [u8]) -> u64 {
  require record.size >= @end
  claim every k in 0..@end { byte_of(result, k) == byte(record, k) }

  record[..@end].load_le64_padded()
}
