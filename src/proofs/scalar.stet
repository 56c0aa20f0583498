part of scalar

// The bits of a number, before they're made into a key.
pub spec fn Scalar.bits(self, word: u64) -> u64 {
  ((if @is_big_endian { word.swap_bytes() } else { word }) >> @shift) & @mask
}

proof fn has_the_same_key(number: Scalar, earlier: Scalar, record: [u8], base: Int) {
  spec moved = 8 * (number.offset - earlier.offset)

  require earlier.offset <= number.offset, number.limit() <= earlier.offset + 8
  require earlier.is_big_endian == number.is_big_endian
  require earlier.mask == number.mask, earlier.kind == number.kind
  require earlier.shift == number.shift + if number.is_big_endian { -moved } else { moved }

  claim earlier.key_at(record, base) == number.key_at(record, base)

  (late, early) = (word_at(record, base + number.offset), word_at(record, base + earlier.offset))
  words_overlap(record, base + earlier.offset, number.offset - earlier.offset)
  if number.is_big_endian {
    high_bits_overlap(early, moved / 8, number.shift, number.bit_count())
    high_bits_overlap(early.swap_bytes(), moved / 8, number.shift, number.bit_count())
    high_bits_overlap(late, moved / 8, number.shift, number.bit_count())
  } else {
    low_bits_overlap(early, moved / 8, number.shift, number.bit_count())
    low_bits_overlap(late, moved / 8, number.shift, number.bit_count())
  }
}

proof fn low_bits_overlap(word: u64, distance: Int, shift: Int, count: Int) {
  spec mask = words.low_bits(count)

  require 0 <= distance < 8, 0 <= shift, 1 <= count, 8 * distance + shift + count <= 64

  claim (word >> (8 * distance)) >> shift == word >> (shift + 8 * distance)
  claim ((word & words.low_bits(64 - 8 * distance)) >> shift) & mask == (word >> shift) & mask
}

proof fn high_bits_overlap(word: u64, distance: Int, shift: Int, count: Int) {
  spec mask = words.low_bits(count)

  require 0 <= distance < 8, 8 * distance <= shift, 1 <= count, shift + count <= 64

  claim (word >> (8 * distance)).swap_bytes() == word.swap_bytes() <<% (8 * distance)
  claim ((word <<% (8 * distance)) >> shift) & mask == (word >> (shift - 8 * distance)) & mask by {
    prove (word <<% (8 * distance)) >> (8 * distance) == word & words.low_bits(64 - 8 * distance)
    low_bits_overlap(word <<% (8 * distance), distance, shift - 8 * distance, count)
    low_bits_overlap(word, distance, shift - 8 * distance, count)
  }

  claim (word & words.low_bits(64 - 8 * distance)).swap_bytes() >> shift
    == word.swap_bytes() >> shift
}

proof fn footprint_ends(count: Int, shift: Int) {
  require 1 <= count, 0 <= shift, shift + count <= 64
  claim words.low_bits(count) << shift == words.low_bits(count) <<% shift
  claim (words.low_bits(count) <<% shift).bit_width() == count + shift
  claim (words.low_bits(count) <<% shift).swap_bytes().bit_width().ceil_div(8) == 8 - shift / 8
}

proof fn words_overlap(record: [u8], at: Int, distance: Int) {
  require 0 <= distance < 8
  claim word_at(record, at) >> (8 * distance)
    == word_at(record, at + distance) & words.low_bits(64 - 8 * distance)
}

// The bits that a Scalar picks from a word are the ones that the model reads a byte at a time.
pub proof fn bits_are_the_models(number: Scalar, field: layout.Bits, record: [u8], at: Int) {
  require 1 <= field.size <= 8, field.low + field.count <= 8 * field.size
  require number.bit_count() == field.count
  require number.shift == field.low + if number.is_big_endian { 64 - 8 * field.size } else { 0 }
  claim number.bits(word_at(record, at))
    == model.bit_field(model.unsigned(record, at, field.size, number.is_big_endian), field)
  claim if field.count == 8 * field.size {
    number.bits(word_at(record, at)) == model.unsigned(record, at, field.size, number.is_big_endian)
  }

  word = word_at(record, at)
  whole = if number.is_big_endian {
    word.swap_bytes() >> (64 - 8 * field.size)
  } else {
    word & words.low_bits(8 * field.size)
  }

  word_holds_the_integer(record, at, field.size)
  dividing_is_shifting(whole, field.low, field.count)
  other_bytes_drop_out(if number.is_big_endian { word.swap_bytes() } else { word }, field)
  prove (whole >> field.low) & number.mask == number.bits(word)
}

proof fn other_bytes_drop_out(word: u64, field: layout.Bits) {
  spec mask = words.low_bits(field.count)
  spec spare = 64 - 8 * field.size

  require 1 <= field.size <= 8, 1 <= field.count, field.low + field.count <= 8 * field.size

  claim ((word & words.low_bits(8 * field.size)) >> field.low) & mask == (word >> field.low) & mask
  claim (word >> spare) >> field.low == word >> (spare + field.low)
}

proof fn word_holds_the_integer(record: [u8], at: Int, size: Int) {
  require 1 <= size <= 8
  claim model.unsigned(record, at, size, false) == word_at(record, at) & words.low_bits(8 * size)
  claim model.unsigned(record, at, size, true)
    == word_at(record, at).swap_bytes() >> (64 - 8 * size)
}

proof fn dividing_is_shifting(word: u64, low: Int, count: Int) {
  require 1 <= count, 0 <= low, low + count <= 64
  claim Int(word) / (1 << low) % (1 << count) == (word >> low) & words.low_bits(count)
}

// A key is the number that those bits stand for, and a bias.
pub proof fn key_is_biased(number: Scalar, word: u64) {
  spec bits = number.bits(word)
  claim number.key(word) - number.bias() == match number.kind {
    :integer(0) => Int(bits)
    :integer(_) => model.with_sign(bits, number.bit_count())
    :boolean => if bits == 0 { 0 } else { 1 }
    :float(_) => model.float_rank(bits, number.bit_count() / 8)
  }

  if number.kind is :float(_) {
    float_keys_are_ranks(bits, number.bit_count() / 8)
  } else {
    flipping_adds_the_sign(bits, number.bit_count())
  }
}

proof fn flipping_adds_the_sign(bits: u64, count: Int) {
  require 1 <= count <= 64, bits <= words.low_bits(count)
  claim (bits ^ (u64(1) << (count - 1))) - (1 << (count - 1)) == model.with_sign(bits, count)
}

proof fn float_keys_are_ranks(bits: u64, size: Int) {
  spec mask = words.low_bits(8 * size)

  require size is 2 | 4 | 8, bits <= mask

  claim float_key(bits, mask, infinity_bits(size)) - (mask / 2 + 1) == model.float_rank(bits, size)
}

pub proof fn whole_bytes_are_the_models(number: Scalar, record: [u8], base: Int) {
  spec size = number.bit_count() / 8

  require number.fills_its_bytes()

  claim number.bits(word_at(record, base + number.offset))
    == model.unsigned(record, base + number.start(), size, number.is_big_endian)

  distance = number.start() - number.offset
  (early, late) = (word_at(record, base + number.offset), word_at(record, base + number.start()))
  words_overlap(record, base + number.offset, distance)
  word_holds_the_integer(record, base + number.start(), size)
  if number.is_big_endian {
    high_bits_overlap(early, distance, 64 - 8 * size, 8 * size)
    high_bits_overlap(early.swap_bytes(), distance, 64 - 8 * size, 8 * size)
    high_bits_overlap(late, distance, 64 - 8 * size, 8 * size)
    top_bytes_need_no_mask(late.swap_bytes(), size)
  } else {
    low_bits_overlap(late, distance, 0, 8 * size)
  }
}

proof fn top_bytes_need_no_mask(word: u64, size: Int) {
  require 1 <= size <= 8
  claim (word >> (64 - 8 * size)) & words.low_bits(8 * size) == word >> (64 - 8 * size)
}

pub proof fn integer_in_a_word(record: [u8], at: Int, distance: Int, size: Int) {
  require 0 <= distance, 1 <= size, distance + size <= 8
  claim (word_at(record, at) >> (8 * distance)) & words.low_bits(8 * size)
    == model.unsigned(record, at + distance, size, false)

  words_overlap(record, at, distance)
  word_holds_the_integer(record, at + distance, size)
  low_bits_overlap(word_at(record, at + distance), distance, 0, 8 * size)
}

// A plan may pass over a number whose raw bits are the same in both records. For an integer the
// reverse holds too, so equality may compare its raw bits in place of its value.
pub proof fn raw_bits_stand_for_keys(number: Scalar, x: u64, y: u64) {
  claim if (x ^ y) & number.footprint() == 0 { number.key(x) == number.key(y) }
  claim if number.kind is :integer(_) and number.key(x) == number.key(y) {
    (x ^ y) & number.footprint() == 0
  }

  if number.kind is :integer(sign) {
    (first, second) = if number.is_big_endian { (x.swap_bytes(), y.swap_bytes()) } else { (x, y) }
    flipping_loses_nothing(
      (first >> number.shift) & number.mask,
      (second >> number.shift) & number.mask,
      sign,
    )
  }

  if number.is_big_endian {
    swapping_moves_the_mask(x, y, number.mask <<% number.shift)
    shifting_moves_the_mask(x.swap_bytes(), y.swap_bytes(), number.mask, number.shift)
  } else {
    shifting_moves_the_mask(x, y, number.mask, number.shift)
  }
}

proof fn shifting_moves_the_mask(x: u64, y: u64, mask: u64, shift: Shift) {
  require (mask <<% shift) >> shift == mask
  claim ((x ^ y) & (mask <<% shift) == 0) == ((x >> shift) & mask == (y >> shift) & mask)
}

proof fn swapping_moves_the_mask(x: u64, y: u64, mask: u64) {
  claim ((x ^ y) & mask.swap_bytes() == 0) == ((x.swap_bytes() ^ y.swap_bytes()) & mask == 0)

  swapping_distributes(x, y)
  swapping_distributes(x ^ y, mask.swap_bytes())
}

proof fn swapping_distributes(x: u64, y: u64) {
  claim (x ^ y).swap_bytes() == x.swap_bytes() ^ y.swap_bytes() by bits
  claim (x & y).swap_bytes() == x.swap_bytes() & y.swap_bytes() by bits
  claim x.swap_bytes().swap_bytes() == x by bits
  claim (x.swap_bytes() == 0) == (x == 0) by bits
}

proof fn flipping_loses_nothing(x: u64, y: u64, sign: u64) {
  claim (x ^ sign == y ^ sign) == (x == y) by bits
}

pub proof fn footprint_is_inside(number: Scalar) {
  claim number.footprint() != 0
  claim number.offset + number.footprint().bit_width().ceil_div(8) == number.limit()
  claim every k in 0..8 {
    number.offset + k < number.limit() or words.byte_of(number.footprint(), k) == 0
  }

  footprint_ends(number.bit_count(), number.shift)
}

pub proof fn same_bytes_tie(number: Scalar, pair: Pair) {
  spec at = pair.base + number.offset

  require model.are_same(pair.a, pair.b, at, pair.base + number.limit())

  claim number.order(pair) is :equal

  (x, y) = (word_at(pair.a, at), word_at(pair.b, at))
  footprint_is_inside(number)
  if (x ^ y) & number.footprint() != 0 {
    k = words.first_masked_difference(x, y, number.footprint())
    prove words.byte_of(x, k) != words.byte_of(y, k), words.byte_of(number.footprint(), k) != 0
  }

  raw_bits_stand_for_keys(number, x, y)
}
