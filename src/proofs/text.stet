part of text

pub proof fn equal_texts_mix_alike(state: u64, a: [u8], b: [u8], at: Int, end: Int) {
  require text_order(a, b, at, end) is :equal
  decreases end - at
  claim hash(state, a, at, end) == hash(state, b, at, end)

  if at >= end { return }
  (x, y) = (word_before(a, at, end), word_before(b, at, end))
  compares_a_word(a, b, at, end)
  same_texts_end_alike(x, y)
  if words.through_terminator(x) is none {
    equal_texts_mix_alike(mixing.mix(state, x), a, b, at + 8, end)
  }
}

spec fn word_before(record: [u8], at: Int, end: Int) -> u64 {
  opaque

  require at < end
  claim every k in 0..8 {
    byte_of(result, k) == if at + k < end { byte(record, at + k) } else { 0 }
  }

  proof mask_keeps_low_bytes(words.word_at(record, at), min(end - at, 8))

  words.word_at(record, at) & words.low_bits(8 * min(end - at, 8))
}

proof fn mask_keeps_low_bytes(word: u64, count: Int) {
  require 1 <= count <= 8
  claim every k in 0..8 {
    byte_of(word & words.low_bits(8 * count), k) == if k < count { byte_of(word, k) } else { 0 }
  }
}

spec fn differ(x: u64, y: u64) -> Bool {
  (x ^ y) & (words.through_terminator(x) else u64.max_value()) != 0
}

// The first byte of two words that differs or ends a text, or else 8.
spec fn first_stop(x: u64, y: u64, from: Int) -> Int {
  opaque

  require 0 <= from <= 8
  decreases 8 - from
  claim from <= result <= 8
  claim every k in from..result { byte_of(x, k) == byte_of(y, k) and byte_of(x, k) != 0 }
  claim result == 8 or byte_of(x, result) != byte_of(y, result) or byte_of(x, result) == 0

  if from == 8 or byte_of(x, from) != byte_of(y, from) or byte_of(x, from) == 0 {
    from
  } else {
    first_stop(x, y, from + 1)
  }
}

proof fn compares_a_word(a: [u8], b: [u8], at: Int, end: Int) {
  spec (x, y) = (word_before(a, at, end), word_before(b, at, end))

  require at < end

  claim if differ(x, y) {
    text_order(a, b, at, end) == order.of_keys(x.swap_bytes(), y.swap_bytes())
      and text_order(a, b, at, end) is not :equal
  } else if words.through_terminator(x) is none {
    text_order(a, b, at, end) == text_order(a, b, at + 8, end)
  } else {
    text_order(a, b, at, end) is :equal
  }

  stop = first_stop(x, y, 0)
  first_stop_decides(x, y, stop)

  prove stop == 0 or byte_of(x, stop - 1) != 0
  text_goes_on(a, b, at, at + stop, end)
}

proof fn first_stop_decides(x: u64, y: u64, stop: Int) {
  require 0 <= stop <= 8,
    every k in 0..8 {
      k >= stop or (byte_of(x, k) == byte_of(y, k) and byte_of(x, k) != 0)
    }

  require stop == 8 or byte_of(x, stop) != byte_of(y, stop) or byte_of(x, stop) == 0
  claim differ(x, y) == (stop < 8 and byte_of(x, stop) != byte_of(y, stop))
  claim if differ(x, y) {
    order.of_keys(x.swap_bytes(), y.swap_bytes())
      == model.order_of(byte_of(x, stop), byte_of(y, stop))
  } else {
    (words.through_terminator(x) is none) == (stop == 8)
  }

  mask = words.through_terminator(x) else u64.max_value()
  words.masks_apply_to_bytes(x, y, mask)
  prove every k in 0..8 { k > stop or byte_of(mask, k) == 0xff }
  if stop < 8 and byte_of(x, stop) != byte_of(y, stop) {
    prove (byte_of(x, stop) ^ byte_of(y, stop)) & byte_of(mask, stop) != 0
    first_byte_leads(x, y, stop)
  } else {
    prove every k in 0..8 { (byte_of(x, k) ^ byte_of(y, k)) & byte_of(mask, k) == 0 }
  }
}

proof fn first_byte_leads(x: u64, y: u64, at: Int) {
  require 0 <= at < 8, byte_of(x, at) != byte_of(y, at)
  require every k in 0..8 { k >= at or byte_of(x, k) == byte_of(y, k) }
  claim (x.swap_bytes() < y.swap_bytes()) == (byte_of(x, at) < byte_of(y, at)) by bits
  claim x.swap_bytes() != y.swap_bytes() by bits
}

proof fn text_goes_on(a: [u8], b: [u8], start: Int, at: Int, end: Int) {
  require start <= at <= end, every i in start..at { byte(a, i) == byte(b, i) and byte(a, i) != 0 }
  decreases at - start
  claim text_order(a, b, start, end) == text_order(a, b, at, end)

  if start < at { text_goes_on(a, b, start + 1, at, end) }
}

proof fn same_texts_end_alike(x: u64, y: u64) {
  require not differ(x, y)
  claim words.through_terminator(x) == words.through_terminator(y)
  claim if words.through_terminator(x) is some(mask) { x & mask == y & mask } else { x == y }
}
