// Reads text that ends at a zero byte, a word at a time. It lies between `start` and `end`.

import masks
import ./mixing
import ./model { byte, text_order }
import ./order { Order }
import ./waste
import ./words { byte_of }

part proofs/text

// A text in a field that's larger than this may be read in blocks. No loop passes over such a field
// with wide reads, so an array of full ones would be several times slower if it were read in words.
const max_short_size = waste.max_text_size
const block_size = 64

// Orders two texts by their bytes. A terminator is the least byte, so a prefix comes first.
pub inline fn compare(a: [u8], b: [u8], start: Size, end: Size) -> Order {
  require start <= end <= a.size, end <= b.size
  claim result == text_order(a, b, start, end)

  from = skip_shared(a, b, start, end)
  proof text_goes_on(a, b, start, from, end)
  compare_words(a, b, from, end)
}

fn compare_words(a: [u8], b: [u8], start: Size, end: Size) -> Order {
  require end <= a.size, end <= b.size
  claim result == text_order(a, b, start, end)

  var at: Int = start
  while at < end {
    invariant text_order(a, b, at, end) == text_order(a, b, start, end)

    proof compares_a_word(a, b, at, end)
    x = load_before(a, at, end)
    y = load_before(b, at, end)
    ending = words.through_terminator(x)

    // Swapping makes the first byte that differs the most significant.
    if (x ^ y) & (ending else u64.max_value()) != 0 {
      return order.of_keys(x.swap_bytes(), y.swap_bytes())
    }

    if ending is not none { break }
    at += 8
  }

  :equal
}

// Passes over some of the bytes, from `start` on, in which two long texts neither differ nor end.
pub inline fn skip_shared(a: [u8], b: [u8], start: Size, end: Size) -> Size {
  require start <= end <= a.size, end <= b.size
  claim start <= result <= end
  claim every at in start..result { byte(a, at) == byte(b, at) and byte(a, at) != 0 }

  if end - start <= max_short_size { return start }

  // One byte spares most short texts the call.
  last = start + block_size - 1
  if a[last] == b[last] and a[last] != 0 { skip_blocks(a, b, start, end) } else { start }
}

simd fn skip_blocks(a: [u8], b: [u8], start: Size, end: Size) -> Size {
  require start <= end <= a.size, end <= b.size
  claim start <= result <= end
  claim every at in start..result { byte(a, at) == byte(b, at) and byte(a, at) != 0 }

  var at = start
  while at + block_size <= end {
    (x, y) = (a[at..at + block_size], b[at..at + block_size])
    if masks.bitmask_x64(k => (x[k] != y[k]) | (x[k] == 0)) != 0 { break }
    at += block_size
  }

  at
}

// Mixes in a text's words, up to the one with its terminator. What follows that is cleared.
pub inline fn mix(first_state: u64, record: [u8], start: Size, end: Size) -> u64 {
  require end <= record.size
  claim result == hash(first_state, record, start, end)

  var state = first_state, at: Int = start
  while at < end {
    invariant hash(state, record, at, end) == hash(first_state, record, start, end)

    word = load_before(record, at, end)
    if words.through_terminator(word) is some(mask) { return mixing.mix(state, word & mask) }
    state = mixing.mix(state, word)
    at += 8
  }

  state
}

// What `mix` returns.
pub spec fn hash(state: u64, record: [u8], at: Int, end: Int) -> u64 {
  decreases end - at

  if at >= end { return state }
  word = word_before(record, at, end)
  if words.through_terminator(word) is some(mask) { return mixing.mix(state, word & mask) }
  hash(mixing.mix(state, word), record, at + 8, end)
}

// What lies after the field reads as zeros, which ends a text that fills it.
inline fn load_before(record: [u8], at: Size, end: Size) -> u64 {
  require at < end <= record.size
  claim result == word_before(record, at, end)

  words.load(record, at) & words.low_bits(8 * min(end - at, 8))
}
