// Reads text that ends at a zero byte, a word at a time. It lies between `start` and `end`.

import ./order { Order }
import ./words

// Orders two texts by their bytes. A terminator is the least byte, so a prefix comes first.
pub fn compare(a: [u8], b: [u8], start: Size, end: Size) -> Order {
  require end <= a.size, end <= b.size

  for at in start..end by 8 {
    x = load_before(a, at, end)
    y = load_before(b, at, end)
    ending = words.through_terminator(x)

    // Swapping makes the first byte that differs the most significant.
    if (x ^ y) & (ending else u64.max_value()) != 0 {
      return order.of_keys(x.swap_bytes(), y.swap_bytes())
    }

    if ending is not none { break }
  }

  :equal
}

// Visits a text's words, up to the one with its terminator. What follows that is cleared.
pub inline fn each_word(record: [u8], start: Size, end: Size, visit: fn(u64)) {
  require end <= record.size

  for at in start..end by 8 {
    word = load_before(record, at, end)
    if words.through_terminator(word) is some(mask) { return visit(word & mask) }
    visit(word)
  }
}

// What lies after the field reads as zeros, which ends a text that fills it.
inline fn load_before(record: [u8], at: Size, end: Size) -> u64 {
  words.load(record, at) & words.low_bits(8 * min(end - at, 8))
}
