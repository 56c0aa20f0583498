part of key

pub proof fn equal_records_mix_alike(key: Key, state: u64, a: [u8], b: [u8]) {
  require a.size >= size, b.size >= size, key.order(Pair { a, b }) is :equal
  claim key.mix(state, a) == key.mix(state, b)

  masks_tell_equality(key, a, b)
  words.same_under_the_mask(a.load_le64(0), b.load_le64(0), key.low_mask)
  words.same_under_the_mask(a.load_le64(8), b.load_le64(8), key.high_mask)
}

pub proof fn equal_short_records_mix_alike(key: ShortKey, state: u64, a: [u8], b: [u8]) {
  require a.size >= key.end, b.size >= key.end, key.order(Pair { a, b }) is :equal
  claim key.mix(state, a) == key.mix(state, b)

  mask_tells_equality(key, a, b)
  words.same_under_the_mask(key.word_of(a), key.word_of(b), key.key.low_mask)
}

spec fn Digit.weight(self, record: [u8], base: Int) -> Int {
  i8.wrap(byte(record, base + @source) ^ @flip)
}

spec fn Digit.order(self, pair: Pair) -> Order {
  claim (result is :equal)
    == (byte(pair.a, pair.base + @source) == byte(pair.b, pair.base + @source))

  model.order_of(@weight(pair.a, pair.base), @weight(pair.b, pair.base))
}

spec fn digits_order(digits: [Digit], pair: Pair) -> Order {
  model.first_unequal(digits.map(digit => digit.order(pair)))
}

spec fn Key.digit_in(self, k: Int) -> Digit {
  require 0 <= k < size

  @digits[min(size - 1 - k, @digits.size - 1)]
}

spec fn has_source(digits: [Digit], source: Int) -> Bool {
  any digit in digits { digit.source == source }
}

spec fn is_mask_of(mask: u64, digits: [Digit], start: Int) -> Bool {
  every k in 0..8 {
    byte_of(mask, k) == if has_source(digits, start + k) { 0xff } else { 0 }
  }
}

proof fn order_of_both(first: [Digit], second: [Digit], pair: Pair) {
  claim digits_order(first + second, pair)
    == model.then(digits_order(first, pair), digits_order(second, pair))

  model.first_unequal_of_both(
    first.map(digit => digit.order(pair)),
    second.map(digit => digit.order(pair)),
  )
}

proof fn digits_have_the_order(piece: Piece, role: Role, digits: [Digit], pair: Pair) {
  spec group = roles.group_of(piece, role, pair.base)

  require roles.plays(piece, role), role is not :float | :boolean | :text
  require digits.size == group.last + 1 - group.first
  require every i, digit in digits {
    pair.base + digit.source
        == (if group.is_little_endian() { group.last - i } else { group.first + i })
      and digit.flip == if i == 0 and role is :signed | :signed_big_endian { 0 } else { 0x80 }
  }

  claim digits_order(digits, pair) == piece.order(pair)

  roles.verdict_is_the_order(piece, role, pair)
  orders = digits.map(digit => digit.order(pair))
  decider = group.decider(pair.a, pair.b)
  at = if group.is_little_endian() { group.last - decider } else { decider - group.first }
  prove digits[at].weight(pair.a, pair.base) + digits[at].flip == group.weight(pair.a, decider)
  prove digits[at].weight(pair.b, pair.base) + digits[at].flip == group.weight(pair.b, decider)
  prove orders[at] == piece.order(pair)
  prove every i in 0..at { orders[i] is :equal }
  if orders[at] is not :equal { model.first_unequal_is_at(orders, at) }
}

proof fn copies_have_the_order(digits: [Digit], x: [u8], y: [u8], a: [u8], b: [u8]) {
  require every digit in digits {
    byte(x, digit.source) == byte(a, digit.source)
      and byte(y, digit.source) == byte(b, digit.source)
  }

  claim digits_order(digits, Pair { a: x, b: y }) == digits_order(digits, Pair { a, b })

  prove digits.map(digit => digit.order(Pair { a: x, b: y }))
    == digits.map(digit => digit.order(Pair { a, b }))
}

proof fn highest_lane_decides(key: Key, a: [u8], b: [u8], lead: Lead) {
  spec pair = Pair { a, b }

  require every k in 0..64 {
    lane(lead.a, k) == (k < size and key.digit_in(k).order(pair) is :greater)
      and lane(lead.b, k) == (k < size and key.digit_in(k).order(pair) is :less)
  }

  claim lead.verdict() == key.order(pair)

  lanes.is_empty(lead.a & lead.b)
  orders = key.digits.map(digit => digit.order(pair))
  if orders.find_where(found => found is not :equal) is some(at) {
    model.first_unequal_is_at(orders, at)
    prove every k in size - at..64 { not lane(lead.a, k) and not lane(lead.b, k) }

    if orders[at] is :greater {
      lanes.highest_decides(lead.a, lead.b, size - 1 - at)
    } else {
      lanes.highest_decides(lead.b, lead.a, size - 1 - at)
    }
  } else {
    lanes.is_empty(lead.a)
    lanes.is_empty(lead.b)
  }
}

proof fn masks_tell_equality(key: Key, a: [u8], b: [u8]) {
  spec low = (a.load_le64(0) ^ b.load_le64(0)) & key.low_mask
  spec high = (a.load_le64(8) ^ b.load_le64(8)) & key.high_mask

  require a.size >= size, b.size >= size

  claim (low == 0 and high == 0) == (key.order(Pair { a, b }) is :equal)

  word_tells_equality(key.digits, key.low_mask, 0, a.load_le64(0), b.load_le64(0), a, b)
  word_tells_equality(key.digits, key.high_mask, 8, a.load_le64(8), b.load_le64(8), a, b)
}

proof fn mask_tells_equality(key: ShortKey, a: [u8], b: [u8]) {
  require a.size >= key.end, b.size >= key.end
  claim ((key.word_of(a) ^ key.word_of(b)) & key.key.low_mask == 0)
    == (key.order(Pair { a, b }) is :equal)

  word_tells_equality(key.key.digits, key.key.low_mask, 0, key.word_of(a), key.word_of(b), a, b)
}

proof fn word_tells_equality(
  digits: [Digit],
  mask: u64,
  start: Int,
  x: u64,
  y: u64,
  a: [u8],
  b: [u8],
) {
  require is_mask_of(mask, digits, start)
  require every k in 0..8 {
    if has_source(digits, start + k) {
      byte_of(x, k) == byte(a, start + k) and byte_of(y, k) == byte(b, start + k)
    }
  }

  claim ((x ^ y) & mask == 0) == every digit in digits {
    if start <= digit.source < start + 8 { byte(a, digit.source) == byte(b, digit.source) }
  }

  words.masks_apply_to_bytes(x, y, mask)
  if (x ^ y) & mask == 0 {
    prove every digit in digits {
      if start <= digit.source < start + 8 { byte(a, digit.source) == byte(b, digit.source) }
    } by {
      prove byte_of(mask, digit.source - start) == 0xff
    }
  } else {
    k = words.first_masked_difference(x, y, mask)
    prove has_source(digits, start + k), byte(a, start + k) != byte(b, start + k)
  }
}
