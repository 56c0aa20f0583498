part of padded

// Whether the texts neither differ nor end in these bytes.
pub spec fn go_on(a: [u8], b: [u8], start: Int, end: Int) -> Bool {
  every at in start..end { byte(a, at) == byte(b, at) and byte(a, at) != 0 }
}

pub spec fn is_first_stop(a: [u8], b: [u8], start: Int, at: Int, end: Int) -> Bool {
  start <= at <= end
    and go_on(a, b, start, at)
    and (at == end or byte(a, at) != byte(b, at) or byte(a, at) == 0)
}

// A text that's blank from the stop on is the start of the other, once it's trimmed.
pub proof fn first_stop_decides(a: [u8], b: [u8], start: Int, at: Int, end: Int) {
  spec (x, y) = (model.trimmed_end(a, at, end), model.trimmed_end(b, at, end))

  require is_first_stop(a, b, start, at, end)

  claim model.padded_order(a, b, start, end)
    == if x == at or y == at {
      model.order_of(x, y)
    } else {
      model.order_of(byte(a, at), byte(b, at))
    }

  // Neither text ends before the stop, so each ends where its rest does.
  prove model.text_end(a, start, end) == model.text_end(a, at, end)
  prove model.text_end(b, start, end) == model.text_end(b, at, end)
  if x > at and y > at { model.bytes_in_two_parts(a, b, start, at, min(x, y)) }
}

spec fn marks(x: u64, y: u64) -> u64 { (x ^ y) | words.mark_zeros(x) }

proof fn lowest_mark_is_first_stop(a: [u8], b: [u8], at: Int) {
  spec (x, y) = (words.word_at(a, at), words.word_at(b, at))
  spec count = marks(x, y).trailing_zeros() / 8
  claim is_first_stop(a, b, at, at + count, at + 8), (count == 8) == (marks(x, y) == 0)

  lowest_mark_is_in_first_stop(x, y)
}

proof fn lowest_mark_is_in_first_stop(x: u64, y: u64) {
  spec count = marks(x, y).trailing_zeros() / 8
  claim every k in 0..8 {
    k >= count or (byte_of(x, k) == byte_of(y, k) and byte_of(x, k) != 0)
  }

  claim if marks(x, y) == 0 {
    count == 8
  } else {
    count < 8 and (byte_of(x, count) != byte_of(y, count) or byte_of(x, count) == 0)
  }
}
