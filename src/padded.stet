// Reads a text whose trailing spaces don't count. It lies between `start` and `end`.

import ./model { byte }
import ./order { Order }
import ./text
import ./words { byte_of }

part proofs/padded

const eight_spaces: u64 = 0x2020_2020_2020_2020

// Orders two texts by their bytes, without their trailing spaces. Neither is trimmed first, so
// texts that differ early are told apart without reading the rest.
pub fn compare(a: [u8], b: [u8], start: Size, end: Size) -> Order {
  require start <= end <= a.size, end <= b.size
  claim result == model.padded_order(a, b, start, end)

  at = first_stop(a, b, start, end)
  proof first_stop_decides(a, b, start, at, end)
  match (is_blank(a, at, end), is_blank(b, at, end)) {
    (true, true) => :equal
    (true, false) => :less
    (false, true) => :greater
    (false, false) => order.of_keys(a[at], b[at])
  }
}

// Returns the position just after the last byte that counts, or `start` if none does.
pub fn trimmed_end(record: [u8], start: Size, end: Size) -> Size {
  require start <= end <= record.size
  claim result == model.trimmed_end(record, start, end)

  var at = start + record[start..end].find_or_end(0)
  while at - start >= 8 and record.load_le64(at - 8) == eight_spaces { at -= 8 }
  while at > start and record[at - 1] == ' ' { at -= 1 }
  at
}

// Returns the first position at which the texts differ or end.
inline fn first_stop(a: [u8], b: [u8], start: Size, end: Size) -> Size {
  require start <= end <= a.size, end <= b.size
  claim is_first_stop(a, b, start, result, end)

  var at: Int = text.skip_shared(a, b, start, end)
  while at < end {
    invariant at >= start, go_on(a, b, start, at)

    proof lowest_mark_is_first_stop(a, b, at)
    word = words.load(a, at)
    stops = (word ^ words.load(b, at)) | words.mark_zeros(word)
    if stops != 0 { return min(at + stops.trailing_zeros() / 8, end) }
    at += 8
  }

  end
}

// Whether the text has nothing but spaces from `start` on.
inline fn is_blank(record: [u8], start: Size, end: Size) -> Bool {
  require start <= end <= record.size
  claim result == (model.trimmed_end(record, start, end) == start)

  at = record[..end].skip(start, " ")
  at == end or record[at] == 0
}
