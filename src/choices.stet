// Runs an array or a tuple of unions of one type, with one in each row.

import ./choice { Choice }
import ./control { Stride }
import ./pieces { Piece }
import ./shape { Lead }

const cache_line = 64

// The first element's row moves on by `step` at a time, until it has moved by `last`.
pub type Choices<n> { first: Choice<n>, step: Stride, last: Size, pub readonly end: Size }
  where last + first.frame.end == end

// The run has the first element's pieces.
pub fn Choices.fit<n>(run: [Piece], room: Size, step: Stride, last: Size) -> Choices<n>? {
  first = try Choice<n>.fit(run, room - last)
  Choices<n> { end: last + first.frame.end, first, step, last }
}

pub simd fn Choices.compare(self, a: [u8], b: [u8]) -> Lead {
  require a.size >= @end, b.size >= @end

  // If the first element ties, the next ones' bytes should already be on their way.
  reach = min(@end - 1, @first.frame.end + 2 * cache_line)
  for ahead in [reach, reach >> 1] {
    a.prefetch(ahead)
    b.prefetch(ahead)
  }

  var at: Size = 0
  loop {
    shape = @first.shape_for(a[at..])
    (x, y) = (@first.frame.load(a[at..]), @first.frame.load(b[at..]))
    if at >= @last or not shape.have_same_live_bytes(x, y) {
      // They may still tie, if they only differ in the signs of zeros.
      lead = shape.compare(x, y)
      if at >= @last or not lead.is_tie() { return lead }
    }

    at = min(at + @step, @last)
  }
}

pub simd fn Choices.mix(self, start: u64, record: [u8]) -> u64? {
  require record.size >= @end

  var state = start
  for at in 0..=@last by @step {
    state = try @first.shape_for(record[at..]).mix(state, @first.frame.load(record[at..]))
  }

  state
}
