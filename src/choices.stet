// Runs an array or a tuple of unions of one type, with one in each row.

import ./choice { Choice }
import ./control { Stride }
import ./model { Pair }
import ./order { Order }
import ./pieces { Piece }
import ./proofs/limits { max_slice_size }
import ./proofs/rows
import ./shape { Lead }

const cache_line = 64

// The first element's row moves on by `step` at a time, until it has moved by `last`.
pub type Choices<n> { first: Choice<n>, step: Stride, last: Size, pub readonly end: Size }
  where last + first.frame.end == end

pub spec fn Choices.order(self, pair: Pair, from: Int) -> Order {
  rows.order(@first.run, @step, @last, from, pair)
}

// The run has the first element's pieces.
internal fn Choices.fit<n>(run: [Piece], room: Size, step: Stride, last: Size) -> Choices<n>? {
  proved require last <= room, pieces.fit(run, room - last)
  claim if result is some(choices) {
    choices.end <= room and every pair: Pair {
      choices.order(pair, 0) == rows.order(run, step, last, 0, pair)
    }
  }

  first = try Choice<n>.fit(run, room - last)
  Choices<n> { end: last + first.frame.end, first, step, last }
}

pub simd fn Choices.compare(self, a: [u8], b: [u8]) -> Lead {
  require a.size >= @end, b.size >= @end
  claim result.allows(@order(Pair { a, b }, 0))

  // If the first element ties, the next ones' bytes should already be on their way.
  reach = min(@end - 1, @first.frame.end + 2 * cache_line)
  for ahead in [reach, reach >> 1] {
    a.prefetch(ahead)
    b.prefetch(ahead)
  }

  var at: Size = 0
  loop {
    invariant at <= @last, @order(Pair { a, b }, at) == @order(Pair { a, b }, 0)

    proof choice.shape_stands_for_records(@first, a, b, at)
    shape = @first.shape_for(a[at..])
    (x, y) = (@first.frame.load(a[at..]), @first.frame.load(b[at..]))
    if at >= @last or not shape.have_same_live_bytes(x, y) {
      // They may still tie, if they only differ in the signs of zeros.
      lead = shape.compare(x, y)
      if at >= @last or not lead.is_tie() { return lead }
    }

    at = min(at + @step, @last)
  }
}

pub simd fn Choices.mix(self, first_state: u64, record: [u8]) -> u64? {
  require record.size >= @end
  claim result == @hash(first_state, record, 0)

  var state = first_state, at: Size = 0
  loop {
    invariant at <= @last, @hash(state, record, at) == @hash(first_state, record, 0)

    state = try @first.mix_row(state, record[at..])
    if at >= @last { return state }
    at = min(at + @step, @last)
  }
}

// What `mix` returns, from the row at `at` on.
pub spec fn Choices.hash(self, state: u64, record: [u8], at: Int) -> u64? {
  require @end <= record.size <= max_slice_size, 0 <= at <= @last
  decreases @last - at

  mixed = try @first.mix_row(state, record[at..])
  if at == @last { mixed } else { @hash(mixed, record, min(at + @step, @last)) }
}

pub proof fn equal_records_mix_alike<n>(
  choices: Choices<n>,
  state: u64,
  a: [u8],
  b: [u8],
  at: Int,
) {
  require choices.end <= a.size <= max_slice_size,
    choices.end <= b.size <= max_slice_size,
    0 <= at <= choices.last
  require choices.order(Pair { a, b }, at) is :equal
  decreases choices.last - at
  claim choices.hash(state, a, at) == choices.hash(state, b, at)

  choice.equal_records_mix_alike(choices.first, state, a, b, at)
  if at < choices.last and choices.first.mix_row(state, a[at..]) is some(mixed) {
    equal_records_mix_alike(choices, mixed, a, b, min(at + choices.step, choices.last))
  }
}
