// Runs a long array, with as many elements in each row as will fit.

import ./control { Repeat, Stride }
import ./frame { Frame }
import ./mixing
import ./model { Pair }
import ./order { Order }
import ./pieces { Piece }
import ./proofs/limits { max_slice_size }
import ./proofs/rows
import ./shape { Lead, Shape }

const lanes = frame.max_lanes

// The frame moves on by `step` at a time, until it has moved by `last`. The last row may overlap
// the one before, whose elements have tied already.
pub type Sweep {
  frame: Frame<lanes>,
  step: Stride,
  last: Size,
  pub readonly end: Size,
  is_plain: Bool,
  shape: Shape<lanes>,
  run: ProofOnly<List<Piece>>,
} where last + frame.end == end
  claim @frame.lays_out(@shape, @run), @is_plain == @shape.is_plain()

pub spec fn Sweep.order(self, pair: Pair, from: Int) -> Order {
  rows.order(@run, @step, @last, from, pair)
}

internal fn Sweep.fit(array: Repeat<List<Piece>>, room: Size) -> Sweep? {
  proved require Piece.repeat(array).fits(room)
  claim if result is some(sweep) {
    sweep.end <= room
      and every pair: Pair { sweep.order(pair, 0) == Piece.repeat(array).order(pair) }
  }

  if not frame.may_fit(array.body) { return none }
  count = max(min(lanes, array.span.size) / array.stride, 1)
  run = first_elements(array, count)
  step = count * array.stride
  last = array.span.size - step
  proof pieces.more_room_is_enough(run, array.span.offset + step, room - last)
  spec whole = rows.Array {
    body: array.body,
    stride: array.stride,
    count: array.count(),
    offset: array.span.offset,
    per_row: count,
  }

  prove every pair: Pair {
    rows.order(run, step, last, 0, pair) == Piece.repeat(array).order(pair)
  } by {
    rows.cover_the_array(whole, run, 0, pair)
  }

  spec row = run
  (fitted, shapes) = try frame.fit<lanes>([run], room - last)
  Sweep {
    frame: fitted,
    step,
    last,
    end: last + fitted.end,
    is_plain: shapes[0].is_plain(),
    shape: shapes[0],
    run: proof_only(row),
  }
}

fn first_elements(array: Repeat<List<Piece>>, count: Size) -> List<Piece> {
  proved require pieces.fit(array.body, array.stride), count * array.stride <= array.span.size
  claim pieces.fit(result, array.span.offset + count * array.stride)
  claim every pair: Pair {
    pieces.order(result, pair)
      == pieces.elements_order(array.body, array.stride, count, pair.moved(array.span.offset))
  }

  var run = List<Piece>()
  for i in 0..count {
    offset = array.span.offset + i * array.stride
    proof pieces.more_room_is_enough(array.body, array.stride, model.max_size - offset)
    element = pieces.moved(array.body, offset)
    proof {
      pieces.moving_keeps_the_fit(array.body, element, offset, array.stride)
      pieces.more_room_is_enough(run, offset, offset + array.stride)
    }

    prove every pair: Pair {
      pieces.order(element, pair) == pieces.order(array.body, pair.moved(offset))
    } by {
      pieces.moving_keeps_the_order(array.body, element, offset, pair)
    }

    run.append(element)
  }

  run
}

pub simd fn Sweep.compare(self, a: [u8], b: [u8]) -> Lead {
  require a.size >= @end, b.size >= @end
  claim result.allows(@order(Pair { a, b }, 0))

  var at: Size = 0
  while at < @last {
    invariant @order(Pair { a, b }, min(at, @last)) == @order(Pair { a, b }, 0)

    (x, y) = (@frame.load(a[at..]), @frame.load(b[at..]))
    proof frame.rows_stand_for_records(@frame, @shape, @run, x, y, Pair { a, b, base: at })
    if not @shape.have_same_bytes(x, y) {
      lead = @compare_rows(x, y)
      if not lead.is_tie() { return lead }
    }

    at += @step
  }

  (x, y) = (@frame.load(a[@last..]), @frame.load(b[@last..]))
  proof frame.rows_stand_for_records(@frame, @shape, @run, x, y, Pair { a, b, base: @last })
  @compare_rows(x, y)
}

inline fn Sweep.compare_rows(self, a: [u8; lanes], b: [u8; lanes]) -> Lead {
  claim @shape.has_verdict(a, b, result.verdict())

  if @is_plain { @shape.compare_plain(a, b) } else { @shape.compare(a, b) }
}

// Each row is hashed from `first_state`, and then mixed in if there are several. So the secrets for
// a row's words are only worked out once, and its products don't wait for the row before.
pub simd fn Sweep.mix(self, first_state: u64, record: [u8]) -> u64? {
  require record.size >= @end
  claim result == @hash(first_state, first_state, record, 0)

  if @last == 0 { return @mix_row(first_state, record, 0) }
  var state = first_state, at: Size = 0
  loop {
    invariant at <= @last,
      @hash(first_state, state, record, at) == @hash(first_state, first_state, record, 0)

    state = mixing.mix(state, try @mix_row(first_state, record, at))
    if at >= @last { return state }
    at = min(at + @step, @last)
  }
}

inline fn Sweep.mix_row(self, state: u64, record: [u8], at: Size) -> u64? {
  require record.size >= @end, at <= @last
  claim never panics

  row = @frame.load(record[at..])
  if @is_plain { @shape.mix_plain(state, row) } else { @shape.mix(state, row) }
}

// What `mix` returns, from the row at `at` on.
pub spec fn Sweep.hash(self, first_state: u64, state: u64, record: [u8], at: Int) -> u64? {
  require @end <= record.size <= max_slice_size, 0 <= at <= @last
  decreases @last - at

  if @last == 0 { return @mix_row(first_state, record, 0) }
  mixed = mixing.mix(state, try @mix_row(first_state, record, at))
  if at == @last { mixed } else { @hash(first_state, mixed, record, min(at + @step, @last)) }
}

pub proof fn equal_records_mix_alike(
  sweep: Sweep,
  first_state: u64,
  state: u64,
  a: [u8],
  b: [u8],
  at: Int,
) {
  require sweep.end <= a.size <= max_slice_size,
    sweep.end <= b.size <= max_slice_size,
    0 <= at <= sweep.last
  require sweep.order(Pair { a, b }, at) is :equal
  decreases sweep.last - at
  claim sweep.hash(first_state, state, a, at) == sweep.hash(first_state, state, b, at)

  (x, y) = (sweep.frame.load(a[at..]), sweep.frame.load(b[at..]))
  frame.rows_stand_for_records(sweep.frame, sweep.shape, sweep.run, x, y, Pair { a, b, base: at })
  shape.alike_rows_mix_alike(sweep.shape, first_state, x, y)
  if at < sweep.last and sweep.mix_row(first_state, a, at) is some(row) {
    equal_records_mix_alike(
      sweep,
      first_state,
      mixing.mix(state, row),
      a,
      b,
      min(at + sweep.step, sweep.last),
    )
  }
}
