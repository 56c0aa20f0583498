// Runs a long array, with as many elements in each row as will fit.

import ./control { Repeat, Stride }
import ./frame { Frame }
import ./pieces { Piece }
import ./shape { Lead, Shape }

const lanes = frame.max_lanes

// The frame moves on by `step` at a time, until it has moved by `last`. The last row may overlap
// the one before, whose elements have tied already.
pub type Sweep {
  frame: Frame<lanes>,
  step: Stride,
  last: Size,
  pub readonly end: Size,
  is_plain: Bool,
  shape: Shape<lanes>,
} where last + frame.end == end

pub fn Sweep.fit(array: Repeat<List<Piece>>, room: Size) -> Sweep? {
  if not frame.may_fit(array.body) { return none }
  count = max(min(lanes, array.span.size) / array.stride, 1)
  var run = List<Piece>()
  for i in 0..count {
    run.append(pieces.moved(array.body, array.span.offset + i * array.stride))
  }

  step = count * array.stride
  last = array.span.size - step
  (fitted, shapes) = try frame.fit<lanes>([run], room - last)
  Sweep {
    frame: fitted,
    step,
    last,
    end: last + fitted.end,
    is_plain: shapes[0].is_plain(),
    shape: shapes[0],
  }
}

pub simd fn Sweep.compare(self, a: [u8], b: [u8]) -> Lead {
  require a.size >= @end, b.size >= @end

  var at: Size = 0
  while at < @last {
    (x, y) = (@frame.load(a[at..]), @frame.load(b[at..]))
    if not @shape.have_same_bytes(x, y) {
      lead = @compare_rows(x, y)
      if not lead.is_tie() { return lead }
    }

    at += @step
  }

  @compare_rows(@frame.load(a[@last..]), @frame.load(b[@last..]))
}

inline fn Sweep.compare_rows(self, a: [u8; lanes], b: [u8; lanes]) -> Lead {
  if @is_plain { @shape.compare_plain(a, b) } else { @shape.compare(a, b) }
}

pub simd fn Sweep.mix(self, start: u64, record: [u8]) -> u64? {
  require record.size >= @end

  var state = start, at: Size = 0
  loop {
    row = @frame.load(record[at..])
    state = if @is_plain { @shape.mix_plain(state, row) } else { try @shape.mix(state, row) }
    if at >= @last { return state }
    at = min(at + @step, @last)
  }
}
