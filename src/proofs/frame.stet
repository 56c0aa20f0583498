part of frame

spec fn is_flat_in(piece: Piece, room: Int) -> Bool {
  match piece {
    :scalar(number) => number.limit() <= room
    :bytes(span) | :text(span) => span.size > 0 and span.offset + span.size <= room
    :padded_text(_) | :repeat(_) | :branch(_) | :counted(_) => false
  }
}

// What a shape finds in two rows is true of the records that they were loaded from.
pub proof fn rows_stand_for_records<n>(
  frame: Frame<n>,
  shape: Shape<n>,
  run: [Piece],
  x: [u8],
  y: [u8],
  pair: Pair,
) {
  spec answer = pieces.order(run, pair)

  require frame.lays_out(shape, run)
  require frame.is_row(x, pair.a, pair.base), frame.is_row(y, pair.b, pair.base)

  claim if shape.ties(x, y) { answer is :equal }
  claim if shape.tells_apart(x, y) { answer is not :equal }
  claim every found: Order {
    if shape.has_verdict(x, y, found) { answer == found }
  }

  claim if answer is :equal {
    every group in shape.groups { group.is_alike(x, y) }
  }

  orders = run.map(piece => piece.order(pair))
  prove every i, group in shape.groups {
    (group.verdict(x, y) is none or group.verdict(x, y) == orders[i])
      and (orders[i] is not :equal or group.is_alike(x, y))
  } by {
    roles.verdict_is_the_order(run[i], group.role, pair)
    lanes_have_the_verdict(frame, group, roles.group_of(run[i], group.role, pair.base), x, y, pair)
  }

  prove every i in 0..run.size {
    if shape.ties_before(x, y, i) and orders[i] is not :equal { answer == orders[i] }
  } by {
    model.first_unequal_is_at(orders, i)
  }
}

spec fn Frame.copies(self, lanes: Group, bytes: Group, base: Int) -> Bool {
  lanes.role == bytes.role
    and @shows(lanes, Group { ..bytes, first: bytes.first - base, last: bytes.last - base })
}

proof fn lanes_have_the_verdict<n>(
  frame: Frame<n>,
  lanes: Group,
  bytes: Group,
  x: [u8],
  y: [u8],
  pair: Pair,
) {
  require frame.copies(lanes, bytes, pair.base), bytes.first <= bytes.last
  require frame.is_row(x, pair.a, pair.base), frame.is_row(y, pair.b, pair.base)
  claim lanes.verdict(x, y) == bytes.verdict(pair.a, pair.b)
  claim lanes.is_alike(x, y) == bytes.is_alike(pair.a, pair.b)

  at = lanes.decider(x, y)
  source = pair.base + frame.source(at)
  lanes_are_the_same_float(frame, lanes, bytes, x, pair.a, pair.base)
  lanes_are_the_same_float(frame, lanes, bytes, y, pair.b, pair.base)
  if lanes.is_little_endian() {
    prove every j in source + 1..bytes.last + 1 { byte(pair.a, j) == byte(pair.b, j) } by {
      k = frame.last_lane(lanes, j - pair.base)
      prove at < k <= lanes.last, pair.base + frame.source(k) == j
    }
  } else {
    prove every j in bytes.first..source { not bytes.stops(pair.a, pair.b, j) } by {
      k = frame.first_lane(lanes, j - pair.base)
      prove lanes.first <= k < at, pair.base + frame.source(k) == j
    }
  }
}

// A byte that both halves hold has two lanes in its group.
spec fn Frame.first_lane(self, lanes: Group, offset: Int) -> Int {
  if lanes.first < n / 2 and offset < @first + n / 2 {
    offset - @first
  } else {
    offset - @second + n / 2
  }
}

spec fn Frame.last_lane(self, lanes: Group, offset: Int) -> Int {
  if lanes.last >= n / 2 and offset >= @second { offset - @second + n / 2 } else { offset - @first }
}

proof fn lanes_are_the_same_float<n>(
  frame: Frame<n>,
  lanes: Group,
  bytes: Group,
  row: [u8],
  record: [u8],
  base: Int,
) {
  require frame.copies(lanes, bytes, base), frame.is_row(row, record, base)
  claim byte(row, lanes.last) == byte(record, bytes.last)
  claim lanes.is_zero(row) == bytes.is_zero(record)

  if lanes.is_zero(row) {
    prove every j in bytes.first..bytes.last { byte(record, j) == 0 } by {
      k = frame.first_lane(lanes, j - base)
      prove lanes.first <= k < lanes.last, base + frame.source(k) == j
    }
  }
}
