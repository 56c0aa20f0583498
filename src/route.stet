// Chooses the quickest way to run a plan. Whatever vectors can't do is left to its general steps.

import ./choice { Choice }
import ./choices { Choices }
import ./control { Repeat, Stride }
import ./key { Key, ShortKey }
import ./model { Pair }
import ./order { Order }
import ./pieces { Piece }
import ./proofs/limits { max_slice_size }
import ./proofs/rows
import ./shape { Lead }
import ./sweep { Sweep }
import ./window { Window }

// The number in a case's name is the count of its lanes.
pub type Route =
  | short_key(ShortKey)
  | key(Key)
  | window16(Window<16>)
  | window32(Window<32>)
  | window64(Window<64>)
  | choice16(Choice<16>)
  | choice32(Choice<32>)
  | choice64(Choice<64>)
  | choices16(Choices<16>)
  | choices32(Choices<32>)
  | choices64(Choices<64>)
  | sweep(Sweep)
  | general

// The order that the route's answers stand for.
pub spec fn Route.order(self, pair: Pair) -> Order {
  match self {
    :short_key(part) => part.order(pair)
    :key(part) => part.order(pair)
    :window16(part) => pieces.order(part.run, pair)
    :window32(part) => pieces.order(part.run, pair)
    :window64(part) => pieces.order(part.run, pair)
    :choice16(part) => pieces.order(part.run, pair)
    :choice32(part) => pieces.order(part.run, pair)
    :choice64(part) => pieces.order(part.run, pair)
    :choices16(part) => part.order(pair, 0)
    :choices32(part) => part.order(pair, 0)
    :choices64(part) => part.order(pair, 0)
    :sweep(part) => part.order(pair, 0)
    :general => :equal
  }
}

// Whether the route can stand for these pieces, and reads only the first `room` bytes.
pub spec fn Route.runs(self, run: [Piece], room: Int) -> Bool {
  self is :general
    or (@end() <= room and every pair: Pair { @order(pair) == pieces.order(run, pair) })
}

// Returns a route for pieces that fit in one row, which reads only the first `room` bytes.
internal fn for_row(run: [Piece], room: Size) -> Route? {
  proved require pieces.fit(run, room)
  claim if result is some(route) { route.runs(run, room) }

  if ShortKey.fit(run, room) is some(fitted) { return :short_key(fitted) }
  if Key.fit(run, room) is some(fitted) { return :key(fitted) }
  if Window<16>.fit(run, room) is some(fitted) { return :window16(fitted) }
  if Window<32>.fit(run, room) is some(fitted) { return :window32(fitted) }
  if Window<64>.fit(run, room) is some(fitted) { return :window64(fitted) }
  if Choice<16>.fit(run, room) is some(fitted) { return :choice16(fitted) }
  if Choice<32>.fit(run, room) is some(fitted) { return :choice32(fitted) }
  if Choice<64>.fit(run, room) is some(fitted) { return :choice64(fitted) }
  none
}

internal fn for_array(array: Repeat<List<Piece>>, room: Size) -> Route? {
  proved require Piece.repeat(array).fits(room)
  claim if result is some(route) { route.runs([:repeat(array)], room) }

  if Sweep.fit(array, room) is some(fitted) { return :sweep(fitted) }
  proof pieces.more_room_is_enough(array.body, array.stride, model.max_size - array.span.offset)
  first = pieces.moved(array.body, array.span.offset)
  last = array.span.size - array.stride
  proof {
    pieces.moving_keeps_the_fit(array.body, first, array.span.offset, array.stride)
  }

  spec whole = rows.Array {
    body: array.body,
    stride: array.stride,
    count: array.count(),
    offset: array.span.offset,
    per_row: 1,
  }

  prove every pair: Pair { pieces.order(first, pair) == whole.order(1, pair) } by {
    pieces.moving_keeps_the_order(array.body, first, array.span.offset, pair)
  }

  prove every pair: Pair {
    rows.order(first, array.stride, last, 0, pair) == Piece.repeat(array).order(pair)
  } by {
    rows.cover_the_array(whole, first, 0, pair)
  }

  for_unions(first, room, array.stride, last)
}

// The run has a union, and comes again every `step` bytes until it has moved by `last`.
internal fn for_unions(run: [Piece], room: Size, step: Stride, last: Size) -> Route? {
  proved require last <= room, pieces.fit(run, room - last)
  claim if result is some(route) {
    route.end() <= room
      and every pair: Pair { route.order(pair) == rows.order(run, step, last, 0, pair) }
  }

  if Choices<16>.fit(run, room, step, last) is some(fitted) { return :choices16(fitted) }
  if Choices<32>.fit(run, room, step, last) is some(fitted) { return :choices32(fitted) }
  if Choices<64>.fit(run, room, step, last) is some(fitted) { return :choices64(fitted) }
  none
}

// The offset just after the last byte that the route reads.
pub inline fn Route.end(self) -> Size {
  match self {
    :short_key(part) => part.end
    :key(_) => key.size
    :window16(part) => part.frame.end
    :window32(part) => part.frame.end
    :window64(part) => part.frame.end
    :choice16(part) => part.frame.end
    :choice32(part) => part.frame.end
    :choice64(part) => part.frame.end
    :choices16(part) => part.end
    :choices32(part) => part.end
    :choices64(part) => part.end
    :sweep(part) => part.end
    :general => 0
  }
}

// Returns none if the general steps have to answer.
pub inline fn Route.equal(self, a: [u8], b: [u8]) -> Bool? {
  require a.size >= @end(), b.size >= @end()
  claim if result is some(is_equal) {
    self is not :general and is_equal == (@order(Pair { a, b }) is :equal)
  }

  match self {
    :short_key(part) => part.equal(a, b)
    :key(part) => part.equal(a, b)
    :window16(part) => part.equal(a, b)
    :window32(part) => part.equal(a, b)
    :window64(part) => part.equal(a, b)
    :choice16(part) => part.equal(a, b)
    :choice32(part) => part.equal(a, b)
    :choice64(part) => part.equal(a, b)
    :choices16(part) => part.compare(a, b).equality()
    :choices32(part) => part.compare(a, b).equality()
    :choices64(part) => part.compare(a, b).equality()
    :sweep(part) => part.compare(a, b).equality()
    :general => none
  }
}

pub inline fn Route.compare(self, a: [u8], b: [u8]) -> Lead {
  require a.size >= @end(), b.size >= @end()
  claim if self is :general {
    result.verdict() is none
  } else {
    result.allows(@order(Pair { a, b }))
  }

  match self {
    :short_key(part) => part.compare(a, b)
    :key(part) => part.compare(a, b)
    :window16(part) => part.compare(a, b)
    :window32(part) => part.compare(a, b)
    :window64(part) => part.compare(a, b)
    :choice16(part) => part.compare(a, b)
    :choice32(part) => part.compare(a, b)
    :choice64(part) => part.compare(a, b)
    :choices16(part) => part.compare(a, b)
    :choices32(part) => part.compare(a, b)
    :choices64(part) => part.compare(a, b)
    :sweep(part) => part.compare(a, b)
    :general => shape.undecided
  }
}

// Returns none if the general steps have to hash the record. They then hash all that equal it,
// as equal_records_mix_alike shows.
pub inline fn Route.mix(self, state: u64, record: [u8]) -> u64? {
  require record.size >= @end()
  claim result == @hash(state, record)

  match self {
    :short_key(part) => part.mix(state, record)
    :key(part) => part.mix(state, record)
    :window16(part) => part.mix(state, record)
    :window32(part) => part.mix(state, record)
    :window64(part) => part.mix(state, record)
    :choice16(part) => part.mix(state, record)
    :choice32(part) => part.mix(state, record)
    :choice64(part) => part.mix(state, record)
    :choices16(part) => part.mix(state, record)
    :choices32(part) => part.mix(state, record)
    :choices64(part) => part.mix(state, record)
    :sweep(part) => part.mix(state, record)
    :general => none
  }
}

// What `mix` returns.
pub spec fn Route.hash(self, state: u64, record: [u8]) -> u64? {
  require @end() <= record.size <= max_slice_size

  match self {
    :short_key(part) => part.mix(state, record)
    :key(part) => part.mix(state, record)
    :window16(part) => part.mix(state, record)
    :window32(part) => part.mix(state, record)
    :window64(part) => part.mix(state, record)
    :choice16(part) => part.mix_row(state, record)
    :choice32(part) => part.mix_row(state, record)
    :choice64(part) => part.mix_row(state, record)
    :choices16(part) => part.hash(state, record, 0)
    :choices32(part) => part.hash(state, record, 0)
    :choices64(part) => part.hash(state, record, 0)
    :sweep(part) => part.hash(state, state, record, 0)
    :general => none
  }
}

// Equal records take the same path: the route hashes both alike, or leaves both to the general
// steps.
pub proof fn equal_records_mix_alike(route: Route, state: u64, a: [u8], b: [u8]) {
  require route.end() <= a.size <= max_slice_size, route.end() <= b.size <= max_slice_size
  require route.order(Pair { a, b }) is :equal
  claim route.hash(state, a) == route.hash(state, b)

  if route is :short_key(part) { key.equal_short_records_mix_alike(part, state, a, b) }
  if route is :key(part) { key.equal_records_mix_alike(part, state, a, b) }
  if route is :window16(part) { window.equal_records_mix_alike(part, state, a, b) }
  if route is :window32(part) { window.equal_records_mix_alike(part, state, a, b) }
  if route is :window64(part) { window.equal_records_mix_alike(part, state, a, b) }
  if route is :choice16(part) { choice.equal_records_mix_alike(part, state, a, b, 0) }
  if route is :choice32(part) { choice.equal_records_mix_alike(part, state, a, b, 0) }
  if route is :choice64(part) { choice.equal_records_mix_alike(part, state, a, b, 0) }
  if route is :choices16(part) { choices.equal_records_mix_alike(part, state, a, b, 0) }
  if route is :choices32(part) { choices.equal_records_mix_alike(part, state, a, b, 0) }
  if route is :choices64(part) { choices.equal_records_mix_alike(part, state, a, b, 0) }
  if route is :sweep(part) { sweep.equal_records_mix_alike(part, state, state, a, b, 0) }
}
