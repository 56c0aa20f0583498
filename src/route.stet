// Chooses the quickest way to run a plan. Whatever vectors can't do is left to its general steps.

import ./choice { Choice }
import ./choices { Choices }
import ./control { Repeat, Stride }
import ./key { Key, ShortKey }
import ./pieces { Piece }
import ./shape { Lead }
import ./sweep { Sweep }
import ./window { Window }

// The number in a case's name is the count of its lanes.
pub type Route =
  | short_key(ShortKey)
  | key(Key)
  | window16(Window<16>)
  | window32(Window<32>)
  | window64(Window<64>)
  | choice16(Choice<16>)
  | choice32(Choice<32>)
  | choice64(Choice<64>)
  | choices16(Choices<16>)
  | choices32(Choices<32>)
  | choices64(Choices<64>)
  | sweep(Sweep)
  | general

// Returns a route for pieces that fit in one row, which reads only the first `room` bytes.
pub fn for_row(run: [Piece], room: Size) -> Route? {
  if ShortKey.fit(run, room) is some(fitted) { return :short_key(fitted) }
  if Key.fit(run, room) is some(fitted) { return :key(fitted) }
  if Window<16>.fit(run, room) is some(fitted) { return :window16(fitted) }
  if Window<32>.fit(run, room) is some(fitted) { return :window32(fitted) }
  if Window<64>.fit(run, room) is some(fitted) { return :window64(fitted) }
  if Choice<16>.fit(run, room) is some(fitted) { return :choice16(fitted) }
  if Choice<32>.fit(run, room) is some(fitted) { return :choice32(fitted) }
  if Choice<64>.fit(run, room) is some(fitted) { return :choice64(fitted) }
  none
}

pub fn for_array(array: Repeat<List<Piece>>, room: Size) -> Route? {
  if Sweep.fit(array, room) is some(fitted) { return :sweep(fitted) }
  first = pieces.moved(array.body, array.span.offset)
  for_unions(first, room, array.stride, array.span.size - array.stride)
}

// The run has a union, and comes again every `step` bytes until it has moved by `last`.
pub fn for_unions(run: [Piece], room: Size, step: Stride, last: Size) -> Route? {
  if Choices<16>.fit(run, room, step, last) is some(fitted) { return :choices16(fitted) }
  if Choices<32>.fit(run, room, step, last) is some(fitted) { return :choices32(fitted) }
  if Choices<64>.fit(run, room, step, last) is some(fitted) { return :choices64(fitted) }
  none
}

// The offset just after the last byte that the route reads.
pub inline fn Route.end(self) -> Size {
  match self {
    :short_key(part) => part.end
    :key(_) => key.size
    :window16(part) => part.frame.end
    :window32(part) => part.frame.end
    :window64(part) => part.frame.end
    :choice16(part) => part.frame.end
    :choice32(part) => part.frame.end
    :choice64(part) => part.frame.end
    :choices16(part) => part.end
    :choices32(part) => part.end
    :choices64(part) => part.end
    :sweep(part) => part.end
    :general => 0
  }
}

// Returns none if the general steps have to answer.
pub inline fn Route.equal(self, a: [u8], b: [u8]) -> Bool? {
  require a.size >= @end(), b.size >= @end()

  match self {
    :short_key(part) => part.equal(a, b)
    :key(part) => part.equal(a, b)
    :window16(part) => part.equal(a, b)
    :window32(part) => part.equal(a, b)
    :window64(part) => part.equal(a, b)
    :choice16(part) => part.equal(a, b)
    :choice32(part) => part.equal(a, b)
    :choice64(part) => part.equal(a, b)
    :choices16(part) => part.compare(a, b).equality()
    :choices32(part) => part.compare(a, b).equality()
    :choices64(part) => part.compare(a, b).equality()
    :sweep(part) => part.compare(a, b).equality()
    :general => none
  }
}

pub inline fn Route.compare(self, a: [u8], b: [u8]) -> Lead {
  require a.size >= @end(), b.size >= @end()

  match self {
    :short_key(part) => part.compare(a, b)
    :key(part) => part.compare(a, b)
    :window16(part) => part.compare(a, b)
    :window32(part) => part.compare(a, b)
    :window64(part) => part.compare(a, b)
    :choice16(part) => part.compare(a, b)
    :choice32(part) => part.compare(a, b)
    :choice64(part) => part.compare(a, b)
    :choices16(part) => part.compare(a, b)
    :choices32(part) => part.compare(a, b)
    :choices64(part) => part.compare(a, b)
    :sweep(part) => part.compare(a, b)
    :general => shape.undecided
  }
}

// Returns none if the general steps have to hash the record. They then hash all that equal it.
pub inline fn Route.mix(self, state: u64, record: [u8]) -> u64? {
  require record.size >= @end()

  match self {
    :short_key(part) => part.mix(state, record)
    :key(part) => part.mix(state, record)
    :window16(part) => part.mix(state, record)
    :window32(part) => part.mix(state, record)
    :window64(part) => part.mix(state, record)
    :choice16(part) => part.mix(state, record)
    :choice32(part) => part.mix(state, record)
    :choice64(part) => part.mix(state, record)
    :choices16(part) => part.mix(state, record)
    :choices32(part) => part.mix(state, record)
    :choices64(part) => part.mix(state, record)
    :sweep(part) => part.mix(state, record)
    :general => none
  }
}
