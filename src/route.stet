// Chooses the quickest way to run a plan. Whatever vectors can't do is left to its general steps.

import ./control { Repeat, Stride }
import ./pieces { Piece }
import ./shape { Lead }
import ./sweep { Sweep }
import ./unions { Unions }
import ./window { Window }

// The number in a case's name is the count of its lanes.
pub type Route =
  | window16(Window<16>)
  | window32(Window<32>)
  | window64(Window<64>)
  | unions16(Unions<16>)
  | unions32(Unions<32>)
  | unions64(Unions<64>)
  | sweep(Sweep)
  | general

pub fn plan(run: [Piece], room: Size) -> Route {
  (if run is [:repeat(array)] { for_array(array, room) } else { for_row(run, room) }) else :general
}

fn for_row(run: [Piece], room: Size) -> Route? {
  if Window<16>.fit(run, room) is some(fitted) { return :window16(fitted) }
  if Window<32>.fit(run, room) is some(fitted) { return :window32(fitted) }
  if Window<64>.fit(run, room) is some(fitted) { return :window64(fitted) }
  for_unions(run, room, 1, 0)
}

fn for_array(array: Repeat<List<Piece>>, room: Size) -> Route? {
  if Sweep.fit(array, room) is some(fitted) { return :sweep(fitted) }
  first = pieces.moved(array.body, array.span.offset)
  for_unions(first, room, array.stride, array.span.size - array.stride)
}

fn for_unions(run: [Piece], room: Size, step: Stride, last: Size) -> Route? {
  if Unions<16>.fit(run, room, step, last) is some(fitted) { return :unions16(fitted) }
  if Unions<32>.fit(run, room, step, last) is some(fitted) { return :unions32(fitted) }
  if Unions<64>.fit(run, room, step, last) is some(fitted) { return :unions64(fitted) }
  none
}

pub inline fn Route.compare(self, a: [u8], b: [u8]) -> Lead {
  match self {
    :window16(part) => part.compare(a, b)
    :window32(part) => part.compare(a, b)
    :window64(part) => part.compare(a, b)
    :unions16(part) => part.compare(a, b)
    :unions32(part) => part.compare(a, b)
    :unions64(part) => part.compare(a, b)
    :sweep(part) => part.compare(a, b)
    :general => shape.undecided
  }
}

// Returns none if the general steps have to hash the record. They then hash all that equal it.
pub inline fn Route.mix(self, state: u64, record: [u8]) -> u64? {
  match self {
    :window16(part) => part.mix(state, record)
    :window32(part) => part.mix(state, record)
    :window64(part) => part.mix(state, record)
    :unions16(part) => part.mix(state, record)
    :unions32(part) => part.mix(state, record)
    :unions64(part) => part.mix(state, record)
    :sweep(part) => part.mix(state, record)
    :general => none
  }
}
