// Chooses the quickest way to run a plan. Whatever vectors can't do is left to its general steps.

import ./pieces { Piece }
import ./shape { Lead }
import ./window { Window }

// The number in a case's name is the count of its lanes.
pub type Route =
  | plain16(Window<16>)
  | plain32(Window<32>)
  | plain64(Window<64>)
  | mixed16(Window<16>)
  | mixed32(Window<32>)
  | mixed64(Window<64>)
  | general

pub fn plan(run: [Piece], size: Size) -> Route {
  if Window<16>.fit(run, size) is some(window) {
    if window.is_plain() { :plain16(window) } else { :mixed16(window) }
  } else if Window<32>.fit(run, size) is some(window) {
    if window.is_plain() { :plain32(window) } else { :mixed32(window) }
  } else if Window<64>.fit(run, size) is some(window) {
    if window.is_plain() { :plain64(window) } else { :mixed64(window) }
  } else {
    :general
  }
}

pub inline fn Route.compare(self, a: [u8], b: [u8]) -> Lead {
  match self {
    :plain16(window) => window.compare_plain(a, b)
    :plain32(window) => window.compare_plain(a, b)
    :plain64(window) => window.compare_plain(a, b)
    :mixed16(window) => window.compare(a, b)
    :mixed32(window) => window.compare(a, b)
    :mixed64(window) => window.compare(a, b)
    :general => shape.undecided
  }
}

// Returns none if the general steps have to hash the record. They then hash all that equal it.
pub inline fn Route.mix(self, state: u64, record: [u8]) -> u64? {
  match self {
    :plain16(window) => window.mix_plain(state, record)
    :plain32(window) => window.mix_plain(state, record)
    :plain64(window) => window.mix_plain(state, record)
    :mixed16(window) => window.mix(state, record)
    :mixed32(window) => window.mix(state, record)
    :mixed64(window) => window.mix(state, record)
    :general => none
  }
}
