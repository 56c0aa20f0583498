// Fits pieces into the lanes of a row, and loads that row from a record.

import ./pieces { Piece }
import ./scalar { Scalar }
import ./shape { Role, Shape }
import ./words { Span }

pub const max_lanes = 64

// The offsets that a row's two halves are loaded from. They may overlap, so no load has to go
// outside the record, and they may be swapped, as for a tag that follows its payload.
pub type Frame<n> { first: Size, second: Size, pub readonly end: Size }
  where first + n / 2 <= end, second + n / 2 <= end

pub inline fn Frame.load(self, record: [u8]) -> [u8; n] {
  require record.size >= @end

  var row = [u8(0); n]
  for k in 0..n / 2 { row[k] = record[@first + k] }
  for k in 0..n / 2 { row[n / 2 + k] = record[@second + k] }
  row
}

// A quick test, which spares copying a long or nested run that can't fit.
pub fn may_fit(run: [Piece]) -> Bool {
  run.size <= max_lanes and run.all(piece => role_of(piece) is not none)
}

// Finds a frame in the first `room` bytes that holds any one of these runs of pieces, in its order.
// It comes with a shape for each run.
pub fn fit<n>(runs: [List<Piece>], room: Size) -> (Frame<n>, List<Shape<n>>)? {
  var start = room, end = 0
  for run in runs {
    for piece in run {
      (_, span) = try role_of(piece)
      (start, end) = (min(start, span.offset), max(end, span.end()))
    }
  }

  size = max(end - start, n / 2)
  if size > n or size > room { return none }

  low = min(start, room - size)
  high = low + size - n / 2
  for (first, second) in [(low, high), (high, low)] {
    frame = Frame<n> { first, second, end: low + size }
    shapes = runs.filter_map(run => frame.shape_of(run))
    if shapes.size == runs.size { return (frame, shapes) }
  }

  none
}

// Returns the first and last lanes of a span's earliest copy that starts at lane `from` or later.
fn Frame.lanes_of(self, span: Span, from: Size) -> (Size, Size)? {
  half = n / 2
  start = span.offset - @first
  if start >= from and start + span.size <= half { return (start, start + span.size - 1) }

  last = half + span.end() - 1 - @second
  if span.offset >= @second {
    first = last + 1 - span.size
    return if first >= from and last < n { (first, last) } else { none }
  }

  // A span may run from one half into the next. The bytes that both hold then come twice, in the
  // same order, which changes neither the first of them that differs nor the last.
  if start >= from and @first < @second { (start, last) } else { none }
}

fn Frame.shape_of(self, run: [Piece]) -> Shape<n>? {
  var fitted = Shape<n>.new(), from = 0
  for piece in run {
    (role, span) = try role_of(piece)
    (first, last) = try @lanes_of(span, from)
    fitted.add(role, first, last)
    from = last + 1
  }

  fitted
}

// Returns what lanes would hold for a piece, and its bytes, or none if they can't hold it.
pub fn role_of(piece: Piece) -> (Role, Span)? {
  match piece {
    :scalar(number) => {
      span = try number.whole_bytes()
      (try role_of_number(number, span.size), span)
    }
    :bytes(span) => (:bytes, span)
    :text(span) => (:text, span)
    :repeat(_) | :branch(_) => none
  }
}

fn role_of_number(number: Scalar, size: Size) -> Role? {
  match number.kind {
    :integer(0) => if number.is_big_endian { :bytes } else { :unsigned }
    :integer(_) => if number.is_big_endian { :signed_big_endian } else { :signed }
    :boolean => if size == 1 { :boolean } else { none }
    :float(_) => if number.is_big_endian { none } else { :float }
  }
}
