// Fits pieces into the lanes of a row, and loads that row from a record.

import ./model { Pair, byte }
import ./order { Order }
import ./pieces { Piece }
import ./proofs/roles { Group }
import ./scalar { Scalar }
import ./shape { Role, Shape }
import ./words { Span }

part proofs/frame

pub const max_lanes = 64

// The offsets that a row's two halves are loaded from. They may overlap, so no load has to go
// outside the record, and they may be swapped, as for a tag that follows its payload.
pub type Frame<n> { first: Size, second: Size, pub readonly end: Size }
  where n is 16 | 32 | 64, first + n / 2 <= end, second + n / 2 <= end
  claim @end == max(@first, @second) + n / 2, @end <= min(@first, @second) + n

// The offset of the byte that a lane is loaded from.
pub spec fn Frame.source(self, k: Int) -> Int {
  if k < n / 2 { @first + k } else { @second + k - n / 2 }
}

pub spec fn Frame.is_row(self, row: [u8], record: [u8], base: Int) -> Bool {
  every k in 0..n { byte(row, k) == byte(record, base + @source(k)) }
}

// Whether the shape has a group for each piece, in the lanes that its bytes are loaded into.
pub spec fn Frame.lays_out(self, shape: Shape<n>, run: [Piece]) -> Bool {
  shape.groups.size == run.size and every i, group in shape.groups {
    roles.plays(run[i], group.role) and @shows(group, roles.group_of(run[i], group.role, 0))
  }
}

pub spec fn Frame.shows(self, lanes: Group, bytes: Group) -> Bool {
  0 <= lanes.first <= lanes.last < n
    and @source(lanes.first) == bytes.first
    and @source(lanes.last) == bytes.last
    and if lanes.first < n / 2 <= lanes.last {
      bytes.first < @second <= @first + n / 2 <= bytes.last
    }
}

pub inline fn Frame.load(self, record: [u8]) -> [u8; n] {
  require record.size >= @end
  claim @is_row(result, record, 0)

  var row = [u8(0); n]
  for k in 0..n / 2 { row[k] = record[@first + k] }
  for k in 0..n / 2 { row[n / 2 + k] = record[@second + k] }
  row
}

// A quick test, which spares copying a long or nested run that can't fit.
pub fn may_fit(run: [Piece]) -> Bool {
  run.size <= max_lanes and run.all(piece => role_of(piece) is not none)
}

// Finds a frame in the first `room` bytes that holds any one of these runs of pieces, in its order.
// It comes with a shape for each run.
internal fn fit<n>(runs: [List<Piece>], room: Size) -> (Frame<n>, List<Shape<n>>)? {
  proved require every run in runs {
    every piece in run { piece.fits(room) }
  }

  claim if result is some((frame, shapes)) {
    frame.end <= room
      and shapes.size == runs.size
      and (every i, run in runs { frame.lays_out(shapes[i], run) })
      and every run in runs {
        every piece in run { piece.fits(frame.end) }
      }
  }

  var start = room, end = 0
  for i, run in runs {
    invariant every earlier in runs[..i] {
      every piece in earlier { is_flat_in(piece, end) }
    }

    for j, piece in run {
      invariant every earlier in runs[..i] {
        every other in earlier { is_flat_in(other, end) }
      }

      invariant every other in run[..j] { is_flat_in(other, end) }

      (_, span) = try role_of(piece)
      (start, end) = (min(start, span.offset), max(end, span.end()))
    }
  }

  size = max(end - start, n / 2)
  if size > n or size > room { return none }

  low = min(start, room - size)
  high = low + size - n / 2
  for (first, second) in [(low, high), (high, low)] {
    frame = Frame<n> { first, second, end: low + size }
    if frame.shapes_of(runs) is some(shapes) { return (frame, shapes) }
  }

  none
}

// Returns the first and last lanes of a span's earliest copy that starts at lane `from` or later.
fn Frame.lanes_of(self, span: Span, from: Size) -> (Size, Size)? {
  proved require span.size > 0, span.offset + span.size <= @end
  claim if result is some((first, last)) {
    first >= from
      and @shows(
        Group { role: :bytes, first, last },
        Group { role: :bytes, first: span.offset, last: span.offset + span.size - 1 },
      )
  }

  half = n / 2
  start = span.offset - @first
  if start >= from and start + span.size <= half { return (start, start + span.size - 1) }

  last = half + span.end() - 1 - @second
  if span.offset >= @second {
    first = last + 1 - span.size
    return if first >= from and last < n { (first, last) } else { none }
  }

  // A span may run from one half into the next. The bytes that both hold then come twice, in the
  // same order, which changes neither the first of them that differs nor the last.
  if start >= from and @first < @second { (start, last) } else { none }
}

fn Frame.shapes_of(self, runs: [List<Piece>]) -> List<Shape<n>>? {
  proved require every run in runs {
    every piece in run { is_flat_in(piece, @end) }
  }

  claim if result is some(shapes) {
    shapes.size == runs.size and every i, run in runs { @lays_out(shapes[i], run) }
  }

  var shapes = List<Shape<n>>()
  for run in runs { shapes.push(try @shape_of(run)) }
  shapes
}

fn Frame.shape_of(self, run: [Piece]) -> Shape<n>? {
  proved require every piece in run { is_flat_in(piece, @end) }
  claim if result is some(shape) { @lays_out(shape, run) }

  var fitted = Shape<n>.new(), from = 0
  for done, piece in run {
    invariant @lays_out(fitted, run[..done]), every group in fitted.groups { group.last < from }

    (role, span) = try role_of(piece)
    (first, last) = try @lanes_of(span, from)
    fitted.add(role, first, last)
    from = last + 1
  }

  fitted
}

// Returns what lanes would hold for a piece, and its bytes, or none if they can't hold it.
pub fn role_of(piece: Piece) -> (Role, Span)? {
  claim if result is some((role, span)) {
    (span.size == 0 or roles.plays(piece, role))
      and roles.group_of(piece, role, 0).first == span.offset
      and roles.group_of(piece, role, 0).last == span.offset + span.size - 1
  }

  match piece {
    :scalar(number) => {
      span = try number.whole_bytes()
      (try role_of_number(number, span.size), span)
    }
    :bytes(span) => (:bytes, span)
    :text(span) => (:text, span)
    :padded_text(_) | :repeat(_) | :branch(_) | :counted(_) => none
  }
}

fn role_of_number(number: Scalar, size: Size) -> Role? {
  match number.kind {
    :integer(0) => if number.is_big_endian { :bytes } else { :unsigned }
    :integer(_) => if number.is_big_endian { :signed_big_endian } else { :signed }
    :boolean => if size == 1 { :boolean } else { none }
    :float(_) => if number.is_big_endian { none } else { :float }
  }
}
