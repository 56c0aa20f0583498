// Fits a run of pieces into the lanes of one row.

import ./pieces { Piece }
import ./scalar { Scalar }
import ./shape { Lead, Role, Shape }
import ./words { Span }

// Where a row's two halves are loaded from, in a stretch of `size` bytes. They may overlap, so no
// load goes outside the stretch, and they may be swapped, as for a tag that follows its payload.
pub type Frame<n> { pub readonly size: Size, first: Size, second: Size }
  where first + n / 2 <= size, second + n / 2 <= size

pub inline fn Frame.load(self, bytes: [u8]) -> [u8; n] {
  require bytes.size >= @size

  var row = [u8(0); n]
  for k in 0..n / 2 { row[k] = bytes[@first + k] }
  for k in 0..n / 2 { row[n / 2 + k] = bytes[@second + k] }
  row
}

// Returns the frames that cover a stretch of this size.
fn frames<n>(size: Size) -> List<Frame<n>> {
  if size < n / 2 or size > n { return [] }
  last = size - n / 2
  [Frame<n> { size, first: 0, second: last }, Frame<n> { size, first: last, second: 0 }]
}

// Returns the first and last lanes of a span's earliest copy that starts at lane `from` or later.
fn Frame.lanes_of(self, span: Span, from: Size) -> (Size, Size)? {
  half = n / 2
  start = span.offset - @first
  if start >= from and start + span.size <= half { return (start, start + span.size - 1) }

  last = half + span.end() - 1 - @second
  if span.offset >= @second {
    first = last + 1 - span.size
    return if first >= from and last < n { (first, last) } else { none }
  }

  // A span may run from one half into the next. The bytes that both hold then come twice, in the
  // same order, which changes neither the first of them that differs nor the last.
  if start >= from and @first < @second { (start, last) } else { none }
}

// Returns none unless lanes can hold all of the pieces, in their order. The stretch starts at
// `base`.
fn Frame.shape_of(self, run: [Piece], base: Size) -> Shape<n>? {
  var fitted = Shape<n>.new(), from = 0
  for piece in run {
    (role, span) = try role_of(piece)
    (first, last) = try @lanes_of(Span { offset: span.offset - base, size: span.size }, from)
    fitted.add(role, first, last)
    from = last + 1
  }

  fitted
}

fn role_of(piece: Piece) -> (Role, Span)? {
  match piece {
    :scalar(number) => {
      span = try number.whole_bytes()
      (try role_of_number(number, span.size), span)
    }
    :bytes(span) => (:bytes, span)
    :text(span) => (:text, span)
    :repeat(_) | :branch(_) => none
  }
}

fn role_of_number(number: Scalar, size: Size) -> Role? {
  match number.kind {
    :integer(0) => if number.is_big_endian { :bytes } else { :unsigned }
    :integer(_) => if number.is_big_endian { :signed_big_endian } else { :signed }
    :boolean => if size == 1 { :boolean } else { none }
    :float(_) => if number.is_big_endian { none } else { :float }
  }
}

// A stretch whose fields are the same in every record.
pub type Window<n> { pub readonly frame: Frame<n>, shape: Shape<n> }

// The pieces have to lie in the first `size` bytes.
pub fn Window.fit<n>(run: [Piece], size: Size) -> Window<n>? {
  for frame in frames<n>(size) {
    if frame.shape_of(run, 0) is some(shape) { return Window<n> { frame, shape } }
  }

  none
}

pub fn Window.is_plain(self) -> Bool { @shape.is_plain() }

pub simd fn Window.compare_plain(self, a: [u8], b: [u8]) -> Lead {
  require a.size >= @frame.size, b.size >= @frame.size

  @shape.compare_plain(@frame.load(a), @frame.load(b))
}

pub simd fn Window.compare(self, a: [u8], b: [u8]) -> Lead {
  require a.size >= @frame.size, b.size >= @frame.size

  @shape.compare(@frame.load(a), @frame.load(b))
}

pub simd fn Window.mix_plain(self, state: u64, record: [u8]) -> u64 {
  require record.size >= @frame.size

  @shape.mix_plain(state, @frame.load(record))
}

pub simd fn Window.mix(self, state: u64, record: [u8]) -> u64? {
  require record.size >= @frame.size

  @shape.mix(state, @frame.load(record))
}
