// Flattens a checked layout into the pieces that a comparison visits, in declared order. Nested
// records disappear and short arrays are unrolled, so that their fields can merge with neighbors.

import ./control { Arm, Branch, Repeat }
import ./layout { Bits, Field, Layout, Meaning, Union }
import ./scalar { Kind, Scalar }
import ./words { Span }

// A larger array stays a loop, so a plan's size doesn't depend on its arrays' lengths.
const max_unrolled_size = 32

// No piece is empty. A branch always follows the piece for its own tag, so a comparison that gets
// to one may read the tag from either record.
pub type Piece =
  | scalar(Scalar)
  | bytes(Span)
  | text(Span)
  | repeat(Repeat<List<Piece>>)
  | branch(Branch<List<Piece>>)

pub fn flatten(layout: Layout) -> List<Piece> { of_fields(layout.fields, 0, false) }

// Returns the same pieces, for a value that lies `distance` bytes later.
pub fn moved(run: [Piece], distance: Size) -> List<Piece> {
  run.map(piece => match piece {
    :scalar(number) => Piece.scalar(number.moved(distance))
    :bytes(span) => :bytes(span.moved(distance))
    :text(span) => :text(span.moved(distance))
    :repeat(repeat) => :repeat(Repeat { ..repeat, span: repeat.span.moved(distance) })
    :branch(branch) => :branch(
      Branch<List<Piece>>.new(
        branch.tag.moved(distance),
        branch.arms.map(arm => Arm { key: arm.key, body: moved(arm.body, distance) }),
        moved(branch.otherwise, distance),
      )
    )
  })
}

fn of_fields(fields: [Field], base: Size, is_big_endian: Bool) -> List<Piece> {
  var pieces = List<Piece>()
  add_fields(edit pieces, fields, base, is_big_endian)
  pieces
}

fn add_fields(edit pieces: List<Piece>, fields: [Field], base: Size, is_big_endian: Bool) {
  for field in fields {
    add(edit pieces, field.meaning, base + field.offset, is_big_endian)
  }
}

fn add(edit pieces: List<Piece>, meaning: Meaning, offset: Size, is_big_endian: Bool) {
  span = Span { offset, size: meaning.size() else panic("a checked layout's fields have sizes") }
  if span.size == 0 { return }

  match meaning {
    :unsigned(_) | :signed(_) | :unsigned_bits(_) | :signed_bits(_) | :boolean(_) | :float(_) =>
      pieces.push(:scalar(scalar_of(meaning, offset, is_big_endian)))
    :bytes(_) => pieces.push(:bytes(span))
    :text(_) => pieces.push(:text(span))
    :array(count, element) => add_array(edit pieces, element, count, span, is_big_endian)
    :record(layout) => add_fields(edit pieces, layout.fields, offset, is_big_endian)
    :union(union) => add_union(edit pieces, union, offset, is_big_endian)
    :big_endian(inner) => add(edit pieces, inner, offset, true)
  }
}

fn add_array(
  edit pieces: List<Piece>,
  element: Meaning,
  count: Size,
  span: Span,
  is_big_endian: Bool,
) {
  stride = span.size / count
  if count == 1 or span.size <= max_unrolled_size {
    for i in 0..count {
      add(edit pieces, element, span.offset + i * stride, is_big_endian)
    }

    return
  }

  var body = List<Piece>()
  add(edit body, element, 0, is_big_endian)
  if not body.is_empty() { pieces.push(:repeat(Repeat { span, stride, body })) }
}

fn add_union(edit pieces: List<Piece>, union: Union, offset: Size, is_big_endian: Bool) {
  tag = scalar_of(union.tag.meaning, offset + union.tag.offset, is_big_endian)
  arms = union.cases.map(case => Arm {
    key: tag.key_of(case.tag),
    body: of_fields(case.fields, offset, is_big_endian),
  })

  branch = Branch<List<Piece>>.new(tag, arms, of_fields(union.otherwise, offset, is_big_endian))
  pieces.push(:scalar(tag))
  if branch.arms.is_empty() {
    pieces.extend(branch.otherwise)
  } else {
    pieces.push(:branch(branch))
  }
}

fn scalar_of(meaning: Meaning, offset: Size, is_big_endian: Bool) -> Scalar {
  (bits, kind) = match meaning {
    :unsigned(size) => (all_of(size), Kind.integer(0))
    :signed(size) => (all_of(size), signed(8 * size))
    :unsigned_bits(bits) => (bits, Kind.integer(0))
    :signed_bits(bits) => (bits, signed(bits.count))
    :boolean(size) => (all_of(size), Kind.boolean)
    :float(size) => (all_of(size), Kind.float(scalar.infinity_bits(size)))
    :big_endian(inner) => return scalar_of(inner, offset, true)
    :bytes(_) | :text(_) | :array(_, _) | :record(_) | :union(_) => panic("not a number")
  }

  Scalar(Span { offset, size: bits.size }, is_big_endian, bits.low, bits.count, kind)
}

fn all_of(size: Size) -> Bits { Bits { size, low: 0, count: 8 * size } }

fn signed(bit_count: Size) -> Kind { :integer(u64(1) << (bit_count - 1)) }
