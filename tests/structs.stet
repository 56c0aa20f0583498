// Makes random layouts like a compiler's. Those are what vectors are used for, and the samples'
// wholly random layouts seldom look like them.

import random { Rng }
import ../recordplan { Case, Field, Layout, Meaning, Union }
import ./plain
import ./samples

// A small union, which may have fields around it.
pub fn small_union(edit rng: Rng) -> Layout {
  start = rng.below(2) * rng.below(12)
  end = start + rng.between(8, 40)
  size = end + rng.below(2) * rng.below(12)
  union = Field("union", start, simple_union(edit rng, end - start))
  fields = simple_fields(edit rng, 0, start) + [union] + simple_fields(edit rng, end, size)
  Layout { size, fields }
}

// An array of numbers, structs or unions.
pub fn array(edit rng: Rng) -> Layout {
  element: Meaning = match rng.below(3) {
    0 => simple_meaning(edit rng)
    1 => :record(simple_struct(edit rng, rng.between(1, 40)))
    else => simple_union(edit rng, rng.between(8, 40))
  }

  whole = Meaning.array(rng.between(1, 200 / plain.size_of(element)), element)
  offset = rng.below(3)
  size = offset + plain.size_of(whole) + rng.below(3)
  Layout { size, fields: [Field("f", offset, whole)] }
}

// A struct with a counted field of numbers, structs or short strings, or an array of those strings.
pub fn counted_struct(edit rng: Rng) -> Layout {
  string = Meaning.counted(samples.counted(edit rng, rng.between(1, 15), :unsigned(1)))
  element: Meaning = match rng.below(4) {
    0 => :unsigned(1)
    1 => simple_meaning(edit rng)
    2 => :record(simple_struct(edit rng, rng.between(1, 40)))
    else => string
  }

  capacity = rng.between(1, 200 / plain.size_of(element))
  whole: Meaning = if element is :counted(_) and rng.chance(0.5) {
    :array(capacity, element)
  } else {
    :counted(samples.counted(edit rng, capacity, element))
  }

  start = rng.below(2) * rng.below(40)
  end = start + plain.size_of(whole)
  size = end + rng.below(2) * rng.below(40)
  before = simple_fields(edit rng, 0, start)
  Layout { size, fields: before + [Field("f", start, whole)] + simple_fields(edit rng, end, size) }
}

// Integers and bytes in one or two words, in any order, which may overlap.
pub fn key(edit rng: Rng) -> Layout {
  room = if rng.chance(0.5) { 16 } else { rng.between(1, 8) }
  fields = List.filled_by(rng.between(1, 5), _ => {
    size = rng.between(1, min(room, 8))
    kinds: List<Meaning> = [:unsigned(size), :signed(size), :bytes(size)]
    kind = kinds[rng.below(kinds.size)]
    Field("f", rng.between(0, room - size), if rng.chance(0.3) { :big_endian(kind) } else { kind })
  })

  Layout { size: room + rng.below(3), fields }
}

// A large struct, with tuples of unions and fields that lanes can't hold.
pub fn large_struct(edit rng: Rng) -> Layout {
  var fields = List<Field>(), size = 0
  for _ in 0..rng.between(1, 4) {
    meaning: Meaning = match rng.below(5) {
      0 => :record(simple_struct(edit rng, rng.between(1, 90)))
      1 => :array(rng.between(2, 12), simple_meaning(edit rng))
      2 => :record(samples.layout(edit rng, 0))
      else => simple_union(edit rng, rng.between(8, 24))
    }

    for _ in 0..if meaning is :union(_) { rng.between(1, 4) } else { 1 } {
      fields.push(Field("f", size, meaning))
      size += plain.size_of(meaning) + Int(rng.chance(0.2))
    }
  }

  if rng.chance(0.2) { rng.shuffle(edit fields) }
  Layout { size, fields }
}

// A small struct.
pub fn small_struct(edit rng: Rng) -> Layout { simple_struct(edit rng, rng.between(1, 64)) }

// One of the kinds above, or a wholly random layout.
pub fn any_layout(edit rng: Rng) -> Layout {
  match rng.below(7) {
    0 => small_struct(edit rng)
    1 => small_union(edit rng)
    2 => array(edit rng)
    3 => key(edit rng)
    4 => large_struct(edit rng)
    5 => counted_struct(edit rng)
    else => samples.layout(edit rng)
  }
}

fn simple_meaning(edit rng: Rng) -> Meaning {
  // These are rare, since one of them keeps its whole union or array from having a route.
  if rng.chance(0.03) { return :padded_text(rng.between(1, 36)) }

  match rng.below(9) {
    0 => :unsigned(rng.between(1, 8))
    1 => :signed(rng.between(1, 8))
    2 => :big_endian(:unsigned(rng.between(1, 8)))
    3 => :big_endian(:signed(rng.between(1, 8)))
    4 => :boolean(1)
    5 => :bytes(rng.between(1, 20))
    6 => :text(rng.between(1, 36))
    else => :float(2 << rng.below(3))
  }
}

// Fills the bytes from `start` to `end` with fields and padding, in address order.
fn simple_fields(edit rng: Rng, start: Size, end: Size) -> List<Field> {
  var fields = List<Field>(), at = start
  for _ in 0..12 {
    meaning = simple_meaning(edit rng)
    offset = at + if rng.chance(0.3) { rng.below(4) } else { 0 }
    if offset + plain.size_of(meaning) > end { continue }
    fields.push(Field("f", offset, meaning))
    at = offset + plain.size_of(meaning)
  }

  fields
}

fn simple_struct(edit rng: Rng, size: Size) -> Layout {
  var fields = simple_fields(edit rng, 0, size)
  if rng.chance(0.2) { fields.rotate_left(rng.below(fields.size + 1)) }
  Layout { size, fields }
}

// Its tag comes before or after its payload.
fn simple_union(edit rng: Rng, size: Size) -> Meaning {
  require size >= 8

  width = 1 << rng.below(4)
  tags: List<Meaning> = [:unsigned(width), :signed(width), :big_endian(:signed(1)), :boolean(1)]
  (offset, start, end) = if rng.chance(0.7) {
    (0, width, size)
  } else {
    (size - width, 0, size - width)
  }

  tag = Field("tag", offset, tags[rng.below(tags.size)])
  var cases = List<Case>()
  for value in 0..if tag.meaning is :boolean(_) { 2 } else { 4 } {
    if rng.chance(0.8) {
      cases.push(Case { tag: value, fields: simple_fields(edit rng, start, end) })
    }
  }

  :union(Union { size, tag, cases, otherwise: simple_fields(edit rng, start, end) })
}
