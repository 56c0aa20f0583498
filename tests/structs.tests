// Checks plans against the plain version, on layouts like a compiler's. Those are what vectors are
// used for, and the samples' wholly random layouts seldom look like them.

import random { Rng }
import ../recordplan { Case, Field, Layout, Meaning, Plan, Union }
import ./plain
import ./samples

fn expect_plain_answers(plan: Plan, layout: Layout, a: [u8], b: [u8]) {
  order = plain.compare(layout, a, b)
  expect plan.compare(a, b) == order and plan.compare(b, a) == plain.compare(layout, b, a)
  expect plan.equal(a, b) == (order == :equal) and plan.equal(b, a) == (order == :equal)
  expect (plan.hash(a) == plan.hash(b)) == (order == :equal)
}

fn expect_plain_answers_at_random(edit rng: Rng, layout: Layout) {
  plan = Plan(layout)
  samples.each_pair(edit rng, layout, (a, b) => expect_plain_answers(plan, layout, a, b))
}

fn simple_meaning(edit rng: Rng) -> Meaning {
  match rng.below(9) {
    0 => :unsigned(rng.between(1, 8))
    1 => :signed(rng.between(1, 8))
    2 => :big_endian(:unsigned(rng.between(1, 8)))
    3 => :big_endian(:signed(rng.between(1, 8)))
    4 => :boolean(1)
    5 => :bytes(rng.between(1, 20))
    6 => :text(rng.between(1, 36))
    else => :float(2 << rng.below(3))
  }
}

// Fills the bytes from `start` to `end` with fields and padding, in address order.
fn simple_fields(edit rng: Rng, start: Size, end: Size) -> List<Field> {
  var fields = List<Field>(), at = start
  for _ in 0..12 {
    meaning = simple_meaning(edit rng)
    offset = at + if rng.chance(0.3) { rng.below(4) } else { 0 }
    if offset + plain.size_of(meaning) > end { continue }
    fields.push(Field("f", offset, meaning))
    at = offset + plain.size_of(meaning)
  }

  fields
}

fn simple_struct(edit rng: Rng, size: Size) -> Layout {
  var fields = simple_fields(edit rng, 0, size)
  if rng.chance(0.2) { fields.rotate_left(rng.below(fields.size + 1)) }
  Layout { size, fields }
}

// Its tag comes before or after its payload.
fn simple_union(edit rng: Rng, size: Size) -> Meaning {
  require size >= 8

  width = 1 << rng.below(4)
  tags: List<Meaning> = [:unsigned(width), :signed(width), :big_endian(:signed(1)), :boolean(1)]
  (offset, start, end) = if rng.chance(0.7) {
    (0, width, size)
  } else {
    (size - width, 0, size - width)
  }

  tag = Field("tag", offset, tags[rng.below(tags.size)])
  var cases = List<Case>()
  for value in 0..if tag.meaning is :boolean(_) { 2 } else { 4 } {
    if rng.chance(0.8) {
      cases.push(Case { tag: value, fields: simple_fields(edit rng, start, end) })
    }
  }

  :union(Union { size, tag, cases, otherwise: simple_fields(edit rng, start, end) })
}

test "a small union, which may have fields around it" (seed: u64) {
  var rng = random.new(seed)
  start = rng.below(2) * rng.below(12)
  end = start + rng.between(8, 40)
  size = end + rng.below(2) * rng.below(12)
  union = Field("union", start, simple_union(edit rng, end - start))
  fields = simple_fields(edit rng, 0, start) + [union] + simple_fields(edit rng, end, size)
  expect_plain_answers_at_random(edit rng, Layout { size, fields })
}

test "an array of numbers, structs or unions" (seed: u64) {
  var rng = random.new(seed)
  element: Meaning = match rng.below(3) {
    0 => simple_meaning(edit rng)
    1 => :record(simple_struct(edit rng, rng.between(1, 40)))
    else => simple_union(edit rng, rng.between(8, 40))
  }

  array = Meaning.array(rng.between(1, 200 / plain.size_of(element)), element)
  offset = rng.below(3)
  size = offset + plain.size_of(array) + rng.below(3)
  expect_plain_answers_at_random(edit rng, Layout { size, fields: [Field("f", offset, array)] })
}

test "integers and bytes in one or two words, in any order, which may overlap" (seed: u64) {
  var rng = random.new(seed)
  room = if rng.chance(0.5) { 16 } else { rng.between(1, 8) }
  fields = List.filled_by(rng.between(1, 5), _ => {
    size = rng.between(1, min(room, 8))
    kinds: List<Meaning> = [:unsigned(size), :signed(size), :bytes(size)]
    kind = kinds[rng.below(kinds.size)]
    Field("f", rng.between(0, room - size), if rng.chance(0.3) { :big_endian(kind) } else { kind })
  })

  expect_plain_answers_at_random(edit rng, Layout { size: room + rng.below(3), fields })
}

test "a large struct, with tuples of unions and fields that lanes can't hold" (seed: u64) {
  var rng = random.new(seed), fields = List<Field>(), size = 0
  for _ in 0..rng.between(1, 4) {
    meaning: Meaning = match rng.below(5) {
      0 => :record(simple_struct(edit rng, rng.between(1, 90)))
      1 => :array(rng.between(2, 12), simple_meaning(edit rng))
      2 => :record(samples.layout(edit rng, 0))
      else => simple_union(edit rng, rng.between(8, 24))
    }

    for _ in 0..if meaning is :union(_) { rng.between(1, 4) } else { 1 } {
      fields.push(Field("f", size, meaning))
      size += plain.size_of(meaning) + Int(rng.chance(0.2))
    }
  }

  if rng.chance(0.2) { rng.shuffle(edit fields) }
  expect_plain_answers_at_random(edit rng, Layout { size, fields })
}

test "a small struct" (seed: u64) {
  var rng = random.new(seed)
  layout = simple_struct(edit rng, rng.between(1, 64))
  expect_plain_answers_at_random(edit rng, layout)
}

test "a float's edges, wherever it lies, with a field after it to break ties" {
  (width, infinity) = each((2, u64(0x7c00)), (4, u64(0x7f80_0000)), (8, F64.infinity().bits()))
  size: Size = each(13, 27, 53)
  sign = u64(1) << (8 * width - 1)
  edges = [u64(0), 1, sign >> 8, sign >> 1, infinity, infinity + 1].flat_map(bits => [
    bits.le_bytes(),
    (bits | sign).le_bytes(),
  ])

  for offset in 0..size - width {
    fields = [Field("x", offset, :float(width)), Field("n", size - 1, :unsigned(1))]
    layout = Layout { size, fields: copy fields[..] }
    plan = Plan(layout)
    var a = List.filled(size, u8(0x55)), b = List.filled(size, u8(0x55))
    for i, x in edges {
      for j, y in edges {
        a[offset..offset + width].copy_from(x[..width])
        b[offset..offset + width].copy_from(y[..width])
        b[size - 1] = u8(0x54 + (i + j + offset) % 3)
        expect_plain_answers(plan, layout, a, b)
      }
    }
  }
}

test "a tuple or an array goes on past zeros of both signs, and past NaNs of any spelling" {
  cases: List<Case> = [Case { tag: 0, fields: [Field("x", 8, :float(8))] }]
  union = Union { size: 16, tag: Field("tag", 0, :unsigned(1)), cases, otherwise: [] }
  element: Meaning = each(:union(union), :array(2, :float(8)))
  layout = Layout { size: 160, fields: [Field("f", 0, :array(10, element))] }
  plan = Plan(layout)
  (x, y) = each((u64(0), u64(1) << 63), (u64.max_value(), F64.infinity().bits() + 1))
  for spelled in 0..10 {
    var a = List.filled(160, u8(0)), b = List.filled(160, u8(0))
    a.store_le64(16 * spelled + 8, x)
    b.store_le64(16 * spelled + 8, y)
    expect_plain_answers(plan, layout, a, b)
    for changed in spelled + 1..10 {
      var later = copy b
      later.store_le64(16 * changed + 8, F64(-1.0).bits())
      expect_plain_answers(plan, layout, a, later)
    }
  }
}
