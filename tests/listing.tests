// What `describe` writes, and that it says all that decides an order.

import random
import ../recordplan { Bits, Case, Counted, Field, Layout, Meaning, Plan, Union }
import ./layouts { counted_of, plan_of }
import ./listed
import ./plain
import ./samples
import ./structs

test "a description shows loops, branches and ranges" {
  choice = Union {
    size: 40,
    tag: Field("tag", 0, :signed(1)),
    cases: [Case { tag: -1, fields: [Field("digest", 8, :bytes(32))] }],
    otherwise: [Field("weight", 4, :big_endian(:float(4)))],
  }

  plan = Plan(Layout { size: 128, fields: [Field("choices", 8, :array(3, :union(choice)))] })
  expect plan.describe() == """
    equality and hashing:
      each 40 bytes of 8..128
        word 0 & 00000000000000ff
        branch on i8 at 0
          case -1
            range 8..40
          otherwise
            f32be at 4
    ordering:
      each 40 bytes of 8..128
        word 0 & 00000000000000ff: i8 at 0
        branch on i8 at 0
          case -1
            range 8..40
          otherwise
            word 4 & 00000000ffffffff: f32be at 4

    """
}

test "a description shows a counted field's count, its capacity and its element's steps" {
  levels = Counted {
    size: 14,
    count: Field("spare", 12, :big_endian(:signed(2))),
    counts: :free,
    elements_offset: 0,
    capacity: 3,
    element: :float(4),
  }

  empty = Counted { ..levels, counts: :used, capacity: 0 }
  ids = Counted { ..levels, element: :unsigned(4) }
  fields: List<Field> = [
    Field("levels", 2, :counted(levels)),
    Field("empty", 16, :counted(empty)),
    Field("ids", 30, :counted(ids)),
  ]
  expect Plan(Layout { size: 44, fields }).describe() == """
    equality and hashing:
      capacity 3, with free slots counted by i16be at 14
        each 4 bytes of 2..14
          f32 at 0
      capacity 0, with used slots counted by i16be at 28
      capacity 3, with free slots counted by i16be at 42, as one range
        each 4 bytes of 30..42
          word 0 & 00000000ffffffff
    ordering:
      capacity 3, with free slots counted by i16be at 14
        each 4 bytes of 2..14
          word 0 & 00000000ffffffff: f32 at 0
      capacity 0, with used slots counted by i16be at 28
      capacity 3, with free slots counted by i16be at 42
        each 4 bytes of 30..42
          word 0 & 00000000ffffffff: u32 at 0

    """
}

test "a description tells a padded text from a plain one" {
  fields: List<Field> = [Field("plain", 0, :text(4)), Field("padded", 4, :padded_text(4))]
  expect Plan(Layout { size: 8, fields }).describe() == """
    equality and hashing:
      text 0..4
      padded text 4..8
    ordering:
      text 0..4
      padded text 4..8

    """
}

fn bits(size: Size, low: Size, count: Size) -> Meaning { :unsigned_bits(Bits { size, low, count }) }

// The listed steps for ordering, with no masks.
fn steps_for(meaning: Meaning) -> List<Text> {
  (_, steps) = plan_of(meaning).describe().cut_text("ordering:\n")
  (steps else "").lines().map(line => copy (line.cut(':').1 else line).trim())
}

test "bit fields in one byte are listed in their order" {
  (low, high) = (Field("low", 0, bits(1, 0, 3)), Field("high", 0, bits(1, 5, 3)))
  expect steps_for(:record(Layout { size: 1, fields: [low, high] }))
    == ["u3 in bits 0 to 2 of u8 at 0, u3 in bits 5 to 7 of u8 at 0"]
  expect steps_for(:record(Layout { size: 1, fields: [high, low] }))
    == ["u3 in bits 5 to 7 of u8 at 0, u3 in bits 0 to 2 of u8 at 0"]
}

test "a listing says which bits a tag or a count takes" {
  (low, name): (Size, Str) =
    each((0, "u2 in bits 0 to 1 of u8 at 0"), (6, "u2 in bits 6 to 7 of u8 at 0"))
  number = Field("number", 0, bits(1, low, 2))
  cases: List<Case> = [Case { tag: 1, fields: [Field("n", 1, :signed(1))] }]
  expect steps_for(:union(Union { size: 2, tag: number, cases, otherwise: [] }))
    == [name, "branch on {name}", "case 1", "i8 at 1", "otherwise"]

  counted = Counted { ..counted_of(3, :signed(1)), count: number }
  expect steps_for(:counted(counted))
    == ["capacity 3, with used slots counted by {name}", "each 1 bytes of 1..4", "i8 at 0"]
}

test "a bit field is listed within the bytes that it touches, in their order" {
  expect steps_for(bits(2, 6, 4)) == ["u4 in bits 6 to 9 of u16 at 0"]
  expect steps_for(:big_endian(bits(2, 6, 4))) == ["u4 in bits 6 to 9 of u16be at 0"]
  expect steps_for(bits(4, 9, 1)) == ["u1 in bits 1 to 1 of u8 at 1"]
  expect steps_for(:big_endian(bits(4, 9, 1))) == ["u1 in bits 1 to 1 of u8 at 2"]
  expect steps_for(bits(2, 4, 8)) == ["u8 in bits 4 to 11 of u16 at 0"]
  expect steps_for(bits(4, 8, 16)) == ["u16 at 1"]
}

test "a signed, big-endian bit field is listed within the byte that it touches" {
  expect steps_for(:big_endian(:signed_bits(Bits { size: 4, low: 9, count: 2 })))
    == ["i2 in bits 1 to 2 of u8 at 2"]
}

fn expect_the_listed_order(edit rng: random.Rng, layout: Layout) {
  plan = Plan(layout)
  as_listed = Layout { size: layout.size, fields: listed.fields_of(plan.describe()) }
  samples.each_pair(edit rng, layout, (a, b) => {
    expect plain.compare(as_listed, a, b) == plan.compare(a, b)
  })
}

test "a listing alone gives its plan's order" (seed: u64) {
  var rng = random.new(seed)
  for layout in [samples.layout(edit rng), structs.any_layout(edit rng)] {
    expect_the_listed_order(edit rng, layout)
  }
}

// The byte before it shares its word if there's room, which moves it within that word.
test "a listing alone gives the order of every bit field" {
  size: Size = each(1, 2, 3, 8)
  var rng = random.new(size)
  for low in 0..8 * size {
    for count in 1..=8 * size - low {
      range = Bits { size, low, count }
      number: Meaning = if rng.chance(0.5) { :signed_bits(range) } else { :unsigned_bits(range) }
      for meaning in [number, :big_endian(number)] {
        fields: List<Field> = [Field("bits", 1, meaning), Field("before", 0, :signed(1))]
        expect_the_listed_order(edit rng, Layout { size: 1 + size, fields })
      }
    }
  }
}
