// Checks that a listing says all that decides an order.

import random
import ../recordplan { Bits, Case, Counted, Field, Layout, Meaning, Plan, Union }
import ./layouts { counted_of, plan_of }
import ./listed
import ./plain
import ./samples
import ./structs

fn bits(size: Size, low: Size, count: Size) -> Meaning { :unsigned_bits(Bits { size, low, count }) }

// The listed steps for ordering, with no masks.
fn steps_for(meaning: Meaning) -> List<Text> {
  (_, steps) = plan_of(meaning).describe().cut_text("ordering:\n")
  (steps else "").lines().map(line => copy (line.cut(':').1 else line).trim())
}

test "bit fields in one byte are listed in their order" {
  (low, high) = (Field("low", 0, bits(1, 0, 3)), Field("high", 0, bits(1, 5, 3)))
  expect steps_for(:record(Layout { size: 1, fields: [low, high] }))
    == ["u3 in bits 0 to 2 of u8 at 0, u3 in bits 5 to 7 of u8 at 0"]
  expect steps_for(:record(Layout { size: 1, fields: [high, low] }))
    == ["u3 in bits 5 to 7 of u8 at 0, u3 in bits 0 to 2 of u8 at 0"]
}

test "a listing says which bits a tag or a count takes" {
  (low, name): (Size, Str) =
    each((0, "u2 in bits 0 to 1 of u8 at 0"), (6, "u2 in bits 6 to 7 of u8 at 0"))
  number = Field("number", 0, bits(1, low, 2))
  cases: List<Case> = [Case { tag: 1, fields: [Field("n", 1, :signed(1))] }]
  expect steps_for(:union(Union { size: 2, tag: number, cases, otherwise: [] }))
    == [name, "branch on {name}", "case 1", "i8 at 1", "otherwise"]

  counted = Counted { ..counted_of(3, :signed(1)), count: number }
  expect steps_for(:counted(counted))
    == ["capacity 3, with used slots counted by {name}", "each 1 bytes of 1..4", "i8 at 0"]
}

test "a bit field is listed within the bytes that it touches, in their order" {
  expect steps_for(bits(2, 6, 4)) == ["u4 in bits 6 to 9 of u16 at 0"]
  expect steps_for(:big_endian(bits(2, 6, 4))) == ["u4 in bits 6 to 9 of u16be at 0"]
  expect steps_for(bits(4, 9, 1)) == ["u1 in bits 1 to 1 of u8 at 1"]
  expect steps_for(:big_endian(bits(4, 9, 1))) == ["u1 in bits 1 to 1 of u8 at 2"]
  expect steps_for(bits(2, 4, 8)) == ["u8 in bits 4 to 11 of u16 at 0"]
  expect steps_for(bits(4, 8, 16)) == ["u16 at 1"]
}

fn expect_the_listed_order(edit rng: random.Rng, layout: Layout) {
  plan = Plan(layout)
  as_listed = Layout { size: layout.size, fields: listed.fields_of(plan.describe()) }
  samples.each_pair(edit rng, layout, (a, b) => {
    expect plain.compare(as_listed, a, b) == plan.compare(a, b)
  })
}

test "a listing alone gives its plan's order" (seed: u64) {
  var rng = random.new(seed)
  for layout in take [samples.layout(edit rng), structs.any_layout(edit rng)] {
    var padded = layout
    if rng.chance(0.3) { samples.pad_texts(edit rng, edit padded.fields) }
    expect_the_listed_order(edit rng, padded)
  }
}

// The byte before it shares its word if there's room, which moves it within that word.
test "a listing alone gives the order of every bit field" {
  size: Size = each(1, 2, 3, 8)
  var rng = random.new(size)
  for low in 0..8 * size {
    for count in 1..=8 * size - low {
      range = Bits { size, low, count }
      number: Meaning = if rng.chance(0.5) { :signed_bits(range) } else { :unsigned_bits(range) }
      for meaning in [number, :big_endian(number)] {
        fields: List<Field> = [Field("bits", 1, meaning), Field("before", 0, :signed(1))]
        expect_the_listed_order(edit rng, Layout { size: 1 + size, fields })
      }
    }
  }
}
