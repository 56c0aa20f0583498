// Checks plans against the plain version, on layouts like a compiler's.

import ../recordplan { Plan }
import ./helpers { expect_plain_order }
import ./layouts { layout_of }

fn expect_plain_order_at_random(edit rng: Rng, layout: Layout) {
  plan = Plan(layout)
  samples.each_pair(edit rng, layout, (a, b) => expect_plain_order(plan, layout, a, b))
}

test "a small union, which may have fields around it" (seed: u64) {
  var rng = random.new(seed)
  layout = small_union(edit rng)
  expect_plain_order_at_random(edit rng, layout)
}

test "an array of numbers, structs or unions" (seed: u64) {
  var rng = random.new(seed)
  layout = array(edit rng)
  expect_plain_order_at_random(edit rng, layout)
}

test "a struct with an inline vector, or with an array of short strings" (seed: u64) {
  var rng = random.new(seed)
  layout = vector(edit rng)
  expect_plain_order_at_random(edit rng, layout)
}

test "integers and bytes in one or two words, in any order, which may overlap" (seed: u64) {
  var rng = random.new(seed)
  layout = key(edit rng)
  expect_plain_order_at_random(edit rng, layout)
}

test "a large struct, with tuples of unions and fields that lanes can't hold" (seed: u64) {
  var rng = random.new(seed)
  layout = large_struct(edit rng)
  expect_plain_order_at_random(edit rng, layout)
}

test "a small struct" (seed: u64) {
  var rng = random.new(seed)
  layout = small_struct(edit rng)
  expect_plain_order_at_random(edit rng, layout)
}

test "any kind of layout, with padded texts" (seed: u64) {
  var rng = random.new(seed), layout = any_layout(edit rng)
  samples.pad_texts(edit rng, edit layout.fields)
  expect_plain_order_at_random(edit rng, layout)
}

test "a float's edges, wherever it lies, with a field after it to break ties" {
  (width, infinity) = each((2, u64(0x7c00)), (4, u64(0x7f80_0000)), (8, F64.infinity().bits()))
  size: Size = each(13, 27, 53)
  sign = u64(1) << (8 * width - 1)
  edges = [u64(0), 1, sign >> 8, sign >> 1, infinity, infinity + 1].flat_map(bits => [
    bits.le_bytes(),
    (bits | sign).le_bytes(),
  ])

  for offset in 0..size - width {
    fields = [Field("x", offset, :float(width)), Field("n", size - 1, :unsigned(1))]
    layout = Layout { size, fields: copy fields[..] }
    plan = Plan(layout)
    var a = List.filled(size, u8(0x55)), b = List.filled(size, u8(0x55))
    for i, x in edges {
      for j, y in edges {
        a[offset..offset + width].copy_from(x[..width])
        b[offset..offset + width].copy_from(y[..width])
        b[size - 1] = u8(0x54 + (i + j + offset) % 3)
        expect_plain_order(plan, layout, a, b)
      }
    }
  }
}

test "a tuple or an array goes on past zeros of both signs, and past NaNs of any spelling" {
  cases: List<Case> = [Case { tag: 0, fields: [Field("x", 8, :float(8))] }]
  union = Union { size: 16, tag: Field("tag", 0, :unsigned(1)), cases, otherwise: [] }
  element: Meaning = each(:union(union), :array(2, :float(8)))
  layout = layout_of(:array(10, element))
  plan = Plan(layout)
  (x, y) = each((u64(0), u64(1) << 63), (u64.max_value(), F64.infinity().bits() + 1))
  for spelled in 0..10 {
    var a = List.filled(160, u8(0)), b = List.filled(160, u8(0))
    a.store_le64(16 * spelled + 8, x)
    b.store_le64(16 * spelled + 8, y)
    expect_plain_order(plan, layout, a, b)
    for changed in spelled + 1..10 {
      var later = copy b
      later.store_le64(16 * changed + 8, F64(-1.0).bits())
      expect_plain_order(plan, layout, a, later)
    }
  }
}
