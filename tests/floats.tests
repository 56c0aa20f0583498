// Zeros, infinities and NaNs, wherever they lie.

import ../recordplan { Case, Field, Layout, Meaning, Plan, Union }
import ./helpers { expect_order, expect_plain_order }
import ./layouts { layout_of, plan_of }

test "the edges of each float, against one another" {
  (size, infinity) = each((2, u64(0x7c00)), (4, u64(0x7f80_0000)), (8, F64.infinity().bits()))
  sign = u64(1) << (8 * size - 1)
  edges = [u64(0), 1, infinity - 1, infinity, infinity + 1, sign - 1]
  records = edges.flat_map(bits => [bits.le_bytes(), (bits | sign).le_bytes()])
  layout = layout_of(:float(size))
  plan = Plan(layout)
  for a in records {
    for b in records { expect_plain_order(plan, layout, a, b) }
  }
}

test "a long array is decided by its last element, after zeros of both signs" {
  count = 5000
  plan = plan_of(:array(count, :float(4)))
  a = List.filled(4 * count, u8(0))
  var b = copy a
  for i in 0..count by 37 { b.store_le32(4 * i, F32(-0.0).bits()) }
  expect_order(plan, a, b, :equal)
  b.store_le32(4 * (count - 1), F32(-1.0).bits())
  expect_order(plan, a, b, :greater)
}

test "a float's edges, wherever it lies, with a field after it to break ties" {
  (width, infinity) = each((2, u64(0x7c00)), (4, u64(0x7f80_0000)), (8, F64.infinity().bits()))
  size: Size = each(13, 27, 53)
  sign = u64(1) << (8 * width - 1)
  edges = [u64(0), 1, sign >> 8, sign >> 1, infinity, infinity + 1].flat_map(bits => [
    bits.le_bytes(),
    (bits | sign).le_bytes(),
  ])

  for offset in 0..size - width {
    fields = [Field("x", offset, :float(width)), Field("n", size - 1, :unsigned(1))]
    layout = Layout { size, fields: copy fields[..] }
    plan = Plan(layout)
    var a = List.filled(size, u8(0x55)), b = List.filled(size, u8(0x55))
    for i, x in edges {
      for j, y in edges {
        a[offset..offset + width].copy_from(x[..width])
        b[offset..offset + width].copy_from(y[..width])
        b[size - 1] = u8(0x54 + (i + j + offset) % 3)
        expect_plain_order(plan, layout, a, b)
      }
    }
  }
}

test "a tuple or an array goes on past zeros of both signs, and past NaNs of any spelling" {
  cases: List<Case> = [Case { tag: 0, fields: [Field("x", 8, :float(8))] }]
  union = Union { size: 16, tag: Field("tag", 0, :unsigned(1)), cases, otherwise: [] }
  element: Meaning = each(:union(union), :array(2, :float(8)))
  layout = layout_of(:array(10, element))
  plan = Plan(layout)
  (x, y) = each((u64(0), u64(1) << 63), (u64.max_value(), F64.infinity().bits() + 1))
  for spelled in 0..10 {
    var a = List.filled(160, u8(0)), b = List.filled(160, u8(0))
    a.store_le64(16 * spelled + 8, x)
    b.store_le64(16 * spelled + 8, y)
    expect_plain_order(plan, layout, a, b)
    for changed in spelled + 1..10 {
      var later = copy b
      later.store_le64(16 * changed + 8, F64(-1.0).bits())
      expect_plain_order(plan, layout, a, later)
    }
  }
}
