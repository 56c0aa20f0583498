// Sizes and depths that random layouts seldom reach.

import ../recordplan { Case, Field, Layout, LayoutError, Meaning, Plan, Union }
import ./helpers { expect_equal, expect_order, expect_plain_order, expect_rising }
import ./layouts { plan_of }

test "the largest record has a short plan" {
  pair = Layout { size: 16, fields: [Field("x", 0, :float(8)), Field("n", 8, :signed(4))] }
  plan = plan_of(:array(1 << 26, :array(1 << 26, :record(pair))))
  expect plan.record_size == 1 << 56 and plan.describe().lines().size == 10
}

test "unions nested a hundred deep" {
  depth = 100
  var meaning = Meaning.unsigned(1)
  for level in 1..=depth {
    cases: List<Case> = [Case { tag: 1, fields: [Field("next", 1, :array(1, meaning))] }]
    meaning =
      :union(Union { size: level + 1, tag: Field("tag", 0, :unsigned(1)), cases, otherwise: [] })
  }

  plan = plan_of(meaning)
  ones = List.filled(depth, u8(1))
  expect_order(plan, ones + [1], ones + [2], :less)
  expect_order(plan, ones[1..] + [0, 1], ones[1..] + [0, 2], :equal)
}

test "unions nested half a million deep are refused" {
  tag = Field("tag", 0, :unsigned(1))
  var fields = List<Field>()
  for _ in 0..500_000 {
    union = Union { size: 1, tag, cases: [], otherwise: fields }
    fields = [Field("next", 0, :union(union))]
  }

  expect Plan(Layout { size: 1, fields }) fails LayoutError { path: "next", problem: :too_deep }
}

test "unions at both ends of the largest record" {
  cases: List<Case> = [Case { tag: 1, fields: [Field("x", 8, :float(8))] }]
  union =
    Meaning.union(Union { size: 16, tag: Field("tag", 0, :unsigned(1)), cases, otherwise: [] })
  size = 1 << 56
  plan = Plan(Layout { size, fields: [Field("first", 0, union), Field("last", size - 16, union)] })
  expect plan.record_size == size
}

// No row holds the `otherwise` fields of a boolean tag that has both its cases.
test "a union at the start of the largest record, with unused fields that its row leaves out" {
  tag = Field("tag", 0, :boolean(1))
  cases: List<Case> = [
    Case { tag: 0, fields: [Field("x", 8, :float(8))] },
    Case { tag: 1, fields: [Field("n", 8, :signed(8))] },
  ]

  wide = Union { size: 64, tag, cases, otherwise: [Field("unused", 56, :unsigned(8))] }
  narrow = Union { ..wide, size: 16, otherwise: [] }
  size = 1 << 56
  fields = [Field("first", 0, :union(wide)), Field("last", size - 16, :union(narrow))]
  expect Plan(Layout { size, fields: copy fields[..] }).record_size == size
}

test "a long text that differs or ends at any position" {
  size: Size = each(64, 127, 128, 129, 200, 256, 257, 319, 320, 321)
  name: Meaning = each(:text(size), :padded_text(size))
  layout = Layout { size: size + 3, fields: [Field("name", 1, name)] }
  plan = Plan(layout)
  filler: u8 = each('a', ' ')
  for at in 0..layout.size {
    for (x, y) in [(0, 0), (0, 0x80), (0x20, 0), (0xff, 0x7f)] {
      var a = List.filled(layout.size, filler), b = List.filled(layout.size, filler)
      (a[size], b[size]) = ('x', 'y')
      (a[at], b[at]) = (u8(x), u8(y))
      expect_plain_order(plan, layout, a, b)
    }
  }
}

test "long texts in an array that end or differ in their last bytes" {
  texts = Meaning.array(2, :text(300))
  stem = "78".repeat(598)
  expect_equal(texts, [stem + "00 61", stem + "00 62"])
  expect_rising(texts, [stem + "78 61", stem + "78 62"])
}
