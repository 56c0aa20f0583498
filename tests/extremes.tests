// Sizes, depths and values that random layouts seldom reach.

import sim
import tasks
import ../recordplan { Case, Field, Layout, LayoutError, Meaning, Plan, Union }
import ./helpers { expect_order, expect_plain_order }
import ./layouts { layout_of, plan_of }

test "records with no fields are all equal" {
  expect_order(Plan(Layout { size: 0, fields: [] }), [], [], :equal)
  expect_order(Plan(Layout { size: 2, fields: [] }), [1, 2], [3, 4], :equal)
}

test "what follows a record in its buffer doesn't count" {
  meaning: Meaning = each(:unsigned(3), :text(5), :padded_text(5), :bytes(33), :array(11, :text(3)))
  plan = plan_of(meaning)
  record = List.filled(plan.record_size, u8('x'))
  expect_order(plan, record + [1], record + List.filled(40, u8(2)), :equal)
}

test "a buffer that's shorter than the record is a panic" {
  sim.allow_panics(3)
  plan = Plan(Layout { size: 4, fields: [Field("f", 0, :unsigned(1))] })
  expect tasks.isolated(() => plan.equal([0, 0, 0, 0], [0, 0, 0])) fails tasks.StopReport { .. }
  expect tasks.isolated(() => plan.compare([0, 0, 0], [0, 0, 0, 0])) fails tasks.StopReport { .. }
  expect tasks.isolated(() => plan.hash([0, 0, 0])) fails tasks.StopReport { .. }
}

test "the edges of each float, against one another" {
  (size, infinity) = each((2, u64(0x7c00)), (4, u64(0x7f80_0000)), (8, F64.infinity().bits()))
  sign = u64(1) << (8 * size - 1)
  edges = [u64(0), 1, infinity - 1, infinity, infinity + 1, sign - 1]
  records = edges.flat_map(bits => [bits.le_bytes(), (bits | sign).le_bytes()])
  layout = layout_of(:float(size))
  plan = Plan(layout)
  for a in records {
    for b in records { expect_plain_order(plan, layout, a, b) }
  }
}

test "a tag may be a value that its own payload can't have" {
  none_tag = u64(1) << 63
  plan = plan_of(:union(Union {
    size: 16,
    tag: Field("capacity", 0, :unsigned(8)),
    cases: [Case { tag: none_tag, fields: [] }],
    otherwise: [Field("whole", 0, :bytes(16))],
  }))

  (one, two) = (u64(1).le_bytes(), u64(2).le_bytes())
  absent = none_tag.le_bytes()
  expect_order(plan, concat([absent, one]), concat([absent, two]), :equal)
  expect_order(plan, concat([one, one]), concat([one, two]), :less)
}

test "a long array is decided by its last element, after zeros of both signs" {
  count = 5000
  plan = plan_of(:array(count, :float(4)))
  a = List.filled(4 * count, u8(0))
  var b = copy a
  for i in 0..count by 37 { b.store_le32(4 * i, F32(-0.0).bits()) }
  expect_order(plan, a, b, :equal)
  b.store_le32(4 * (count - 1), F32(-1.0).bits())
  expect_order(plan, a, b, :greater)
}

test "the largest record has a short plan" {
  pair = Layout { size: 16, fields: [Field("x", 0, :float(8)), Field("n", 8, :signed(4))] }
  plan = plan_of(:array(1 << 26, :array(1 << 26, :record(pair))))
  expect plan.record_size == 1 << 56 and plan.describe().lines().size == 10
}

test "unions nested a hundred deep" {
  depth = 100
  var meaning = Meaning.unsigned(1)
  for level in 1..=depth {
    cases: List<Case> = [Case { tag: 1, fields: [Field("next", 1, :array(1, meaning))] }]
    meaning =
      :union(Union { size: level + 1, tag: Field("tag", 0, :unsigned(1)), cases, otherwise: [] })
  }

  plan = plan_of(meaning)
  ones = List.filled(depth, u8(1))
  expect_order(plan, ones + [1], ones + [2], :less)
  expect_order(plan, ones[1..] + [0, 1], ones[1..] + [0, 2], :equal)
}

test "unions nested half a million deep are refused" {
  tag = Field("tag", 0, :unsigned(1))
  var fields = List<Field>()
  for _ in 0..500_000 {
    union = Union { size: 1, tag, cases: [], otherwise: fields }
    fields = [Field("next", 0, :union(union))]
  }

  expect Plan(Layout { size: 1, fields }) fails LayoutError { path: "next", problem: :too_deep }
}

test "unions at both ends of the largest record" {
  cases: List<Case> = [Case { tag: 1, fields: [Field("x", 8, :float(8))] }]
  union =
    Meaning.union(Union { size: 16, tag: Field("tag", 0, :unsigned(1)), cases, otherwise: [] })
  size = 1 << 56
  plan = Plan(Layout { size, fields: [Field("first", 0, union), Field("last", size - 16, union)] })
  expect plan.record_size == size
}

// No row holds the `otherwise` fields of a boolean tag that has both its cases.
test "a union at the start of the largest record, with unused fields that its row leaves out" {
  tag = Field("tag", 0, :boolean(1))
  cases: List<Case> = [
    Case { tag: 0, fields: [Field("x", 8, :float(8))] },
    Case { tag: 1, fields: [Field("n", 8, :signed(8))] },
  ]

  wide = Union { size: 64, tag, cases, otherwise: [Field("unused", 56, :unsigned(8))] }
  narrow = Union { ..wide, size: 16, otherwise: [] }
  size = 1 << 56
  fields = [Field("first", 0, :union(wide)), Field("last", size - 16, :union(narrow))]
  expect Plan(Layout { size, fields: copy fields[..] }).record_size == size
}

test "a long text that differs or ends at any position" {
  size: Size = each(64, 127, 128, 129, 200, 256, 257, 319, 320, 321)
  name: Meaning = each(:text(size), :padded_text(size))
  layout = Layout { size: size + 3, fields: [Field("name", 1, name)] }
  plan = Plan(layout)
  filler: u8 = each('a', ' ')
  for at in 0..layout.size {
    for (x, y) in [(0, 0), (0, 0x80), (0x20, 0), (0xff, 0x7f)] {
      var a = List.filled(layout.size, filler), b = List.filled(layout.size, filler)
      (a[size], b[size]) = ('x', 'y')
      (a[at], b[at]) = (u8(x), u8(y))
      expect_plain_order(plan, layout, a, b)
    }
  }
}
