// Unions, worked by hand. Records are in hex.

import ../recordplan { Case, Field, Meaning, Union }
import ./helpers { expect_equal, expect_order, expect_rising }
import ./layouts { plan_of }

test "a wide boolean tag selects its case by any of its bits" {
  cases: List<Case> = [Case { tag: 1, fields: [Field("n", 2, :unsigned(1))] }]
  union = Meaning.union(Union { size: 3, tag: Field("tag", 0, :boolean(2)), cases, otherwise: [] })
  expect_equal(union, ["00 01 07", "05 00 07"])
  expect_rising(union, ["05 00 07", "00 01 08"])
  expect_equal(union, ["00 00 07", "00 00 09"])
}

test "a tag may be a value that its own payload can't have" {
  none_tag = u64(1) << 63
  plan = plan_of(:union(Union {
    size: 16,
    tag: Field("capacity", 0, :unsigned(8)),
    cases: [Case { tag: none_tag, fields: [] }],
    otherwise: [Field("whole", 0, :bytes(16))],
  }))

  (one, two) = (u64(1).le_bytes(), u64(2).le_bytes())
  absent = none_tag.le_bytes()
  expect_order(plan, concat([absent, one]), concat([absent, two]), :equal)
  expect_order(plan, concat([one, one]), concat([one, two]), :less)
}
