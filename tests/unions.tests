// Unions, worked by hand.

import ../recordplan { Case, Field, Union }
import ./helpers { expect_order }
import ./layouts { plan_of }

test "a tag may be a value that its own payload can't have" {
  none_tag = u64(1) << 63
  plan = plan_of(:union(Union {
    size: 16,
    tag: Field("capacity", 0, :unsigned(8)),
    cases: [Case { tag: none_tag, fields: [] }],
    otherwise: [Field("whole", 0, :bytes(16))],
  }))

  (one, two) = (u64(1).le_bytes(), u64(2).le_bytes())
  absent = none_tag.le_bytes()
  expect_order(plan, concat([absent, one]), concat([absent, two]), :equal)
  expect_order(plan, concat([one, one]), concat([one, two]), :less)
}
