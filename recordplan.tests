// The basics of calling a plan. README.md says where the other tests are.

import sim
import tasks
import ./tests/helpers { expect_order }
import ./tests/layouts { plan_of }

test "records with no fields are all equal" {
  expect_order(Plan(Layout { size: 0, fields: [] }), [], [], :equal)
  expect_order(Plan(Layout { size: 2, fields: [] }), [1, 2], [3, 4], :equal)
}

test "what follows a record in its buffer doesn't count" {
  meaning: Meaning = each(:unsigned(3), :text(5), :padded_text(5), :bytes(33), :array(11, :text(3)))
  plan = plan_of(meaning)
  record = List.filled(plan.record_size, u8('x'))
  expect_order(plan, record + [1], record + List.filled(40, u8(2)), :equal)
}

test "a buffer that's shorter than the record is a panic" {
  sim.allow_panics(3)
  plan = Plan(Layout { size: 4, fields: [Field("f", 0, :unsigned(1))] })
  expect tasks.isolated(() => plan.equal([0, 0, 0, 0], [0, 0, 0])) fails tasks.StopReport { .. }
  expect tasks.isolated(() => plan.compare([0, 0, 0], [0, 0, 0, 0])) fails tasks.StopReport { .. }
  expect tasks.isolated(() => plan.hash([0, 0, 0])) fails tasks.StopReport { .. }
}
