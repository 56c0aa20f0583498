// Checks a plan's three answers about a pair of records. It has no `expect`, so that a built
// program can call it too.

import ../recordplan { Order, Plan }

// Returns the name of a call that gives a wrong answer, or none if all agree with `expected`. The
// second record is also tried in the middle of a buffer, where other bytes follow it.
pub fn wrong_answer(plan: Plan, a: [u8], b: [u8], expected: Order) -> Str? {
  require a.size >= plan.record_size, b.size >= plan.record_size

  is_equal = expected is :equal
  buffer = concat([b, [u8(0xa5); 64]])
  for other in [b, buffer[..]] {
    if plan.compare(a, other) != expected { return "compare" }
    if plan.compare(other, a) != reversed(expected) { return "compare, swapped" }
    if plan.equal(a, other) != is_equal { return "equal" }
    if plan.equal(other, a) != is_equal { return "equal, swapped" }
  }

  // Unequal records could collide, but among so few it would mean that the hash had missed a field.
  if (plan.hash(a) == plan.hash(b)) != is_equal { return "hash" }
  if plan.hash(buffer) != plan.hash(b) { return "hash, in a buffer" }
  none
}

table reversed(order: Order) -> Order {
  :less    => :greater
  :equal   => :equal
  :greater => :less
}
