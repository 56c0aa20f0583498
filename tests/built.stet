// Checks plans against the plain version in a real build, where vector code is run by the
// processor's own instructions. test/vectors.sh builds it for each kind of vector.

import random
import ../recordplan { Layout, Plan }
import ./plain
import ./samples
import ./structs

const layout_count = 70_000
const padded_count = 20_000

fn main() {
  var equal_count = 0, pair_count = 0
  for seed in 0..layout_count + padded_count {
    var rng = random.new(seed)
    var layout = structs.any_layout(edit rng)
    if seed >= layout_count { samples.pad_texts(edit rng, edit layout.fields) }
    plan = Plan(layout)
    samples.each_pair(edit rng, layout, (a, b) => {
      if not has_plain_answers(plan, layout, a, b) { panic("seed {seed}: {a} against {b}") }
      equal_count += Int(plan.equal(a, b))
      pair_count += 1
    })
  }

  Console.print("{pair_count} pairs of records, of which {equal_count} were equal")
}

// The second record is also tried in the middle of a buffer, where other bytes follow it.
fn has_plain_answers(plan: Plan, layout: Layout, a: [u8], b: [u8]) -> Bool {
  order = plain.compare(layout, a, b)
  buffer = concat([b, [u8(0xa5); 64]])
  plan.compare(a, b) == order
    and plan.compare(buffer, a) == plain.compare(layout, b, a)
    and plan.equal(a, b) == (order == :equal)
    and plan.equal(buffer, a) == (order == :equal)
    and (plan.hash(a) == plan.hash(b)) == (order == :equal)
    and plan.hash(buffer) == plan.hash(b)
}
