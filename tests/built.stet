// Checks plans against the plain version in a real build, where vector code is run by the
// processor's own instructions. test/vectors.sh builds it for each kind of vector.

import random
import ../recordplan { Plan }
import ./answers
import ./plain
import ./samples
import ./structs

const layout_count = 140_000

fn main() {
  var equal_count = 0, pair_count = 0
  for seed in 0..layout_count {
    var rng = random.new(seed)
    layout = structs.any_layout(edit rng)
    plan = Plan(layout)
    samples.each_pair(edit rng, layout, (a, b) => {
      if answers.wrong_answer(plan, a, b, plain.compare(layout, a, b)) is some(call) {
        panic("seed {seed}: {call} is wrong for {a} against {b}")
      }

      equal_count += Int(plan.equal(a, b))
      pair_count += 1
    })
  }

  Console.print("{pair_count} pairs of records, of which {equal_count} were equal")
}
