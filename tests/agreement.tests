// Checks plans against the plain version, on random layouts.

import random
import ../recordplan { Plan }
import ./plain
import ./samples

test "records are equal exactly when their fields are" (seed: u64) {
  var rng = random.new(seed)
  layout = samples.layout(edit rng)
  plan = Plan(layout)
  samples.each_pair(edit rng, layout, (a, b) => {
    expected = plain.compare(layout, a, b) == :equal
    expect plan.equal(a, b) == expected and plan.equal(b, a) == expected
  })
}

test "records are ordered as their fields are, in declared order" (seed: u64) {
  var rng = random.new(seed)
  layout = samples.layout(edit rng)
  plan = Plan(layout)
  samples.each_pair(edit rng, layout, (a, b) => {
    expect plan.compare(a, b) == plain.compare(layout, a, b)
    expect plan.compare(b, a) == plain.compare(layout, b, a)
  })
}

// Unequal records could collide, but among so few it would mean that the hash had missed a field.
test "records hash alike exactly when their fields are equal" (seed: u64, hash_seed: u64) {
  var rng = random.new(seed)
  layout = samples.layout(edit rng)
  plan = Plan(layout)
  samples.each_pair(edit rng, layout, (a, b) => {
    hash_alike = plan.hash(a, hash_seed) == plan.hash(b, hash_seed)
    expect hash_alike == (plain.compare(layout, a, b) == :equal)
  })
}

test "a meaning has the size that the plain version gives it" (seed: u64) {
  var rng = random.new(seed)
  for field in samples.layout(edit rng).fields {
    expect field.meaning.size() == plain.size_of(field.meaning)
  }
}
