// Checks plans against the plain version, on random layouts: wholly random ones first, and then
// those like a compiler's.

import random { Rng }
import ../recordplan { Layout, Plan }
import ./helpers { expect_plain_order }
import ./plain
import ./samples
import ./structs

test "records are equal exactly when their fields are" (seed: u64) {
  var rng = random.new(seed)
  layout = samples.layout(edit rng)
  plan = Plan(layout)
  samples.each_pair(edit rng, layout, (a, b) => {
    expected = plain.compare(layout, a, b) == :equal
    expect plan.equal(a, b) == expected and plan.equal(b, a) == expected
  })
}

test "records are ordered as their fields are, in declared order" (seed: u64) {
  var rng = random.new(seed)
  layout = samples.layout(edit rng)
  plan = Plan(layout)
  samples.each_pair(edit rng, layout, (a, b) => {
    expect plan.compare(a, b) == plain.compare(layout, a, b)
    expect plan.compare(b, a) == plain.compare(layout, b, a)
  })
}

// Unequal records could collide, but among so few it would mean that the hash had missed a field.
test "records hash alike exactly when their fields are equal" (seed: u64, hash_seed: u64) {
  var rng = random.new(seed)
  layout = samples.layout(edit rng)
  plan = Plan(layout)
  samples.each_pair(edit rng, layout, (a, b) => {
    hash_alike = plan.hash(a, hash_seed) == plan.hash(b, hash_seed)
    expect hash_alike == (plain.compare(layout, a, b) == :equal)
  })
}

test "a meaning has the size that the plain version gives it" (seed: u64) {
  var rng = random.new(seed)
  for field in samples.layout(edit rng).fields {
    expect field.meaning.size() == plain.size_of(field.meaning)
  }
}

// It tries two layouts, since one that has a padded text may not get a route.
fn expect_plain_order_at_random(seed: u64, draw: fn(edit Rng) -> Layout) {
  var rng = random.new(seed)
  for _ in 0..2 {
    layout = draw(edit rng)
    plan = Plan(layout)
    samples.each_pair(edit rng, layout, (a, b) => expect_plain_order(plan, layout, a, b))
  }
}

test "a small union, which may have fields around it" (seed: u64) {
  expect_plain_order_at_random(seed, structs.small_union)
}

test "an array of numbers, structs or unions" (seed: u64) {
  expect_plain_order_at_random(seed, structs.array)
}

test "a struct with a counted field, or with an array of short strings" (seed: u64) {
  expect_plain_order_at_random(seed, structs.counted_struct)
}

test "integers and bytes in one or two words, in any order, which may overlap" (seed: u64) {
  expect_plain_order_at_random(seed, structs.key)
}

test "a large struct, with tuples of unions and fields that lanes can't hold" (seed: u64) {
  expect_plain_order_at_random(seed, structs.large_struct)
}

test "a small struct" (seed: u64) { expect_plain_order_at_random(seed, structs.small_struct) }

test "any kind of layout" (seed: u64) { expect_plain_order_at_random(seed, structs.any_layout) }
