import random
import ./layout { Field, Layout, Meaning }
import ./plan { Plan }

// Anyone can read the salts, and so choose the words that get past them. These records put a few
// such words in every arrangement: repeated, swapped, complemented, and apart by just the top bit.
test "words that are chosen without knowing the seed don't collide" (seed: u64) {
  meaning: Meaning = each(:bytes(16), :bytes(32), :bytes(64), :bytes(128), :array(16, :unsigned(8)))
  size = meaning.size() else panic("these are small")
  plan = Plan(Layout { size, fields: [Field("f", 0, meaning)] })

  var rng = random.new(seed)
  secret = rng.next()
  values = [u64(0), 1 << 63, u64.max_value(), rng.next()]
  is_salted = rng.chance(0.8)

  // The words of up to two of the record's pairs vary.
  var pairs = List.filled_by(size / 16, i => i), record = rng.bytes(size)
  rng.shuffle(edit pairs)
  places = pairs.first_items(2).flat_map(pair => [2 * pair, 2 * pair + 1])
  count = values.size.pow(places.size)

  var hashes = Set<u64>()
  for arrangement in 0..count {
    for i, place in places {
      value = values[arrangement / values.size.pow(i) % values.size]
      record.store_le64(8 * place, if is_salted { value ^ row_salts[place % 8] } else { value })
    }

    hashes.add(plan.hash(record, secret))
  }

  expect hashes.size == count
}
