// Records that are chosen to collide, by someone who has read the package but doesn't know the
// seed.

import random
import ../tests/layouts { plan_of }
import ./layout { Case, Field, Meaning, Union }

// Anyone can read the salts, and so choose the words that get past them. These records put a few
// such words in every arrangement: repeated, swapped, complemented, and apart by just the top bit.
test "words that are chosen without knowing the seed don't collide" (seed: u64) {
  meaning: Meaning = each(:bytes(16), :bytes(32), :bytes(64), :bytes(128), :array(16, :unsigned(8)))
  plan = plan_of(meaning)
  size = plan.record_size

  var rng = random.new(seed)
  secret = rng.next()
  values = [u64(0), 1 << 63, u64.max_value(), rng.next()]
  is_salted = rng.chance(0.8)

  // The words of up to two of the record's pairs vary.
  var pairs = List.filled_by(size / 16, i => i), record = rng.bytes(size)
  rng.shuffle(edit pairs)
  places = pairs.first_items(2).flat_map(pair => [2 * pair, 2 * pair + 1])
  count = values.size.pow(places.size)

  var hashes = Set<u64>()
  for arrangement in 0..count {
    for i, place in places {
      value = values[arrangement / values.size.pow(i) % values.size]
      record.store_le64(8 * place, if is_salted { value ^ row_salts[place % 8] } else { value })
    }

    hashes.add(plan.hash(record, secret))
  }

  expect hashes.size == count
}

// These are hashed as a key, a row of each width, a range, a long array and unions.
fn wide_meaning(edit rng: random.Rng) -> Meaning {
  union = Union {
    size: 32,
    tag: Field("tag", 0, :unsigned(1)),
    cases: [Case { tag: 1, fields: [Field("rest", 1, :signed(8)), Field("more", 9, :bytes(23))] }],
    otherwise: [Field("rest", 1, :bytes(31))],
  }

  meanings: List<Meaning> = [
    :bytes(16),
    :bytes(32),
    :bytes(64),
    :bytes(128),
    :array(24, :unsigned(8)),
    :union(union),
    :array(3, :union(union)),
  ]

  meanings[rng.below(meanings.size)]
}

// If the secrets that go into two words are related, a change to one word can make up for a change
// to the other. So this changes a few bits of each, at every distance apart.
test "no change to one word makes up for a change to another" (seed: u64) {
  var rng = random.new(seed)
  plan = plan_of(wide_meaning(edit rng))
  size = plan.record_size

  secret = rng.next()
  is_salted = rng.chance(0.5)
  start = List.filled_by(size / 8, k => if is_salted { row_salts[k % 8] } else { 0 })
  first = rng.below(start.size)
  second = if rng.chance(0.5) {
    first ^ 1
  } else {
    (first + rng.between(1, start.size - 1)) % start.size
  }

  low = if rng.chance(0.5) { 0 } else { rng.below(64) }

  var record = start.flat_map(word => word.le_bytes())
  for distance in 0..64 {
    var hashes = Set<u64>()
    for i in 0..8 {
      record.store_le64(8 * first, start[first] ^ u64(i).rotate_left(low))
      for j in 0..8 {
        record.store_le64(8 * second, start[second] ^ u64(j).rotate_left((low + distance) % 64))
        hashes.add(plan.hash(record, secret))
      }
    }

    expect hashes.size == 64
  }
}

// A stranger who could guess how a change to a word changes the state could undo that in the next
// word. If some effects are far likelier than others, they come up twice among this many states.
test "a change to a word has another effect on each state" {
  bit = each(0..64)
  var rng = random.new(1), effects = Set<u64>()
  word = rng.next()
  for _ in 0..1 << 17 {
    state = rng.next()
    effects.add(mix(state, word) ^ mix(state, word ^ (u64(1) << bit)))
  }

  expect effects.size == 1 << 17
}

// The second half of each record is its first half, with some bits flipped.
test "records whose halves mirror each other don't share a hash" {
  plan = plan_of(:array(4, :unsigned(8)))
  seed: u64 = each(0, 1, 0x5eed_5eed_5eed_5eed)
  var hashes = Set<u64>()
  for id in 0..100 {
    words = [u64(id), 0, u64(id) ^ 0x1b37_70b6_ef3e_1fcd, 0xe121_19c4_114f_22a7]
    hashes.add(plan.hash(words.flat_map(word => word.le_bytes()), seed))
  }

  expect hashes.size == 100
}

test "a chosen pair of records has two hashes with every seed" {
  plan = plan_of(:array(2, :unsigned(8)))
  a = [u64(0x1319_8a2e_0370_7344), 0xa409_3822_299f_33d0].flat_map(word => word.le_bytes())
  b = [u64(0x1319_8a2e_0370_7345), 0xa409_3822_299f_31d0].flat_map(word => word.le_bytes())
  expect plan.hash(a, 7) != plan.hash(b, 7)

  var rng = random.new(1)
  seeds = List.filled_by(100_000, _ => rng.next())
  expect seeds.count(seed => plan.hash(a, seed) == plan.hash(b, seed)) == 0
}

test "a chosen set of a million records has a million hashes" {
  set_time_limit(120s)
  words: [u64; 8] = [
    0x1319_8a2e_0370_7344,
    0xa409_3822_299f_31d0,
    0x082e_fa98_ec4e_6c89,
    0x4528_21e6_38d0_1377,
    0xbe54_66cf_34e9_0c6c,
    0xc0ac_29b7_c97c_50dd,
    0x3f84_d5b5_b547_0917,
    0x9216_d5d9_8979_fb1b,
  ]

  plan = plan_of(:bytes(64))
  var rng = random.new(1), record = [u8(0); 64]
  for seed in [1, rng.next(), rng.next()] {
    var hashes = Set<u64>()
    for choices in 0..1 << 20 {
      for pair in 0..4 {
        i = u64((choices >> (5 * pair)) % 32)
        record.store_le64(16 * pair, words[2 * pair] ^ i)
        record.store_le64(16 * pair + 8, words[2 * pair + 1] ^ (512 * (31 - i)))
      }

      hashes.add(plan.hash(record, seed))
    }

    expect hashes.size == 1 << 20
  }
}
