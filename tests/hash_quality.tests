// A hash that was always 0 would keep the rule for equal records. These check that it's of use.

import random
import ../recordplan { Meaning }
import ./layouts { counted_of, plan_of }

test "a counter spreads over a table's buckets, by the hash's low bits or its high ones" {
  (size, at) =
    each((8, 0), (8, 6), (16, 0), (16, 14), (24, 11), (64, 40), (70, 0), (70, 37), (70, 68))
  plan = plan_of(:bytes(size))
  var record = List.filled(size, u8(0)), low = [0; 64], high = [0; 64]
  for counter in 0..4096 {
    record.store_le16(at, u16(counter))
    hash = plan.hash(record)
    low[Int(hash % 64)] += 1
    high[Int(hash >> 58)] += 1
  }

  // A bucket expects 64, with a standard deviation of 8.
  expect low.all(count => 28 <= count <= 100) and high.all(count => 28 <= count <= 100)
}

test "each bit of a record changes about half of the hash" {
  size: Size = each(3, 16, 45)
  plan = plan_of(:bytes(size))
  var rng = random.new(1)
  for bit in 0..8 * size {
    var changed = 0
    for _ in 0..16 {
      var record = rng.bytes(size)
      before = plan.hash(record)
      record[bit / 8] ^= u8(1) << (bit % 8)
      changed += (before ^ plan.hash(record)).count_ones()
    }

    // It expects 512, with a standard deviation of 16.
    expect 432 <= changed <= 592
  }
}

test "moving a bit anywhere in a range changes the hash" {
  size: Size = each(32, 64, 100)
  plan = plan_of(:bytes(size))
  var hashes = Set<u64>()
  for bit in 0..8 * size {
    var record = List.filled(size, u8(0))
    record[bit / 8] = u8(1) << (bit % 8)
    hashes.add(plan.hash(record))
  }

  expect hashes.size == 8 * size
}

test "moving a bit anywhere in an array changes the hash" {
  (size, element) = each((4, Meaning.signed(4)), (8, Meaning.float(8)))
  plan = plan_of(:array(200 / size, element))
  var hashes = Set<u64>()
  for bit in 0..8 * 200 {
    var record = List.filled(200, u8(1))
    record[bit / 8] ^= u8(1) << (bit % 8)
    hashes.add(plan.hash(record))
  }

  expect hashes.size == 8 * 200
}

test "each length and each live bit of a string changes its hash, and no stale bit does" {
  plan = plan_of(:counted(counted_of(70)))
  var hashes = Set<u64>()
  for length in 0..=70 {
    zeros = [u8(length)] + List.filled(70, u8(0))
    expect hashes.add(plan.hash(zeros))
    for bit in 0..8 * 70 {
      var record = copy zeros
      record[1 + bit / 8] = u8(1) << (bit % 8)
      hash = plan.hash(record)
      expect if bit / 8 < length { hashes.add(hash) } else { hash == plan.hash(zeros) }
    }
  }
}

test "moving a word from one text to the next changes the hash" {
  plan = plan_of(:array(2, :text(16)))
  empty = List.filled(16, u8(0))
  filled = concat(["12345678", empty[..8]])
  expect plan.hash(filled + empty) != plan.hash(empty + filled)
}

test "moving letters from one padded text to the next changes the hash" {
  plan = plan_of(:array(2, :padded_text(80)))
  var hashes = Set<u64>()
  for total in 0..=80 {
    for first in 0..=total {
      record = "a".repeat(first).pad_end(80) + "a".repeat(total - first).pad_end(80)
      expect hashes.add(plan.hash(record))
    }
  }
}

test "a seed changes the hash, and isn't undone by the same change to the record" {
  size: Size = each(1, 16, 40, 70)
  plan = plan_of(:bytes(size))
  zero = List.filled(size, u8(0))
  one = [u8(1)] + zero[1..]
  expect plan.hash(zero, 1) != plan.hash(zero, 0) and plan.hash(zero, 1) != plan.hash(one, 0)
}

// The second half of each record is its first half, with some bits flipped.
test "records whose halves mirror each other don't share a hash" {
  plan = plan_of(:array(4, :unsigned(8)))
  seed: u64 = each(0, 1, 0x5eed_5eed_5eed_5eed)
  var hashes = Set<u64>()
  for id in 0..100 {
    words = [u64(id), 0, u64(id) ^ 0x1b37_70b6_ef3e_1fcd, 0xe121_19c4_114f_22a7]
    hashes.add(plan.hash(words.flat_map(word => word.le_bytes()), seed))
  }

  expect hashes.size == 100
}

test "a chosen pair of records has two hashes with every seed" {
  plan = plan_of(:array(2, :unsigned(8)))
  a = [u64(0x1319_8a2e_0370_7344), 0xa409_3822_299f_33d0].flat_map(word => word.le_bytes())
  b = [u64(0x1319_8a2e_0370_7345), 0xa409_3822_299f_31d0].flat_map(word => word.le_bytes())
  expect plan.hash(a, 7) != plan.hash(b, 7)

  var rng = random.new(1)
  seeds = List.filled_by(100_000, _ => rng.next())
  expect seeds.count(seed => plan.hash(a, seed) == plan.hash(b, seed)) == 0
}

test "a chosen set of a million records has a million hashes" {
  set_time_limit(120s)
  words: [u64; 8] = [
    0x1319_8a2e_0370_7344,
    0xa409_3822_299f_31d0,
    0x082e_fa98_ec4e_6c89,
    0x4528_21e6_38d0_1377,
    0xbe54_66cf_34e9_0c6c,
    0xc0ac_29b7_c97c_50dd,
    0x3f84_d5b5_b547_0917,
    0x9216_d5d9_8979_fb1b,
  ]

  plan = plan_of(:bytes(64))
  var rng = random.new(1), record = [u8(0); 64]
  for seed in [1, rng.next(), rng.next()] {
    var hashes = Set<u64>()
    for choices in 0..1 << 20 {
      for pair in 0..4 {
        i = u64((choices >> (5 * pair)) % 32)
        record.store_le64(16 * pair, words[2 * pair] ^ i)
        record.store_le64(16 * pair + 8, words[2 * pair + 1] ^ (512 * (31 - i)))
      }

      hashes.add(plan.hash(record, seed))
    }

    expect hashes.size == 1 << 20
  }
}
