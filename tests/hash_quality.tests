// A hash that was always 0 would keep the rule for equal records. These check that it's of use.
// Records that are chosen to collide are tested beside the salts, in src/mixing.tests.

import random
import ../recordplan { Meaning }
import ./layouts { counted_of, plan_of }

test "a counter spreads over a table's buckets, by the hash's low bits or its high ones" {
  (size, at) =
    each((8, 0), (8, 6), (16, 0), (16, 14), (24, 11), (64, 40), (70, 0), (70, 37), (70, 68))
  plan = plan_of(:bytes(size))
  var record = List.filled(size, u8(0)), low = [0; 64], high = [0; 64]
  for counter in 0..4096 {
    record.store_le16(at, u16(counter))
    hash = plan.hash(record)
    low[Int(hash % 64)] += 1
    high[Int(hash >> 58)] += 1
  }

  // A bucket expects 64, with a standard deviation of 8.
  expect low.all(count => 28 <= count <= 100) and high.all(count => 28 <= count <= 100)
}

test "each bit of a record changes about half of the hash" {
  size: Size = each(3, 16, 45)
  plan = plan_of(:bytes(size))
  var rng = random.new(1)
  for bit in 0..8 * size {
    var changed = 0
    for _ in 0..16 {
      var record = rng.bytes(size)
      before = plan.hash(record)
      record[bit / 8] ^= u8(1) << (bit % 8)
      changed += (before ^ plan.hash(record)).count_ones()
    }

    // It expects 512, with a standard deviation of 16.
    expect 432 <= changed <= 592
  }
}

test "moving a bit anywhere in a range changes the hash" {
  size: Size = each(32, 64, 100)
  plan = plan_of(:bytes(size))
  var hashes = Set<u64>()
  for bit in 0..8 * size {
    var record = List.filled(size, u8(0))
    record[bit / 8] = u8(1) << (bit % 8)
    hashes.add(plan.hash(record))
  }

  expect hashes.size == 8 * size
}

test "moving a bit anywhere in an array changes the hash" {
  (size, element) = each((4, Meaning.signed(4)), (8, Meaning.float(8)))
  plan = plan_of(:array(200 / size, element))
  var hashes = Set<u64>()
  for bit in 0..8 * 200 {
    var record = List.filled(200, u8(1))
    record[bit / 8] ^= u8(1) << (bit % 8)
    hashes.add(plan.hash(record))
  }

  expect hashes.size == 8 * 200
}

test "each length and each live bit of a string changes its hash, and no stale bit does" {
  plan = plan_of(:counted(counted_of(70)))
  var hashes = Set<u64>()
  for length in 0..=70 {
    zeros = [u8(length)] + List.filled(70, u8(0))
    expect hashes.add(plan.hash(zeros))
    for bit in 0..8 * 70 {
      var record = copy zeros
      record[1 + bit / 8] = u8(1) << (bit % 8)
      hash = plan.hash(record)
      expect if bit / 8 < length { hashes.add(hash) } else { hash == plan.hash(zeros) }
    }
  }
}

test "moving a word from one text to the next changes the hash" {
  plan = plan_of(:array(2, :text(16)))
  empty = List.filled(16, u8(0))
  filled = concat(["12345678", empty[..8]])
  expect plan.hash(filled + empty) != plan.hash(empty + filled)
}

test "moving letters from one padded text to the next changes the hash" {
  plan = plan_of(:array(2, :padded_text(80)))
  var hashes = Set<u64>()
  for total in 0..=80 {
    for first in 0..=total {
      record = "a".repeat(first).pad_end(80) + "a".repeat(total - first).pad_end(80)
      expect hashes.add(plan.hash(record))
    }
  }
}

test "a seed changes the hash, and isn't undone by the same change to the record" {
  size: Size = each(1, 16, 40, 70)
  plan = plan_of(:bytes(size))
  zero = List.filled(size, u8(0))
  one = [u8(1)] + zero[1..]
  expect plan.hash(zero, 1) != plan.hash(zero, 0) and plan.hash(zero, 1) != plan.hash(one, 0)
}
