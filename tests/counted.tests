// Counted fields, worked by hand. Records are in hex.

import random
import ../recordplan { Bits, Case, Counted, Field, Layout, Meaning, Union }
import ./helpers { bytes_of, expect_equal, expect_order, expect_rising }
import ./layouts { counted_of, plan_of, record_of }

test "a short string is in dictionary order, whatever its stale slots hold" {
  string = Meaning.counted(counted_of(4))
  expect_equal(string, ["02 61 62 ff ff", "02 61 62 00 11"])
  expect_rising(string, ["02 61 61 00 00", "01 62 00 00 00"])
  expect_rising(string, ["01 61 ff ff ff", "02 61 00 00 00"])
  expect_rising(string, ["03 61 00 62 00", "03 61 00 63 00"])
}

test "words are ordered as Stet orders their bytes, with random stale slots" (seed: u64) {
  var rng = random.new(seed)
  capacity = rng.between(0, 100)
  plan = plan_of(:counted(counted_of(capacity)))
  stem = rng.bytes(capacity)
  words = List.filled_by(8, _ => {
    word = stem[..rng.between(0, capacity)]
    if word.size < capacity and rng.chance(0.5) { word + rng.bytes(1) } else { copy word }
  })

  for x in words {
    for y in words {
      a = concat([[u8(x.size)], x, rng.bytes(capacity - x.size)])
      b = concat([[u8(y.size)], y, rng.bytes(capacity - y.size)])
      expect_order(plan, a, b, if x < y { :less } else if x == y { :equal } else { :greater })
    }
  }
}

test "a damaged count is ordered by its true length" {
  expect_rising(:counted(counted_of(4)), [
    "04 01 02 03 04", "05 01 02 03 04", "ff 01 02 03 04", "01 02 00 00 00",
  ])

  signed = Meaning.counted(Counted { ..counted_of(4), count: Field("count", 0, :signed(1)) })
  expect_equal(signed, ["ff 01 02 03 04", "ff 09 09 09 09"])
  expect_rising(signed, ["80 09 09 09 09", "ff 01 02 03 04", "00 00 00 00 00"])
  expect_rising(signed, ["ff 09 09 09 09", "00 00 00 00 00"])
}

test "free slots, counted last" {
  count = Field("free", 3, :unsigned(1))
  string = Meaning.counted(Counted { ..counted_of(3), count, counts: :free, elements_offset: 0 })
  expect_equal(string, ["61 62 ee 01", "61 62 00 01"])
  expect_rising(string, ["61 62 ee 01", "61 62 00 00"])
  expect_rising(string, ["61 62 00 01", "61 62 00 00"])
  expect_rising(string, ["61 62 63 04", "00 00 00 03"])
}

test "a big-endian meaning covers the count and the elements" {
  floats = Meaning.big_endian(:counted(counted_of(2, :float(4), count_size: 2)))
  expect_equal(floats, ["00 01 80 00 00 00 3f 80 00 00", "00 01 00 00 00 00 7f c0 00 00"])
  expect_rising(floats, ["00 02 bf 80 00 00 7f c0 00 00", "00 01 00 00 00 00 00 00 00 00"])
}

test "a count may share its byte with a tag" {
  count = Field("count", 0, :unsigned_bits(Bits { size: 1, low: 1, count: 7 }))
  union = Meaning.union(Union {
    size: 4,
    tag: Field("tag", 0, :unsigned_bits(Bits { size: 1, low: 0, count: 1 })),
    cases: [
      Case { tag: 0, fields: [Field("short", 0, :counted(Counted { ..counted_of(3), count }))] },
    ],
    otherwise: [],
  })

  expect_equal(union, ["04 68 69 aa", "04 68 69 bb"])
  expect_rising(union, [each("04 68 69 aa", "04 68 69 bb"), "02 69 00 00", "01 00 00 00"])
}

test "a counted field of strings decides before the field after it" {
  strings = Field("strings", 0, :counted(counted_of(2, :counted(counted_of(2)))))
  record = Meaning.record(Layout { size: 8, fields: [strings, Field("last", 7, :unsigned(1))] })
  expect_equal(record, ["01 01 61 ff 02 78 79 05", "01 01 61 00 00 00 00 05"])
  expect_rising(record, ["01 01 61 00 00 00 00 09", "02 01 61 00 00 00 00 01"])
}

test "a stale slot counts if another field covers it" {
  record = Meaning.record(record_of(4, [(0, :counted(counted_of(3))), (3, :unsigned(1))]))
  expect_equal(record, ["01 61 ee 05", "01 61 ff 05"])
  expect_rising(record, ["01 61 ff 05", "01 61 ee 06"])
}

test "elements that take no room take no time" {
  nothings = Meaning.counted(counted_of(1 << 56, :bytes(0), count_size: 8))

  // Too many of these are live for the plain version to visit.
  plan = plan_of(nothings)
  (fewer, full) = (bytes_of("ff ff ff ff ff ff ff 00"), bytes_of("00 00 00 00 00 00 00 01"))
  expect_order(plan, full, full, :equal)
  expect_order(plan, fewer, full, :less)
}

test "the count is compared even if there's no capacity, or nothing in an element" {
  padding = Meaning.record(Layout { size: 1, fields: [] })
  empty = each(Counted { ..counted_of(0, :float(8)), size: 2 }, counted_of(1, padding))
  expect_equal(:counted(empty), ["01 00", "01 ff"])
  expect_rising(:counted(empty), ["00 ff", "01 00", "02 00"])
  expect_rising(:counted(Counted { ..empty, counts: :free }), ["02 ff", "01 00", "00 00"])
}

// Each level would be 32 times the work, if the elements were unrolled.
test "elements that there's no room for aren't planned" {
  var nested = Meaning.unsigned(1)
  for _ in 0..100 { nested = :counted(counted_of(0, :array(32, nested))) }
  expect_rising(nested, ["00", "01"])
}
