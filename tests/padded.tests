// Padded texts, worked by hand. Records are in hex.

import ../recordplan { Bits, Case, Counted, Field, Layout, Meaning, Union }
import ./helpers { expect_equal, expect_rising }
import ./layouts { counted_of, plan_of, record_of }

fn with_a_byte_after(take name: Meaning, size: Size) -> Meaning {
  fields: List<Field> = [Field("name", 0, name), Field("last", size, :unsigned(1))]
  :record(Layout { size: size + 1, fields })
}

test "a name that's filled with spaces equals one that's ended by a zero" {
  name = each(Meaning.padded_text(4), :big_endian(:padded_text(4)))
  expect_equal(name, ["61 62 20 20", "61 62 00 ff", "61 62 20 00"])
  expect_rising(name, ["61 62 20 20", "62 61 00 00"])
}

test "blank names are all equal, and come first" {
  blanks = ["20 20 20 20", "00 61 62 63", "20 00 61 00"]
  expect_equal(:padded_text(4), blanks)
  for blank in blanks { expect_rising(:padded_text(4), [blank, "20 61 00 00"]) }
}

test "spaces at the start or in the middle count, and so do other blanks at the end" {
  name = Meaning.padded_text(4)
  expect_rising(name, ["20 61 00 00", "61 00 00 00"])
  expect_rising(name, ["61 20 20 20", "61 20 20 62", "61 20 62 00", "61 62 20 20"])
  expect_rising(name, ["61 20 00 00", "61 a0 00 00"])
  expect_rising(name, ["61 00 00 00", "61 09 00 00", "61 0a 00 00", "61 0d 00 00"])
}

// As plain texts, "a" < "a\t" < "a ". But trailing spaces are dropped before ordering.
test "a byte below the space doesn't come between two spellings of a name" {
  short = each("61 00 00 00", "61 20 00 00", "61 20 20 20")
  expect_rising(:padded_text(4), [
    short,
    "61 09 00 00",
    "61 1f 20 20",
    "61 20 01 00",
    "61 21 00 00",
  ])
}

test "the field after equal names decides, but a plain text's spaces still count" {
  expect_rising(with_a_byte_after(:padded_text(4), 4), ["61 20 20 20 41", "61 00 00 00 42"])
  expect_rising(with_a_byte_after(:text(4), 4), ["61 00 00 00 42", "61 20 20 20 41"])
}

test "a long padded text" {
  (filled, ended) = ("61" + "20".repeat(99), "61 00" + "7a".repeat(98))
  expect_equal(:padded_text(100), [filled, ended])
  expect_rising(:padded_text(100), [each(filled, ended), "61" + "20".repeat(98) + "62"])
}

test "a padded text of size zero has nothing to compare" {
  expect_equal(:padded_text(0), ["", ""])
  expect_rising(with_a_byte_after(:padded_text(0), 0), ["00", "20"])
}

test "each padded text in an array is trimmed by itself" {
  names = Meaning.array(2, :padded_text(2))
  expect_equal(names, ["61 20 62 20", "61 00 62 00"])
  expect_rising(names, ["20 20 61 20", "61 20 20 20"])
}

test "padded texts in a counted field" {
  names = Meaning.counted(counted_of(2, :padded_text(3)))
  one_name = ["01 61 20 20 78 79 7a", "01 61 00 62 20 20 20"]
  expect_equal(names, one_name)
  for record in one_name { expect_rising(names, [record, "02 61 00 00 20 20 20"]) }
}

test "padded texts whose free slots are counted in bits" {
  names = Meaning.counted(Counted {
    ..counted_of(2, :padded_text(2)),
    count: Field("free", 4, :unsigned_bits(Bits { size: 1, low: 6, count: 2 })),
    counts: :free,
    elements_offset: 0,
  })

  expect_equal(names, ["61 20 78 78 40", "61 00 79 79 7f"])
  expect_rising(names, ["61 20 78 78 40", "61 00 20 20 00"])

  // The first one's length is -1.
  expect_rising(names, ["7a 7a 7a 7a c0", "00 00 00 00 80"])
}

test "a plain text on the same bytes breaks a padded text's ties" {
  both = Meaning.record(record_of(4, [(0, :padded_text(4)), (0, :text(4))]))
  expect_rising(both, ["61 00 00 00", "61 20 00 00", "61 09 00 00"])
  expect_equal(both, ["61 20 00 ee", "61 20 00 ff"])
}

test "a union's cases aren't merged if only one of their texts is padded" {
  union = Meaning.union(Union {
    size: 3,
    tag: Field("tag", 0, :unsigned(1)),
    cases: [Case { tag: 1, fields: [Field("name", 1, :padded_text(2))] }],
    otherwise: [Field("name", 1, :text(2))],
  })

  expect_equal(union, ["01 61 00", "01 61 20"])
  expect_rising(union, ["02 61 00", "02 61 20"])
}

// Every name of three bytes that are zeros, spaces, or just below or above a space.
fn short_names() -> List<List<u8>> {
  bytes: List<u8> = [0, 0x1f, ' ', 0x21]
  List.filled_by(64, i => [bytes[i / 16], bytes[i / 4 % 4], bytes[i % 4]])
}

// The order is only changed for a pair if keeping it would put one name on both sides of another.
test "unequal names are in their order as plain texts, unless that would run in a circle" {
  (padded, text) = (plan_of(:padded_text(3)), plan_of(:text(3)))
  names = short_names()
  for a in names {
    for b in names {
      if padded.equal(a, b) or padded.compare(a, b) == text.compare(a, b) { continue }
      expect names.any(other => {
        (padded.equal(other, a) and text.compare(other, b) != text.compare(a, b))
          or (padded.equal(other, b) and text.compare(a, other) != text.compare(a, b))
      })
    }
  }
}

test "sorting puts every name before all that are greater, and so equal ones together" {
  plan = plan_of(:padded_text(3))
  var names = short_names()
  names.sort_with((a, b) => plan.compare(a, b) == :less)
  for i, name in names {
    expect names[i..].all(later => plan.compare(name, later) != :greater)
  }
}
