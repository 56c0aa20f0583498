import ../tests/layouts { counted_of, record_of }
import ./flattening { flatten }
import ./layout { Bits, Case, Field, Meaning, Union }

fn checks_for(fields: [(Size, Meaning)]) -> Checks {
  plan(flatten(record_of(1 << 50, fields)), proof_only(1 << 50))
}

test "integers share a word in any order, and its mask leaves out the padding" {
  checks = checks_for([(4, :signed(4)), (0, :unsigned(1)), (2, :big_endian(:unsigned(1)))])
  expect checks
    == Checks { words: [MaskedWord { offset: 0, mask: 0xffff_ffff_00ff_00ff }], steps: [] }
}

test "adjacent fields and dense arrays become one range" {
  low = Meaning.unsigned_bits(Bits { size: 1, low: 0, count: 3 })
  high = Meaning.signed_bits(Bits { size: 1, low: 3, count: 5 })
  checks = checks_for([(0, low), (0, high), (1, :bytes(7)), (8, :array(1 << 40, :signed(4)))])
  expect checks == Checks { words: [], steps: [:range(Span { offset: 0, size: 8 + (4 << 40) })] }
}

test "what has several spellings is never compared raw, alone or in an array" {
  meaning: Meaning = each(:float(8), :boolean(1), :text(8))
  expect checks_for([(0, meaning)]) is Checks { words: [], steps: [:scalar(_) | :text(_)] }
  expect checks_for([(0, :array(99, meaning))]) is Checks { words: [], steps: [:repeat(_)] }
}

test "an array with one unused bit in each element stays a loop" {
  element = Meaning.unsigned_bits(Bits { size: 4, low: 0, count: 31 })
  expect checks_for([(0, :array(99, element))]).steps is [:repeat(_)]
}

test "a union whose cases use the same bits needs no branch" {
  union = Union {
    size: 8,
    tag: Field("tag", 0, :unsigned(1)),
    cases: [Case { tag: 0, fields: [Field("n", 4, :signed(4))] }],
    otherwise: [Field("id", 4, :bytes(4))],
  }

  expect checks_for([(0, :union(union))])
    == Checks { words: [MaskedWord { offset: 0, mask: 0xffff_ffff_0000_00ff }], steps: [] }
}

test "a branch that's dropped leaves all its checks, and its ranges merge with their neighbors" {
  name = Field("name", 41, :text(7))
  union = Union {
    size: 48,
    tag: Field("tag", 0, :unsigned(1)),
    cases: [Case { tag: 0, fields: [Field("samples", 1, :array(20, :signed(2))), name] }],
    otherwise: [Field("digest", 1, :bytes(40)), name],
  }

  expect checks_for([(0, :union(union))]) == Checks {
    words: [],
    steps: [:range(Span { offset: 0, size: 41 }), :text(Span { offset: 41, size: 7 })],
  }
}

fn huge_counted(element: Meaning) -> Meaning {
  :counted(counted_of(1 << 40, element, count_size: 8))
}

test "a counted field's live elements are one range only if all their bits stand for themselves" {
  dense: Meaning = each(:unsigned(1), :big_endian(:signed(4)), :bytes(3), :array(20, :signed(2)))
  expect checks_for([(0, huge_counted(dense))]).steps is [:dense_counted(_, _)]

  seven_bits = Meaning.unsigned_bits(Bits { size: 1, low: 0, count: 7 })
  for element in [seven_bits, :float(4), :boolean(1), :text(2)] {
    expect checks_for([(0, huge_counted(element))]).steps is [:counted(_)]
  }
}
