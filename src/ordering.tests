import ../tests/layouts { record_of }
import ./flattening { flatten }
import ./layout { Meaning }

fn steps_for(fields: [(Size, Meaning)]) -> List<Step> {
  plan(flatten(record_of(100, fields)), proof_only(100))
}

test "little-endian fields share a read, but the first one declared decides" {
  steps = steps_for([(0, :unsigned(2)), (4, :unsigned(2))])
  expect steps is [:word(Word { offset: 0, mask: 0xffff_0000_ffff, .. })]
  expect compare(steps, [1, 0, 9, 9, 2, 0], [2, 0, 0, 0, 1, 0], 0) == :less

  backwards = steps_for([(4, :unsigned(2)), (0, :unsigned(2))])
  expect backwards is [:word(Word { offset: 0, mask: 0xffff_0000_ffff, .. })]
  expect compare(backwards, [1, 0, 9, 9, 2, 0], [2, 0, 0, 0, 1, 0], 0) == :greater
}

test "two spellings of zero leave the order to the next field in their word" {
  steps = steps_for([(0, :float(2)), (2, :signed(1))])
  expect steps.size == 1
  expect compare(steps, [0, 0x80, 2], [0, 0, 1], 0) == :greater
}

test "bytes and big-endian unsigned integers become one range" {
  steps = steps_for([(0, :unsigned(1)), (1, :big_endian(:unsigned(4))), (5, :bytes(32))])
  expect steps == [:range(Span { offset: 0, size: 37 })]
}

test "a range doesn't take in a field that could change its answer" {
  neighbor: (Size, Meaning) = each(
    (40, :unsigned(2)),
    (40, :big_endian(:signed(2))),
    (40, :signed(1)),
    (40, :boolean(1)),
    (41, :unsigned(1)),
    (7, :unsigned(1)),
  )

  steps = steps_for([(8, :bytes(32)), neighbor])
  expect steps is [:range(Span { offset: 8, size: 32 }), :word(_)]
}
