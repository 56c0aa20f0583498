import ../recordplan { Case }
import ./layouts { layout_of }

fn order_as(meaning: Meaning, a: [u8], b: [u8]) -> Order { compare(layout_of(meaning), a, b) }

test "integers, worked by hand" {
  expect order_as(:unsigned(2), [1, 0], [0, 1]) == :less
  expect order_as(:big_endian(:unsigned(2)), [1, 0], [0, 1]) == :greater
  expect order_as(:signed(2), [0, 0x80], [0, 0]) == :less
  expect order_as(:signed_bits(Bits { size: 1, low: 2, count: 2 }), [0b1000], [0b0100]) == :less
  expect order_as(:boolean(2), [0, 9], [1, 0]) == :equal
}

test "floats, worked by hand" {
  expect half_float(0x3c00) == 1.0 and half_float(0xfbff) == -65504.0
  expect order_as(:float(4), [0, 0, 0, 0x80], [0, 0, 0, 0]) == :equal
  expect order_as(:float(2), [1, 0xfc], [0, 0x7c]) == :greater
  expect order_as(:float(2), [1, 0xfc], [9, 0x7e]) == :equal
}

test "text and unions, worked by hand" {
  expect order_as(:text(3), [65, 0, 1], [65, 0, 2]) == :equal
  expect order_as(:text(3), [65, 0, 9], [65, 1, 2]) == :less

  cases: List<Case> = [Case { tag: 1, fields: [Field("n", 1, :unsigned(1))] }]
  maybe = Meaning.union(Union { size: 2, tag: Field("tag", 0, :unsigned(1)), cases, otherwise: [] })
  expect order_as(maybe, [0, 1], [0, 2]) == :equal
  expect order_as(maybe, [1, 1], [1, 2]) == :less
  expect order_as(maybe, [2, 1], [1, 2]) == :greater
}
