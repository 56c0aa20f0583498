fn whole(size: Size, kind: Kind, is_big_endian: Bool = false) -> Scalar {
  Scalar(words.Span { offset: 0, size }, is_big_endian, 0, 8 * size, kind)
}

test "bytes are read in either order, and their neighbors are left out" {
  record: List<u8> = [1, 2, 3, 0xff]
  expect whole(3, :integer(0)).read_key(record, 0) == 0x03_02_01
  expect whole(3, :integer(0), true).read_key(record, 0) == 0x01_02_03
}

test "a big-endian bit field may cross bytes" {
  field = Scalar(words.Span { offset: 1, size: 2 }, true, 6, 4, :integer(0))
  expect field.read_key([0xff, 0b1111_1110, 0b0111_1111], 0) == 0b10_01
  expect field.footprint() == 0b1100_0000_0000_0011 and field.end() == 3
}

test "a number has the same key in a word that starts earlier" (bytes: [u8; 12], is_big: Bool) {
  field = Scalar(words.Span { offset: 6, size: 2 }, is_big, 3, 9, :integer(1 << 8))
  for offset in 0..=6 {
    expect field.within_word_at(offset).read_key(bytes, 0) == field.read_key(bytes, 0)
  }
}

test "signed keys are ordered as their numbers are" (x: i16, y: i16) {
  field = whole(2, :integer(1 << 15))
  expect (field.key(u64.wrap(x)) < field.key(u64.wrap(y))) == (x < y)
  expect field.key(u64.wrap(x)) == field.key_of(x)
}

test "a boolean has two keys" {
  field = whole(2, :boolean)
  expect field.key(0xff_0000) == 0 and field.key(0x100) == 1 and field.key(1) == 1
}

test "float keys are ordered as the machine orders floats" (x: F64, y: F64) {
  if x.is_nan() or y.is_nan() { return }
  double = whole(8, :float(infinity_bits(8)))
  single = whole(4, :float(infinity_bits(4)))
  expect (double.key(x.bits()) < double.key(y.bits())) == (x < y)
  expect (single.key(F32(x).bits()) < single.key(F32(y).bits())) == (F32(x) < F32(y))
}

test "the zeros share a key, and the NaNs share the last one" {
  size: Size = each(2, 4, 8)
  infinity = infinity_bits(size)
  sign = u64(1) << (8 * size - 1)
  field = whole(size, :float(infinity))
  expect field.key(sign) == field.key(0)
  expect field.key(infinity + 1) == field.key(u64.max_value())
  expect field.key(sign | (infinity + 1)) > field.key(infinity)
}
