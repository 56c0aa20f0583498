import ./words { Span }

fn length_in_a_word(sign: u64, counts_free: Bool) -> Length {
  count = Scalar(Span { offset: 0, size: 8 }, false, 0, 64, :integer(sign))
  Length { count, counts_free, capacity: 3 }
}

test "a length is exact, whatever its count holds" {
  (ones, top) = (u64.max_value(), u64(1) << 63)
  expect length_in_a_word(0, false).read(ones.le_bytes(), 0) == ones
  expect length_in_a_word(0, true).read(ones.le_bytes(), 0) == 3 - i128(ones)
  expect length_in_a_word(top, false).read(ones.le_bytes(), 0) == -1
  expect length_in_a_word(top, true).read(top.le_bytes(), 0) == 3 + i128(top)
}

test "a length above the capacity makes every element live, and one below zero makes none" {
  lengths: List<i128> = [-(1 << 64), -1, 0, 2, 3, 4, 1 << 64]
  expect lengths.map(length => length_in_a_word(0, false).live(length)) == [0, 0, 0, 2, 3, 3, 3]
}
