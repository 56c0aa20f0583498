test "a load gives the bytes that are there, and zeros after them" {
  for size in 1..20 {
    record = List.filled_by(size, i => u8(i + 1))
    padded = record + List.filled(8, u8(0))
    for at in 0..size { expect load(record, at) == padded.load_le64(at) }
  }
}

test "a difference is found wherever it is, but only between the limits" {
  a = List.filled(75, u8(7))
  for changed in 0..a.size {
    var b = copy a
    b[changed] ^= u8(1) << (changed % 8)
    for (start, end) in [(0, 75), (3, 67), (3, 70), (9, 11), (40, 40), (75, 75)] {
      expected = if start <= changed < end { some(changed) } else { none }
      expect first_difference(a, b, start, end) == expected
    }
  }
}

test "only the first zero byte ends a text" {
  expect through_terminator(0x8080_0101_ffff_7f01) is none
  expect through_terminator(0x4141_0041_0100_4141) == 0xff_ffff
  expect through_terminator(0) == 0xff
  expect through_terminator(0x0041_4141_4141_4141) == u64.max_value()
}
