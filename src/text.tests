test "texts that first differ at any position, or end there" {
  size: Size = each(1, 7, 8, 9, 16, 19)
  for at in 0..size {
    for (x, y) in [(0, 0), (0, 1), (1, 0), (1, 0x80), (0xff, 0x7f), (5, 5)] {
      // The bytes after `at` are opposed to it, and those after the field differ too.
      a = List.filled(at, u8('a')) + [u8(x)] + List.filled(size - at, u8(9))
      b = List.filled(at, u8('a')) + [u8(y)] + List.filled(size - at, u8(8))
      (first, second) = (a[..size].cut(0).0, b[..size].cut(0).0)
      expected: Order = if first < second {
        :less
      } else if first == second {
        :equal
      } else {
        :greater
      }

      expect compare(a, b, 0, size) == expected
    }
  }
}
