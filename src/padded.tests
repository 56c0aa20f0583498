// Hex 1f and 21 lie on either side of a space, and a0 differs from one only in its top bit.
const telling_bytes: [u8] = [0, 1, 0x1f, ' ', 0x21, 0xa0]

fn trimmed(field: [u8]) -> [u8] {
  text = field.cut(0).0
  text[..(text.find_last_where(byte => byte != ' ') else -1) + 1]
}

// The bytes on both sides of the field are `outside`, and those that it isn't given are spaces.
fn record_with(size: Size, stem: [u8], at: Size, byte: u8, outside: u8) -> List<u8> {
  var field = stem + List.filled(size - stem.size, u8(' '))
  field[at] = byte
  [outside] + field + [outside]
}

test "texts that differ or end at any position, before or among their spaces" {
  size: Size = each(1, 7, 8, 9, 17)
  stem = List.filled(each(0, size / 2, size), u8('a'))
  is_at_the_end = each(false, true)
  for at in 0..size {
    for x in telling_bytes {
      for y in telling_bytes {
        a = record_with(size, stem, at, x, ' ')
        b = record_with(size, stem, if is_at_the_end { size - 1 } else { at }, y, 'z')
        (first, second) = (trimmed(a[1..1 + size]), trimmed(b[1..1 + size]))
        expect (compare(a, b, 1, 1 + size) == :less) == (first < second)
        expect (compare(a, b, 1, 1 + size) == :equal) == (first == second)
      }
    }
  }
}

test "a text is trimmed to its last byte that counts, wherever that lies" {
  size: Size = each(1, 7, 8, 9, 17, 70)
  stem = List.filled(each(0, size / 2, size), u8('a'))
  outside: u8 = each(' ', 'z')
  for at in 0..size {
    for byte in telling_bytes {
      record = record_with(size, stem, at, byte, outside)
      expect record[1..trimmed_end(record, 1, 1 + size)] == trimmed(record[1..1 + size])
    }
  }
}
