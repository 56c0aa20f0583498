// The plain version that plans are tested and timed against. It decodes each field one byte at a
// time and compares the values in declared order. It has to stay apart from the package's code.

import ../recordplan { Bits, Counted, Field, Layout, Meaning, Order, Union }

pub fn compare(layout: Layout, a: [u8], b: [u8]) -> Order {
  require a.size >= layout.size, b.size >= layout.size

  compare_fields(layout.fields, false, a, b)
}

fn compare_fields(fields: [Field], is_big: Bool, a: [u8], b: [u8]) -> Order {
  for field in fields {
    order = compare_values(field.meaning, is_big, a[field.offset..], b[field.offset..])
    if order != :equal { return order }
  }

  :equal
}

fn compare_values(meaning: Meaning, is_big: Bool, a: [u8], b: [u8]) -> Order {
  match meaning {
    :unsigned(_) | :signed(_) | :unsigned_bits(_) | :signed_bits(_) | :boolean(_) =>
      order_of(integer(meaning, is_big, a), integer(meaning, is_big, b))
    :float(size) => compare_floats(float(a[..size], is_big), float(b[..size], is_big))
    :bytes(size) => order_of(a[..size], b[..size])
    :text(size) => order_of(a[..size].cut(0).0, b[..size].cut(0).0)
    :padded_text(size) => order_of(trimmed(a[..size].cut(0).0), trimmed(b[..size].cut(0).0))
    :array(count, element) => {
      stride = size_of(element)
      for i in 0..count {
        order = compare_values(element, is_big, a[i * stride..], b[i * stride..])
        if order != :equal { return order }
      }

      :equal
    }
    :record(layout) => compare_fields(layout.fields, is_big, a, b)
    :union(union) => compare_unions(union, is_big, a, b)
    :big_endian(inner) => compare_values(inner, true, a, b)
    :counted(counted) => compare_counted(counted, is_big, a, b)
  }
}

fn trimmed(text: [u8]) -> [u8] {
  var size = text.size
  while size > 0 and text[size - 1] == ' ' { size -= 1 }
  text[..size]
}

fn compare_counted(counted: Counted, is_big: Bool, a: [u8], b: [u8]) -> Order {
  (a_length, b_length) = (length(counted, is_big, a), length(counted, is_big, b))
  for i in 0..counted.capacity {
    if i >= a_length or i >= b_length { break }
    at = counted.elements_offset + i * size_of(counted.element)
    order = compare_values(counted.element, is_big, a[at..], b[at..])
    if order != :equal { return order }
  }

  order_of(a_length, b_length)
}

fn length(counted: Counted, is_big: Bool, bytes: [u8]) -> i128 {
  count = integer(counted.count.meaning, is_big, bytes[counted.count.offset..])
  match counted.counts {
    :used => count
    :free => counted.capacity - count
  }
}

fn compare_unions(union: Union, is_big: Bool, a: [u8], b: [u8]) -> Order {
  tag = integer(union.tag.meaning, is_big, a[union.tag.offset..])
  other_tag = integer(union.tag.meaning, is_big, b[union.tag.offset..])
  if tag != other_tag { return order_of(tag, other_tag) }
  for case in union.cases {
    if case.tag == tag { return compare_fields(case.fields, is_big, a, b) }
  }

  compare_fields(union.otherwise, is_big, a, b)
}

fn compare_floats(x: F64, y: F64) -> Order {
  if x.is_nan() or y.is_nan() { return order_of(x.is_nan(), y.is_nan()) }
  if x < y { :less } else if x > y { :greater } else { :equal }
}

fn order_of<T: Ordered>(x: T, y: T) -> Order {
  if x < y { :less } else if x == y { :equal } else { :greater }
}

pub fn integer(meaning: Meaning, is_big: Bool, bytes: [u8]) -> i128 {
  match meaning {
    :unsigned(size) => unsigned(bytes[..size], is_big)
    :signed(size) => with_sign(unsigned(bytes[..size], is_big), 8 * size)
    :unsigned_bits(bits) => bit_field(bits, is_big, bytes)
    :signed_bits(bits) => with_sign(bit_field(bits, is_big, bytes), bits.count)
    :boolean(size) => if bytes[..size].any(byte => byte != 0) { 1 } else { 0 }
    :big_endian(inner) => integer(inner, true, bytes)
    else => panic("not an integer")
  }
}

fn unsigned(bytes: [u8], is_big: Bool) -> i128 {
  var value = i128(0)
  for i in 0..bytes.size {
    value = value * 256 + bytes[if is_big { i } else { bytes.size - 1 - i }]
  }

  value
}

fn bit_field(bits: Bits, is_big: Bool, bytes: [u8]) -> i128 {
  (unsigned(bytes[..bits.size], is_big) >> bits.low) % (i128(1) << bits.count)
}

fn with_sign(value: i128, bit_count: Int) -> i128 {
  range = i128(1) << bit_count
  if value * 2 >= range { value - range } else { value }
}

fn float(bytes: [u8], is_big: Bool) -> F64 {
  bits = unsigned(bytes, is_big)
  match bytes.size {
    2 => half_float(Int(bits))
    4 => F64(F32.from_bits(u32(bits)))
    else => F64.from_bits(u64(bits))
  }
}

fn half_float(bits: Int) -> F64 {
  exponent = bits / 1024 % 32
  fraction = F64(bits % 1024) / 1024.0
  magnitude = match exponent {
    0 => fraction / 16384.0
    31 => if fraction == 0.0 { F64.infinity() } else { 0.0 / 0.0 }
    else => (1.0 + fraction) * F64(2).powi(exponent - 15)
  }

  if bits >= 32768 { -magnitude } else { magnitude }
}

pub fn size_of(meaning: Meaning) -> Size {
  match meaning {
    :unsigned(size) | :signed(size) | :boolean(size) | :float(size) => size
    :bytes(size) | :text(size) | :padded_text(size) => size
    :unsigned_bits(bits) | :signed_bits(bits) => bits.size
    :array(count, element) => count * size_of(element)
    :record(layout) => layout.size
    :union(union) => union.size
    :big_endian(inner) => size_of(inner)
    :counted(counted) => counted.size
  }
}
