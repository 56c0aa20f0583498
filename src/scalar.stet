// Turns a number of any kind into a key: an unsigned integer that's equal and ordered just as the
// number is. Everything else in the package then has only keys to compare.

import ./layout
import ./model { Pair, order_of }
import ./order { Order }
import ./words { word_at }

part proofs/scalar

// A number inside the word at `offset`. Its bits are `(word >> shift) & mask`, after the word's
// bytes have been swapped if it's big-endian.
pub type Scalar {
  pub readonly offset: Size,
  pub readonly is_big_endian: Bool,
  pub readonly shift: Shift,
  pub readonly mask: u64,
  pub readonly kind: Kind,
}
  claim 1 <= @mask.count_ones() <= 64 - @shift and @mask == words.low_bits(@mask.count_ones())
  claim suits(@kind, @mask.count_ones())
  claim @offset + bytes_in_word(@is_big_endian, @shift, @mask.count_ones()) <= model.max_size

pub type Shift = Int where 0 <= it < 64

pub type Kind =
  | integer(u64)  // The sign bit, or 0 if it's unsigned.
  | boolean
  | float(u64)  // The bits of infinity.

pub spec fn suits(kind: Kind, bit_count: Int) -> Bool {
  match kind {
    :integer(sign) => sign == 0 or (1 <= bit_count <= 64 and sign == 1 << (bit_count - 1))
    :boolean => true
    :float(infinity) =>
      (bit_count, infinity) is (16, 0x7c00) | (32, 0x7f80_0000) | (64, 0x7ff0_0000_0000_0000)
  }
}

pub spec fn Scalar.bit_count(self) -> Int { @mask.count_ones() }

// The offset just after the number's last byte.
pub spec fn Scalar.limit(self) -> Int {
  claim @offset < result <= @offset + 8

  @offset + bytes_in_word(@is_big_endian, @shift, @bit_count())
}

spec fn bytes_in_word(is_big_endian: Bool, shift: Int, bit_count: Int) -> Int {
  if is_big_endian { 8 - shift / 8 } else { (shift + bit_count + 7) / 8 }
}

pub spec fn Scalar.fills_its_bytes(self) -> Bool { @shift % 8 == 0 and @bit_count() % 8 == 0 }

// The offset of the first byte, of a number that fills its bytes.
pub spec fn Scalar.start(self) -> Int { @limit() - @bit_count() / 8 }

pub spec fn Scalar.key_at(self, record: [u8], base: Int) -> u64 {
  opaque

  @key(word_at(record, base + @offset))
}

// How two records are ordered by this number.
pub spec fn Scalar.order(self, pair: Pair) -> Order {
  order_of(@key_at(pair.a, pair.base), @key_at(pair.b, pair.base))
}

// How much greater a key is than the number that it stands for.
pub spec fn Scalar.bias(self) -> Int {
  match @kind {
    :integer(sign) => sign
    :boolean => 0
    :float(_) => @mask / 2 + 1
  }
}

// Describes `count` bits, from bit `low` up, of the integer that's stored in `span`.
internal fn Scalar.new(
  span: words.Span,
  is_big_endian: Bool,
  low: Int,
  count: Int,
  kind: Kind,
) -> Scalar {
  proved require 1 <= span.size <= 8, low >= 0, count >= 1, low + count <= 8 * span.size
  proved require suits(kind, count)
  claim result.offset == span.offset, result.is_big_endian == is_big_endian, result.kind == kind
  claim result.shift == if is_big_endian { 64 - 8 * span.size + low } else { low }
  claim result.bit_count() == count, result.limit() <= span.offset + span.size

  // Swapping a word moves its first bytes to the top.
  shift = if is_big_endian { 64 - 8 * span.size + low } else { low }
  Scalar { offset: span.offset, is_big_endian, shift, mask: words.low_bits(count), kind }
}

// The bits of the unswapped word that the number occupies.
pub fn Scalar.footprint(self) -> u64 {
  claim never panics

  bits = @mask << @shift
  if @is_big_endian { bits.swap_bytes() } else { bits }
}

// The offset just after the last byte that the number occupies.
pub fn Scalar.end(self) -> Size {
  claim result == @limit()

  proof footprint_ends(@bit_count(), @shift)
  @offset + @footprint().bit_width().ceil_div(8)
}

// Returns the bytes that the number occupies, or none if it takes only part of one.
pub fn Scalar.whole_bytes(self) -> words.Span? {
  claim (result is not none) == @fills_its_bytes()
  claim if result is some(span) {
    span.offset == @start() and span.offset + span.size == @limit()
  }

  bit_count = @mask.count_ones()
  if @shift % 8 != 0 or bit_count % 8 != 0 { return none }
  words.Span { offset: @end() - bit_count / 8, size: bit_count / 8 }
}

pub spec fn Scalar.is_moved_to(self, later: Scalar, distance: Int) -> Bool {
  later.offset == @offset + distance
    and later.is_big_endian == @is_big_endian
    and later.shift == @shift
    and later.mask == @mask
    and later.kind == @kind
}

internal fn Scalar.moved(self, distance: Size) -> Scalar {
  proved require @limit() + distance <= model.max_size
  claim @is_moved_to(result, distance)

  Scalar { ..self, offset: @offset + distance }
}

// Describes the same number as part of a word that starts earlier.
pub fn Scalar.within_word_at(self, offset: Size) -> Scalar {
  require offset <= @offset, @end() <= offset + 8
  claim result.offset == offset, result.limit() == @limit()
  claim every pair: Pair { result.order(pair) == @order(pair) }

  moved = 8 * (@offset - offset)
  shift = if @is_big_endian { @shift - moved } else { @shift + moved }
  spec earlier = Scalar { ..self, offset, shift }
  prove every pair: Pair { earlier.order(pair) == @order(pair) } by {
    has_the_same_key(self, earlier, pair.a, pair.base)
    has_the_same_key(self, earlier, pair.b, pair.base)
  }

  Scalar { ..self, offset, shift }
}

// `base` is the offset of the array element that the number is in, or 0.
internal inline fn Scalar.read_key(self, record: [u8], base: Size) -> u64 {
  proved require base + @limit() <= record.size
  claim result == @key_at(record, base)

  @key(words.load(record, base + @offset))
}

pub inline fn Scalar.key(self, word: u64) -> u64 {
  claim never panics

  in_order = if @is_big_endian { word.swap_bytes() } else { word }
  bits = (in_order >> @shift) & @mask
  match @kind {
    :integer(sign) => bits ^ sign
    :boolean => u64(bits != 0)
    :float(infinity) => float_key(bits, @mask, infinity)
  }
}

// Returns the key of an integer's or a boolean's value.
internal fn Scalar.key_of(self, value: i128) -> u64 {
  proved require @kind is not :float(_), 0 <= value + @bias() <= u64.max_value()

  if @kind is :integer(sign) { u64(value + sign) } else { u64(value) }
}

// The reverse of key_of.
pub fn Scalar.value_of(self, key: u64) -> i128 {
  if @kind is :integer(sign) { i128(key) - sign } else { key }
}

// A float's magnitude grows with its bits, so keys count up and down from the middle of the range.
// Both zeros land on the middle, and every NaN is given the top.
inline fn float_key(bits: u64, mask: u64, infinity: u64) -> u64 {
  largest = mask >> 1
  magnitude = bits & largest
  middle = largest + 1
  if magnitude > infinity {
    mask
  } else if bits > largest {
    middle - magnitude
  } else {
    middle + magnitude
  }
}

pub table infinity_bits(size: Size) -> u64 {
  2    => 0x7c00
  4    => 0x7f80_0000
  8    => 0x7ff0_0000_0000_0000
  else => panic("a checked layout has no other floats")
}
