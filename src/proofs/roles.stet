// What a field's bytes say about its order, given its role. It's the same whether they lie in a
// record or in a row, so this is where the proofs about the two meet.

import ../model { Pair, byte, order_of, unsigned }
import ../order { Order }
import ../pieces { Piece }
import ../scalar { Scalar }
import ../shape { Role, huge }
import ../words

// The bytes from `first` to `last`.
pub spec data Group { role: Role, first: Int, last: Int }

// Returns none if the bytes differ and may be a NaN's.
pub spec fn Group.verdict(self, a: [u8], b: [u8]) -> Order? {
  require @first <= @last

  at = @decider(a, b)
  (x, y) = (@weight(a, at), @weight(b, at))
  if x == y or (@is_zero(a) and @is_zero(b)) { return :equal }
  if @is_huge(a) or @is_huge(b) { return none }
  if @is_negative(a) and @is_negative(b) { order_of(y, x) } else { order_of(x, y) }
}

// This is true of any two fields that are equal, even of NaNs.
pub spec fn Group.is_alike(self, a: [u8], b: [u8]) -> Bool {
  require @first <= @last

  @verdict(a, b) is some(:equal) or (@is_huge(a) and @is_huge(b))
}

// The most significant byte that differs or ends a text, or else the least significant.
pub spec fn Group.decider(self, a: [u8], b: [u8]) -> Int {
  opaque

  require @first <= @last
  decreases @last - @first
  claim @is_decider(a, b, result)

  top = if @is_little_endian() { @last } else { @first }
  if @first == @last or @stops(a, b, top) { return top }
  if @is_little_endian() {
    Group { ..self, last: @last - 1 }.decider(a, b)
  } else {
    Group { ..self, first: @first + 1 }.decider(a, b)
  }
}

pub spec fn Group.is_decider(self, a: [u8], b: [u8], at: Int) -> Bool {
  @has(at)
    and if @is_little_endian() {
      (at == @first or @stops(a, b, at))
        and every k in at + 1..@last + 1 { byte(a, k) == byte(b, k) }
    } else {
      (at == @last or @stops(a, b, at)) and every k in @first..at {
        byte(a, k) == byte(b, k) and (@role is not :text or byte(a, k) != 0)
      }
    }
}

pub inline spec fn Group.stops(self, a: [u8], b: [u8], at: Int) -> Bool {
  byte(a, at) != byte(b, at) or (@role is :text and byte(a, at) == 0)
}

pub spec fn Group.weight(self, record: [u8], at: Int) -> Int {
  value = Int(byte(record, at))
  if @role is :boolean {
    min(value, 1)
  } else if @has_sign_at(at) and value >= 0x80 {
    value - 0x100
  } else {
    value
  }
}

pub inline spec fn Group.has(self, at: Int) -> Bool { @first <= at <= @last }

pub spec fn Group.is_little_endian(self) -> Bool { @role is :unsigned | :signed | :float }

pub spec fn Group.has_sign_at(self, at: Int) -> Bool {
  (@role is :signed | :float and at == @last) or (@role is :signed_big_endian and at == @first)
}

// These three are only true of floats.
pub spec fn Group.is_zero(self, record: [u8]) -> Bool {
  @role is :float
    and byte(record, @last) is 0 | 0x80
    and every k in @first..@last { byte(record, k) == 0 }
}

pub spec fn Group.is_negative(self, record: [u8]) -> Bool {
  @role is :float and byte(record, @last) >= 0x80
}

pub spec fn Group.is_huge(self, record: [u8]) -> Bool {
  @role is :float and byte(record, @last) % 0x80 >= huge
}

// Whether a byte doesn't follow a terminator.
pub spec fn Group.is_live(self, record: [u8], at: Int) -> Bool {
  @role is not :text or every k in @first..at { byte(record, k) != 0 }
}

// Whether a byte has a difference that isn't only one of spelling.
pub spec fn Group.differs_at(self, a: [u8], b: [u8], at: Int) -> Bool {
  @weight(a, at) != @weight(b, at) and @is_live(a, at) and not (@is_zero(a) and @is_zero(b))
}

// The byte at this position, in the one spelling that a value is hashed by.
pub spec fn Group.spelling(self, record: [u8], at: Int) -> Int {
  if @is_zero(record) or not @is_live(record, at) {
    0
  } else if @role is :boolean {
    min(byte(record, at), 1)
  } else {
    byte(record, at)
  }
}

// A group that lanes can hold: it has some bytes, and a boolean has only one.
pub spec fn Group.is_sound(self) -> Bool {
  @first <= @last and (@role is not :boolean or @first == @last)
}

// Whether a piece is ordered as its bytes would be in this role.
pub spec fn plays(piece: Piece, role: Role) -> Bool {
  match piece {
    :scalar(number) => number.fills_its_bytes() and match number.kind {
      :integer(0) => if number.is_big_endian { role is :bytes } else { role is :unsigned }
      :integer(_) => if number.is_big_endian { role is :signed_big_endian } else { role is :signed }
      :boolean => role is :boolean and number.bit_count() == 8
      :float(_) => role is :float and not number.is_big_endian
    }
    :bytes(span) => role is :bytes and span.size > 0
    :text(span) => role is :text and span.size > 0
    :padded_text(_) | :repeat(_) | :branch(_) | :counted(_) => false
  }
}

// The bytes of a piece that plays a role, in a value that starts at `base`.
pub spec fn group_of(piece: Piece, role: Role, base: Int) -> Group {
  claim result.role == role
  claim if plays(piece, role) { result.is_sound() and result.first >= base }

  match piece {
    :scalar(number) => Group { role, first: base + number.start(), last: base + number.limit() - 1 }
    :bytes(span) | :text(span) => Group {
      role,
      first: base + span.offset,
      last: base + span.offset + span.size - 1,
    }
    :padded_text(_) | :repeat(_) | :branch(_) | :counted(_) => Group {
      role,
      first: base,
      last: base,
    }
  }
}

pub proof fn verdict_is_the_order(piece: Piece, role: Role, pair: Pair) {
  spec group = group_of(piece, role, pair.base)

  require plays(piece, role)

  claim if group.verdict(pair.a, pair.b) is some(found) { found == piece.order(pair) }
  claim if piece.order(pair) is :equal { group.is_alike(pair.a, pair.b) }

  if piece is :scalar(number) {
    number_has_the_verdict(number, role, pair)
  } else {
    bytes_have_the_verdict(group, pair.a, pair.b)
  }
}

pub proof fn bytes_have_the_verdict(group: Group, a: [u8], b: [u8]) {
  require group.first <= group.last, group.role is :bytes | :text
  decreases group.last - group.first
  claim group.verdict(a, b)
    == if group.role is :text {
      model.text_order(a, b, group.first, group.last + 1)
    } else {
      model.bytes_order(a, b, group.first, group.last + 1)
    }

  if group.first < group.last {
    bytes_have_the_verdict(Group { ..group, first: group.first + 1 }, a, b)
  }
}

proof fn number_has_the_verdict(number: Scalar, role: Role, pair: Pair) {
  spec group = group_of(:scalar(number), role, pair.base)

  require plays(:scalar(number), role)

  claim if group.verdict(pair.a, pair.b) is some(found) { found == number.order(pair) }
  claim if number.order(pair) is :equal { group.is_alike(pair.a, pair.b) }

  key_is_the_value(number, role, pair.a, pair.base)
  key_is_the_value(number, role, pair.b, pair.base)
  if role is :float {
    ranks_have_the_verdict(group, pair.a, pair.b)
  } else {
    integers_have_the_verdict(group, pair.a, pair.b)
  }
}

spec fn Group.size(self) -> Int { @last + 1 - @first }

spec fn Group.bits(self, record: [u8]) -> Int {
  unsigned(record, @first, @size(), not @is_little_endian())
}

spec fn Group.value(self, record: [u8]) -> Int {
  require @first <= @last

  match @role {
    :signed | :signed_big_endian => model.with_sign(@bits(record), 8 * @size())
    :float => model.float_rank(@bits(record), @size())
    :boolean => min(byte(record, @first), 1)
    :unsigned | :bytes | :text => @bits(record)
  }
}

proof fn key_is_the_value(number: Scalar, role: Role, record: [u8], base: Int) {
  require plays(:scalar(number), role)
  claim number.key_at(record, base) - number.bias()
    == group_of(:scalar(number), role, base).value(record)

  scalar.whole_bytes_are_the_models(number, record, base)
  scalar.key_is_biased(number, words.word_at(record, base + number.offset))
  unfold number.key_at(record, base)
}

proof fn integers_have_the_verdict(group: Group, a: [u8], b: [u8]) {
  require group.is_sound(), group.size() <= 8, group.role is not :float | :text
  claim group.verdict(a, b) == order_of(group.value(a), group.value(b))

  decider_orders_the_bits(group, a, b)
  top_byte_leads(group, a)
  top_byte_leads(group, b)
}

proof fn ranks_have_the_verdict(group: Group, a: [u8], b: [u8]) {
  require group.role is :float, group.size() is 2 | 4 | 8
  claim if group.verdict(a, b) is some(found) { found == order_of(group.value(a), group.value(b)) }
  claim if group.value(a) == group.value(b) { group.is_alike(a, b) }

  decider_orders_the_bits(group, a, b)
  top_byte_leads(group, a)
  top_byte_leads(group, b)
  zero_has_no_bits(group, a)
}

proof fn decider_orders_the_bits(group: Group, a: [u8], b: [u8]) {
  spec at = group.decider(a, b)

  require group.first <= group.last, group.role is not :text

  claim order_of(group.bits(a), group.bits(b)) == order_of(byte(a, at), byte(b, at))

  bits_are_ordered_at(group, a, b, at)
}

proof fn bits_are_ordered_at(group: Group, a: [u8], b: [u8], at: Int) {
  require group.is_decider(a, b, at), group.role is not :text
  decreases group.size()
  claim order_of(group.bits(a), group.bits(b)) == order_of(byte(a, at), byte(b, at))

  if group.first == group.last { return }
  rest = if group.is_little_endian() {
    Group { ..group, first: group.first + 1 }
  } else {
    Group { ..group, last: group.last - 1 }
  }

  bits_are_ordered_at(rest, a, b, at.clamp(rest.first, rest.last))
}

proof fn top_byte_leads(group: Group, record: [u8]) {
  spec top = byte(record, if group.is_little_endian() { group.last } else { group.first })

  require 1 <= group.size() <= 8

  claim top << (8 * group.size() - 8) <= group.bits(record) < (top + 1) << (8 * group.size() - 8)
  claim group.bits(record) < 1 << (8 * group.size())
  claim (2 * group.bits(record) >= 1 << (8 * group.size())) == (top >= 0x80)
}

proof fn zero_has_no_bits(group: Group, record: [u8]) {
  require group.role is :float, group.size() is 2 | 4 | 8
  claim group.is_zero(record)
    == (group.bits(record) == 0 or 2 * group.bits(record) == 1 << (8 * group.size()))
}

pub proof fn ties_unless_it_differs(group: Group, a: [u8], b: [u8]) {
  require group.is_sound()
  claim (group.verdict(a, b) is some(:equal)) == not group.differs_at(a, b, group.decider(a, b))
  claim if group.verdict(a, b) is some(:equal) {
    every k in group.first..group.last + 1 { not group.differs_at(a, b, k) }
  }
}
