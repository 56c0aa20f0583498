part of flattening

spec fn can_lie_at(meaning: Meaning, offset: Int, room: Int) -> Bool {
  model.is_valid(meaning) and model.has_a_size(meaning) and offset + model.size_of(meaning) <= room
}

proof fn nothing_is_equal(meaning: Meaning, is_big: Bool, pair: Pair) {
  require model.is_valid(meaning), model.size_of(meaning) == 0
  claim model.value_order(meaning, is_big, pair) is :equal

  if meaning is :array(count, element) { no_elements_are_equal(element, count, is_big, pair) }
  if meaning is :big_endian(inner) { nothing_is_equal(inner, true, pair) }
  if meaning is :record(layout) {
    prove every field in layout.fields {
      model.value_order(field.meaning, is_big, pair.moved(field.offset)) is :equal
    } by {
      nothing_is_equal(field.meaning, is_big, pair.moved(field.offset))
    }
  }

  if meaning is :union(union) { tags_take_room(union.tag.meaning) }
  if meaning is :counted(counted) {
    counts_are_integers(counted.count.meaning)
    tags_take_room(counted.count.meaning)
  }
}

proof fn no_elements_are_equal(element: Meaning, count: Int, is_big: Bool, pair: Pair) {
  require model.is_valid(element), count <= 0 or model.size_of(element) == 0
  claim model.elements_order(element, count, is_big, pair) is :equal

  if count > 0 {
    no_elements_are_equal(element, count - 1, is_big, pair)
    nothing_is_equal(element, is_big, pair)
  }
}

proof fn tags_take_room(tag: Meaning) {
  require model.is_valid(tag), model.can_be_a_tag(tag)
  claim model.size_of(tag) > 0
}

proof fn counts_are_integers(count: Meaning) {
  require model.is_valid(count), model.can_be_a_count(count)
  claim model.can_be_a_tag(count)

  if count is :big_endian(inner) { counts_are_integers(inner) }
}

proof fn elements_are_the_models(
  body: [Piece],
  element: Meaning,
  count: Int,
  is_big: Bool,
  pair: Pair,
) {
  require every other: Pair {
    order(body, other) == model.value_order(element, is_big, other)
  }

  claim elements_order(body, model.size_of(element), count, pair)
    == model.elements_order(element, count, is_big, pair)
  claim if body.size == 0 { model.elements_order(element, count, is_big, pair) is :equal }

  if count > 0 {
    elements_are_the_models(body, element, count - 1, is_big, pair)
  }
}

proof fn key_is_the_models(number: Scalar, bits: Bits, meaning: Meaning, record: [u8], base: Int) {
  require 1 <= bits.size <= 8, bits.low + bits.count <= 8 * bits.size
  require number.bit_count() == bits.count
  require number.shift == bits.low + if number.is_big_endian { 64 - 8 * bits.size } else { 0 }
  require match meaning {
    :unsigned(size) => bits == all_of(size) and number.kind is :integer(0)
    :signed(size) => bits == all_of(size) and number.kind is :integer(sign) and sign != 0
    :unsigned_bits(field) => bits == field and number.kind is :integer(0)
    :signed_bits(field) => bits == field and number.kind is :integer(sign) and sign != 0
    :boolean(size) => bits == all_of(size) and number.kind is :boolean
    :float(size) => bits == all_of(size) and number.kind is :float(_)
    else => false
  }

  claim number.key_at(record, base) - number.bias()
    == model.number(meaning, number.is_big_endian, record, base + number.offset)

  scalar.bits_are_the_models(number, bits, record, base + number.offset)
  scalar.key_is_biased(number, words.word_at(record, base + number.offset))
}
