// What the laws in proved.stet need: mostly lemmas about the model.

import ../layout { Counted, Field, Meaning, Union }
import ../model {
  Pair, are_same, bytes_order, elements_order, fields_order, size_of, text_order, value_order,
}
import ../order { Order }
import ../padded

// Whether the orders of a and b, b and c, and a and c could be those of three values on one line.
pub spec fn line_up(ab: Order, bc: Order, ac: Order) -> Bool {
  if ab is :equal { ac == bc } else if bc is :equal or bc == ab { ac == ab } else { true }
}

pub spec data Trio { a: List<u8>, b: List<u8>, c: List<u8>, base: Int = 0 }

inline spec fn Trio.ab(self) -> Pair { Pair { a: @a, b: @b, base: @base } }

inline spec fn Trio.bc(self) -> Pair { Pair { a: @b, b: @c, base: @base } }

inline spec fn Trio.ac(self) -> Pair { Pair { a: @a, b: @c, base: @base } }

inline spec fn Trio.moved(self, distance: Int) -> Trio {
  Trio { a: @a, b: @b, c: @c, base: @base + distance }
}

pub proof fn fields_line_up(fields: [Field], is_big: Bool, trio: Trio) {
  claim line_up(
    fields_order(fields, is_big, trio.ab()),
    fields_order(fields, is_big, trio.bc()),
    fields_order(fields, is_big, trio.ac()),
  )

  ab = fields.map(field => value_order(field.meaning, is_big, trio.ab().moved(field.offset)))
  bc = fields.map(field => value_order(field.meaning, is_big, trio.bc().moved(field.offset)))
  ac = fields.map(field => value_order(field.meaning, is_big, trio.ac().moved(field.offset)))
  prove every i, field in fields { line_up(ab[i], bc[i], ac[i]) } by {
    values_line_up(field.meaning, is_big, trio.moved(field.offset))
  }

  lists_line_up(ab, bc, ac)
}

proof fn lists_line_up(ab: [Order], bc: [Order], ac: [Order]) {
  require ab.size == bc.size == ac.size, every i in 0..ab.size { line_up(ab[i], bc[i], ac[i]) }
  claim line_up(model.first_unequal(ab), model.first_unequal(bc), model.first_unequal(ac))

  if ab.size > 0 {
    lists_line_up(ab[..ab.size - 1], bc[..ab.size - 1], ac[..ab.size - 1])
  }
}

proof fn values_line_up(meaning: Meaning, is_big: Bool, trio: Trio) {
  claim line_up(
    value_order(meaning, is_big, trio.ab()),
    value_order(meaning, is_big, trio.bc()),
    value_order(meaning, is_big, trio.ac()),
  )

  if meaning is :bytes(size) | :text(size) {
    bytes_line_up(trio.a, trio.b, trio.c, trio.base, trio.base + size)
  }

  if meaning is :padded_text(size) {
    padded_texts_line_up(trio.a, trio.b, trio.c, trio.base, trio.base + size)
  }

  if meaning is :array(count, element) { elements_line_up(element, count, is_big, trio) }
  if meaning is :record(layout) { fields_line_up(layout.fields, is_big, trio) }
  if meaning is :big_endian(inner) { values_line_up(inner, true, trio) }
  if meaning is :counted(counted) { counted_fields_line_up(counted, is_big, trio) }
}

// The elements that are live in all three line up, and past those the shortest has run out.
proof fn counted_fields_line_up(counted: Counted, is_big: Bool, trio: Trio) {
  claim line_up(
    model.counted_order(counted, is_big, trio.ab()),
    model.counted_order(counted, is_big, trio.bc()),
    model.counted_order(counted, is_big, trio.ac()),
  )

  a = model.live_count(counted, model.length(counted, is_big, trio.a, trio.base))
  b = model.live_count(counted, model.length(counted, is_big, trio.b, trio.base))
  c = model.live_count(counted, model.length(counted, is_big, trio.c, trio.base))
  (shared, slots) = (min(a, min(b, c)), trio.moved(counted.elements_offset))
  elements_line_up(counted.element, shared, is_big, slots)
  first_elements_lead(counted.element, shared, min(a, b), is_big, slots.ab())
  first_elements_lead(counted.element, shared, min(b, c), is_big, slots.bc())
  first_elements_lead(counted.element, shared, min(a, c), is_big, slots.ac())
}

proof fn first_elements_lead(element: Meaning, first: Int, count: Int, is_big: Bool, pair: Pair) {
  require first <= count
  decreases count - first
  claim elements_order(element, first, is_big, pair) is :equal
    or elements_order(element, count, is_big, pair) == elements_order(element, first, is_big, pair)

  if first < count { first_elements_lead(element, first, count - 1, is_big, pair) }
}

proof fn bytes_line_up(a: [u8], b: [u8], c: [u8], start: Int, end: Int) {
  decreases end - start
  claim line_up(
    bytes_order(a, b, start, end),
    bytes_order(b, c, start, end),
    bytes_order(a, c, start, end),
  )
  claim line_up(
    text_order(a, b, start, end),
    text_order(b, c, start, end),
    text_order(a, c, start, end),
  )

  if start < end { bytes_line_up(a, b, c, start + 1, end) }
}

// The bytes that count in all three line up, and past those the shortest has run out.
proof fn padded_texts_line_up(a: [u8], b: [u8], c: [u8], start: Int, end: Int) {
  claim line_up(
    model.padded_order(a, b, start, end),
    model.padded_order(b, c, start, end),
    model.padded_order(a, c, start, end),
  )

  x = model.trimmed_end(a, start, end)
  y = model.trimmed_end(b, start, end)
  z = model.trimmed_end(c, start, end)
  shared = min(x, min(y, z))
  bytes_line_up(a, b, c, start, shared)
  model.bytes_in_two_parts(a, b, start, shared, min(x, y))
  model.bytes_in_two_parts(b, c, start, shared, min(y, z))
  model.bytes_in_two_parts(a, c, start, shared, min(x, z))
}

proof fn elements_line_up(element: Meaning, count: Int, is_big: Bool, trio: Trio) {
  claim line_up(
    elements_order(element, count, is_big, trio.ab()),
    elements_order(element, count, is_big, trio.bc()),
    elements_order(element, count, is_big, trio.ac()),
  )

  if count > 0 {
    elements_line_up(element, count - 1, is_big, trio)
    values_line_up(element, is_big, trio.moved((count - 1) * size_of(element)))
  }
}

pub proof fn same_fields_are_equal(fields: [Field], room: Int, is_big: Bool, pair: Pair) {
  require model.are_valid(fields, room), model.share_their_fields(fields, pair)
  claim fields_order(fields, is_big, pair) is :equal

  prove every field in fields {
    value_order(field.meaning, is_big, pair.moved(field.offset)) is :equal
  } by {
    same_values_are_equal(field.meaning, is_big, pair.moved(field.offset))
  }
}

proof fn same_values_are_equal(meaning: Meaning, is_big: Bool, pair: Pair) {
  require model.is_valid(meaning), are_same(pair.a, pair.b, pair.base, pair.base + size_of(meaning))
  claim value_order(meaning, is_big, pair) is :equal

  same_numbers(meaning, is_big, pair.a, pair.b, pair.base)
  if meaning is :text(size) {
    model.same_texts_are_equal(pair.a, pair.b, pair.base, pair.base + size)
  }

  if meaning is :array(count, element) { same_elements_are_equal(element, count, is_big, pair) }

  if meaning is :big_endian(inner) { same_values_are_equal(inner, true, pair) }
  if meaning is :union(union) {
    same_numbers(union.tag.meaning, is_big, pair.a, pair.b, pair.base + union.tag.offset)
    tag = model.number(union.tag.meaning, is_big, pair.a, pair.base + union.tag.offset)
    if union.cases.find_where(case => case.tag == tag) is some(at) {
      same_fields_are_equal(union.cases[at].fields, union.size, is_big, pair)
    }
  }

  if meaning is :counted(counted) {
    same_numbers(counted.count.meaning, is_big, pair.a, pair.b, pair.base + counted.count.offset)
  }
}

proof fn same_elements_are_equal(element: Meaning, count: Int, is_big: Bool, pair: Pair) {
  require model.is_valid(element),
    are_same(pair.a, pair.b, pair.base, pair.base + count * size_of(element))
  claim elements_order(element, count, is_big, pair) is :equal

  if count > 0 {
    same_elements_are_equal(element, count - 1, is_big, pair)
    same_values_are_equal(element, is_big, pair.moved((count - 1) * size_of(element)))
  }
}

pub proof fn live_fields_are_equal(fields: [Field], is_big: Bool, pair: Pair) {
  require model.share_what_is_live(fields, is_big, pair)
  claim fields_order(fields, is_big, pair) is :equal

  prove every field in fields {
    value_order(field.meaning, is_big, pair.moved(field.offset)) is :equal
  } by {
    live_values_are_equal(field.meaning, is_big, pair.moved(field.offset))
  }
}

proof fn live_values_are_equal(meaning: Meaning, is_big: Bool, pair: Pair) {
  require model.is_same_where_live(meaning, is_big, pair)
  claim value_order(meaning, is_big, pair) is :equal

  if meaning is :text(size) {
    model.same_texts_are_equal(pair.a, pair.b, pair.base, pair.base + size)
  }

  if meaning is :array(count, element) { live_elements_are_equal(element, count, is_big, pair) }
  if meaning is :record(layout) { live_fields_are_equal(layout.fields, is_big, pair) }
  if meaning is :big_endian(inner) { live_values_are_equal(inner, true, pair) }

  // The lengths are the same, so the order only looks at elements that the records share.
  if meaning is :counted(counted) {
    live = model.live_count(counted, model.length(counted, is_big, pair.a, pair.base))
    live_elements_are_equal(counted.element, live, is_big, pair.moved(counted.elements_offset))
  }
}

proof fn live_elements_are_equal(element: Meaning, count: Int, is_big: Bool, pair: Pair) {
  require model.share_their_elements(element, count, is_big, pair)
  claim elements_order(element, count, is_big, pair) is :equal

  if count > 0 {
    live_elements_are_equal(element, count - 1, is_big, pair)
    live_values_are_equal(element, is_big, pair.moved((count - 1) * size_of(element)))
  }
}

proof fn same_numbers(meaning: Meaning, is_big: Bool, a: [u8], b: [u8], at: Int) {
  require are_same(a, b, at, at + size_of(meaning))
  claim model.number(meaning, is_big, a, at) == model.number(meaning, is_big, b, at)

  same_integers(a, b, at, size_of(meaning), is_big)
  if meaning is :big_endian(inner) { same_numbers(inner, true, a, b, at) }
}

proof fn same_integers(a: [u8], b: [u8], at: Int, size: Int, is_big: Bool) {
  require are_same(a, b, at, at + size)
  decreases size
  claim model.unsigned(a, at, size, is_big) == model.unsigned(b, at, size, is_big)

  if size > 0 {
    same_integers(a, b, if is_big { at } else { at + 1 }, size - 1, is_big)
  }
}

// The first position at which two texts differ or end. It decides their order as plain texts.
pub spec fn parting(a: [u8], b: [u8], start: Int, end: Int) -> Int {
  require start <= end
  decreases end - start
  claim padded.is_first_stop(a, b, start, result, end)
  claim text_order(a, b, start, end)
    == if result == end {
      :equal
    } else {
      model.order_of(model.byte(a, result), model.byte(b, result))
    }

  if start < end and padded.go_on(a, b, start, start + 1) {
    parting(a, b, start + 1, end)
  } else {
    start
  }
}
