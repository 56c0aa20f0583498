// What the right answer is: two records compared field by field, as README.md describes. Only
// claims use this, so it's written to be plainly right. It has to stay apart from the code.

import ./layout { Bits, Counted, Field, Layout, Meaning, Union }
import ./order { Order }

// That part has only lemmas. They're proved, so a reader needn't trust them.
part proofs/model

pub const max_size = 1 << 56
pub const max_nesting = 1000

// Two buffers, and the position in both of the values that are compared.
pub spec data Pair { a: List<u8>, b: List<u8>, base: Int = 0 }

pub inline spec fn Pair.moved(self, distance: Int) -> Pair {
  Pair { a: @a, b: @b, base: @base + distance }
}

pub spec fn compare(layout: Layout, a: [u8], b: [u8]) -> Order {
  fields_order(layout.fields, false, Pair { a, b })
}

pub spec fn fields_order(fields: [Field], is_big: Bool, pair: Pair) -> Order {
  first_unequal(fields.map(field => value_order(field.meaning, is_big, pair.moved(field.offset))))
}

pub spec fn value_order(meaning: Meaning, is_big: Bool, pair: Pair) -> Order {
  (a, b, at) = (pair.a, pair.b, pair.base)
  match meaning {
    :unsigned(_) | :signed(_) | :unsigned_bits(_) | :signed_bits(_) | :boolean(_) | :float(_) =>
      order_of(number(meaning, is_big, a, at), number(meaning, is_big, b, at))
    :bytes(size) => bytes_order(a, b, at, at + size)
    :text(size) => text_order(a, b, at, at + size)
    :padded_text(size) => padded_order(a, b, at, at + size)
    :array(count, element) => elements_order(element, count, is_big, pair)
    :record(layout) => fields_order(layout.fields, is_big, pair)
    :union(union) => union_order(union, is_big, pair)
    :big_endian(inner) => value_order(inner, true, pair)
    :counted(counted) => counted_order(counted, is_big, pair)
  }
}

pub spec fn elements_order(element: Meaning, count: Int, is_big: Bool, pair: Pair) -> Order {
  if count <= 0 { return :equal }
  then(
    elements_order(element, count - 1, is_big, pair),
    value_order(element, is_big, pair.moved((count - 1) * size_of(element))),
  )
}

pub spec fn union_order(union: Union, is_big: Bool, pair: Pair) -> Order {
  tag = number(union.tag.meaning, is_big, pair.a, pair.base + union.tag.offset)
  other_tag = number(union.tag.meaning, is_big, pair.b, pair.base + union.tag.offset)
  if tag != other_tag { return order_of(tag, other_tag) }
  if union.cases.find_where(case => case.tag == tag) is some(at) {
    fields_order(union.cases[at].fields, is_big, pair)
  } else {
    fields_order(union.otherwise, is_big, pair)
  }
}

// The elements that are live in both records come first, and then the true lengths.
pub spec fn counted_order(counted: Counted, is_big: Bool, pair: Pair) -> Order {
  x = length(counted, is_big, pair.a, pair.base)
  y = length(counted, is_big, pair.b, pair.base)
  live_in_both = min(live_count(counted, x), live_count(counted, y))
  then(
    elements_order(counted.element, live_in_both, is_big, pair.moved(counted.elements_offset)),
    order_of(x, y),
  )
}

pub spec fn length(counted: Counted, is_big: Bool, record: [u8], at: Int) -> Int {
  count = number(counted.count.meaning, is_big, record, at + counted.count.offset)
  if counted.counts is :free { counted.capacity - count } else { count }
}

pub spec fn live_count(counted: Counted, true_length: Int) -> Int {
  if true_length < 0 { 0 } else { min(true_length, counted.capacity) }
}

pub spec fn bytes_order(a: [u8], b: [u8], start: Int, end: Int) -> Order {
  decreases end - start
  claim (result is :equal) == are_same(a, b, start, end)

  if start >= end { return :equal }
  then(order_of(byte(a, start), byte(b, start)), bytes_order(a, b, start + 1, end))
}

pub spec fn are_same(a: [u8], b: [u8], start: Int, end: Int) -> Bool {
  every at in start..end { byte(a, at) == byte(b, at) }
}

// Whether two records have the same bytes in each of these fields.
pub spec fn share_their_fields(fields: [Field], pair: Pair) -> Bool {
  every field in fields {
    are_same(
      pair.a,
      pair.b,
      pair.base + field.offset,
      pair.base + field.offset + size_of(field.meaning),
    )
  }
}

// The same, but for the slots that aren't live in the first record's counted fields, at any depth,
// and for padding and unused union space.
pub spec fn share_what_is_live(fields: [Field], is_big: Bool, pair: Pair) -> Bool {
  every field in fields {
    is_same_where_live(field.meaning, is_big, pair.moved(field.offset))
  }
}

pub spec fn is_same_where_live(meaning: Meaning, is_big: Bool, pair: Pair) -> Bool {
  match meaning {
    :unsigned(_) | :signed(_) | :unsigned_bits(_) | :signed_bits(_) | :boolean(_) | :float(_) =>
      number(meaning, is_big, pair.a, pair.base) == number(meaning, is_big, pair.b, pair.base)
    :bytes(size) | :text(size) | :padded_text(size) =>
      are_same(pair.a, pair.b, pair.base, pair.base + size)
    :array(count, element) => share_their_elements(element, count, is_big, pair)
    :record(layout) => share_what_is_live(layout.fields, is_big, pair)
    :union(union) => {
      tag = number(union.tag.meaning, is_big, pair.a, pair.base + union.tag.offset)
      tag == number(union.tag.meaning, is_big, pair.b, pair.base + union.tag.offset)
        and if union.cases.find_where(case => case.tag == tag) is some(at) {
          share_what_is_live(union.cases[at].fields, is_big, pair)
        } else {
          share_what_is_live(union.otherwise, is_big, pair)
        }
    }
    :big_endian(inner) => is_same_where_live(inner, true, pair)
    :counted(counted) => {
      x = length(counted, is_big, pair.a, pair.base)
      slots = pair.moved(counted.elements_offset)
      x == length(counted, is_big, pair.b, pair.base)
        and share_their_elements(counted.element, min(x, counted.capacity), is_big, slots)
    }
  }
}

pub spec fn share_their_elements(element: Meaning, count: Int, is_big: Bool, pair: Pair) -> Bool {
  count <= 0
    or (share_their_elements(element, count - 1, is_big, pair)
      and is_same_where_live(element, is_big, pair.moved((count - 1) * size_of(element))))
}

pub spec fn text_order(a: [u8], b: [u8], start: Int, end: Int) -> Order {
  decreases end - start

  if start >= end or (byte(a, start) == 0 and byte(b, start) == 0) { return :equal }
  then(order_of(byte(a, start), byte(b, start)), text_order(a, b, start + 1, end))
}

// The bytes that count in both texts come first, and then the shorter text.
pub spec fn padded_order(a: [u8], b: [u8], start: Int, end: Int) -> Order {
  (x, y) = (trimmed_end(a, start, end), trimmed_end(b, start, end))
  then(bytes_order(a, b, start, min(x, y)), order_of(x, y))
}

// Where a text ends, once its trailing spaces are dropped.
pub spec fn trimmed_end(record: [u8], start: Int, end: Int) -> Int {
  before_spaces(record, start, text_end(record, start, end))
}

pub spec fn text_end(record: [u8], start: Int, end: Int) -> Int {
  decreases end - start
  claim start <= result <= max(start, end), result >= end or byte(record, result) == 0
  claim every at in start..result { byte(record, at) != 0 }

  if start >= end or byte(record, start) == 0 { start } else { text_end(record, start + 1, end) }
}

pub spec fn before_spaces(record: [u8], start: Int, end: Int) -> Int {
  decreases end - start
  claim min(start, end) <= result <= end, result <= start or byte(record, result - 1) != ' '
  claim every at in result..end { byte(record, at) == ' ' }

  if end > start and byte(record, end - 1) == ' ' {
    before_spaces(record, start, end - 1)
  } else {
    end
  }
}

// The value of an integer or a boolean, or a float's rank.
pub spec fn number(meaning: Meaning, is_big: Bool, record: [u8], at: Int) -> Int {
  match meaning {
    :unsigned(size) => unsigned(record, at, size, is_big)
    :signed(size) => with_sign(unsigned(record, at, size, is_big), 8 * size)
    :unsigned_bits(bits) => bit_field(unsigned(record, at, bits.size, is_big), bits)
    :signed_bits(bits) =>
      with_sign(bit_field(unsigned(record, at, bits.size, is_big), bits), bits.count)
    :boolean(size) => if unsigned(record, at, size, is_big) == 0 { 0 } else { 1 }
    :float(size) => float_rank(unsigned(record, at, size, is_big), size)
    :big_endian(inner) => number(inner, true, record, at)
    :bytes(_) | :text(_) | :padded_text(_) | :array(_, _) | :record(_) | :union(_) | :counted(_) =>
      0
  }
}

pub spec fn unsigned(record: [u8], at: Int, size: Int, is_big: Bool) -> Int {
  decreases size
  claim result >= 0

  if size <= 0 {
    0
  } else if is_big {
    256 * unsigned(record, at, size - 1, true) + byte(record, at + size - 1)
  } else {
    256 * unsigned(record, at + 1, size - 1, false) + byte(record, at)
  }
}

pub spec fn bit_field(value: Int, bits: Bits) -> Int { value / (1 << bits.low) % (1 << bits.count) }

pub spec fn with_sign(value: Int, bit_count: Int) -> Int {
  require bit_count >= 0

  if 2 * value >= 1 << bit_count { value - (1 << bit_count) } else { value }
}

// A number that's ordered as the float with these bits is. proved.stet shows that.
pub spec fn float_rank(bits: Int, size: Int) -> Int {
  (sign, infinity) = match size {
    2 => (1 << 15, 0x1f << 10)
    4 => (1 << 31, 0xff << 23)
    else => (1 << 63, 0x7ff << 52)
  }

  magnitude = if bits >= sign { bits - sign } else { bits }
  if magnitude > infinity { sign - 1 } else if bits >= sign { -magnitude } else { magnitude }
}

// Whether a layout gets a plan. Its depth is limited so that the stack can hold it.
pub spec fn is_valid_layout(layout: Layout) -> Bool {
  are_valid(layout.fields, layout.size) and all_nest_within(layout.fields, max_nesting)
}

// Each array, record, union, counted field and big_endian is a level.
pub spec fn nests_within(meaning: Meaning, levels: Int) -> Bool {
  match meaning {
    :unsigned(_) | :signed(_) | :unsigned_bits(_) | :signed_bits(_) | :boolean(_) | :float(_) =>
      true
    :bytes(_) | :text(_) | :padded_text(_) => true
    :array(_, inner) | :big_endian(inner) => levels > 0 and nests_within(inner, levels - 1)
    :record(layout) => levels > 0 and all_nest_within(layout.fields, levels - 1)
    :union(union) => levels > 0
      and nests_within(union.tag.meaning, levels - 1)
      and all_nest_within(union.otherwise, levels - 1)
      and every case in union.cases { all_nest_within(case.fields, levels - 1) }
    :counted(counted) => levels > 0
      and nests_within(counted.count.meaning, levels - 1)
      and nests_within(counted.element, levels - 1)
  }
}

pub spec fn all_nest_within(fields: [Field], levels: Int) -> Bool {
  every field in fields { nests_within(field.meaning, levels) }
}

// Whether these fields make sense in a record or a union of `room` bytes.
pub spec fn are_valid(fields: [Field], room: Int) -> Bool {
  every field in fields { is_valid_field(field, room) }
}

pub spec fn is_valid_field(field: Field, room: Int) -> Bool {
  is_valid(field.meaning)
    and has_a_size(field.meaning)
    and field.offset + size_of(field.meaning) <= room
}

pub spec fn is_valid(meaning: Meaning) -> Bool {
  match meaning {
    :unsigned(size) | :signed(size) | :boolean(size) => 1 <= size <= 8
    :unsigned_bits(bits) | :signed_bits(bits) =>
      1 <= bits.size <= 8 and bits.count > 0 and bits.low + bits.count <= 8 * bits.size
    :float(size) => size is 2 | 4 | 8
    :bytes(_) | :text(_) | :padded_text(_) => true
    :array(_, inner) | :big_endian(inner) => is_valid(inner)
    :record(layout) => are_valid(layout.fields, layout.size)
    :union(union) => is_valid_union(union)
    :counted(counted) => is_valid_counted(counted)
  }
}

pub spec fn is_valid_union(union: Union) -> Bool {
  is_valid_field(union.tag, union.size)
    and can_be_a_tag(union.tag.meaning)
    and are_valid(union.otherwise, union.size)
    and every i, case in union.cases {
      can_hold(union.tag.meaning, case.tag)
        and are_valid(case.fields, union.size)
        and every j in 0..i { union.cases[j].tag != case.tag }
    }
}

pub spec fn is_valid_counted(counted: Counted) -> Bool {
  is_valid_field(counted.count, counted.size)
    and can_be_a_count(counted.count.meaning)
    and is_valid(counted.element)
    and has_a_size(counted.element)
    and counted.elements_offset + counted.capacity * size_of(counted.element) <= counted.size
}

pub spec fn can_be_a_count(meaning: Meaning) -> Bool {
  match meaning {
    :unsigned(_) | :signed(_) | :unsigned_bits(_) | :signed_bits(_) => true
    :big_endian(inner) => can_be_a_count(inner)
    else => false
  }
}

pub spec fn can_be_a_tag(meaning: Meaning) -> Bool { can_hold(meaning, 0) }

pub spec fn can_hold(tag: Meaning, value: Int) -> Bool {
  match tag {
    :unsigned(size) => 0 <= value < 1 << (8 * size)
    :signed(size) => -(1 << (8 * size)) <= 2 * value < 1 << (8 * size)
    :unsigned_bits(bits) => 0 <= value < 1 << bits.count
    :signed_bits(bits) => -(1 << bits.count) <= 2 * value < 1 << bits.count
    :boolean(_) => value is 0 | 1
    :big_endian(inner) => can_hold(inner, value)
    :float(_)
      | :bytes(_)
      | :text(_)
      | :padded_text(_)
      | :array(_, _)
      | :record(_)
      | :union(_)
      | :counted(_) => false
  }
}

// An array has to fit in the largest record, even as an element of an array that's empty.
pub spec fn has_a_size(meaning: Meaning) -> Bool {
  match meaning {
    :array(_, inner) | :big_endian(inner) => has_a_size(inner) and size_of(meaning) <= max_size
    else => true
  }
}

pub spec fn size_of(meaning: Meaning) -> Int {
  claim result >= 0

  match meaning {
    :unsigned(size) | :signed(size) | :boolean(size) | :float(size) => size
    :bytes(size) | :text(size) | :padded_text(size) => size
    :unsigned_bits(bits) | :signed_bits(bits) => bits.size
    :array(count, element) => count * size_of(element)
    :record(layout) => layout.size
    :union(union) => union.size
    :big_endian(inner) => size_of(inner)
    :counted(counted) => counted.size
  }
}

// This has a value at any position, so that claims needn't keep proving that theirs are inside.
pub spec fn byte(record: [u8], at: Int) -> u8 {
  if 0 <= at < record.size { record[at] } else { 0 }
}

pub spec fn order_of(x: Int, y: Int) -> Order {
  if x < y { :less } else if x == y { :equal } else { :greater }
}

pub spec fn then(first: Order, second: Order) -> Order {
  if first is :equal { second } else { first }
}

pub spec fn first_unequal(orders: [Order]) -> Order {
  claim (result is :equal) == every order in orders { order is :equal }

  if orders.size == 0 { return :equal }
  then(first_unequal(orders[..orders.size - 1]), orders[orders.size - 1])
}
