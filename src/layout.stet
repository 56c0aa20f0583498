// How a caller describes a record, and the check that a description makes sense.

import ./model

// Every stage recurses as deep as a layout nests, and planning takes about 1 KB of stack a level.
const max_nesting = 1000

// The fields are compared in the order that they're listed, wherever they lie. They may overlap,
// and bytes that none of them covers are padding.
pub data Layout { size: Size, fields: List<Field> }

// The offset counts bytes from the start of the record, union or counted field that lists the
// field. The name is only used in error messages, and may be empty.
pub data Field { name: Text, offset: Size, meaning: Meaning }

pub fn Field.new(name: Str, offset: Size, take meaning: Meaning) -> Field {
  Field { name, offset, meaning }
}

// What a field's bytes stand for. Sizes are in bytes, and numbers are little-endian unless they're
// inside a big_endian.
pub type Meaning =
  | unsigned(Size)  // 1 to 8 bytes.
  | signed(Size)    // 1 to 8 bytes, in two's complement.
  | unsigned_bits(Bits)
  | signed_bits(Bits)
  | boolean(Size)  // 1 to 8 bytes. Zero is false, and anything else is true.
  | float(Size)    // IEEE 754, in 2, 4 or 8 bytes. The zeros are equal, and so are all NaNs.
  | bytes(Size)
  | text(Size)            // It ends at the first zero byte, or else fills the field.
  | padded_text(Size)     // The same, but the spaces at its end don't count.
  | array(Size, Meaning)  // A count, and an element. There's no gap between elements.
  | record(Layout)
  | union(Union)
  | big_endian(Meaning)
  | counted(Counted)

// A bit field: `count` bits of an integer of `size` bytes, from bit `low` up. Bit 0 is the least
// significant.
pub data Bits { size: Size, low: Size, count: Size }

// The tag is compared first, and then the fields of the case that it selects. A tag that no case
// lists selects `otherwise`. The size covers the tag and the fields of every case.
pub data Union { size: Size, tag: Field, cases: List<Case>, otherwise: List<Field> }

// A boolean tag is 0 for false and 1 for true.
pub data Case { tag: i128, fields: List<Field> }

// A short string or an inline list: a count, beside `capacity` slots for elements. Only the live
// elements are compared, and then the lengths, so it's ordered as words in a dictionary are.
pub data Counted {
  size: Size,
  // An integer or a bit field, which may overlap the elements.
  count: Field,
  counts: Slots,
  // From the start of the counted field. There's no gap between elements.
  elements_offset: Size,
  capacity: Size,
  element: Meaning,
}

// Which slots a count gives the number of.
pub type Slots = used | free

// The path has the names that lead to the field at fault, as in "shape.radius". A field with no
// name is called by its place in its list, as in "shape.#1", or else "#tag" or "#count".
pub data LayoutError { path: Text, problem: Problem }

pub type Problem =
  | does_not_fit
  | unsupported_size(Size)
  | bad_bit_range
  | unsuitable_tag
  | impossible_tag(i128)
  | repeated_tag(i128)
  | too_deep
  | unsuitable_count
  | capacity_does_not_fit

pub LayoutError is Shown {
  fn text(self) -> Text {
    reason: Text = match @problem {
      :does_not_fit => "doesn't fit in its record or union"
      :unsupported_size(size) => "can't be {size} bytes wide"
      :bad_bit_range => "needs at least one bit, and all of them inside its integer"
      :unsuitable_tag => "is a tag, so it has to be an integer or a boolean"
      :impossible_tag(tag) => "has a case for {tag}, which its tag can't hold"
      :repeated_tag(tag) => "has two cases for {tag}"
      :too_deep => "nests more than {max_nesting} levels deep"
      :unsuitable_count => "is a count, so it has to be an integer or a bit field"
      :capacity_does_not_fit => "is too small for its capacity"
    }

    "the field {@path} {reason}"
  }
}

pub fn Layout.check(self) fails LayoutError {
  claim succeeds == model.is_valid_layout(self)

  for at, field in @fields {
    // This comes first, since the other checks recurse without a limit.
    if not field.meaning.nests_within(max_nesting) {
      fail LayoutError { path: field.label(:listed(at)), problem: :too_deep }
    }

    check_field(field, :listed(at), @size)
  }
}

// Returns none for a meaning that's too large or too deep for any record.
pub fn Meaning.size(self) -> Size? {
  claim (result is not none)
    == (model.has_a_size(self) and model.nests_within(self, model.max_nesting))
  claim if result is some(size) { size == model.size_of(self) }

  if @nests_within(max_nesting) { size_of(self) } else { none }
}

// Looks no deeper than `levels`, so it's safe to call on any meaning.
fn Meaning.nests_within(self, levels: Size) -> Bool {
  claim result == model.nests_within(self, levels)

  match self {
    :unsigned(_) | :signed(_) | :unsigned_bits(_) | :signed_bits(_) => true
    :boolean(_) | :float(_) | :bytes(_) | :text(_) | :padded_text(_) => true
    :array(_, inner) | :big_endian(inner) => levels > 0 and inner.nests_within(levels - 1)
    :record(layout) => levels > 0 and all_nest_within(layout.fields, levels - 1)
    :union(union) => levels > 0
      and union.tag.meaning.nests_within(levels - 1)
      and all_nest_within(union.otherwise, levels - 1)
      and union.cases.all(case => all_nest_within(case.fields, levels - 1))
    :counted(counted) => levels > 0
      and counted.count.meaning.nests_within(levels - 1)
      and counted.element.nests_within(levels - 1)
  }
}

fn all_nest_within(fields: [Field], levels: Size) -> Bool {
  claim result == model.all_nest_within(fields, levels)

  fields.all(field => field.meaning.nests_within(levels))
}

// The size of a meaning whose depth has been checked, or none for an array that's too large.
internal fn size_of(meaning: Meaning) -> Size? {
  claim (result is not none) == model.has_a_size(meaning)
  claim if result is some(size) { size == model.size_of(meaning) }

  match meaning {
    :unsigned(size) | :signed(size) | :boolean(size) | :float(size) => size
    :bytes(size) | :text(size) | :padded_text(size) => size
    :unsigned_bits(bits) | :signed_bits(bits) => bits.size
    :array(count, element) => Size.of(try count.checked_mul(try size_of(element)))
    :record(layout) => layout.size
    :union(union) => union.size
    :big_endian(inner) => size_of(inner)
    :counted(counted) => counted.size
  }
}

// Returns the lowest and highest values of a tag, or none if the meaning can't be a tag's.
fn Meaning.tag_range(self) -> (i128, i128)? {
  proved require model.is_valid(self)
  claim (result is not none) == model.can_be_a_tag(self)
  claim if result is some((lowest, highest)) {
    every value: i128 { model.can_hold(self, value) == (lowest <= value <= highest) }
  }

  match self {
    :unsigned(size) => unsigned_range(8 * size)
    :signed(size) => signed_range(8 * size)
    :unsigned_bits(bits) => unsigned_range(bits.count)
    :signed_bits(bits) => signed_range(bits.count)
    :boolean(_) => unsigned_range(1)
    :big_endian(inner) => inner.tag_range()
    :float(_)
      | :bytes(_)
      | :text(_)
      | :padded_text(_)
      | :array(_, _)
      | :record(_)
      | :union(_)
      | :counted(_) => none
  }
}

fn Meaning.can_be_a_count(self) -> Bool {
  claim result == model.can_be_a_count(self)

  if self is :big_endian(inner) { return inner.can_be_a_count() }
  self is :unsigned(_) | :signed(_) | :unsigned_bits(_) | :signed_bits(_)
}

fn unsigned_range(bits: Int) -> (i128, i128) {
  require 1 <= bits <= 64

  (0, (i128(1) << bits) - 1)
}

fn signed_range(bits: Int) -> (i128, i128) {
  require 1 <= bits <= 64

  half = i128(1) << (bits - 1)
  (-half, half - 1)
}

// Where a field is held.
type Place = listed(Size) | tag | count

// What a path calls the field. It's never empty, since that would blame the field's holder.
fn Field.label(self, place: Place) -> Text {
  claim result.size > 0

  if not @name.is_empty() { return @name }
  match place {
    :listed(at) => "#{at}"
    :tag => "#tag"
    :count => "#count"
  }
}

fn check_field(field: Field, place: Place, room: Size) fails LayoutError {
  claim succeeds == model.is_valid_field(field, room)

  check_meaning(field.meaning) catch error {
    label = field.label(place)
    path = if error.path.is_empty() { label } else { "{label}.{error.path}" }
    fail LayoutError { path, problem: error.problem }
  }

  fits = size_of(field.meaning) is some(size) and field.offset + size <= room
  if not fits {
    fail LayoutError { path: field.label(place), problem: :does_not_fit }
  }
}

fn check_fields(fields: [Field], room: Size) fails LayoutError {
  claim succeeds == model.are_valid(fields, room)

  for at, field in fields { check_field(field, :listed(at), room) }
}

fn check_meaning(meaning: Meaning) fails LayoutError {
  claim succeeds == model.is_valid(meaning)

  match meaning {
    :unsigned(size) | :signed(size) | :boolean(size) => check_integer_size(size)
    :unsigned_bits(bits) | :signed_bits(bits) => {
      check_integer_size(bits.size)
      if bits.count == 0 or bits.low + bits.count > 8 * bits.size {
        fail without_path(:bad_bit_range)
      }
    }
    :float(size) => if size is not 2 | 4 | 8 { fail without_path(:unsupported_size(size)) }
    :bytes(_) | :text(_) | :padded_text(_) => {}
    :array(_, inner) | :big_endian(inner) => check_meaning(inner)
    :record(layout) => check_fields(layout.fields, layout.size)
    :union(union) => check_union(union)
    :counted(counted) => check_counted(counted)
  }
}

fn check_integer_size(size: Size) fails LayoutError {
  if size is not 1..=8 { fail without_path(:unsupported_size(size)) }
}

fn check_union(union: Union) fails LayoutError {
  claim succeeds == model.is_valid_union(union)

  check_field(union.tag, :tag, union.size)
  (lowest, highest) = union.tag.meaning.tag_range()
    else fail LayoutError { path: union.tag.label(:tag), problem: :unsuitable_tag }

  var seen = Set<i128>()
  for done, case in union.cases {
    invariant every tag: i128 {
      seen.has(tag) == any i in 0..done { union.cases[i].tag == tag }
    }

    if case.tag < lowest or case.tag > highest { fail without_path(:impossible_tag(case.tag)) }
    if seen.has(case.tag) { fail without_path(:repeated_tag(case.tag)) }
    seen.add(case.tag)
    check_fields(case.fields, union.size)
  }

  check_fields(union.otherwise, union.size)
}

fn check_counted(counted: Counted) fails LayoutError {
  claim succeeds == model.is_valid_counted(counted)

  check_field(counted.count, :count, counted.size)
  if not counted.count.meaning.can_be_a_count() {
    fail LayoutError { path: counted.count.label(:count), problem: :unsuitable_count }
  }

  check_meaning(counted.element)
  stride = size_of(counted.element) else fail without_path(:does_not_fit)
  if counted.elements_offset + i128(counted.capacity) * stride > counted.size {
    fail without_path(:capacity_does_not_fit)
  }
}

// A fault in a meaning itself. check_field adds the labels as the failure passes up.
fn without_path(problem: Problem) -> LayoutError { LayoutError { path: "", problem } }
