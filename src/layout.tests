// Which layouts are refused, and what their errors say.

import random
import ../tests/faults
import ../tests/layouts { counted_of, record_of }
import ./plan { Plan }

// Returns the error of `Plan(layout)`, and expects `layout.check()` to agree.
fn error_of(layout: Layout) -> LayoutError? {
  _ = Plan(layout) catch error {
    expect layout.check() fails error
    return error
  }

  expect layout.check() succeeds
  none
}

fn problem_with(meaning: Meaning, offset: Size = 0, room: Size = 16) -> Problem? {
  error_of(record_of(room, [(offset, meaning)]))?.problem
}

fn message_about(fields: [Field], room: Size = 8) -> Text {
  error = error_of(Layout { size: room, fields: copy fields }) else return "no error"
  "{error}"
}

fn tagged_by(tag: Meaning, tags: [i128]) -> Meaning {
  cases = tags.map(value => Case { tag: value, fields: [] })
  :union(Union { size: 8, tag: Field("tag", 0, tag), cases, otherwise: [] })
}

test "a bad layout gets no plan" {
  expect Plan(Layout { size: 3, fields: [Field("id", 0, :unsigned(4))] }) fails LayoutError {
    path: "id",
    problem: :does_not_fit,
  }
}

test "a field may end at the end of its record, and no later" {
  meaning: Meaning =
    each(:unsigned(4), :text(4), :padded_text(4), :array(2, :big_endian(:float(2))))
  expect problem_with(meaning, 12) is none
  expect problem_with(meaning, 13) == :does_not_fit
}

test "an array whose size overflows doesn't fit" {
  expect problem_with(:array(1 << 32, :bytes(1 << 32))) == :does_not_fit
  expect problem_with(:array(1 << 56, :bytes(2)), room: 1 << 56) == :does_not_fit
  expect problem_with(:array(1 << 55, :bytes(2)), room: 1 << 56) is none
}

test "numbers have only the sizes that can be read" {
  size: Size = each(0..11)
  for meaning in [Meaning.unsigned(size), :signed(size), :boolean(size)] {
    expect problem_with(meaning) == if 1 <= size <= 8 { none } else { :unsupported_size(size) }
  }

  expect (problem_with(:float(size)) is none) == [2, 4, 8].has(size)
}

test "a bit field lies inside its integer" {
  expect problem_with(:signed_bits(Bits { size: 2, low: 13, count: 3 })) is none
  expect problem_with(:signed_bits(Bits { size: 2, low: 14, count: 3 })) == :bad_bit_range
  expect problem_with(:unsigned_bits(Bits { size: 2, low: 0, count: 0 })) == :bad_bit_range
  expect problem_with(:unsigned_bits(Bits { size: 9, low: 0, count: 1 })) == :unsupported_size(9)
}

test "each case has a tag of its own, which the tag field can hold" {
  expect problem_with(tagged_by(:signed(1), [-128, 127])) is none
  expect problem_with(tagged_by(:unsigned(8), [0, (1 << 64) - 1])) is none
  expect problem_with(tagged_by(:signed(1), [128])) == :impossible_tag(128)
  expect problem_with(tagged_by(:signed(1), [-129])) == :impossible_tag(-129)
  expect problem_with(tagged_by(:unsigned(1), [-1])) == :impossible_tag(-1)
  expect problem_with(tagged_by(:boolean(1), [2])) == :impossible_tag(2)
  expect problem_with(tagged_by(:unsigned(1), [3, 4, 3])) == :repeated_tag(3)
  expect problem_with(tagged_by(:float(4), [])) == :unsuitable_tag
}

test "a union's tag and fields stay inside it, even if the record has room" {
  fits = Union { size: 4, tag: Field("tag", 0, :unsigned(1)), cases: [], otherwise: [] }
  stray = Field("stray", 1, :unsigned(4))
  union = each(
    Union { ..fits, tag: stray },
    Union { ..fits, cases: [Case { tag: 0, fields: [stray] }] },
    Union { ..fits, otherwise: [stray] },
  )

  expect problem_with(:union(union)) == :does_not_fit
}

test "a message names the path to the field" {
  point = Layout { size: 8, fields: [Field("x", 0, :float(3))] }
  expect message_about([Field("corners", 0, :array(2, :record(point)))], room: 16)
    == "the field corners.x can't be 3 bytes wide"
}

fn message_for(union: Union) -> Text { message_about([Field("shape", 0, :union(union))]) }

test "a fault in a union is blamed on its tag, on one of its fields, or on the union itself" {
  fits = Union { size: 4, tag: Field("kind", 0, :unsigned(1)), cases: [], otherwise: [] }
  empty = Case { tag: 7, fields: [] }
  stray = Case { tag: 1, fields: [Field("radius", 1, :float(4))] }
  no_bits = Field("flags", 1, :unsigned_bits(Bits { size: 1, low: 0, count: 0 }))

  expect message_for(Union { ..fits, tag: Field("kind", 0, :text(1)) })
    == "the field shape.kind is a tag, so it has to be an integer or a boolean"
  expect message_for(Union { ..fits, cases: [empty, stray] })
    == "the field shape.radius doesn't fit in its record or union"
  expect message_for(Union { ..fits, otherwise: [no_bits] })
    == "the field shape.flags needs at least one bit, and all of them inside its integer"
  expect message_for(Union { ..fits, cases: [empty, empty] })
    == "the field shape has two cases for 7"
  expect message_for(Union { ..fits, cases: [Case { tag: 256, fields: [] }] })
    == "the field shape has a case for 256, which its tag can't hold"

  var deep = Meaning.unsigned(1)
  for _ in 0..1000 { deep = :big_endian(deep) }
  expect message_for(Union { ..fits, otherwise: [Field("inner", 1, deep)] })
    == "the field shape nests more than 1000 levels deep"
}

fn counted_by(count: Meaning, offset: Size = 0) -> Counted {
  Counted { ..counted_of(4), count: Field("length", offset, count) }
}

test "a fault in a counted field is blamed on its count, or on the field itself" {
  empty = Counted { ..counted_of(4), capacity: 0 }
  point = Layout { size: 1, fields: [Field("x", 0, :signed(2))] }
  not_a_count = "name.length is a count, so it has to be an integer or a bit field"
  (counted, message): (Counted, Str) = each(
    (Counted { ..counted_of(4), capacity: 5 }, "name is too small for its capacity"),
    (Counted { ..empty, elements_offset: 6 }, "name is too small for its capacity"),
    (
      Counted { ..empty, capacity: 1 << 56, element: :bytes(1 << 56) },
      "name is too small for its capacity",
    ),
    (counted_by(:unsigned(1), 5), "name.length doesn't fit in its record or union"),
    (counted_by(:unsigned(0)), "name.length can't be 0 bytes wide"),
    (counted_by(:boolean(1)), not_a_count),
    (counted_by(:big_endian(:boolean(1))), not_a_count),
    (counted_by(:float(2)), not_a_count),
    (counted_by(:padded_text(1)), not_a_count),
    (counted_by(:counted(counted_of(4))), not_a_count),
    (Counted { ..empty, element: :float(3) }, "name can't be 3 bytes wide"),
    (Counted { ..empty, element: :record(point) }, "name.x doesn't fit in its record or union"),
    (
      Counted { ..empty, element: :array(1 << 56, :bytes(2)) },
      "name doesn't fit in its record or union",
    ),
  )

  expect message_about([Field("name", 0, :counted(counted))], room: 16) == "the field {message}"
}

test "a counted field can't be a tag" {
  expect problem_with(tagged_by(:counted(counted_of(4)), [])) == :unsuitable_tag
}

test "a padded text is refused where a text is" {
  expect problem_with(:padded_text(5), room: 4) == :does_not_fit
  expect problem_with(tagged_by(:padded_text(1), [])) == :unsuitable_tag
}

test "a count may overlap the elements, and needn't be able to hold the capacity" {
  one_bit = Meaning.big_endian(:signed_bits(Bits { size: 2, low: 3, count: 1 }))
  expect problem_with(:counted(counted_by(one_bit, 3)), 11) is none
  expect problem_with(:counted(counted_by(one_bit, 3)), 12) == :does_not_fit
}

fn shape_of(fields: [Field]) -> Field {
  Field("shape", 0, :record(Layout { size: 8, fields: copy fields }))
}

test "an unnamed field is called by its place in its list" {
  stray: List<Field> = [Field("x", 0, :unsigned(1)), Field("", 4, :unsigned(8))]
  expect message_about([shape_of(stray)]) == "the field shape.#1 doesn't fit in its record or union"
  expect message_about(stray) == "the field #1 doesn't fit in its record or union"

  circle = Meaning.record(Layout { size: 4, fields: [Field("radius", 0, :float(3))] })
  expect message_about([shape_of([Field("", 0, circle)])])
    == "the field shape.#0.radius can't be 3 bytes wide"
  expect message_about([shape_of([Field("circle", 0, circle)])])
    == "the field shape.circle.radius can't be 3 bytes wide"
}

test "an unnamed field in an array's union is called by its place in `otherwise`" {
  otherwise: List<Field> = [Field("y", 1, :unsigned(1)), Field("", 1, :float(4))]
  item = Union { size: 4, tag: Field("tag", 0, :unsigned(1)), cases: [], otherwise }
  expect message_about([Field("items", 0, :array(3, :union(item)))], room: 12)
    == "the field items.#1 doesn't fit in its record or union"
}

test "an unnamed tag or count is called by its role" {
  value = Union { size: 4, tag: Field("", 0, :float(4)), cases: [], otherwise: [] }
  expect message_about([Field("value", 0, :union(value))])
    == "the field value.#tag is a tag, so it has to be an integer or a boolean"

  name = Counted { ..counted_of(4), size: 4, count: Field("", 4, :unsigned(1)), elements_offset: 0 }

  expect message_about([Field("name", 0, :counted(name))])
    == "the field name.#count doesn't fit in its record or union"
}

test "an error's path leads to the field at fault, whichever fields have names" (seed: u64) {
  var rng = random.new(seed)
  for faulty in faults.of_each_kind(edit rng) { expect error_of(faulty.layout) == faulty.error }
}

test "a layout that's too deep is blamed on its outermost field" (seed: u64) {
  var rng = random.new(seed)
  faulty = faults.too_deep(edit rng)
  expect error_of(faulty.layout) == faulty.error
}
