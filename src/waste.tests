import ../tests/layouts { layout_of, record_of }
import ./flattening { flatten }
import ./layout { Case, Field, Layout, Meaning, Union }
import ./words

fn is_wasteful_in_an_array(element: Meaning) -> Bool {
  [:repeat(repeat)] = flatten(layout_of(:array(100, element))) else panic("not a loop")
  repeat.is_wasteful
}

fn spaced(count: Size, field: Meaning, stride: Size) -> Meaning {
  :record(record_of(count * stride, List.filled_by(count, i => (i * stride, field))))
}

fn optional(size: Size) -> Meaning {
  cases: List<Case> = [Case { tag: 1, fields: [Field("value", 1, :bytes(size - 1))] }]
  :union(Union { size, tag: Field("tag", 0, :unsigned(1)), cases, otherwise: [] })
}

test "wide reads pass over elements that are small, or have few unused bytes whatever they hold" {
  element: Meaning = each(
    :text(256),
    :padded_text(256),
    optional(256),
    spaced(1, :boolean(1), 128),
    spaced(100, :float(4), 8),
    spaced(100, :text(32), 32),
    spaced(100, optional(16), 16),
    :array(1000, :float(4)),
    :array(1000, :text(16)),
  )

  expect not is_wasteful_in_an_array(element)
}

test "wide reads don't pass over elements with many unused bytes, even if most of each is in use" {
  fields: List<Field> = [Field("data", 0, :bytes(60_000)), Field("name", 60_000, :text(512))]
  mostly_used = Meaning.record(Layout { size: 60_512, fields })
  expect is_wasteful_in_an_array(
    each(:text(512), optional(512), :array(2, :text(512)), mostly_used)
  )
}

test "a text is wasteful from 257 bytes, and a union a little later" {
  expect max_text_size == 256
  expect not is_wasteful_in_an_array(:text(256)) and is_wasteful_in_an_array(:text(257))
  expect not is_wasteful_in_an_array(optional(258)) and is_wasteful_in_an_array(optional(259))
}

test "overlapping fields may cost more than the largest size" {
  whole = Piece.bytes(words.Span { offset: 0, size: 1 << 56 })
  expect not is_wasteful(List.filled(200, whole), 1 << 56)
}
