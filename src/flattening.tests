import ./layout { Case }

fn pieces_of(meaning: Meaning) -> List<Piece> {
  flatten(Layout { size: 1 << 56, fields: [Field("f", 10, meaning)] })
}

fn text_at(offset: Size, size: Size) -> Piece { :text(Span { offset, size }) }

test "nested records and short arrays become one list" {
  inner = Layout { size: 5, fields: [Field("late", 3, :text(2)), Field("early", 0, :text(1))] }
  expect pieces_of(:array(2, :record(inner)))
    == [text_at(13, 2), text_at(10, 1), text_at(18, 2), text_at(15, 1)]
}

test "a long array is one piece" {
  span = Span { offset: 10, size: 4 << 40 }
  expect pieces_of(:array(1 << 40, :text(4)))
    == [:repeat(Repeat { span, stride: 4, body: [text_at(0, 4)] })]
}

test "what has no value has no pieces, however much of it there is" {
  expect pieces_of(:array(1 << 56, :bytes(0))) == []
  expect pieces_of(:array(0, :float(8))) == []
  expect pieces_of(:array(1 << 40, :record(Layout { size: 8, fields: [] }))) == []
}

test "a union has a branch only if its cases differ" {
  name: List<Field> = [Field("name", 1, :text(3))]
  tag = Field("tag", 0, :unsigned(1))
  union = Union { size: 4, tag, cases: [Case { tag: 1, fields: name }], otherwise: name }
  expect pieces_of(:union(union)) is [:scalar(_), :text(_)]
  expect pieces_of(:union(Union { ..union, otherwise: [] })) is [:scalar(_), :branch(_)]
}
