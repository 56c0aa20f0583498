import ./layout { Bits, Field, Layout, Meaning }

fn route_for(size: Size, fields: [(Size, Meaning)]) -> Route {
  named = fields.map(((offset, meaning)) => Field("f", offset, meaning))
  plan(pieces.flatten(Layout { size, fields: named }), size)
}

test "a record gets the narrowest row that holds it" {
  fields: List<(Size, Meaning)> = [(0, :unsigned(2)), (3, :boolean(1)), (4, :signed(4))]
  expect route_for(8, fields) is :plain16(_) and route_for(16, fields) is :plain16(_)
  expect route_for(17, fields) is :plain32(_) and route_for(32, fields) is :plain32(_)
  expect route_for(33, fields) is :plain64(_) and route_for(64, fields) is :plain64(_)
}

test "a float or a text needs the longer comparison" {
  meaning: Meaning = each(:float(4), :text(9))
  expect route_for(24, [(0, :signed(8)), (12, meaning)]) is :mixed32(_)
}

test "a field may be declared before those that it follows" {
  expect route_for(24, [(16, :unsigned(1)), (0, :bytes(16))]) is :plain32(_)
  expect route_for(32, [(24, :unsigned(1)), (0, :bytes(24))]) is :plain64(_)
}

test "what lanes can't hold is left to the general steps" {
  meaning: Meaning =
    each(:unsigned_bits(Bits { size: 1, low: 1, count: 3 }), :boolean(4), :big_endian(:float(4)))

  expect route_for(16, [(0, :unsigned(8)), (8, meaning)]) is :general
  expect route_for(7, [(0, :unsigned(4))]) is :general
}
