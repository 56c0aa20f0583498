import ../tests/layouts { record_of }
import ./flattening { flatten }
import ./layout { Bits, Case, Field, Meaning, Union }

fn routes_for(size: Size, fields: [(Size, Meaning)]) -> List<Route> {
  cut(flatten(record_of(size, fields)), size).map(part => part.route)
}

fn route_for(size: Size, fields: [(Size, Meaning)]) -> Route {
  routes = routes_for(size, fields)
  expect routes.size == 1
  routes[0]
}

// A union of 24 bytes whose cases are a text, and then floats.
fn tagged_by(tag: Meaning, tags: [i128], tag_offset: Size = 0) -> Meaning {
  offset = if tag_offset == 0 { 8 } else { 0 }
  cases = List.filled_by(tags.size, i => Case {
    tag: tags[i],
    fields: [Field("f", offset, if i == 0 { :text(16) } else { :float(8) })],
  })

  :union(Union { size: 24, tag: Field("tag", tag_offset, tag), cases, otherwise: [] })
}

test "integers in the first two words are a key, in any order" {
  expect route_for(16, [(8, :signed(8)), (4, :unsigned(2)), (0, :bytes(3))]) is :key(_)
  expect route_for(7, [(4, :unsigned(2)), (0, :signed(4))]) is :short_key(_)
  expect route_for(15, [(0, :signed(8))]) is :window16(_)
  expect route_for(24, [(9, :signed(8))]) is :window16(_)
  expect route_for(16, [(0, :boolean(1))]) is :window16(_)
}

test "fields get the narrowest row that holds them" {
  for end in 12..=64 {
    route = route_for(99, [(0, :float(2)), (3, :boolean(1)), (4, :text(4)), (end - 4, :signed(4))])
    expect (route is :window16(_)) == (end <= 16) and (route is :window64(_)) == (end > 32)
    expect route is not :general
  }
}

test "a field may be declared before those that it follows" {
  expect route_for(24, [(16, :unsigned(1)), (0, :bytes(16))]) is :window32(_)
  expect route_for(32, [(24, :unsigned(1)), (0, :bytes(24))]) is :window64(_)
}

test "a union with small tags shares a row with its neighbors" {
  tag: Meaning = each(:unsigned(1), :signed(4), :unsigned(8), :boolean(1))
  union = tagged_by(tag, [1, 0], each(0, 16))
  expect route_for(24, [(0, union)]) is :choice32(_)
  expect route_for(40, [(0, :signed(8)), (8, tagged_by(tag, [1])), (32, :float(8))]) is :choice64(_)
}

test "a union whose tags can't index a small table is left to the general steps" {
  union = each(
    tagged_by(:signed(1), [-1, 0]),
    tagged_by(:unsigned(4), [0, 1000]),
    tagged_by(:big_endian(:unsigned(2)), [0, 1]),
  )

  expect route_for(24, [(0, union)]) is :general
}

test "an array of any length is one loop" {
  count: Size = each(9, 1 << 40)
  expect route_for(4 * count, [(0, :array(count, :float(4)))]) is :sweep(_)
  expect route_for(24 * count, [(0, :array(count, tagged_by(:unsigned(1), [0, 1])))])
    is :choices32(_)
}

test "what lanes can't hold is left to the general steps" {
  meaning: Meaning =
    each(:unsigned_bits(Bits { size: 1, low: 1, count: 3 }), :boolean(4), :big_endian(:float(4)))

  expect route_for(16, [(0, :unsigned(8)), (8, meaning)]) is :general
  expect route_for(7, [(0, :float(4))]) is :general
}

test "a tuple of unions of one type is run as an array, as far as it's evenly spaced" {
  value = tagged_by(:unsigned(1), [0, 1])
  expect route_for(96, [(0, value), (24, value), (48, value), (72, value)]) is :choices32(_)
  expect routes_for(80, [(0, value), (24, value), (56, value)]) is [:choices32(_), :choice32(_)]
  expect routes_for(48, [(24, value), (0, value)]) is [:choice32(_), :choice32(_)]
}

test "a large record is cut into rows, arrays and what's left" {
  routes = routes_for(400, [
    (0, :unsigned(8)),
    (8, :text(40)),
    (48, :bytes(24)),
    (72, :array(50, :float(4))),
    (272, :unsigned(4)),
    (276, :boolean(4)),
    (280, :text(120)),
  ])

  expect routes is [:window64(_), :window32(_), :sweep(_), :general]
}

// A route that left everything to the general steps would meet its claims.
test "each route answers for ordinary records by itself" {
  value = tagged_by(:unsigned(1), [0, 1])
  meaning: Meaning = each(
    :signed(4),
    :bytes(16),
    :array(2, :float(8)),
    :text(32),
    :text(64),
    value,
    :array(9, value),
    :array(99, :float(4)),
  )

  size = meaning.size() else panic("these are small")
  route = route_for(size, [(0, meaning)])
  a = List.filled(size, u8(1))
  var b = copy a
  b[if meaning == value or meaning == :array(9, value) { 8 } else { size - 1 }] = 2
  expect route.equal(a, a) == true and route.equal(a, b) == false
  expect not route.compare(a, b).is_undecided() and route.compare(a, b).order() == :less
  expect route.mix(0, a) is some(hash) and route.mix(0, b) is some(other) and hash != other
}
