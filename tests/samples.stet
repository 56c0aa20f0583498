// Makes random layouts, and records for them that are nearly equal. Records that were wholly random
// would differ in their first field, and test nothing after it.

import random { Rng }
import ../recordplan { Bits, Case, Counted, Field, Layout, Meaning, Union }
import ./plain

// Bytes that make zeros of both signs, infinities, NaNs, terminators, spaces and small tags.
const telling_bytes: [u8] = [0, 0, 1, 2, ' ', 0x7c, 0x7f, 0x80, 0x80, 0xf0, 0xff]

pub fn layout(edit rng: Rng, depth: Int = 3) -> Layout {
  // allow(may-not-terminate): `depth` falls, except at a big_endian, which is seldom drawn.
  fields = some_fields(edit rng, 0, depth)
  Layout { size: end_of(fields) + padding(edit rng), fields }
}

// Calls `check` with pairs of records. The second drifts away from the first, one change at a time.
// It keeps the changes that leave the two equal, so their unused bytes come to differ.
pub fn each_pair(edit rng: Rng, layout: Layout, check: fn([u8], [u8])) {
  a = record(edit rng, layout.size)
  check(a, a)
  if layout.size == 0 { return }

  var b = copy a
  for _ in 0..60 {
    var changed = copy b
    for _ in 0..rng.between(1, 3) { change_byte(edit rng, edit changed) }
    check(a, changed)
    if plain.compare(layout, a, changed) == :equal { b = changed }
  }

  check(a, record(edit rng, layout.size))
}

fn record(edit rng: Rng, size: Size) -> List<u8> {
  filler: u8 = pick(edit rng, [0, 0, 1, ' ', 0x41, 0xff])
  var bytes = List.filled(size, filler)
  for _ in 0..rng.below(size + 1) { change_byte(edit rng, edit bytes) }
  bytes
}

fn change_byte(edit rng: Rng, edit bytes: [u8]) {
  at = rng.below(bytes.size)
  bytes[at] = match rng.below(4) {
    0 => u8(rng.below(256))
    1 => bytes[at] ^ (u8(1) << rng.below(8))
    else => pick(edit rng, telling_bytes)
  }
}

// Most fields follow the one before, but some overlap it, and some lists are out of address order.
fn some_fields(edit rng: Rng, start: Size, depth: Int) -> List<Field> {
  var fields = List<Field>(), at = start
  for _ in 0..rng.below(6) {
    offset = if rng.chance(0.1) { rng.below(at + 1) } else { at + padding(edit rng) }
    fields.push(Field("f", offset, meaning(edit rng, depth)))
    at = end_of(fields)
  }

  if rng.chance(0.3) { rng.shuffle(edit fields) }
  fields
}

fn meaning(edit rng: Rng, depth: Int) -> Meaning {
  match rng.below(if depth > 0 { 14 } else { 8 }) {
    0..=3 => integer(edit rng)
    4 => :float(pick(edit rng, [2, 4, 8]))
    5 => :bytes(pick(edit rng, [0, 1, 3, 8, 13, 32, 70]))
    6 => :text(pick(edit rng, [0, 1, 3, 8, 9, 20]))
    7 => :padded_text(pick(edit rng, [0, 1, 3, 8, 9, 13, 20, 32, 70]))
    8 => :array(pick(edit rng, [0, 1, 2, 3, 9, 20]), meaning(edit rng, 0))
    9 => :array(rng.below(4), meaning(edit rng, depth - 1))
    10 => :record(layout(edit rng, depth - 1))
    11 => :union(union(edit rng, depth - 1))
    12 => {
      element = meaning(edit rng, depth - 1)
      capacity = if plain.size_of(element) > 8 {
        rng.below(4)
      } else {
        pick(edit rng, [0, 1, 3, 9, 40])
      }

      :counted(counted(edit rng, capacity, element))
    }
    else => :big_endian(meaning(edit rng, depth))
  }
}

fn integer(edit rng: Rng) -> Meaning {
  size = if rng.chance(0.7) { pick(edit rng, [1, 1, 2, 4]) } else { rng.between(1, 8) }
  low = rng.below(8 * size)
  bits = Bits { size, low, count: rng.between(1, 8 * size - low) }
  match rng.below(9) {
    0..=2 => :unsigned(size)
    3 | 4 => :signed(size)
    5 => :unsigned_bits(bits)
    6 => :signed_bits(bits)
    8 => :boolean(size)
    // allow(may-not-terminate): this is drawn only one time in nine.
    else => :big_endian(integer(edit rng))
  }
}

fn union(edit rng: Rng, depth: Int) -> Union {
  tag = Field("tag", padding(edit rng), integer(edit rng))
  start = end_of([tag])
  otherwise = some_fields(edit rng, start, depth)

  // Tags are read from bytes like the records' own, so that records often select a case.
  var cases = List<Case>(), size = max(start, end_of(otherwise))
  for _ in 0..rng.below(6) {
    value = plain.integer(tag.meaning, false, record(edit rng, 8))
    if cases.any(case => case.tag == value) { continue }
    fields = if rng.chance(0.2) { copy otherwise } else { some_fields(edit rng, start, depth) }
    size = max(size, end_of(fields))
    cases.push(Case { tag: value, fields })
  }

  Union { size, tag, cases, otherwise }
}

// The count lies before the elements, after them or among them.
pub fn counted(edit rng: Rng, capacity: Size, take element: Meaning) -> Counted {
  number = count_meaning(edit rng)
  (gap, slots_size) = (padding(edit rng), capacity * plain.size_of(element))
  (count_offset, elements_offset) = match rng.below(5) {
    0 | 1 => (0, plain.size_of(number) + gap)
    2 | 3 => (slots_size + gap, 0)
    else => (rng.below(slots_size + 1), gap)
  }

  count = Field("count", count_offset, number)
  size = max(end_of([count]), elements_offset + slots_size) + padding(edit rng)
  Counted {
    size,
    count,
    counts: if rng.chance(0.3) { :free } else { :used },
    elements_offset,
    capacity,
    element,
  }
}

// A wide count is nearly always above the capacity, so most are narrow.
fn count_meaning(edit rng: Rng) -> Meaning {
  if rng.chance(0.3) {
    return :unsigned_bits(Bits { size: 1, low: rng.below(3), count: rng.between(1, 6) })
  }

  number = integer(edit rng)
  if is_boolean(number) { :unsigned(1) } else { number }
}

fn is_boolean(number: Meaning) -> Bool {
  if number is :big_endian(inner) { is_boolean(inner) } else { number is :boolean(_) }
}

fn end_of(fields: [Field]) -> Size {
  fields.map(field => field.offset + plain.size_of(field.meaning)).max() else 0
}

fn padding(edit rng: Rng) -> Size {
  if rng.chance(0.7) { 0 } else { rng.between(1, 5) }
}

fn pick<T: Copy>(edit rng: Rng, choices: [T]) -> T { choices[rng.below(choices.size)] }
