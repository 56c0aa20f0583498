// Times plans against the plain field-by-field version. Each pair of records is equal, so that
// every field has to be visited, and most differ in their unused bytes.

import random
import recordplan { Case, Counted, Field, Layout, Meaning, Plan, Union }
import ../tests/plain

// Each buffer fits in a processor's cache, so that the times are the plan's and not the memory's.
const buffer_size = 1 << 18
const rounds = 20

fn main() {
  Console.print("ns for a record          equal  compare     hash    plain")
  report("3 integers in 6 bytes", aligned([:unsigned(1), :signed(2), :unsigned(2)]))
  report("8 integers in 32 bytes", aligned([
    :unsigned(8),
    :unsigned(1),
    :signed(2),
    :signed(4),
    :unsigned(2),
    :unsigned(1),
    :unsigned(4),
    :signed(8),
  ]))

  row = aligned([:unsigned(8), :float(8), :float(4), :text(24)])
  report("id, floats and text", row, byte_mask: 0xbf)
  report("tagged value", aligned([:unsigned(4), :union(tagged_value(:unsigned(1)))]), byte_mask: 3)
  two_bits = Meaning.unsigned_bits(recordplan.Bits { size: 1, low: 0, count: 2 })
  report("the same, in bits", aligned([:unsigned(4), :union(tagged_value(two_bits))]))
  report("1,000 integers", aligned([:array(1000, :signed(4))]))
  report("1,000 floats", aligned([:array(1000, :float(4))]), byte_mask: 0xbf)
  report("the same, with NaNs", aligned([:array(1000, :float(4))]))
  report("1,000 padded pairs", aligned([:array(1000, :record(aligned([:signed(1), :signed(4)])))]))

  report_unions("64 unions of 200 bytes", 24)
  report_unions("64 unions of 264 bytes", 32)

  report_counted("string of 0 to 15", 15, :unsigned(1), fewest: 0, most: 15)
  report_counted("3 of 1,000,000 bytes", 1_000_000, :unsigned(1), fewest: 3, most: 3)
  report_counted("4,000 live bytes", 8000, :unsigned(1), fewest: 4000, most: 4000)
  report_counted("1,000 live integers", 2000, :signed(4), fewest: 1000, most: 1000)
  report_counted("1,000 live floats", 2000, :float(4), fewest: 1000, most: 1000)

  report_names("text of 24", :text(24))
  report_names("padded text of 24", :padded_text(24))
  report_names("padded text of 255", :padded_text(255))
}

fn tagged_value(tag_meaning: Meaning) -> Union {
  payloads: List<Meaning> = [:signed(8), :float(8), :boolean(1)]
  cases = List.filled_by(3, tag => Case { tag, fields: [Field("payload", 8, payloads[tag])] })
  Union { size: 16, tag: Field("tag", 0, tag_meaning), cases, otherwise: [] }
}

// Lays fields out much as C would.
fn aligned(meanings: [Meaning]) -> Layout {
  var fields = List<Field>(), end = 0
  for meaning in meanings {
    size = plain.size_of(meaning)
    offset = end.round_up(min(size, 8))
    fields.push(Field("field", offset, meaning))
    end = offset + size
  }

  Layout { size: end, fields }
}

// The records' bytes are random, under the mask. One of 0xbf leaves out the NaNs.
fn report(name: Str, layout: Layout, byte_mask: u8 = 0xff) {
  report_records(name, layout, random_records(layout.size, byte_mask))
}

// An array of unions that are all in their large case, against an exact copy. Their other case is
// empty, so beyond some size they're compared an element at a time.
fn report_unions(name: Str, number_count: Size) {
  fields = List.filled_by(number_count, i => Field("number", 8 + 8 * i, :float(8)))
  tag = Field("tag", 0, :unsigned(1))
  size = 8 + 8 * number_count
  union = Union { size, tag, cases: [Case { tag: 1, fields }], otherwise: [] }
  layout = aligned([:array(64, :union(union))])
  var records = random_records(layout.size, 0xbf)
  for at in 0..records.size by size { records[at] = 1 }
  report_pairs(name, layout, records, copy records)
}

// Each record's length is random, from `fewest` to `most`.
fn report_counted(name: Str, capacity: Size, element: Meaning, fewest: Size, most: Size) {
  width = if capacity < 256 { 1 } else { 4 }
  size = width + capacity * plain.size_of(element)
  count = Field("count", 0, :unsigned(width))
  counted = Counted { size, count, counts: :used, elements_offset: width, capacity, element }
  var rng = random.new(2), records = random_records(size, 0xbf)
  for at in 0..records.size by size {
    records[at..at + width].copy_from(u32(rng.between(fewest, most)).le_bytes()[..width])
  }

  report_records(name, aligned([:counted(counted)]), records)
}

// Each name has 0 to 20 letters, and is filled out with spaces. If a zero byte can end it as well,
// the other record's does.
fn report_names(name: Str, meaning: Meaning) {
  size = plain.size_of(meaning)
  layout = aligned([meaning])
  var rng = random.new(2), a = List<u8>(), b = List<u8>()
  for _ in 0..buffer_size / size {
    letters = "a".repeat(rng.between(0, 20))
    a.extend(letters.pad_end(size))
    b.extend(letters.pad_end(size, if meaning is :padded_text(_) { '\0' } else { ' ' }))
  }

  report_pairs(name, layout, a, b)
}

fn random_records(size: Size, byte_mask: u8) -> List<u8> {
  var rng = random.new(1)
  rng.bytes(max(buffer_size / size, 1) * size).map(byte => byte & byte_mask)
}

fn report_records(name: Str, layout: Layout, a: [u8]) {
  report_pairs(name, layout, a, disguised(Plan(layout), a))
}

fn report_pairs(name: Str, layout: Layout, a: [u8], b: [u8]) {
  plan = Plan(layout)
  times = [
    time_each(plan, a, at => u64(plan.equal(a[at..], b[at..]))),
    time_each(plan, a, at => u64(plan.compare(a[at..], b[at..]) == :equal)),
    time_each(plan, a, at => plan.hash(a[at..])),
    time_each(plan, a, at => u64(plain.compare(layout, a[at..], b[at..]) == :equal)),
  ]

  Console.print(name.pad_end(22) + times.map(ns => ns.to_fixed(1).pad_start(8)).join(" "))
}

// Returns a copy with every byte changed that can be, while its record stays equal.
fn disguised(plan: Plan, buffer: [u8]) -> List<u8> {
  var changed = copy buffer
  for at in 0..buffer.size {
    start = at - at % plan.record_size
    changed[at] ^= 0x55
    if not plan.equal(buffer[start..], changed[start..]) { changed[at] = buffer[at] }
  }

  changed
}

// Returns the nanoseconds that a record takes, in the best of several rounds.
fn time_each(plan: Plan, buffer: [u8], work: fn(Int) -> u64) -> F64 {
  count = buffer.size / plan.record_size

  // A buffer of one record takes more passes, so that reading the clock doesn't count.
  passes = if count == 1 { 1000 } else { 10 }
  var best = F64.infinity(), total = u64(0)
  for _ in 0..rounds {
    start = Clock.monotonic()
    for _ in 0..passes {
      for at in 0..buffer.size by plan.record_size { total +%= work(at) }
    }

    best = min(best, (Clock.monotonic() - start).float_seconds() / F64(passes))
  }

  // Using the answers also keeps the compiler from dropping the work.
  if total == 0 { panic("the records should have been equal") }
  best * 1e9 / F64(count)
}
