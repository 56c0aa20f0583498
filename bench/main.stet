// Times plans against the plain field-by-field version. Each pair of records is equal but has
// different unused bytes, so that every field has to be visited.

import random
import recordplan { Case, Field, Layout, Meaning, Plan, Union }
import ../tests/plain

// Each buffer fits in a processor's cache, so that the times are the plan's and not the memory's.
const buffer_size = 1 << 18
const rounds = 20

fn main() {
  Console.print("ns for a record          equal  compare     hash    plain")
  report("3 integers in 6 bytes", aligned([:unsigned(1), :signed(2), :unsigned(2)]))
  report("8 integers in 32 bytes", aligned([
    :unsigned(8),
    :unsigned(1),
    :signed(2),
    :signed(4),
    :unsigned(2),
    :unsigned(1),
    :unsigned(4),
    :signed(8),
  ]))

  row = aligned([:unsigned(8), :float(8), :float(4), :text(24)])
  report("id, floats and text", row, byte_mask: 0xbf)
  report("tagged value", aligned([:unsigned(4), :union(tagged_value(:unsigned(1)))]), byte_mask: 3)
  two_bits = Meaning.unsigned_bits(recordplan.Bits { size: 1, low: 0, count: 2 })
  report("the same, in bits", aligned([:unsigned(4), :union(tagged_value(two_bits))]))
  report("1,000 integers", aligned([:array(1000, :signed(4))]))
  report("1,000 floats", aligned([:array(1000, :float(4))]), byte_mask: 0xbf)
  report("the same, with NaNs", aligned([:array(1000, :float(4))]))
  report("1,000 padded pairs", aligned([:array(1000, :record(aligned([:signed(1), :signed(4)])))]))
}

fn tagged_value(tag_meaning: Meaning) -> Union {
  payloads: List<Meaning> = [:signed(8), :float(8), :boolean(1)]
  cases = List.filled_by(3, tag => Case { tag, fields: [Field("payload", 8, payloads[tag])] })
  Union { size: 16, tag: Field("tag", 0, tag_meaning), cases, otherwise: [] }
}

// Lays fields out much as C would.
fn aligned(meanings: [Meaning]) -> Layout {
  var fields = List<Field>(), end = 0
  for meaning in meanings {
    size = plain.size_of(meaning)
    offset = end.round_up(min(size, 8))
    fields.push(Field("field", offset, meaning))
    end = offset + size
  }

  Layout { size: end, fields }
}

// The records' bytes are random, under the mask. One of 0xbf leaves out the NaNs.
fn report(name: Str, layout: Layout, byte_mask: u8 = 0xff) {
  plan = Plan(layout)
  var rng = random.new(1)
  a = rng.bytes(buffer_size / layout.size * layout.size).map(byte => byte & byte_mask)
  b = disguised(plan, a)
  times = [
    time_each(plan, a, at => u64(plan.equal(a[at..], b[at..]))),
    time_each(plan, a, at => u64(plan.compare(a[at..], b[at..]) == :equal)),
    time_each(plan, a, at => plan.hash(a[at..])),
    time_each(plan, a, at => u64(plain.compare(layout, a[at..], b[at..]) == :equal)),
  ]

  Console.print(name.pad_end(22) + times.map(ns => ns.to_fixed(1).pad_start(8)).join(" "))
}

// Returns a copy with every byte changed that can be, while its record stays equal.
fn disguised(plan: Plan, buffer: [u8]) -> List<u8> {
  var changed = copy buffer
  for at in 0..buffer.size {
    start = at - at % plan.record_size
    changed[at] ^= 0x55
    if not plan.equal(buffer[start..], changed[start..]) { changed[at] = buffer[at] }
  }

  changed
}

// Returns the nanoseconds that a record takes, in the best of several rounds.
fn time_each(plan: Plan, buffer: [u8], work: fn(Int) -> u64) -> F64 {
  var best = F64.infinity(), total = u64(0)
  for _ in 0..rounds {
    start = Clock.monotonic()
    for _ in 0..10 {
      for at in 0..buffer.size by plan.record_size { total +%= work(at) }
    }

    best = min(best, (Clock.monotonic() - start).float_seconds() / 10.0)
  }

  // Using the answers also keeps the compiler from dropping the work.
  if total == 0 { panic("the records should have been equal") }
  best * 1e9 / F64(buffer.size / plan.record_size)
}
