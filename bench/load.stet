// Does the work of a runtime with seven record types. For each type it builds one plan, puts a
// buffer of records through a hash table, and sorts it. The answers go to standard output, so that
// two builds can be compared, and the times go to standard error.
//
// The arguments name the types to run. With none, it runs them all.

import io
import random { Rng }
import recordplan { Case, Field, Layout, Meaning, Plan, Union }

const rounds = 3

table Shape | count: Size {
  key       | 1_000_000
  network   | 1_000_000
  row       | 1_000_000
  value     | 1_000_000
  tuple     | 1_000_000
  floats    | 50_000
  pairs     | 50_000
}

fn main() {
  names = Env.args()
  io.print_error("best ms      table     sort")
  for shape in Shape.all {
    if names.is_empty() or names.any(name => name == shape.name) { run(shape) }
  }
}

fn run(shape: Shape) {
  plan = Plan(layout_of(shape))
  buffer = records(shape, plan.record_size)
  var table_time = F64.infinity(), sort_time = F64.infinity(), distinct = 0, digest = u64(0)
  for _ in 0..rounds {
    start = Clock.monotonic()
    distinct = count_distinct(plan, buffer)
    middle = Clock.monotonic()
    digest = digest_of(sorted_rows(plan, buffer))
    table_time = min(table_time, (middle - start).float_seconds())
    sort_time = min(sort_time, (Clock.monotonic() - middle).float_seconds())
  }

  Console.print("{shape.name}: {distinct} distinct records, in the order {digest.hex(16)}")
  io.print_error("{shape.name.pad_end(9)}{milliseconds(table_time)}{milliseconds(sort_time)}")
}

fn milliseconds(seconds: F64) -> Text { (1000.0 * seconds).to_fixed(1).pad_start(9) }

// A slot of the table holds a row's number plus one, or 0 if it's empty.
fn count_distinct(plan: Plan, buffer: [u8]) -> Int {
  size = plan.record_size
  count = buffer.size / size
  mask = (2 << count.bit_width()) - 1
  var slots = List.filled(mask + 1, u32(0)), distinct = 0
  for row in 0..count {
    record = buffer[row * size..]
    var at = Int(plan.hash(record) & u64(mask))
    while slots[at] != 0 and not plan.equal(record, buffer[(Int(slots[at]) - 1) * size..]) {
      at = (at + 1) & mask
    }

    if slots[at] == 0 {
      slots[at] = u32(row + 1)
      distinct += 1
    }
  }

  distinct
}

fn sorted_rows(plan: Plan, buffer: [u8]) -> List<u32> {
  size = plan.record_size
  var rows = List.filled_by(buffer.size / size, row => u32(row))
  rows.sort_with((i, j) => plan.compare(buffer[Int(i) * size..], buffer[Int(j) * size..]) == :less)
  rows
}

fn digest_of(rows: [u32]) -> u64 {
  var digest = u64(0)
  for row in rows { digest = digest *% 31 +% u64(row) }
  digest
}

fn layout_of(shape: Shape) -> Layout {
  match shape {
    :key => record_of(16, [(0, :unsigned(2)), (4, :signed(2)), (8, :signed(8))])
    :network => record_of(40, [
      (0, :bytes(16)),
      (16, :bytes(16)),
      (32, :big_endian(:unsigned(2))),
      (34, :big_endian(:unsigned(2))),
      (36, :unsigned(1)),
    ])
    :row => record_of(64, [
      (0, :unsigned(4)),
      (4, :signed(2)),
      (6, :boolean(1)),
      (8, :signed(8)),
      (16, :float(8)),
      (24, :float(4)),
      (32, :text(32)),
    ])
    :value => record_of(24, [(0, value_meaning())])
    :tuple => record_of(96, List.filled_by(4, i => (24 * i, value_meaning())))
    :floats => record_of(1024, [(0, :array(256, :float(4)))])
    :pairs =>
      record_of(512, [(0, :array(64, :record(record_of(8, [(0, :signed(2)), (4, :signed(4))]))))])
  }
}

fn record_of(size: Size, fields: [(Size, Meaning)]) -> Layout {
  Layout { size, fields: fields.map(((offset, meaning)) => Field("field", offset, meaning)) }
}

fn value_meaning() -> Meaning {
  payloads: List<Meaning> = [:bytes(0), :boolean(1), :signed(8), :float(8), :text(16)]
  cases = List.filled_by(5, tag => Case { tag, fields: [Field("payload", 8, payloads[tag])] })
  :union(Union { size: 24, tag: Field("tag", 0, :unsigned(1)), cases, otherwise: [] })
}

// Each record is written over leftovers. Its values come from a seed, which half of the records
// share with an earlier one.
fn records(shape: Shape, size: Size) -> List<u8> {
  var rng = random.new(1), fresh = 0
  var buffer = rng.bytes(shape.count * size)
  for at in 0..buffer.size by size {
    is_repeat = fresh > 0 and rng.chance(0.5)
    var values = random.new(if is_repeat { rng.below(fresh) } else { fresh })
    fresh += Int(not is_repeat)
    write_record(shape, edit values, edit buffer[at..at + size])
  }

  buffer
}

// Leading fields are drawn from few values, so that they often tie.
fn write_record(shape: Shape, edit rng: Rng, edit record: [u8]) {
  match shape {
    :key => {
      record.store_le16(0, u16(rng.below(8)))
      record.store_le16(4, u16.wrap(rng.between(-100, 100)))
      record.store_le64(8, rng.next())
    }
    :network => {
      write_address(edit rng, edit record[..16], 64)
      write_address(edit rng, edit record[16..32], 256)
      record.store_be16(32, u16(rng.below(65_536)))
      record.store_be16(34, if rng.chance(0.5) { 80 } else { 443 })
      record[36] = if rng.chance(0.5) { 6 } else { 17 }
    }
    :row => {
      record.store_le32(0, u32(rng.below(8)))
      record.store_le16(4, u16.wrap(rng.between(-2, 2)))
      record[6] = u8(rng.below(2))
      record.store_le64(8, u64.wrap(rng.between(-8, 8)))
      record.store_le64(16, (F64(rng.between(-8, 8)) / 4.0).bits())
      record.store_le32(24, F32(rng.below(4)).bits())
      write_text(edit rng, edit record[32..])
    }
    :value | :tuple => {
      for at in 0..record.size by 24 { write_value(edit rng, edit record[at..at + 24]) }
    }
    :floats => {
      shared = rng.below(256)
      for i in 0..256 {
        number = if i < shared { i % 16 } else { rng.between(-1000, 1000) }
        record.store_le32(4 * i, (F32(number) / 8.0).bits())
      }
    }
    :pairs => {
      shared = rng.below(64)
      for i in 0..64 {
        record.store_le16(8 * i, u16(if i < shared { i } else { rng.below(4) }))
        record.store_le32(8 * i + 4, u32.wrap(if i < shared { i } else { rng.between(-999, 999) }))
      }
    }
  }
}

fn write_address(edit rng: Rng, edit address: [u8], host_count: Int) {
  address.store_be64(0, 0x2001_0db8_0000_0000 + u64(rng.below(2)))
  address.store_be64(8, u64(rng.below(host_count)))
}

fn write_value(edit rng: Rng, edit value: [u8]) {
  value[0] = u8(rng.below(5))
  match value[0] {
    1 => value[8] = u8(rng.below(2))
    2 => value.store_le64(8, u64.wrap(rng.between(-1_000_000, 1_000_000)))
    3 => value.store_le64(8, (F64(rng.between(-1_000_000, 1_000_000)) / 8.0).bits())
    4 => write_text(edit rng, edit value[8..])
    else => {}
  }
}

fn write_text(edit rng: Rng, edit field: [u8]) {
  size = rng.below(field.size + 1)
  for i in 0..size { field[i] = 'a' + u8(rng.below(8)) }
  if size < field.size { field[size] = 0 }
}
