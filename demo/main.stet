// Sorts a buffer of C structs and finds the duplicates among them, without decoding any.
//
//   struct Reading {
//     uint16_t station;
//     uint8_t  channel;
//     struct { uint8_t kind; union { float level; char note[8]; }; } value;
//   };

import recordplan { Case, Field, Layout, Plan, Union }

const reading_size = 16
const level_kind = 1
const note_kind = 2

fn reading_layout() -> Layout {
  value = Union {
    size: 12,
    tag: Field("kind", 0, :unsigned(1)),
    cases: [
      Case { tag: level_kind, fields: [Field("level", 4, :float(4))] },
      Case { tag: note_kind, fields: [Field("note", 4, :text(8))] },
    ],
    // A kind that this program doesn't know is compared by all of its payload.
    otherwise: [Field("payload", 4, :bytes(8))],
  }

  Layout {
    size: reading_size,
    fields: [
      Field("station", 0, :unsigned(2)),
      Field("channel", 2, :unsigned(1)),
      Field("value", 4, :union(value)),
    ],
  }
}

// Appends a reading as C might, with leftover bytes wherever nothing is written.
fn add_reading(edit buffer: List<u8>, station: u16, kind: u8, payload: [u8]) {
  var record = [u8.wrap(0xa0 + buffer.size); reading_size]
  record.store_le16(0, station)
  record[2] = 1
  record[4] = kind
  record[8..8 + payload.size].copy_from(payload)
  buffer.extend(record)
}

fn main() {
  plan = Plan(reading_layout())
  Console.print(plan.describe())

  labels = ["256 level 0.0", "7 note dry", "256 level -0.0", "256 level -1.5", "7 note dry"]
  var buffer = List<u8>()
  add_reading(edit buffer, 256, level_kind, F32(0.0).bits().le_bytes())
  add_reading(edit buffer, 7, note_kind, "dry\0")
  add_reading(edit buffer, 256, level_kind, F32(-0.0).bits().le_bytes())
  add_reading(edit buffer, 256, level_kind, F32(-1.5).bits().le_bytes())
  add_reading(edit buffer, 7, note_kind, "dry\0ish")

  var offsets = List.filled_by(labels.size, i => i * reading_size)
  offsets.sort_with((i, j) => plan.compare(buffer[i..], buffer[j..]) == :less)
  for rank, offset in offsets {
    is_repeat = rank > 0 and plan.equal(buffer[offsets[rank - 1]..], buffer[offset..])
    remark = if is_repeat { "  same as the one above" } else { "" }
    Console.print("{plan.hash(buffer[offset..]).hex(16)}  {labels[offset / reading_size]}{remark}")
  }
}
