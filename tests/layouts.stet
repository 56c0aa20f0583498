// Builds the layouts that many tests need.

import ../recordplan { Counted, Field, Layout, Meaning, Plan }
import ./plain

// A record that's just one field.
pub fn layout_of(take meaning: Meaning) -> Layout {
  Layout { size: plain.size_of(meaning), fields: [Field("f", 0, meaning)] }
}

pub fn plan_of(meaning: Meaning) -> Plan { Plan(layout_of(meaning)) }

// A record with a field at each of these offsets.
pub fn record_of(size: Size, fields: [(Size, Meaning)]) -> Layout {
  Layout { size, fields: fields.map(((offset, meaning)) => Field("f", offset, meaning)) }
}

// A count of the used slots, and then the elements.
pub fn counted_of(
  capacity: Size,
  take element: Meaning = :unsigned(1),
  count_size: Size = 1,
) -> Counted {
  Counted {
    size: count_size + capacity * plain.size_of(element),
    count: Field("count", 0, :unsigned(count_size)),
    counts: :used,
    elements_offset: count_size,
    capacity,
    element,
  }
}
