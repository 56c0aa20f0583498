// Helpers for cases that are worked by hand, with records in hex.

import codec
import ../recordplan { Meaning, Order, Plan }
import ./layouts { layout_of }
import ./plain

pub fn bytes_of(hex: Str) -> List<u8> { codec.from_hex(hex.replace(" ", "")) else panic("not hex") }

// Checks each record against all that follow it, in both directions.
fn expect_order(meaning: Meaning, records: [Str], expected: Order) {
  layout = layout_of(meaning)
  plan = Plan(layout)
  for i, first in records {
    for second in records[i + 1..] {
      (a, b) = (bytes_of(first), bytes_of(second))
      expect plan.compare(a, b) == expected and plain.compare(layout, a, b) == expected
      expect plan.compare(b, a) == if expected is :less { :greater } else { :equal }
      expect plan.equal(a, b) == (expected is :equal) and plan.equal(b, a) == (expected is :equal)
      expect (plan.hash(a) == plan.hash(b)) == (expected is :equal)
    }
  }
}

pub fn expect_equal(meaning: Meaning, records: [Str]) { expect_order(meaning, records, :equal) }

pub fn expect_rising(meaning: Meaning, records: [Str]) { expect_order(meaning, records, :less) }
