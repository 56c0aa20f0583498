// What the tests expect of a plan's answers. Cases that are worked by hand have records in hex.

import codec
import ../recordplan { Layout, Meaning, Order, Plan }
import ./answers
import ./layouts { layout_of }
import ./plain

pub fn expect_order(plan: Plan, a: [u8], b: [u8], expected: Order) {
  expect answers.wrong_answer(plan, a, b, expected) is none
}

// Expects the order that the plain version gives.
pub fn expect_plain_order(plan: Plan, layout: Layout, a: [u8], b: [u8]) {
  expect_order(plan, a, b, plain.compare(layout, a, b))
}

pub fn expect_equal(meaning: Meaning, records: [Str]) { expect_each_pair(meaning, records, :equal) }

pub fn expect_rising(meaning: Meaning, records: [Str]) { expect_each_pair(meaning, records, :less) }

// Checks each record against all that follow it, by the plan and by the plain version.
fn expect_each_pair(meaning: Meaning, records: [Str], expected: Order) {
  layout = layout_of(meaning)
  plan = Plan(layout)
  for i, first in records {
    for second in records[i + 1..] {
      (a, b) = (bytes_of(first), bytes_of(second))
      expect plain.compare(layout, a, b) == expected
      expect_order(plan, a, b, expected)
    }
  }
}

pub fn bytes_of(hex: Str) -> List<u8> { codec.from_hex(hex.replace(" ", "")) else panic("not hex") }
