// Compares and hashes records in their buffers, by a plan that's derived from their layout.

pub module

import hint
import ./src/equality
import ./src/hashing
import ./src/layout
import ./src/listing
import ./src/mixing
import ./src/order
import ./src/ordering
import ./src/pieces
import ./src/route

pub type Layout = layout.Layout
pub type Field = layout.Field
pub type Meaning = layout.Meaning
pub type Bits = layout.Bits
pub type Union = layout.Union
pub type Case = layout.Case
pub type LayoutError = layout.LayoutError
pub type Problem = layout.Problem
pub type Order = order.Order

// Its methods take a record as a slice that starts with it. The slice may go on, as it does in the
// middle of a buffer, but only its first `record_size` bytes are read.
pub type Plan {
  pub readonly record_size: Size,
  route: route.Route,
  checks: equality.Checks,
  steps: List<ordering.Step>,
} where route.end() <= record_size

pub fn Plan.new(record: Layout) -> Plan fails LayoutError {
  record.check()
  flat = pieces.flatten(record)
  Plan {
    record_size: record.size,
    route: route.plan(flat, record.size),
    checks: equality.plan(flat),
    steps: ordering.plan(flat),
  }
}

pub inline fn Plan.equal(self, a: [u8], b: [u8]) -> Bool {
  require a.size >= @record_size, b.size >= @record_size
  claim never allocates
  claim terminates

  if @route is :key(key) { return key.equal(a, b) }
  lead = @route.compare(a, b)
  if lead.is_undecided() { @equal_by_steps(a, b) } else { lead.is_tie() }
}

// Returns :less if `a` comes before `b`.
pub inline fn Plan.compare(self, a: [u8], b: [u8]) -> Order {
  require a.size >= @record_size, b.size >= @record_size
  claim never allocates
  claim terminates

  lead = @route.compare(a, b)
  if lead.is_undecided() { @compare_by_steps(a, b) } else { lead.order() }
}

// Equal records have the same hash, given the same seed. It's meant for tables in memory: it isn't
// cryptographic, and may change in a later version.
pub inline fn Plan.hash(self, record: [u8], seed: u64 = 0) -> u64 {
  require record.size >= @record_size
  claim never allocates
  claim terminates

  state = mixing.start(seed)
  mixing.finish(@route.mix(state, record) else @mix_by_steps(state, record))
}

// Lists the plan's steps, for a person to read.
pub fn Plan.describe(self) -> Text { listing.of_plan(@checks, @steps) }

// The public methods are inlined into a caller's loops, and these are kept out of them.
fn Plan.equal_by_steps(self, a: [u8], b: [u8]) -> Bool {
  require a.size >= @record_size, b.size >= @record_size

  hint.no_inline()
  @checks.agree(a[..@record_size], b[..@record_size], 0)
}

fn Plan.compare_by_steps(self, a: [u8], b: [u8]) -> Order {
  require a.size >= @record_size, b.size >= @record_size

  hint.no_inline()
  ordering.compare(@steps, a[..@record_size], b[..@record_size], 0)
}

fn Plan.mix_by_steps(self, state: u64, record: [u8]) -> u64 {
  require record.size >= @record_size

  hint.no_inline()
  hashing.mix_checks(state, @checks, record[..@record_size], 0)
}
