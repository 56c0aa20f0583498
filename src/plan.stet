// A plan, and the claims that callers rely on. Those are about src/model.stet.

import ./cutting
import ./equality
import ./flattening
import ./hashing
import ./layout { Layout, LayoutError }
import ./listing
import ./mixing
import ./model { Pair }
import ./order { Order }
import ./ordering
import ./route
import ./stages { Stage }

// Its methods take a record as a slice that starts with it. The slice may go on, as it does in the
// middle of a buffer, but only its first `record_size` bytes are read. Each method cuts it to
// that size before it passes it on, so nothing else in the package can see what follows.
pub type Plan {
  pub readonly record_size: Size,
  // Most records have one route. Any other has stages, or else only its general steps.
  route: route.Route,
  stages: List<Stage>,
  checks: equality.Checks,
  steps: List<ordering.Step>,
  // The layout that it was built from, for claims.
  pub readonly layout: ProofOnly<Layout>,
} where route.end() <= record_size
  claim @record_size == @layout.size, model.are_valid(@layout.fields, @layout.size)
  claim @route is :general or every pair: Pair { @route.order(pair) == @order(pair) }
  claim stages.fit(@stages, @record_size)
  claim @stages.is_empty() or every pair: Pair { stages.order_by(@stages, pair) == @order(pair) }
  claim @checks.fit(@record_size)
  claim every pair: Pair, is_strict: Bool {
    @checks.hold(pair, is_strict) == (@order(pair) is :equal)
  }
  claim ordering.fit(@steps, @record_size)
  claim every pair: Pair { ordering.order_by(@steps, pair) == @order(pair) }

spec fn Plan.order(self, pair: Pair) -> Order { model.fields_order(@layout.fields, false, pair) }

pub fn Plan.new(record: Layout) -> Plan fails LayoutError {
  claim succeeds == model.is_valid_layout(record)
  claim if succeeds {
    result.layout == record and result.record_size == record.size
  }

  claim never panics except ["deep recursion", "deep values"]
  claim terminates

  record.check()
  flat = flattening.flatten(record)
  cuts = cutting.cut(flat, record.size)
  Plan {
    record_size: record.size,
    route: if cuts is [only] { only.route } else { :general },
    stages: if cuts.size > 1 { stages.of_cuts(flat, cuts, record.size) } else { [] },
    checks: equality.plan(flat, proof_only(record.size)),
    steps: ordering.plan(flat, proof_only(record.size)),
    layout: proof_only(record),
  }
}

pub inline fn Plan.equal(self, a: [u8], b: [u8]) -> Bool {
  require a.size >= @record_size, b.size >= @record_size
  claim result == (model.compare(@layout, a[..@record_size], b[..@record_size]) is :equal)
  claim never allocates
  claim never panics except ["deep recursion"]
  claim terminates

  (x, y) = (a[..@record_size], b[..@record_size])
  if @route is not :general and @route.equal(x, y) is some(answer) { return answer }
  if @stages.is_empty() { @checks.agree(x, y, 0) } else { stages.all_agree(@stages, x, y) }
}

// Returns :less if `a` comes before `b`.
pub inline fn Plan.compare(self, a: [u8], b: [u8]) -> Order {
  require a.size >= @record_size, b.size >= @record_size
  claim result == model.compare(@layout, a[..@record_size], b[..@record_size])
  claim never allocates
  claim never panics except ["deep recursion"]
  claim terminates

  (x, y) = (a[..@record_size], b[..@record_size])
  lead = @route.compare(x, y)
  if not lead.is_undecided() { return lead.order() }
  if @stages.is_empty() { @compare_by_steps(x, y) } else { stages.compare(@stages, x, y) }
}

// Equal records have the same hash, given the same seed. It's meant for tables in memory: it isn't
// cryptographic, and may change in a later version.
pub inline fn Plan.hash(self, record: [u8], seed: u64 = 0) -> u64 {
  require record.size >= @record_size
  claim never allocates
  claim never panics except ["deep recursion"]
  claim terminates

  bytes = record[..@record_size]
  state = mixing.begin(seed)
  if @route is not :general and @route.mix(state, bytes) is some(mixed) {
    return mixing.finish(mixed)
  }

  mixing.finish(
    if @stages.is_empty() {
      hashing.mix_checks(state, @checks, bytes, 0)
    } else {
      stages.mix(state, @stages, bytes)
    }
  )
}

// Lists the plan's steps, for a person to read.
pub fn Plan.describe(self) -> Text {
  claim terminates

  listing.of_plan(@checks, @steps)
}

// A sort inlines `compare` many times, so this is a function of its own.
fn Plan.compare_by_steps(self, a: [u8], b: [u8]) -> Order {
  proved require a.size == @record_size, b.size == @record_size
  claim result == model.compare(@layout, a, b)

  ordering.compare(@steps, a, b, 0)
}

// Rule 2 of NOTES.md.
pub proof fn equal_records_hash_alike(plan: Plan, a: [u8], b: [u8], seed: u64) {
  require a.size >= plan.record_size, b.size >= plan.record_size, plan.equal(a, b)
  claim plan.hash(a, seed) == plan.hash(b, seed)

  (x, y, state) = (a[..plan.record_size], b[..plan.record_size], mixing.begin(seed))
  route.equal_records_mix_alike(plan.route, state, x, y)
  stages.equal_records_mix_alike(state, plan.stages, x, y)
  hashing.equal_records_mix_alike(state, plan.checks, Pair { a: x, b: y })
}
