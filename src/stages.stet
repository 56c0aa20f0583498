// Runs some of a record's pieces by their route, or by their general steps where that can't answer.

import ./cutting { Cut }
import ./equality
import ./hashing
import ./model { Pair }
import ./order { Order }
import ./ordering
import ./pieces { Piece }
import ./proofs/limits { max_slice_size }
import ./route { Route }

pub type Stage {
  route: Route,
  checks: equality.Checks,
  steps: List<ordering.Step>,
  pub readonly run: ProofOnly<List<Piece>>,
  pub readonly room: ProofOnly<Size>,
}
  claim @route.runs(@run, @room), ordering.fit(@steps, @room)
  claim @checks.fit(@room), @checks.stand_for(@run)
  claim every pair: Pair { ordering.order_by(@steps, pair) == pieces.order(@run, pair) }

// How two records are ordered by the pieces of these stages.
pub spec fn order_by(stages: [Stage], pair: Pair) -> Order {
  model.first_unequal(stages.map(stage => pieces.order(stage.run, pair)))
}

pub spec fn fit(stages: [Stage], room: Int) -> Bool {
  every stage in stages { stage.room == room }
}

// Makes a stage for each cut.
internal fn of_cuts(run: [Piece], cuts: [Cut], room: Size) -> List<Stage> {
  proved require pieces.fit(run, room), cutting.cover(cuts, run, room, run.size)
  claim result.size == cuts.size, fit(result, room)
  claim every pair: Pair { order_by(result, pair) == pieces.order(run, pair) }

  var stages = List<Stage>()
  for done, cut in cuts {
    invariant stages.size == done, fit(stages, room), 0 <= cutting.start_of(cuts, done) <= run.size
    invariant every pair: Pair {
      order_by(stages, pair) == pieces.order(run[..cutting.start_of(cuts, done)], pair)
    }

    part = run[cut.start..cut.end]
    proof pieces.a_part_fits(run, cut.start, cut.end, room)
    prove every pair: Pair {
      pieces.order(run[..cut.end], pair)
        == model.then(pieces.order(run[..cut.start], pair), pieces.order(part, pair))
    } by {
      pieces.order_in_two_parts(run, 0, cut.start, cut.end, pair)
    }

    stages.push(Stage(part, cut.route, room))
  }

  stages
}

fn Stage.new(run: [Piece], take route: Route, room: Size) -> Stage {
  proved require pieces.fit(run, room), route.runs(run, room)
  claim result.run == run, result.room == room

  Stage {
    route,
    checks: equality.plan(run, proof_only(room)),
    steps: ordering.plan(run, proof_only(room)),
    run: proof_only(run),
    room: proof_only(room),
  }
}

internal fn all_agree(stages: [Stage], a: [u8], b: [u8]) -> Bool {
  proved require a.size == b.size, fit(stages, a.size)
  claim result == (order_by(stages, Pair { a, b }) is :equal)

  spec orders = stages.map(stage => pieces.order(stage.run, Pair { a, b }))
  for at, stage in stages {
    agrees = stage.route.equal(a, b) else stage.checks.agree(a, b, 0)
    prove agrees == (orders[at] is :equal)
    if not agrees { return false }
  }

  true
}

internal fn compare(stages: [Stage], a: [u8], b: [u8]) -> Order {
  proved require a.size == b.size, fit(stages, a.size)
  claim result == order_by(stages, Pair { a, b })

  spec orders = stages.map(stage => pieces.order(stage.run, Pair { a, b }))
  for at, stage in stages {
    lead = stage.route.compare(a, b)
    found = if lead.is_undecided() { ordering.compare(stage.steps, a, b, 0) } else { lead.order() }
    proof if found != :equal { model.first_unequal_is_at(orders, at) }
    if found != :equal { return found }
  }

  :equal
}

internal fn mix(first_state: u64, stages: [Stage], record: [u8]) -> u64 {
  proved require fit(stages, record.size)
  claim result == hash(first_state, stages, record)

  var state = first_state
  for stage in stages {
    state = stage.route.mix(state, record) else hashing.mix_checks(state, stage.checks, record, 0)
  }

  state
}

// What `mix` returns.
pub spec fn hash(first_state: u64, stages: [Stage], record: [u8]) -> u64 {
  require fit(stages, record.size), record.size <= max_slice_size

  last = stages.last() else return first_state
  state = hash(first_state, stages[..stages.size - 1], record)
  last.route.hash(state, record) else hashing.hash(state, last.checks, record, 0)
}

pub proof fn equal_records_mix_alike(first_state: u64, stages: [Stage], a: [u8], b: [u8]) {
  require fit(stages, a.size),
    a.size == b.size <= max_slice_size,
    order_by(stages, Pair { a, b }) is :equal
  claim hash(first_state, stages, a) == hash(first_state, stages, b)

  if stages.last() is some(last) {
    equal_records_mix_alike(first_state, stages[..stages.size - 1], a, b)
    state = hash(first_state, stages[..stages.size - 1], a)
    route.equal_records_mix_alike(last.route, state, a, b)
    hashing.equal_records_mix_alike(state, last.checks, Pair { a, b })
  }
}
