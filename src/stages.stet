// Runs some of a record's pieces by their route, or by their general steps where that can't answer.

import ./equality
import ./hashing
import ./order { Order }
import ./ordering
import ./pieces { Piece }
import ./route { Route }

pub data Stage { route: Route, checks: equality.Checks, steps: List<ordering.Step> }

pub fn Stage.new(run: [Piece], take route: Route) -> Stage {
  Stage { route, checks: equality.plan(run), steps: ordering.plan(run) }
}

pub fn all_agree(stages: [Stage], a: [u8], b: [u8]) -> Bool {
  stages.all(stage => stage.route.equal(a, b) else stage.checks.agree(a, b, 0))
}

pub fn compare(stages: [Stage], a: [u8], b: [u8]) -> Order {
  for stage in stages {
    lead = stage.route.compare(a, b)
    found = if lead.is_undecided() { ordering.compare(stage.steps, a, b, 0) } else { lead.order() }
    if found != :equal { return found }
  }

  :equal
}

pub fn mix(start: u64, stages: [Stage], record: [u8]) -> u64 {
  var state = start
  for stage in stages {
    state = stage.route.mix(state, record) else hashing.mix_checks(state, stage.checks, record, 0)
  }

  state
}
