// Guesses whether a loop should pass over its elements with wide reads. Those are quick, but they
// go through the unused bytes that an element's own steps would skip. No answer depends on this.
//
// A cost here is a time, given as the count of bytes that wide reads get through in that time.

import ./control { Stride }
import ./model
import ./pieces { Piece }

// What it costs to find that two texts are empty, and to choose a union's case.
const text_cost = 128
const branch_cost = 128

// How much more than its steps an element's wide reads may cost.
const allowed_waste = 128

// An element that's a larger text than this is wasteful. It's the 256 bytes that README.md gives.
pub const max_text_size = text_cost + allowed_waste

// Whether reading an element of `size` bytes whole could take much longer than running its steps.
// It's decided as the plan is built, so it can't depend on what a record holds.
pub fn is_wasteful(element: [Piece], size: Stride) -> Bool {
  has_wasteful_loop(element) or size > least_cost(element) + allowed_waste
}

// Any counted field is one, so that its stale slots cost nothing however few they are.
fn has_wasteful_loop(run: [Piece]) -> Bool {
  run.any(piece => match piece {
    :scalar(_) | :bytes(_) | :text(_) | :padded_text(_) => false
    :repeat(repeat) => repeat.is_wasteful
    :branch(branch) =>
      has_wasteful_loop(branch.otherwise) or branch.arms.any(arm => has_wasteful_loop(arm.body))
    :counted(_) => true
  })
}

// What these pieces cost when they tie most quickly, with each text empty and each union in its
// cheapest case. The sum stops at the largest size, since overlapping pieces could pass it.
fn least_cost(run: [Piece]) -> Size {
  var total: Size = 0
  for piece in run {
    cost = match piece {
      // A number costs twice its bytes, so as much padding again beside it isn't waste.
      :scalar(number) => 2 * number.mask.count_ones().ceil_div(8)
      :bytes(span) => span.size
      :text(span) | :padded_text(span) => min(span.size, text_cost)
      :repeat(repeat) => repeat.span.size
      :branch(branch) => {
        var cheapest = least_cost(branch.otherwise)
        for arm in branch.arms { cheapest = min(cheapest, least_cost(arm.body)) }
        branch_cost + cheapest
      }
      :counted(_) => 0
    }

    total = min(total + cost, model.max_size)
  }

  total
}
