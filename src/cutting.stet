// Cuts a record that no one route can run into stages, which are run in declared order.

import ./frame
import ./model { Pair }
import ./pieces { Piece, can_be_cut }
import ./proofs/rows
import ./route { Route }

// With fewer bytes than this, and no text or union, a row saves less than a stage costs.
const min_row_bytes = 24

// A route for the pieces from `start` up to `end`.
pub data Cut { start: Size, end: Size, route: Route }

pub spec fn Cut.is_of(self, run: [Piece], room: Int) -> Bool {
  @start <= @end
    and can_be_cut(run, @start)
    and can_be_cut(run, @end)
    and @route.runs(run[@start..@end], room)
}

// Whether the cuts follow one another, from the first piece up to `end`.
pub spec fn cover(cuts: [Cut], run: [Piece], room: Int, end: Int) -> Bool {
  (every i, cut in cuts { cut.is_of(run, room) and cut.start == start_of(cuts, i) })
    and end == start_of(cuts, cuts.size)
}

pub spec fn start_of(cuts: [Cut], at: Int) -> Int {
  require 0 <= at <= cuts.size

  if at == 0 { 0 } else { cuts[at - 1].end }
}

// The cuts cover all of the pieces, in order. There's at least one.
internal fn cut(run: [Piece], room: Size) -> List<Cut> {
  proved require pieces.fit(run, room)
  claim result.size > 0, cover(result, run, room, run.size)

  if route.for_row(run, room) is some(whole) {
    return [Cut { start: 0, end: run.size, route: whole }]
  }

  var cuts = List<Cut>(), start: Size = 0
  while start < run.size {
    invariant can_be_cut(run, start), cover(cuts, run, room, start)
    decreases run.size - start

    next = cut_at(run, start, room)
    start = next.end
    if edit cuts.last() is some(last) and last.route is :general and next.route is :general {
      last.end = next.end
    } else {
      cuts.push(next)
    }
  }

  if cuts.is_empty() { [Cut { start: 0, end: 0, route: :general }] } else { cuts }
}

fn cut_at(run: [Piece], start: Size, room: Size) -> Cut {
  proved require pieces.fit(run, room), start < run.size, can_be_cut(run, start)
  claim result.start == start, result.end > start, result.is_of(run, room)

  var end = field_end(run, start, proof_only(room))
  if run[start] is :repeat(array) {
    return Cut { start, end, route: route.for_array(array, room) else :general }
  }

  var best = route.for_row(run[start..end], room) else return Cut { start, end, route: :general }
  if tuple_at(run, start, room, best.end()) is some(tuple) { return tuple }
  while end < run.size {
    decreases run.size - end

    further = field_end(run, end, proof_only(room))
    best = route.for_row(run[start..further], room) else break
    end = further
  }

  Cut { start, end, route: if is_worth_a_row(run[start..end]) { best } else { :general } }
}

// A tag stays with its branch.
fn field_end(run: [Piece], start: Size, room: ProofOnly<Size>) -> Size {
  proved require pieces.fit(run, room), start < run.size
  claim result > start, can_be_cut(run, result), result == start + 1 or run[start] is :scalar(_)

  if run.get(start + 1) is some(:branch(_)) { start + 2 } else { start + 1 }
}

// Finds unions of one type that are evenly spaced, and so can be run as an array. The first one's
// row ends at `row_end`.
fn tuple_at(run: [Piece], start: Size, room: Size, row_end: Size) -> Cut? {
  proved require pieces.fit(run, room), can_be_cut(run, start), row_end <= room
  claim if result is some(tuple) {
    tuple.start == start and tuple.end > start and tuple.is_of(run, room)
  }

  [_, :branch(first), _, :branch(second), ..] = run[start..] else return none
  step = second.tag.offset - first.tag.offset
  if step <= 0 { return none }

  union = run[start..start + 2]
  var end = start + 2, last = 0
  spec var count = 1
  proof { pieces.more_room_is_enough(union, room, model.max_size) }

  // The union can move this far and still be inside the record. Its row may leave out some of its
  // pieces, as it does the `otherwise` of a boolean tag that has both its cases.
  reach = room - max(row_end, pieces.end_of(union))
  while last + step <= reach {
    invariant count >= 1, last == (count - 1) * step, 0 <= last <= reach
    invariant start + 2 <= end <= run.size,
      run[end - 1] is :branch(_),
      pieces.fit(union, room - last)
    invariant every pair: Pair {
      pieces.order(run[start..end], pair) == pieces.elements_order(union, step, count, pair)
    }

    decreases run.size - end

    next = pieces.moved(union, last + step)
    if not run[end..].starts_with(next) { break }
    prove next == run[end..end + 2],
      union[0].is_moved_to(next[0], last + step),
      union[1].is_moved_to(next[1], last + step)

    prove every pair: Pair {
      pieces.order(run[start..end + 2], pair) == pieces.elements_order(union, step, count + 1, pair)
    } by {
      pieces.order_in_two_parts(run, start, end, end + 2, pair)
      pieces.moving_keeps_the_order(union, next, last + step, pair)
    }

    (end, last) = (end + 2, last + step)
    spec count += 1
  }

  if last == 0 { return none }
  spec whole = rows.Array { body: union, stride: step, count, offset: 0, per_row: 1 }
  prove every pair: Pair { pieces.order(union, pair) == whole.order(1, pair) }
  prove every pair: Pair {
    rows.order(union, step, last, 0, pair) == pieces.order(run[start..end], pair)
  } by {
    rows.cover_the_array(whole, union, 0, pair)
  }

  Cut { start, end, route: try route.for_unions(union, room, step, last) }
}

fn is_worth_a_row(run: [Piece]) -> Bool {
  run.any(piece => piece is :branch(_) | :text(_))
    or run.filter_map(frame.role_of).sum(((_, span)) => i128(span.size)) >= min_row_bytes
}
