// Cuts a record that no one route can run into stages, which are run in declared order.

import ./frame
import ./pieces { Piece }
import ./route { Route }

// With fewer bytes than this, and no text or union, a row saves less than a stage costs.
const min_row_bytes = 24

// A route for the pieces from `start` up to `end`.
pub data Cut { start: Size, end: Size, route: Route }

// The cuts cover all of the pieces, in order. There's at least one.
pub fn cut(run: [Piece], room: Size) -> List<Cut> {
  if route.for_row(run, room) is some(whole) {
    return [Cut { start: 0, end: run.size, route: whole }]
  }

  var cuts = List<Cut>(), start: Size = 0
  while start < run.size {
    next = cut_at(run, start, room)
    start = next.end
    if edit cuts.last() is some(last) and last.route is :general and next.route is :general {
      last.end = next.end
    } else {
      cuts.push(next)
    }
  }

  if cuts.is_empty() { [Cut { start: 0, end: 0, route: :general }] } else { cuts }
}

fn cut_at(run: [Piece], start: Size, room: Size) -> Cut {
  var end = field_end(run, start)
  if run[start] is :repeat(array) {
    return Cut { start, end, route: route.for_array(array, room) else :general }
  }

  var best = route.for_row(run[start..end], room) else return Cut { start, end, route: :general }
  if tuple_at(run, start, room, room - best.end()) is some(tuple) { return tuple }
  while end < run.size {
    further = field_end(run, end)
    best = route.for_row(run[start..further], room) else break
    end = further
  }

  Cut { start, end, route: if is_worth_a_row(run[start..end]) { best } else { :general } }
}

// A tag stays with its branch.
fn field_end(run: [Piece], start: Size) -> Size {
  if run.get(start + 1) is some(:branch(_)) { start + 2 } else { start + 1 }
}

// Finds unions of one type that are evenly spaced, and so can be run as an array. The first one's
// row can move by `reach` and still be inside the record.
fn tuple_at(run: [Piece], start: Size, room: Size, reach: Size) -> Cut? {
  [_, :branch(first), _, :branch(second), ..] = run[start..] else return none
  step = second.tag.offset - first.tag.offset
  if step <= 0 { return none }

  union = run[start..start + 2]
  var end = start + 2, last = 0
  while last + step <= reach and run[end..].starts_with(pieces.moved(union, last + step)) {
    (end, last) = (end + 2, last + step)
  }

  if last == 0 { return none }
  Cut { start, end, route: try route.for_unions(union, room, step, last) }
}

fn is_worth_a_row(run: [Piece]) -> Bool {
  run.any(piece => piece is :branch(_) | :text(_))
    or run.filter_map(frame.role_of).sum(((_, span)) => span.size) >= min_row_bytes
}
