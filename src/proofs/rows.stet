// For claims about the routes that run an array a row at a time.

import ../model { Pair, then }
import ../order { Order }
import ../pieces { Piece, elements_order }

// The order by a row's pieces, as they move from `at` to `last` by `step`. The last move may be
// shorter.
pub spec fn order(row: [Piece], step: Int, last: Int, at: Int, pair: Pair) -> Order {
  require step > 0
  decreases last - at

  if at >= last { return pieces.order(row, pair.moved(last)) }
  then(pieces.order(row, pair.moved(at)), order(row, step, last, min(at + step, last), pair))
}

// An array that starts at `offset`, and has `per_row` elements in each row.
pub spec data Array { body: List<Piece>, stride: Int, count: Int, offset: Int, per_row: Int }

pub spec fn Array.order(self, count: Int, pair: Pair) -> Order {
  elements_order(@body, @stride, count, pair.moved(@offset))
}

pub spec fn Array.has_row(self, row: [Piece]) -> Bool {
  @stride > 0
    and 1 <= @per_row <= @count
    and every pair: Pair { pieces.order(row, pair) == @order(@per_row, pair) }
}

// An overlap does no harm, since the elements in it have tied already.
pub proof fn cover_the_array(array: Array, row: [Piece], done: Int, pair: Pair) {
  spec (step, last) = (array.per_row * array.stride, (array.count - array.per_row) * array.stride)

  require array.has_row(row), 0 <= done <= array.count - array.per_row
  require array.order(done, pair) is :equal
  decreases array.count - done

  claim order(row, step, last, done * array.stride, pair) == array.order(array.count, pair)

  (start, reached) = (pair.moved(array.offset), done + array.per_row)
  next = min(reached, array.count - array.per_row)
  prove pieces.order(row, pair.moved(done * array.stride)) == array.order(reached, pair) by {
    pieces.elements_in_two_parts(array.body, array.stride, done, array.per_row, start)
  }

  if reached == array.count { return }
  if array.order(reached, pair) is :equal {
    pieces.elements_in_two_parts(array.body, array.stride, next, reached - next, start)
    cover_the_array(array, row, next, pair)
  } else {
    pieces.elements_in_two_parts(array.body, array.stride, reached, array.count - reached, start)
  }
}
