part of pieces

pub proof fn order_of_both(first: [Piece], second: [Piece], pair: Pair) {
  about order(first + second, pair)
  claim order(first + second, pair) == then(order(first, pair), order(second, pair))

  model.first_unequal_of_both(
    first.map(piece => piece.order(pair)),
    second.map(piece => piece.order(pair)),
  )
}

pub proof fn moving_keeps_the_order(run: [Piece], later: [Piece], distance: Int, pair: Pair) {
  require are_moved(run, later, distance)
  claim order(later, pair) == order(run, pair.moved(distance))

  prove every i, piece in run { later[i].order(pair) == piece.order(pair.moved(distance)) } by {
    piece_keeps_its_order(piece, later[i], distance, pair)
  }
}

proof fn piece_keeps_its_order(piece: Piece, later: Piece, distance: Int, pair: Pair) {
  require piece.is_moved_to(later, distance)
  claim later.order(pair) == piece.order(pair.moved(distance))

  if piece is :branch(branch) and later is :branch(other) {
    key = other.tag.key_at(pair.a, pair.base)
    if branch.arms.find_where(arm => arm.key == key) is some(at) {
      moving_keeps_the_order(branch.arms[at].body, other.arms[at].body, distance, pair)
    }
  }
}

pub proof fn moving_keeps_the_fit(run: [Piece], later: [Piece], distance: Int, room: Int) {
  require are_moved(run, later, distance)
  claim fit(later, room + distance) == fit(run, room)

  prove every i, piece in run { later[i].fits(room + distance) == piece.fits(room) } by {
    piece_keeps_its_fit(piece, later[i], distance, room)
  }

  prove every i in 0..run.size { follows_its_tag(later, i) == follows_its_tag(run, i) } by {
    prove run[i].is_moved_to(later[i], distance)
    prove i == 0 or run[i - 1].is_moved_to(later[i - 1], distance)
  }
}

proof fn piece_keeps_its_fit(piece: Piece, later: Piece, distance: Int, room: Int) {
  require piece.is_moved_to(later, distance)
  claim later.fits(room + distance) == piece.fits(room)

  if piece is :branch(branch) and later is :branch(other) {
    moving_keeps_the_fit(branch.otherwise, other.otherwise, distance, room)
  }
}

pub proof fn more_room_is_enough(run: [Piece], room: Int, more: Int) {
  require fit(run, room), room <= more
  claim fit(run, more)

  prove every piece in run { piece.fits(more) } by {
    if piece is :branch(branch) {
      more_room_is_enough(branch.otherwise, room, more)
      prove every arm in branch.arms { fit(arm.body, more) } by {
        more_room_is_enough(arm.body, room, more)
      }
    }
  }
}

pub proof fn elements_in_two_parts(
  body: [Piece],
  stride: Int,
  first: Int,
  second: Int,
  pair: Pair,
) {
  require first >= 0, second >= 0
  decreases second
  claim elements_order(body, stride, first + second, pair) == then(
    elements_order(body, stride, first, pair),
    elements_order(body, stride, second, pair.moved(first * stride)),
  )

  if second > 0 { elements_in_two_parts(body, stride, first, second - 1, pair) }
}

// A run can be cut anywhere but between a tag and its branch.
pub spec fn can_be_cut(run: [Piece], at: Int) -> Bool {
  0 <= at <= run.size and (at == run.size or run[at] is not :branch(_))
}

pub proof fn a_part_fits(run: [Piece], start: Int, end: Int, room: Int) {
  require fit(run, room), can_be_cut(run, start), start <= end <= run.size
  claim fit(run[start..end], room)
}

pub proof fn order_in_two_parts(run: [Piece], start: Int, middle: Int, end: Int, pair: Pair) {
  require 0 <= start <= middle <= end <= run.size
  claim order(run[start..end], pair)
    == then(order(run[start..middle], pair), order(run[middle..end], pair))

  prove run[start..end] == run[start..middle] + run[middle..end]
}
