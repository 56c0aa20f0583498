// The pieces that a comparison visits, in declared order. Routes and general steps are both planned
// from them. A route also has to know where its pieces end, and to move them to a later element.

import ./control { Arm, Branch, CountedRepeat, Repeat }
import ./model { Pair, first_unequal, then }
import ./order { Order }
import ./scalar { Scalar }
import ./words { Span }

part proofs/pieces

// No piece is empty. A branch always follows the piece for its own tag, so a comparison that gets
// to one may read the tag from either record.
pub type Piece =
  | scalar(Scalar)
  | bytes(Span)
  | text(Span)
  | padded_text(Span)
  | repeat(Repeat<List<Piece>>)
  | branch(Branch<List<Piece>>)
  | counted(CountedRepeat<List<Piece>>)

// How two records are ordered by these pieces. Each later form of a plan is proved to keep this.
pub spec fn order(run: [Piece], pair: Pair) -> Order {
  first_unequal(run.map(piece => piece.order(pair)))
}

pub spec fn Piece.order(self, pair: Pair) -> Order {
  (a, b, base) = (pair.a, pair.b, pair.base)
  match self {
    :scalar(number) => number.order(pair)
    :bytes(span) => model.bytes_order(a, b, base + span.offset, base + span.offset + span.size)
    :text(span) => model.text_order(a, b, base + span.offset, base + span.offset + span.size)
    :padded_text(span) =>
      model.padded_order(a, b, base + span.offset, base + span.offset + span.size)
    :repeat(repeat) =>
      elements_order(repeat.body, repeat.stride, repeat.count(), pair.moved(repeat.span.offset))
    :branch(branch) => {
      key = branch.tag.key_at(a, base)
      at = branch.arms.find_where(arm => arm.key == key) else return order(branch.otherwise, pair)
      order(branch.arms[at].body, pair)
    }
    :counted(counted) => {
      slots = counted.slots else return counted.length.order(pair)
      count = counted.length.live_in_both(pair)
      then(
        elements_order(slots.body, slots.stride, count, pair.moved(slots.span.offset)),
        counted.length.order(pair),
      )
    }
  }
}

pub spec fn elements_order(body: [Piece], stride: Int, count: Int, pair: Pair) -> Order {
  if count <= 0 { return :equal }
  then(elements_order(body, stride, count - 1, pair), order(body, pair.moved((count - 1) * stride)))
}

// Whether the pieces lie in the first `room` bytes, and are as the comment on Piece says.
pub spec fn fit(run: [Piece], room: Int) -> Bool {
  every i, piece in run { piece.fits(room) and follows_its_tag(run, i) }
}

pub spec fn follows_its_tag(run: [Piece], at: Int) -> Bool {
  require 0 <= at < run.size

  if run[at] is :branch(branch) { at > 0 and run[at - 1] == :scalar(branch.tag) } else { true }
}

pub spec fn Piece.fits(self, room: Int) -> Bool {
  match self {
    :scalar(number) => number.limit() <= room
    :bytes(span) | :text(span) | :padded_text(span) =>
      span.size > 0 and span.offset + span.size <= room
    :repeat(repeat) => repeat.fits(room) and fit(repeat.body, repeat.stride)
    :branch(branch) => branch.tag.limit() <= room
      and branch.tag.kind is not :float(_)
      and fit(branch.otherwise, room)
      and every arm in branch.arms { arm.key <= branch.tag.mask and fit(arm.body, room) }
    :counted(counted) => counted.fits(room)
      and if counted.slots is some(slots) { fit(slots.body, slots.stride) }
  }
}

// Returns the offset just after the last byte of any piece, in any case of a union.
internal fn end_of(run: [Piece]) -> Size {
  proved require fit(run, model.max_size)
  claim every room: Size { fit(run, room) == (result <= room) }

  var end: Size = 0
  for piece in run { end = max(end, piece.end()) }

  end
}

fn Piece.end(self) -> Size {
  proved require @fits(model.max_size)
  claim every room: Size { @fits(room) == (result <= room) }

  match self {
    :scalar(number) => number.end()
    :bytes(span) | :text(span) | :padded_text(span) => span.end()
    :repeat(repeat) => repeat.span.end()
    :branch(branch) => {
      var end = max(branch.tag.end(), end_of(branch.otherwise))
      spec start = end
      for done, arm in branch.arms {
        invariant every room: Size {
          (start <= room and every i in 0..done { fit(branch.arms[i].body, room) }) == (end <= room)
        }

        end = max(end, end_of(arm.body))
      }

      end
    }
    :counted(counted) => max(counted.length.count.end(), counted.slots?.span.end() else 0)
  }
}

// Returns the same pieces, for a value that lies `distance` bytes later.
internal fn moved(run: [Piece], distance: Size) -> List<Piece> {
  proved require fit(run, model.max_size - distance)
  claim are_moved(run, result, distance)

  var later = List<Piece>()
  for piece in run { later.push(piece.moved(distance)) }

  later
}

fn Piece.moved(self, distance: Size) -> Piece {
  proved require @fits(model.max_size - distance)
  claim @is_moved_to(result, distance)

  match self {
    :scalar(number) => :scalar(number.moved(distance))
    :bytes(span) => :bytes(span.moved(distance))
    :text(span) => :text(span.moved(distance))
    :padded_text(span) => :padded_text(span.moved(distance))
    :repeat(repeat) => :repeat(repeat.moved(distance))
    :branch(branch) => {
      var arms = List<Arm<List<Piece>>>()
      for arm in branch.arms {
        arms.push(Arm { key: arm.key, body: moved(arm.body, distance) })
      }

      :branch(
        branch.with_parts(branch.tag.moved(distance), arms, moved(branch.otherwise, distance))
      )
    }
    :counted(counted) => :counted(CountedRepeat {
      length: counted.length.moved(distance),
      slots: counted.slots.map(slots => slots.moved(distance)),
    })
  }
}

pub spec fn are_moved(run: [Piece], later: [Piece], distance: Int) -> Bool {
  later.size == run.size and every i, piece in run { piece.is_moved_to(later[i], distance) }
}

pub spec fn Piece.is_moved_to(self, later: Piece, distance: Int) -> Bool {
  match (self, later) {
    (:scalar(number), :scalar(other)) => number.is_moved_to(other, distance)
    (:bytes(span), :bytes(other))
      | (:text(span), :text(other))
      | (:padded_text(span), :padded_text(other)) =>
        other.offset == span.offset + distance and other.size == span.size
    (:repeat(repeat), :repeat(other)) => repeat.is_moved_to(other, distance)
    (:branch(branch), :branch(other)) => branch.tag.is_moved_to(other.tag, distance)
      and are_moved(branch.otherwise, other.otherwise, distance)
      and other.arms.size == branch.arms.size
      and every i, arm in branch.arms {
        other.arms[i].key == arm.key and are_moved(arm.body, other.arms[i].body, distance)
      }
    (:counted(counted), :counted(other)) => counted.length.is_moved_to(other.length, distance)
      and match (counted.slots, other.slots) {
        (some(slots), some(other_slots)) => slots.is_moved_to(other_slots, distance)
        (none, none) => true
        else => false
      }
    else => false
  }
}
