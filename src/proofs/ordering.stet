part of ordering

spec fn Step.order(self, pair: Pair) -> Order {
  match self {
    :word(word) => word.order(pair)
    :range(span) => span_order(span, pair)
    :text(span) =>
      model.text_order(pair.a, pair.b, pair.base + span.offset, pair.base + span.offset + span.size)
    :padded_text(span) => Piece.padded_text(span).order(pair)
    :repeat(repeat) =>
      elements_order(repeat.body, repeat.stride, repeat.count(), pair.moved(repeat.span.offset))
    :branch(branch) => {
      key = branch.tag.key_at(pair.a, pair.base)
      at = branch.arms.find_where(arm => arm.key == key)
        else return order_by(branch.otherwise, pair)
      order_by(branch.arms[at].body, pair)
    }
    :counted(counted) => {
      slots = counted.slots else return counted.length.order(pair)
      count = counted.length.live_in_both(pair)
      then(
        elements_order(slots.body, slots.stride, count, pair.moved(slots.span.offset)),
        counted.length.order(pair),
      )
    }
  }
}

spec fn elements_order(body: [Step], stride: Int, count: Int, pair: Pair) -> Order {
  if count <= 0 { return :equal }
  then(
    elements_order(body, stride, count - 1, pair),
    order_by(body, pair.moved((count - 1) * stride)),
  )
}

spec fn span_order(span: Span, pair: Pair) -> Order {
  model.bytes_order(pair.a, pair.b, pair.base + span.offset, pair.base + span.offset + span.size)
}

spec fn Word.order(self, pair: Pair) -> Order { numbers_order(@numbers, pair) }

spec fn numbers_order(numbers: [Scalar], pair: Pair) -> Order {
  first_unequal(numbers.map(number => number.order(pair)))
}

// This falls as a comparison goes deeper, so it ends.
spec fn weight(steps: [Step]) -> Int {
  claim result >= 0

  steps.sum(step => step.weight())
}

spec fn Step.weight(self) -> Int {
  claim result >= 1

  match self {
    :word(_) | :range(_) | :text(_) | :padded_text(_) => 1
    :repeat(repeat) => 1 + weight(repeat.body)
    :branch(branch) => 1 + weight(branch.otherwise) + branch.arms.sum(arm => weight(arm.body))
    :counted(counted) => 1 + if counted.slots is some(slots) { weight(slots.body) } else { 0 }
  }
}

spec fn Step.fits(self, room: Int) -> Bool {
  match self {
    :word(word) => word.fits(room)
    :range(span) | :text(span) | :padded_text(span) => span.offset + span.size <= room
    :repeat(repeat) => repeat.fits(room) and fit(repeat.body, repeat.stride)
    :branch(branch) => branch.tag.limit() <= room
      and fit(branch.otherwise, room)
      and every arm in branch.arms { fit(arm.body, room) }
    :counted(counted) => counted.fits(room)
      and if counted.slots is some(slots) { fit(slots.body, slots.stride) }
  }
}

spec fn Word.fits(self, room: Int) -> Bool { @numbers.size > 0 and @holds_its_numbers(room) }

spec fn Word.holds_its_numbers(self, room: Int) -> Bool {
  every number in @numbers {
    number.offset == @offset and number.limit() <= room and number.footprint() & ~@mask == 0
  }
}

proof fn mask_covers_the_number(word: Word, number: Scalar) {
  require number.offset == word.offset, number.footprint() & ~word.mask == 0
  claim number.limit() <= word.offset + word.mask.bit_width().ceil_div(8)

  scalar.footprint_is_inside(number)
  wider_masks(number.footprint(), word.mask, 0)
}

proof fn wider_masks(part: u64, mask: u64, difference: u64) {
  require part & ~mask == 0
  claim part.bit_width() <= mask.bit_width()
  claim if difference & mask == 0 { difference & part == 0 }
}

proof fn numbers_are_in_the_word(word: Word, room: Int, pair: Pair) {
  spec x = words.word_at(pair.a, pair.base + word.offset)
  spec y = words.word_at(pair.b, pair.base + word.offset)

  require word.fits(room)

  claim every number in word.numbers {
    number.order(pair) == model.order_of(number.key(x), number.key(y))
  }

  claim if (x ^ y) & word.mask == 0 { word.order(pair) is :equal }

  prove every number in word.numbers {
    if (x ^ y) & word.mask == 0 { number.order(pair) is :equal }
  } by {
    wider_masks(number.footprint(), word.mask, x ^ y)
    scalar.raw_bits_stand_for_keys(number, x, y)
  }
}

proof fn number_is_its_bytes(number: Scalar, span: Span, pair: Pair) {
  require number.fills_its_bytes(), number.kind is :integer(0)
  require span.offset == number.start(), span.offset + span.size == number.limit()
  require number.is_big_endian or span.size == 1
  claim number.order(pair) == span_order(span, pair)

  role: shape.Role = if number.is_big_endian { :bytes } else { :unsigned }
  roles.verdict_is_the_order(:scalar(number), role, pair)
  roles.verdict_is_the_order(:bytes(span), :bytes, pair)
}

proof fn first_step_leads(steps: [Step], at: Int, pair: Pair) {
  require 0 <= at < steps.size
  claim order_by(steps[at..], pair) == then(steps[at].order(pair), order_by(steps[at + 1..], pair))

  model.first_unequal_of_both(
    [steps[at].order(pair)],
    steps[at + 1..].map(step => step.order(pair)),
  )
}

proof fn last_step_follows(steps: [Step], pair: Pair) {
  require steps.size > 0
  claim order_by(steps, pair)
    == then(order_by(steps[..steps.size - 1], pair), steps[steps.size - 1].order(pair))
}

proof fn first_elements_lead(body: [Step], stride: Int, first: Int, count: Int, pair: Pair) {
  require first <= count
  decreases count - first
  claim elements_order(body, stride, first, pair) is :equal
    or elements_order(body, stride, count, pair) == elements_order(body, stride, first, pair)

  if first < count { first_elements_lead(body, stride, first, count - 1, pair) }
}

proof fn elements_keep_their_order(
  body: [Step],
  run: [Piece],
  stride: Int,
  count: Int,
  pair: Pair,
) {
  require every other: Pair { order_by(body, other) == pieces.order(run, other) }
  claim elements_order(body, stride, count, pair) == pieces.elements_order(run, stride, count, pair)

  if count > 0 {
    elements_keep_their_order(body, run, stride, count - 1, pair)
  }
}

proof fn more_room_is_enough(steps: [Step], room: Int, more: Int) {
  require fit(steps, room), room <= more
  claim fit(steps, more)

  prove every step in steps { step.fits(more) } by {
    if step is :branch(branch) {
      more_room_is_enough(branch.otherwise, room, more)
      prove every arm in branch.arms { fit(arm.body, more) } by {
        more_room_is_enough(arm.body, room, more)
      }
    }
  }
}

// This is why a loop may pass over elements whose bytes are the same.
proof fn same_elements_tie(body: [Step], stride: Int, from: Int, to: Int, pair: Pair) {
  require fit(body, stride), stride > 0, 0 <= from <= to
  require model.are_same(pair.a, pair.b, pair.base + from * stride, pair.base + to * stride)
  claim elements_order(body, stride, to, pair) == elements_order(body, stride, from, pair)

  if from < to {
    same_elements_tie(body, stride, from, to - 1, pair)
    same_bytes_tie(body, stride, pair.moved((to - 1) * stride))
  }
}

proof fn same_bytes_tie(steps: [Step], room: Int, pair: Pair) {
  require fit(steps, room), model.are_same(pair.a, pair.b, pair.base, pair.base + room)
  claim order_by(steps, pair) is :equal

  prove every step in steps { step.order(pair) is :equal } by {
    prove step.fits(room)
    if step is :word(word) {
      prove every number in word.numbers { number.order(pair) is :equal } by {
        scalar.same_bytes_tie(number, pair)
      }
    }

    if step is :text(span) {
      model.same_texts_are_equal(
        pair.a,
        pair.b,
        pair.base + span.offset,
        pair.base + span.offset + span.size,
      )
    }

    if step is :repeat(repeat) {
      same_elements_tie(
        repeat.body,
        repeat.stride,
        0,
        repeat.count(),
        pair.moved(repeat.span.offset),
      )
    }

    if step is :counted(counted) {
      scalar.same_bytes_tie(counted.length.count, pair)
      if counted.slots is some(slots) {
        count = counted.length.live_in_both(pair)
        same_elements_tie(slots.body, slots.stride, 0, count, pair.moved(slots.span.offset))
      }
    }

    if step is :branch(branch) {
      same_bytes_tie(branch.otherwise, room, pair)
      prove every arm in branch.arms { order_by(arm.body, pair) is :equal } by {
        same_bytes_tie(arm.body, room, pair)
      }
    }
  }
}
