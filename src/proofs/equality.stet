part of equality

pub spec fn words_hold(masked: [MaskedWord], pair: Pair) -> Bool {
  every word in masked { word.holds(pair) }
}

pub spec fn MaskedWord.holds(self, pair: Pair) -> Bool {
  at = pair.base + @offset
  (words.word_at(pair.a, at) ^ words.word_at(pair.b, at)) & @mask == 0
}

pub spec fn steps_hold(steps: [Step], pair: Pair, is_strict: Bool) -> Bool {
  every step in steps { step.holds(pair, is_strict) }
}

pub spec fn Step.holds(self, pair: Pair, is_strict: Bool) -> Bool {
  match self {
    :range(span) => span_holds(span, pair)
    :scalar(number) => number.order(pair) is :equal
    :text(span) => Piece.text(span).order(pair) is :equal
    :padded_text(span) => Piece.padded_text(span).order(pair) is :equal
    :repeat(repeat) => elements_hold(
      repeat.body,
      repeat.stride,
      repeat.count(),
      pair.moved(repeat.span.offset),
      is_strict,
    )
    :branch(branch) =>
      body_holds(branch, pair, is_strict) and (not is_strict or branch.tag.order(pair) is :equal)
    :counted(counted) => counted.length.order(pair) is :equal
      and if counted.slots is some(slots) {
        count = counted.length.live_at(pair.a, pair.base)
        elements_hold(slots.body, slots.stride, count, pair.moved(slots.span.offset), is_strict)
      }
    :dense_counted(length, slots) => live_bytes_hold(length, slots, pair)
  }
}

pub spec fn live_bytes_hold(length: Length, slots: Repeat<Checks>, pair: Pair) -> Bool {
  start = pair.base + slots.span.offset
  length.order(pair) is :equal
    and are_same(pair.a, pair.b, start, start + length.live_at(pair.a, pair.base) * slots.stride)
}

pub spec fn elements_hold(
  body: Checks,
  stride: Int,
  count: Int,
  pair: Pair,
  is_strict: Bool,
) -> Bool {
  count <= 0
    or (elements_hold(body, stride, count - 1, pair, is_strict)
      and body.hold(pair.moved((count - 1) * stride), is_strict))
}

pub spec fn body_holds(branch: Branch<Checks>, pair: Pair, is_strict: Bool) -> Bool {
  key = branch.tag.key_at(pair.a, pair.base)
  at = branch.arms.find_where(arm => arm.key == key)
    else return branch.otherwise.hold(pair, is_strict)
  branch.arms[at].body.hold(pair, is_strict)
}

pub spec fn span_holds(span: Span, pair: Pair) -> Bool {
  are_same(pair.a, pair.b, pair.base + span.offset, pair.base + span.offset + span.size)
}

spec fn spans_hold(spans: [Span], pair: Pair) -> Bool {
  every span in spans { span_holds(span, pair) }
}

spec fn byte_holds(offset: Int, mask: u8, pair: Pair) -> Bool {
  claim mask != 0 or result
  claim if byte(pair.a, pair.base + offset) == byte(pair.b, pair.base + offset) {
    result
  } else {
    mask != 0xff or not result
  }

  (byte(pair.a, pair.base + offset) ^ byte(pair.b, pair.base + offset)) & mask == 0
}

spec fn bytes_hold(bytes: [MaskedByte], pair: Pair) -> Bool {
  every item in bytes { byte_holds(item.offset, item.mask, pair) }
}

spec fn masks_hold(masks: Map<Size, u8>, pair: Pair) -> Bool {
  every offset, mask in masks { byte_holds(offset, mask, pair) }
}

spec fn whole_bytes_hold(masks: Map<Size, u8>, pair: Pair) -> Bool {
  every offset, mask in masks { mask != 0xff or byte_holds(offset, mask, pair) }
}

spec fn MaskedWord.first_bytes_hold(self, count: Int, pair: Pair) -> Bool {
  every k in 0..min(count, 8) { byte_holds(@offset + k, byte_of(@mask, k), pair) }
}

spec fn Draft.holds(self, pair: Pair, is_strict: Bool) -> Bool {
  spans_hold(@spans, pair) and masks_hold(@byte_masks, pair) and steps_hold(@steps, pair, is_strict)
}

pub spec fn words_fit(masked: [MaskedWord], room: Int) -> Bool {
  every word in masked { word.fits(room) }
}

pub spec fn MaskedWord.fits(self, room: Int) -> Bool {
  @offset < room and every k in 0..8 { @offset + k < room or byte_of(@mask, k) == 0 }
}

pub spec fn steps_fit(steps: [Step], room: Int) -> Bool {
  every step in steps { step.fits(room) }
}

pub spec fn Step.fits(self, room: Int) -> Bool {
  match self {
    :range(span) => span.size >= min_range_size and span_fits(span, room)
    :scalar(number) => number.limit() <= room
    :text(span) | :padded_text(span) => span_fits(span, room)
    :repeat(repeat) => repeat.fits(room) and repeat.body.fit(repeat.stride)
    :branch(branch) => branch.tag.limit() <= room
      and branch.otherwise.fit(room)
      and every arm in branch.arms { arm.body.fit(room) }
    :counted(counted) => counted.fits(room)
      and if counted.slots is some(slots) { slots.body.fit(slots.stride) }
    :dense_counted(length, slots) =>
      length.fits(room) and slots.fits(room) and slots.count() == length.capacity
  }
}

pub spec fn span_fits(span: Span, room: Int) -> Bool { span.offset + span.size <= room }

spec fn spans_fit(spans: [Span], room: Int) -> Bool {
  every span in spans { span_fits(span, room) }
}

spec fn bytes_fit(bytes: [MaskedByte], room: Int) -> Bool {
  every item in bytes { item.offset < room }
}

spec fn masks_fit(masks: Map<Size, u8>, room: Int) -> Bool {
  every offset, _ in masks { offset < room }
}

spec fn Draft.fits(self, room: Int) -> Bool {
  spans_fit(@spans, room) and masks_fit(@byte_masks, room) and steps_fit(@steps, room)
}

// This falls as a test or a hash goes deeper, so they end.
pub spec fn weight(steps: [Step]) -> Int {
  claim result >= 0

  steps.sum(step => step.weight())
}

pub spec fn Step.weight(self) -> Int {
  claim result >= 1

  match self {
    :range(_) | :scalar(_) | :text(_) | :padded_text(_) | :dense_counted(_, _) => 1
    :repeat(repeat) => 1 + weight(repeat.body.steps)
    :branch(branch) =>
      1 + weight(branch.otherwise.steps) + branch.arms.sum(arm => weight(arm.body.steps))
    :counted(counted) => 1 + if counted.slots is some(slots) { weight(slots.body.steps) } else { 0 }
  }
}

proof fn word_is_its_bytes(word: MaskedWord, pair: Pair) {
  claim word.holds(pair) == word.first_bytes_hold(8, pair)

  (x, y) =
    (words.word_at(pair.a, pair.base + word.offset), words.word_at(pair.b, pair.base + word.offset))
  words.masks_apply_to_bytes(x, y, word.mask)
}

proof fn other_bytes_stay(mask: u64, position: Int, bits: u8) {
  require 0 <= position < 8
  claim every k in 0..8 {
    k == position or byte_of(mask | (u64(bits) << (8 * position)), k) == byte_of(mask, k)
  }
}

proof fn one_more_byte(x: u64, y: u64, mask: u64, position: Int, bits: u8) {
  require 0 <= position < 8
  claim ((x ^ y) & (mask | (u64(bits) << (8 * position))) == 0)
    == ((x ^ y) & mask == 0 and (byte_of(x, position) ^ byte_of(y, position)) & bits == 0)
}

proof fn dense_elements_are_a_span(body: [Piece], whole: Span, count: Int, pair: Pair) {
  require whole.offset == 0, count >= 0
  require every other: Pair {
    (pieces.order(body, other) is :equal) == span_holds(whole, other)
  }

  claim (pieces.elements_order(body, whole.size, count, pair) is :equal)
    == are_same(pair.a, pair.b, pair.base, pair.base + count * whole.size)

  if count > 0 { dense_elements_are_a_span(body, whole, count - 1, pair) }
}

proof fn elements_keep_their_answer(
  body: Checks,
  run: [Piece],
  stride: Int,
  count: Int,
  pair: Pair,
  is_strict: Bool,
) {
  require body.stand_for(run)
  claim elements_hold(body, stride, count, pair, is_strict)
    == (pieces.elements_order(run, stride, count, pair) is :equal)

  if count > 0 {
    elements_keep_their_answer(body, run, stride, count - 1, pair, is_strict)
  }
}

proof fn first_elements_hold(
  body: Checks,
  stride: Int,
  first: Int,
  count: Int,
  pair: Pair,
  is_strict: Bool,
) {
  require first <= count
  decreases count - first
  claim if elements_hold(body, stride, count, pair, is_strict) {
    elements_hold(body, stride, first, pair, is_strict)
  }

  if first < count {
    first_elements_hold(body, stride, first, count - 1, pair, is_strict)
  }
}

pub proof fn more_room_is_enough(checks: Checks, room: Int, more: Int) {
  require checks.fit(room), room <= more
  claim checks.fit(more)

  prove every step in checks.steps { step.fits(more) } by {
    if step is :branch(branch) {
      more_room_is_enough(branch.otherwise, room, more)
      prove every arm in branch.arms { arm.body.fit(more) } by {
        more_room_is_enough(arm.body, room, more)
      }
    }
  }
}

// This is why a loop may pass over elements whose bytes are the same.
proof fn same_elements_hold(
  body: Checks,
  stride: Int,
  from: Int,
  to: Int,
  pair: Pair,
  is_strict: Bool,
) {
  require body.fit(stride), stride > 0, 0 <= from <= to
  require are_same(pair.a, pair.b, pair.base + from * stride, pair.base + to * stride)
  claim elements_hold(body, stride, to, pair, is_strict)
    == elements_hold(body, stride, from, pair, is_strict)

  if from < to {
    same_elements_hold(body, stride, from, to - 1, pair, is_strict)
    same_bytes_hold(body, stride, pair.moved((to - 1) * stride), is_strict)
  }
}

proof fn same_bytes_hold(checks: Checks, room: Int, pair: Pair, is_strict: Bool) {
  require checks.fit(room), are_same(pair.a, pair.b, pair.base, pair.base + room)
  claim checks.hold(pair, is_strict)

  prove every word in checks.words { word.holds(pair) } by { word_is_its_bytes(word, pair) }

  prove every step in checks.steps { step.holds(pair, is_strict) } by {
    prove step.fits(room)
    if step is :scalar(number) { scalar.same_bytes_tie(number, pair) }
    if step is :text(span) {
      model.same_texts_are_equal(
        pair.a,
        pair.b,
        pair.base + span.offset,
        pair.base + span.offset + span.size,
      )
    }

    if step is :counted(counted) {
      scalar.same_bytes_tie(counted.length.count, pair)
      if counted.slots is some(slots) {
        count = counted.length.live_at(pair.a, pair.base)
        same_elements_hold(
          slots.body,
          slots.stride,
          0,
          count,
          pair.moved(slots.span.offset),
          is_strict,
        )
      }
    }

    if step is :dense_counted(length, slots) { scalar.same_bytes_tie(length.count, pair) }

    if step is :repeat(repeat) {
      same_elements_hold(
        repeat.body,
        repeat.stride,
        0,
        repeat.count(),
        pair.moved(repeat.span.offset),
        is_strict,
      )
    }

    if step is :branch(branch) {
      same_bytes_hold(branch.otherwise, room, pair, is_strict)
      prove every arm in branch.arms { arm.body.hold(pair, is_strict) } by {
        same_bytes_hold(arm.body, room, pair, is_strict)
      }
    }
  }
}
