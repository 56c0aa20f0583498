part of hashing

spec fn words_hash(state: u64, masked: [MaskedWord], record: [u8], base: Int) -> u64 {
  last = masked.last() else return state
  before = words_hash(state, masked[..masked.size - 1], record, base)
  mix(before, words.word_at(record, base + last.offset) & last.mask)
}

spec fn steps_hash(state: u64, steps: [Step], count: Int, record: [u8], base: Int) -> u64 {
  if not (0 < count <= steps.size) { return state }
  step_hash(steps_hash(state, steps, count - 1, record, base), steps[count - 1], record, base)
}

spec fn step_hash(state: u64, step: Step, record: [u8], base: Int) -> u64 {
  match step {
    :range(span) => range_hash(state, record, base + span.offset, base + span.offset + span.size)
    :scalar(number) => mix(state, number.key_at(record, base))
    :text(span) => text.hash(state, record, base + span.offset, base + span.offset + span.size)
    :padded_text(span) =>
      padded_hash(state, record, base + span.offset, base + span.offset + span.size)
    :repeat(repeat) => elements_hash(
      state,
      repeat.body,
      repeat.stride,
      repeat.count(),
      record,
      base + repeat.span.offset,
    )
    :branch(branch) => {
      key = branch.tag.key_at(record, base)
      at = branch.arms.find_where(arm => arm.key == key)
        else return hash(state, branch.otherwise, record, base)
      hash(state, branch.arms[at].body, record, base)
    }
    :counted(counted) => {
      mixed = mix(state, u64.wrap(counted.length.at(record, base)))
      slots = counted.slots else return mixed
      count = counted.length.live_at(record, base)
      elements_hash(mixed, slots.body, slots.stride, count, record, base + slots.span.offset)
    }
    :dense_counted(length, slots) => {
      first = base + slots.span.offset
      end = first + length.live_at(record, base) * slots.stride
      bytes_hash(mix(state, u64.wrap(length.at(record, base))), record, first, end)
    }
  }
}

spec fn range_hash(state: u64, record: [u8], start: Int, end: Int) -> u64 {
  is_inside = 0 <= start and start + block_size <= end <= record.size <= max_slice_size
  if is_inside { mix_range(state, record[start..end]) } else { state }
}

spec fn padded_hash(state: u64, record: [u8], start: Int, end: Int) -> u64 {
  trimmed = model.trimmed_end(record, start, end)
  bytes_hash(mix(state, u64.wrap(trimmed - start)), record, start, trimmed)
}

spec fn bytes_hash(state: u64, record: [u8], start: Int, end: Int) -> u64 {
  if 0 <= start <= end <= record.size <= max_slice_size {
    mix_bytes(state, record[start..end])
  } else {
    state
  }
}

spec fn elements_hash(
  state: u64,
  body: Checks,
  stride: Int,
  count: Int,
  record: [u8],
  base: Int,
) -> u64 {
  if count <= 0 { return state }
  before = elements_hash(state, body, stride, count - 1, record, base)
  hash(before, body, record, base + (count - 1) * stride)
}

pub proof fn equal_records_mix_alike(state: u64, checks: Checks, pair: Pair) {
  require pair.a.size == pair.b.size, checks.hold(pair, true)
  claim hash(state, checks, pair.a, pair.base) == hash(state, checks, pair.b, pair.base)

  words_mix_alike(state, checks.words, pair)
  steps_mix_alike(
    words_hash(state, checks.words, pair.a, pair.base),
    checks.steps,
    checks.steps.size,
    pair,
  )
}

proof fn words_mix_alike(state: u64, masked: [MaskedWord], pair: Pair) {
  require equality.words_hold(masked, pair)
  claim words_hash(state, masked, pair.a, pair.base) == words_hash(state, masked, pair.b, pair.base)

  if masked.last() is some(last) {
    at = pair.base + last.offset
    words.same_under_the_mask(words.word_at(pair.a, at), words.word_at(pair.b, at), last.mask)
    words_mix_alike(state, masked[..masked.size - 1], pair)
  }
}

proof fn steps_mix_alike(state: u64, steps: [Step], count: Int, pair: Pair) {
  require pair.a.size == pair.b.size, equality.steps_hold(steps, pair, true)
  claim steps_hash(state, steps, count, pair.a, pair.base)
    == steps_hash(state, steps, count, pair.b, pair.base)

  if 0 < count <= steps.size {
    steps_mix_alike(state, steps, count - 1, pair)
    step_mixes_alike(steps_hash(state, steps, count - 1, pair.a, pair.base), steps[count - 1], pair)
  }
}

proof fn step_mixes_alike(state: u64, step: Step, pair: Pair) {
  require pair.a.size == pair.b.size, step.holds(pair, true)
  claim step_hash(state, step, pair.a, pair.base) == step_hash(state, step, pair.b, pair.base)

  if step is :range(span) {
    (start, end) = (pair.base + span.offset, pair.base + span.offset + span.size)
    if 0 <= start and end <= pair.a.size {
      model.same_bytes_are_equal_slices(pair.a, pair.b, start, end)
    }
  }

  if step is :text(span) {
    text.equal_texts_mix_alike(
      state,
      pair.a,
      pair.b,
      pair.base + span.offset,
      pair.base + span.offset + span.size,
    )
  }

  if step is :padded_text(span) {
    start = pair.base + span.offset
    padded_texts_mix_alike(state, pair.a, pair.b, start, start + span.size)
  }

  if step is :repeat(repeat) {
    elements_mix_alike(
      state,
      repeat.body,
      repeat.stride,
      repeat.count(),
      pair.moved(repeat.span.offset),
    )
  }

  if step is :counted(counted) and counted.slots is some(slots) {
    elements_mix_alike(
      mix(state, u64.wrap(counted.length.at(pair.a, pair.base))),
      slots.body,
      slots.stride,
      counted.length.live_at(pair.a, pair.base),
      pair.moved(slots.span.offset),
    )
  }

  if step is :dense_counted(length, slots) {
    first = pair.base + slots.span.offset
    last = first + length.live_at(pair.a, pair.base) * slots.stride
    if 0 <= first and last <= pair.a.size {
      model.same_bytes_are_equal_slices(pair.a, pair.b, first, last)
    }
  }

  if step is :branch(branch) {
    key = branch.tag.key_at(pair.a, pair.base)
    if branch.arms.find_where(arm => arm.key == key) is some(at) {
      equal_records_mix_alike(state, branch.arms[at].body, pair)
    } else {
      equal_records_mix_alike(state, branch.otherwise, pair)
    }
  }
}

proof fn padded_texts_mix_alike(state: u64, a: [u8], b: [u8], start: Int, end: Int) {
  require a.size == b.size, model.padded_order(a, b, start, end) is :equal
  claim padded_hash(state, a, start, end) == padded_hash(state, b, start, end)

  trimmed = model.trimmed_end(a, start, end)
  if 0 <= start and trimmed <= a.size { model.same_bytes_are_equal_slices(a, b, start, trimmed) }
}

proof fn elements_mix_alike(state: u64, body: Checks, stride: Int, count: Int, pair: Pair) {
  require pair.a.size == pair.b.size, equality.elements_hold(body, stride, count, pair, true)
  claim elements_hash(state, body, stride, count, pair.a, pair.base)
    == elements_hash(state, body, stride, count, pair.b, pair.base)

  if count > 0 {
    elements_mix_alike(state, body, stride, count - 1, pair)
    before = elements_hash(state, body, stride, count - 1, pair.a, pair.base)
    equal_records_mix_alike(before, body, pair.moved((count - 1) * stride))
  }
}
