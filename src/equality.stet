// Plans and runs the test for equality. Its answer doesn't depend on the order of its checks, so
// all the bits that stand for themselves are merged by address, whichever fields they came from.

import ./control { Arm, Branch, CountedRepeat, Repeat }
import ./length { Length }
import ./model { Pair, are_same, byte }
import ./padded
import ./pieces { Piece }
import ./scalar { Scalar }
import ./text
import ./words { Span, byte_of }

part proofs/equality

// A shorter span is quicker as masked words. Hashing needs a range to fill one of its blocks.
pub const min_range_size = 32

// Two records are equal if they agree on every word and every step.
pub data Checks { words: List<MaskedWord>, steps: List<Step> }

pub data MaskedWord { offset: Size, mask: u64 }

pub type Step =
  | range(Span)
  | scalar(Scalar)  // A float or a boolean, whose values have several spellings.
  | text(Span)
  | padded_text(Span)
  | repeat(Repeat<Checks>)
  | branch(Branch<Checks>)
  | counted(CountedRepeat<Checks>)
  // Its live elements are one range. Its element's checks are only kept for the listing.
  | dense_counted(Length, Repeat<Checks>)

// Whether two records pass these checks. A branch takes its tag from the first record, and the
// strict test also asks that the other's is the same, which is what hashing needs.
pub spec fn Checks.hold(self, pair: Pair, is_strict: Bool) -> Bool {
  words_hold(@words, pair) and steps_hold(@steps, pair, is_strict)
}

// Whether the checks pass just the records that are equal in these pieces.
pub spec fn Checks.stand_for(self, run: [Piece]) -> Bool {
  every pair: Pair, is_strict: Bool {
    @hold(pair, is_strict) == (pieces.order(run, pair) is :equal)
  }
}

// Whether the checks stay in the first `room` bytes.
pub spec fn Checks.fit(self, room: Int) -> Bool {
  words_fit(@words, room) and steps_fit(@steps, room)
}

internal inline fn Checks.agree(self, a: [u8], b: [u8], base: Size) -> Bool {
  proved require a.size == b.size, @fit(a.size - base)
  claim result == @hold(Pair { a, b, base }, false)
  decreases (weight(@steps), 1)

  for word in @words {
    at = base + word.offset
    if (words.load(a, at) ^ words.load(b, at)) & word.mask != 0 { return false }
  }

  @steps.is_empty() or steps_agree(@steps, a, b, base)
}

fn steps_agree(steps: [Step], a: [u8], b: [u8], base: Size) -> Bool {
  proved require a.size == b.size, steps_fit(steps, a.size - base)
  claim result == steps_hold(steps, Pair { a, b, base }, false)
  decreases (weight(steps), 0)

  for done, step in steps {
    invariant every i in 0..done { steps[i].holds(Pair { a, b, base }, false) }

    prove step.fits(a.size - base)
    agrees = match step {
      :range(span) => bytes_agree(a, b, base + span.offset, base + span.end())
      :scalar(number) => numbers_agree(number, a, b, base)
      :text(span) => text.compare(a, b, base + span.offset, base + span.end()) == :equal
      :padded_text(span) => padded.compare(a, b, base + span.offset, base + span.end()) == :equal
      :repeat(repeat) => elements_agree(repeat, repeat.span.size, a, b, base)
      :branch(branch) => branch.select(a, base).agree(a, b, base)
      :counted(counted) => counted_fields_agree(counted, a, b, base)
      :dense_counted(length, slots) => live_bytes_agree(length, slots, a, b, base)
    }

    if not agrees { return false }
  }

  true
}

inline fn bytes_agree(a: [u8], b: [u8], start: Size, end: Size) -> Bool {
  proved require a.size == b.size, start <= end <= a.size
  claim result == are_same(a, b, start, end)

  a[start..end] == b[start..end]
}

inline fn numbers_agree(number: Scalar, a: [u8], b: [u8], base: Size) -> Bool {
  proved require a.size == b.size, base + number.limit() <= a.size
  claim result == (number.order(Pair { a, b, base }) is :equal)

  x = words.load(a, base + number.offset)
  y = words.load(b, base + number.offset)

  // Most equal numbers are spelled alike, and then there's no need for their keys.
  proof scalar.raw_bits_stand_for_keys(number, x, y)
  (x ^ y) & number.footprint() == 0 or number.key(x) == number.key(y)
}

fn counted_fields_agree(counted: CountedRepeat<Checks>, a: [u8], b: [u8], base: Size) -> Bool {
  proved require a.size == b.size, Step.counted(counted).fits(a.size - base)
  claim result == Step.counted(counted).holds(Pair { a, b, base }, false)
  decreases (Step.counted(counted).weight() - 1, 3)

  length = counted.length.read(a, base)
  if length != counted.length.read(b, base) { return false }
  slots = counted.slots else return true
  elements_agree(slots, slots.prefix_size(counted.length.live(length)), a, b, base)
}

fn live_bytes_agree(length: Length, slots: Repeat<Checks>, a: [u8], b: [u8], base: Size) -> Bool {
  proved require a.size == b.size, Step.dense_counted(length, slots).fits(a.size - base)
  claim result == live_bytes_hold(length, slots, Pair { a, b, base })

  found = length.read(a, base)
  start = base + slots.span.offset
  found == length.read(b, base)
    and bytes_agree(a, b, start, start + slots.prefix_size(length.live(found)))
}

// Tests the elements in the array's first `size` bytes.
fn elements_agree(repeat: Repeat<Checks>, size: Size, a: [u8], b: [u8], base: Size) -> Bool {
  spec first = Pair { a, b, base: base + repeat.span.offset }
  spec count = size / repeat.stride
  proved require a.size == b.size, repeat.fits(a.size - base), repeat.body.fit(repeat.stride)
  proved require repeat.has_prefix(size)
  claim result == elements_hold(repeat.body, repeat.stride, count, first, false)
  decreases (weight(repeat.body.steps), 2)

  var start = base + repeat.span.offset
  end = start + size
  spec var done = 0
  loop {
    invariant 0 <= done <= count, start == first.base + done * repeat.stride
    invariant elements_hold(repeat.body, repeat.stride, done, first, false)
    decreases count - done

    element = repeat.next_to_compare(a, b, start, end) else {
      proof same_elements_hold(repeat.body, repeat.stride, done, count, first, false)
      return true
    }

    spec next = done + (element - start) / repeat.stride
    proof {
      same_elements_hold(repeat.body, repeat.stride, done, next, first, false)
      more_room_is_enough(repeat.body, repeat.stride, a.size - element)
      first_elements_hold(repeat.body, repeat.stride, next + 1, count, first, false)
    }

    if not repeat.body.agree(a, b, element) { return false }
    start = element + repeat.stride
    spec done = next + 1
  }
}

internal fn plan(run: [Piece], room: ProofOnly<Size>) -> Checks {
  proved require pieces.fit(run, room)
  claim result.fit(room), result.stand_for(run)

  gather(run, room).finish(room)
}

// The checks so far. The spans and the bytes' masks have the bits that stand for themselves, and
// may overlap.
type Draft { spans: List<Span> = [], byte_masks: Map<Size, u8> = Map(), steps: List<Step> = [] }

fn gather(run: [Piece], room: ProofOnly<Size>) -> Draft {
  proved require pieces.fit(run, room)
  claim result.fits(room)
  claim every pair: Pair, is_strict: Bool {
    result.holds(pair, is_strict) == (pieces.order(run, pair) is :equal)
  }

  var draft = Draft {}
  for done, piece in run {
    invariant draft.fits(room)
    invariant every pair: Pair, is_strict: Bool {
      draft.holds(pair, is_strict) == (pieces.order(run[..done], pair) is :equal)
    }

    prove piece.fits(room), pieces.follows_its_tag(run, done)
    prove every pair: Pair {
      pieces.order(run[..done + 1], pair)
        == model.then(pieces.order(run[..done], pair), piece.order(pair))
    }

    prove every pair: Pair {
      if piece is :branch(branch) and pieces.order(run[..done], pair) is :equal {
        branch.tag.order(pair) is :equal
      }
    } by {
      prove done == 0
        or pieces.order(run[..done], pair)
          == model.then(pieces.order(run[..done - 1], pair), run[done - 1].order(pair))
    }

    match piece {
      :scalar(number) => match number.kind {
        :integer(_) => draft.add_integer(number, room)
        :boolean | :float(_) => draft.add_step(:scalar(number), room)
      }
      :bytes(span) => draft.add_span(span, room)
      :text(span) => draft.add_step(:text(span), room)
      :padded_text(span) => draft.add_step(:padded_text(span), room)
      :repeat(repeat) => draft.add_repeat(repeat, room)
      :branch(branch) => draft.add_branch(branch, room)
      :counted(counted) => draft.add_step(plan_counted(counted, room), room)
    }
  }

  draft
}

fn Draft.add_span(edit self, span: Span, room: ProofOnly<Size>) {
  proved require @fits(room), span_fits(span, room)
  claim @fits(room)
  claim every pair: Pair, is_strict: Bool {
    @holds(pair, is_strict) == ((old self).holds(pair, is_strict) and span_holds(span, pair))
  }

  @spans.push(span)
}

fn Draft.add_step(edit self, take step: Step, room: ProofOnly<Size>) {
  proved require @fits(room), step.fits(room)
  claim @fits(room)
  claim every pair: Pair, is_strict: Bool {
    @holds(pair, is_strict) == ((old self).holds(pair, is_strict) and step.holds(pair, is_strict))
  }

  if step is :range(span) { @add_span(span, room) } else { @steps.push(step) }
}

fn Draft.add_integer(edit self, number: Scalar, room: ProofOnly<Size>) {
  proved require @fits(room), number.kind is :integer(_), number.limit() <= room
  claim @fits(room)
  claim every pair: Pair, is_strict: Bool {
    @holds(pair, is_strict) == ((old self).holds(pair, is_strict) and number.order(pair) is :equal)
  }

  word = MaskedWord { offset: number.offset, mask: number.footprint() }
  proof scalar.footprint_is_inside(number)
  prove every pair: Pair { word.holds(pair) == (number.order(pair) is :equal) } by {
    at = pair.base + number.offset
    scalar.raw_bits_stand_for_keys(number, words.word_at(pair.a, at), words.word_at(pair.b, at))
  }

  @add_word(word, room)
}

fn Draft.add_word(edit self, word: MaskedWord, room: ProofOnly<Size>) {
  proved require @fits(room), word.fits(room)
  claim @fits(room)
  claim every pair: Pair, is_strict: Bool {
    @holds(pair, is_strict) == ((old self).holds(pair, is_strict) and word.holds(pair))
  }

  for i in 0..8 {
    invariant every pair: Pair {
      masks_hold(@byte_masks, pair)
        == (masks_hold(old @byte_masks, pair) and word.first_bytes_hold(i, pair))
    }

    mask = u8.wrap(word.mask >> (8 * i))
    if mask != 0 { add_mask(edit @byte_masks, word.offset + i, mask, room) }
  }

  prove every pair: Pair { word.holds(pair) == word.first_bytes_hold(8, pair) } by {
    word_is_its_bytes(word, pair)
  }
}

fn add_mask(edit masks: Map<Size, u8>, offset: Size, mask: u8, room: ProofOnly<Size>) {
  proved require masks_fit(masks, room), offset < room
  claim masks_fit(masks, room)
  claim every pair: Pair {
    masks_hold(masks, pair) == (masks_hold(old masks, pair) and byte_holds(offset, mask, pair))
  }

  before = masks.get(offset) else 0
  prove every pair: Pair {
    byte_holds(offset, before | mask, pair)
      == (byte_holds(offset, before, pair) and byte_holds(offset, mask, pair))
  }

  masks[offset] = before | mask
}

// An array is one range if every bit of its element stands for itself.
fn Draft.add_repeat(edit self, repeat: Repeat<List<Piece>>, room: ProofOnly<Size>) {
  proved require @fits(room), Piece.repeat(repeat).fits(room)
  claim @fits(room)
  claim every pair: Pair, is_strict: Bool {
    @holds(pair, is_strict)
      == ((old self).holds(pair, is_strict) and Piece.repeat(repeat).order(pair) is :equal)
  }

  stride: ProofOnly<Size> = proof_only(repeat.stride)
  element = gather(repeat.body, stride)
  spec whole = Span { offset: 0, size: repeat.stride }
  if element.is_dense(repeat.stride) {
    prove every pair: Pair {
      span_holds(repeat.span, pair) == (Piece.repeat(repeat).order(pair) is :equal)
    } by {
      dense_elements_are_a_span(repeat.body, whole, repeat.count(), pair.moved(repeat.span.offset))
    }

    @add_span(repeat.span, room)
  } else {
    body = element.finish(stride)
    prove every pair: Pair, is_strict: Bool {
      elements_hold(body, repeat.stride, repeat.count(), pair, is_strict)
        == (pieces.elements_order(repeat.body, repeat.stride, repeat.count(), pair) is :equal)
    } by {
      elements_keep_their_answer(body, repeat.body, repeat.stride, repeat.count(), pair, is_strict)
    }

    @add_step(:repeat(repeat.with_body(body)), room)
  }
}

fn plan_counted(counted: CountedRepeat<List<Piece>>, room: ProofOnly<Size>) -> Step {
  proved require Piece.counted(counted).fits(room)
  claim result.fits(room)
  claim every pair: Pair, is_strict: Bool {
    result.holds(pair, is_strict) == (Piece.counted(counted).order(pair) is :equal)
  }

  slots = counted.slots else return :counted(CountedRepeat { length: counted.length, slots: none })
  stride: ProofOnly<Size> = proof_only(slots.stride)
  element = gather(slots.body, stride)
  planned = slots.with_body(element.finish(stride))
  if element.is_dense(slots.stride) {
    prove every pair: Pair {
      live_bytes_hold(counted.length, planned, pair)
        == (Piece.counted(counted).order(pair) is :equal)
    } by {
      whole = Span { offset: 0, size: slots.stride }
      dense_elements_are_a_span(
        slots.body,
        whole,
        counted.length.live_in_both(pair),
        pair.moved(slots.span.offset),
      )
    }

    return :dense_counted(counted.length, planned)
  }

  prove every pair: Pair, is_strict: Bool {
    Step.counted(CountedRepeat { length: counted.length, slots: planned }).holds(pair, is_strict)
      == (Piece.counted(counted).order(pair) is :equal)
  } by {
    count = counted.length.live_in_both(pair)
    elements_keep_their_answer(
      planned.body,
      slots.body,
      slots.stride,
      count,
      pair.moved(slots.span.offset),
      is_strict,
    )
  }

  :counted(CountedRepeat { length: counted.length, slots: planned })
}

// Whether every bit of an element stands for itself.
fn Draft.is_dense(self, size: Size) -> Bool {
  proved require @fits(size)
  claim if result {
    every pair: Pair {
      @holds(pair, false) == span_holds(Span { offset: 0, size }, pair)
    }
  }

  @steps.is_empty() and @whole_spans(proof_only(size)) == [Span { offset: 0, size }]
}

// Cases that are ordered differently may still have the same checks, as an i32 and a u32 do.
fn Draft.add_branch(edit self, branch: Branch<List<Piece>>, room: ProofOnly<Size>) {
  proved require @fits(room), Piece.branch(branch).fits(room)
  proved require every pair: Pair, is_strict: Bool {
    if @holds(pair, is_strict) { branch.tag.order(pair) is :equal }
  }

  claim @fits(room)
  claim every pair: Pair, is_strict: Bool {
    @holds(pair, is_strict)
      == ((old self).holds(pair, is_strict) and Piece.branch(branch).order(pair) is :equal)
  }

  planned = plan_branch(branch, room)
  if planned.arms.is_empty() {
    @add_checks(planned.otherwise, room)
  } else {
    @add_step(:branch(planned), room)
  }
}

fn plan_branch(branch: Branch<List<Piece>>, room: ProofOnly<Size>) -> Branch<Checks> {
  proved require Piece.branch(branch).fits(room)
  claim result.tag == branch.tag, Step.branch(result).fits(room)
  claim every pair: Pair, is_strict: Bool {
    body_holds(result, pair, is_strict) == (Piece.branch(branch).order(pair) is :equal)
  }

  var arms = List<Arm<Checks>>()
  for done, arm in branch.arms {
    invariant arms.size == done
    invariant every i in 0..done {
      arms[i].key == branch.arms[i].key
        and arms[i].body.fit(room)
        and arms[i].body.stand_for(branch.arms[i].body)
    }

    arms.push(Arm { key: arm.key, body: plan(arm.body, room) })
  }

  Branch<Checks>.new(branch.tag, arms, plan(branch.otherwise, room))
}

fn Draft.add_checks(edit self, checks: Checks, room: ProofOnly<Size>) {
  proved require @fits(room), checks.fit(room)
  claim @fits(room)
  claim every pair: Pair, is_strict: Bool {
    @holds(pair, is_strict) == ((old self).holds(pair, is_strict) and checks.hold(pair, is_strict))
  }

  for done, word in checks.words {
    invariant every pair: Pair, is_strict: Bool {
      @holds(pair, is_strict)
        == ((old self).holds(pair, is_strict) and words_hold(checks.words[..done], pair))
    }

    @add_word(word, room)
  }

  spec with_words = self
  for done, step in checks.steps {
    invariant every pair: Pair, is_strict: Bool {
      @holds(pair, is_strict)
        == (with_words.holds(pair, is_strict) and steps_hold(checks.steps[..done], pair, is_strict))
    }

    @add_step(step, room)
  }
}

// Returns the longest spans of bytes whose bits all count, in address order.
fn Draft.whole_spans(self, room: ProofOnly<Size>) -> List<Span> {
  proved require @fits(room)
  claim spans_fit(result, room)
  claim every pair: Pair {
    spans_hold(result, pair) == (spans_hold(@spans, pair) and whole_bytes_hold(@byte_masks, pair))
  }

  merge((@spans + whole_bytes(@byte_masks, room)).sorted_by(span => span.offset), room)
}

fn whole_bytes(masks: Map<Size, u8>, room: ProofOnly<Size>) -> List<Span> {
  proved require masks_fit(masks, room)
  claim spans_fit(result, room)
  claim every pair: Pair { spans_hold(result, pair) == whole_bytes_hold(masks, pair) }

  var spans = List<Span>()
  for offset, mask in masks {
    if mask == 0xff { spans.push(Span { offset, size: 1 }) }
  }

  spans
}

// Joins the spans that touch or overlap.
fn merge(spans: [Span], room: ProofOnly<Size>) -> List<Span> {
  proved require spans_fit(spans, room)
  proved require every j in 0..spans.size {
    every i in 0..j { spans[i].offset <= spans[j].offset }
  }

  claim spans_fit(result, room)
  claim every pair: Pair { spans_hold(result, pair) == spans_hold(spans, pair) }

  var merged = List<Span>()
  for done, span in spans {
    invariant merged.size == 0
      or (done > 0 and merged[merged.size - 1].offset <= spans[done - 1].offset)

    if edit merged.last() is some(last) and span.offset <= last.end() {
      last.size = max(last.end(), span.end()) - last.offset
    } else {
      merged.push(span)
    }
  }

  merged
}

// Some bits of one byte.
data MaskedByte { offset: Size, mask: u8 }

fn Draft.finish(self, room: ProofOnly<Size>) -> Checks {
  proved require @fits(room)
  claim result.fit(room)
  claim every pair: Pair, is_strict: Bool {
    result.hold(pair, is_strict) == @holds(pair, is_strict)
  }

  var ranges = List<Step>(), bytes = partial_bytes(@byte_masks, room)
  spec partial = bytes
  spans = @whole_spans(room)
  for done, span in spans {
    invariant steps_fit(ranges, room), bytes_fit(bytes, room)
    invariant every pair: Pair, is_strict: Bool {
      (steps_hold(ranges, pair, is_strict) and bytes_hold(bytes, pair))
        == (bytes_hold(partial, pair) and spans_hold(spans[..done], pair))
    }

    if span.size >= min_range_size {
      ranges.push(:range(span))
    } else {
      add_bytes(edit bytes, span, room)
    }
  }

  sorted = bytes.sorted_by(item => item.offset)

  Checks { words: pack(sorted, room), steps: ranges + @steps }
}

fn partial_bytes(masks: Map<Size, u8>, room: ProofOnly<Size>) -> List<MaskedByte> {
  proved require masks_fit(masks, room)
  claim bytes_fit(result, room)
  claim every pair: Pair {
    masks_hold(masks, pair) == (bytes_hold(result, pair) and whole_bytes_hold(masks, pair))
  }

  var bytes = List<MaskedByte>()
  for offset, mask in masks {
    if mask != 0xff { bytes.push(MaskedByte { offset, mask }) }
  }

  bytes
}

fn add_bytes(edit bytes: List<MaskedByte>, span: Span, room: ProofOnly<Size>) {
  proved require bytes_fit(bytes, room), span_fits(span, room)
  claim bytes_fit(bytes, room)
  claim every pair: Pair {
    bytes_hold(bytes, pair) == (bytes_hold(old bytes, pair) and span_holds(span, pair))
  }

  for i in 0..span.size {
    bytes.push(MaskedByte { offset: span.offset + i, mask: 0xff })
  }
}

// Covers bytes, which are in address order, with the fewest words.
fn pack(bytes: [MaskedByte], room: ProofOnly<Size>) -> List<MaskedWord> {
  proved require bytes_fit(bytes, room)
  proved require every j in 0..bytes.size {
    every i in 0..j { bytes[i].offset <= bytes[j].offset }
  }

  claim words_fit(result, room)
  claim every pair: Pair { words_hold(result, pair) == bytes_hold(bytes, pair) }

  var packed = List<MaskedWord>()
  for item in bytes {
    if edit packed.last() is some(word) and item.offset < word.offset + 8 {
      word = word.with_byte(item, room)
    } else {
      empty = MaskedWord { offset: item.offset, mask: 0 }
      packed.push(empty.with_byte(item, room))
    }
  }

  packed
}

fn MaskedWord.with_byte(self, item: MaskedByte, room: ProofOnly<Size>) -> MaskedWord {
  proved require @fits(room), @offset <= item.offset < min(@offset + 8, room)
  claim result.offset == @offset, result.fits(room)
  claim every pair: Pair {
    result.holds(pair) == (@holds(pair) and byte_holds(item.offset, item.mask, pair))
  }

  position = item.offset - @offset
  mask = @mask | (u64(item.mask) << (8 * position))
  proof other_bytes_stay(@mask, position, item.mask)
  prove every pair: Pair {
    MaskedWord { ..self, mask }.holds(pair)
      == (@holds(pair) and byte_holds(item.offset, item.mask, pair))
  } by {
    (x, y) =
      (words.word_at(pair.a, pair.base + @offset), words.word_at(pair.b, pair.base + @offset))
    one_more_byte(x, y, @mask, position, item.mask)
  }

  MaskedWord { ..self, mask }
}
