// Plans and runs a comparison for order. Unlike equality's checks, its steps keep the declared
// order, so only fields that are declared one after another are merged.

import ./control { Arm, Branch, CountedRepeat, Repeat }
import ./model { Pair, first_unequal, then }
import ./order { Order }
import ./padded
import ./pieces { Piece }
import ./proofs/roles
import ./scalar { Scalar }
import ./shape
import ./text
import ./words { Span }

part proofs/ordering

// A shorter span is quicker as words, which it can share with its neighbors.
const min_range_size = 32

// The first step that finds a difference decides the order.
pub type Step =
  | word(Word)
  | range(Span)
  | text(Span)
  | padded_text(Span)
  | repeat(Repeat<List<Step>>)
  | branch(Branch<List<Step>>)
  | counted(CountedRepeat<List<Step>>)

// Numbers that lie in one word, in declared order. If the bits in the mask are the same, they're
// all equal. Otherwise the raw bits don't tell the order, and the numbers' keys decide.
pub data Word { offset: Size, mask: u64, numbers: List<Scalar> }

// How two records are ordered by these steps.
pub spec fn order_by(steps: [Step], pair: Pair) -> Order {
  first_unequal(steps.map(step => step.order(pair)))
}

// Whether the steps stay in the first `room` bytes.
pub spec fn fit(steps: [Step], room: Int) -> Bool {
  every step in steps { step.fits(room) }
}

internal inline fn compare(steps: [Step], a: [u8], b: [u8], base: Size) -> Order {
  proved require a.size == b.size, fit(steps, a.size - base)
  claim result == order_by(steps, Pair { a, b, base })
  decreases (weight(steps), 1)

  // Words are the commonest steps, and those at the start are run here without a call.
  for at, step in steps {
    :word(word) = step else return compare_steps(steps[at..], a, b, base)
    proof first_step_leads(steps, at, Pair { a, b, base })
    found = word.compare(a, b, base)
    if found != :equal { return found }
  }

  :equal
}

fn compare_steps(steps: [Step], a: [u8], b: [u8], base: Size) -> Order {
  proved require a.size == b.size, fit(steps, a.size - base)
  claim result == order_by(steps, Pair { a, b, base })
  decreases (weight(steps), 0)

  for at, step in steps {
    invariant order_by(steps[at..], Pair { a, b, base }) == order_by(steps, Pair { a, b, base })

    proof first_step_leads(steps, at, Pair { a, b, base })
    prove step.fits(a.size - base)
    found = match step {
      :word(word) => word.compare(a, b, base)
      :range(span) => compare_bytes(a, b, base + span.offset, base + span.end())
      :text(span) => text.compare(a, b, base + span.offset, base + span.end())
      :padded_text(span) => padded.compare(a, b, base + span.offset, base + span.end())
      :repeat(repeat) => compare_elements(repeat, repeat.span.size, a, b, base)
      :branch(branch) => compare(branch.select(a, base), a, b, base)
      :counted(counted) => compare_counted(counted, a, b, base)
    }

    if found != :equal { return found }
  }

  :equal
}

inline fn Word.compare(self, a: [u8], b: [u8], base: Size) -> Order {
  proved require a.size == b.size, @fits(a.size - base)
  claim result == @order(Pair { a, b, base })

  x = words.load(a, base + @offset)
  y = words.load(b, base + @offset)
  proof numbers_are_in_the_word(self, a.size - base, Pair { a, b, base })
  if (x ^ y) & @mask == 0 { return :equal }
  spec orders = @numbers.map(number => number.order(Pair { a, b, base }))
  for at, number in @numbers {
    found = order.of_keys(number.key(x), number.key(y))
    prove found == orders[at]
    proof if found != :equal { model.first_unequal_is_at(orders, at) }
    if found != :equal { return found }
  }

  :equal
}

fn compare_bytes(a: [u8], b: [u8], start: Size, end: Size) -> Order {
  proved require a.size == b.size, start <= end <= a.size
  claim result == model.bytes_order(a, b, start, end)

  at = words.first_difference(a, b, start, end) else return :equal
  proof model.bytes_in_two_parts(a, b, start, at, end)
  order.of_keys(a[at], b[at])
}

fn compare_counted(counted: CountedRepeat<List<Step>>, a: [u8], b: [u8], base: Size) -> Order {
  proved require a.size == b.size, Step.counted(counted).fits(a.size - base)
  claim result == Step.counted(counted).order(Pair { a, b, base })
  decreases (Step.counted(counted).weight() - 1, 3)

  (x, y) = (counted.length.read(a, base), counted.length.read(b, base))
  if counted.slots is some(slots) {
    found = compare_elements(slots, slots.prefix_size(counted.length.live(min(x, y))), a, b, base)
    if found != :equal { return found }
  }

  order.of_lengths(x, y)
}

// Compares the elements in the array's first `size` bytes.
fn compare_elements(repeat: Repeat<List<Step>>, size: Size, a: [u8], b: [u8], base: Size) -> Order {
  spec first = Pair { a, b, base: base + repeat.span.offset }
  spec count = size / repeat.stride
  proved require a.size == b.size, repeat.fits(a.size - base), fit(repeat.body, repeat.stride)
  proved require repeat.has_prefix(size)
  claim result == elements_order(repeat.body, repeat.stride, count, first)
  decreases (weight(repeat.body), 2)

  var start = base + repeat.span.offset
  end = start + size
  spec var done = 0
  loop {
    invariant 0 <= done <= count, start == first.base + done * repeat.stride
    invariant elements_order(repeat.body, repeat.stride, done, first) is :equal
    decreases count - done

    element = repeat.next_to_compare(a, b, start, end) else {
      proof same_elements_tie(repeat.body, repeat.stride, done, count, first)
      return :equal
    }

    spec next = done + (element - start) / repeat.stride
    proof {
      same_elements_tie(repeat.body, repeat.stride, done, next, first)
      more_room_is_enough(repeat.body, repeat.stride, a.size - element)
      first_elements_lead(repeat.body, repeat.stride, next + 1, count, first)
    }

    found = compare(repeat.body, a, b, element)
    if found != :equal { return found }
    start = element + repeat.stride
    spec done = next + 1
  }
}

internal fn plan(run: [Piece], room: ProofOnly<Size>) -> List<Step> {
  proved require pieces.fit(run, room)
  claim fit(result, room)
  claim every pair: Pair { order_by(result, pair) == pieces.order(run, pair) }

  // Pieces that are ordered as their bytes are get joined, if each starts just as the last one
  // ends.
  var steps = List<Step>(), joined = Span { offset: 0, size: 0 }
  for done, piece in run {
    invariant fit(steps, room), joined.offset + joined.size <= room
    invariant every pair: Pair {
      then(order_by(steps, pair), span_order(joined, pair)) == pieces.order(run[..done], pair)
    }

    prove piece.fits(room)
    prove every pair: Pair {
      pieces.order(run[..done + 1], pair)
        == then(pieces.order(run[..done], pair), piece.order(pair))
    }

    span = ordered_as_bytes(piece, room) else {
      add_bytes(edit steps, joined, room)
      add_piece(edit steps, piece, room)
      joined = Span { offset: 0, size: 0 }
      continue
    }

    if joined.end() == span.offset {
      spec both = Span { ..joined, size: joined.size + span.size }
      prove every pair: Pair {
        span_order(both, pair) == then(span_order(joined, pair), span_order(span, pair))
      } by {
        start = pair.base + joined.offset
        model.bytes_in_two_parts(pair.a, pair.b, start, start + joined.size, start + both.size)
      }

      joined.size += span.size
    } else {
      add_bytes(edit steps, joined, room)
      joined = copy span
    }
  }

  add_bytes(edit steps, joined, room)
  steps
}

fn add_piece(edit steps: List<Step>, piece: Piece, room: ProofOnly<Size>) {
  proved require fit(steps, room), piece.fits(room)
  claim fit(steps, room)
  claim every pair: Pair {
    order_by(steps, pair) == then(order_by(old steps, pair), piece.order(pair))
  }

  match piece {
    :scalar(number) => add_number(edit steps, number, room)
    :bytes(span) => add_bytes(edit steps, span, room)
    :text(span) => steps.push(:text(span))
    :padded_text(span) => steps.push(:padded_text(span))
    :repeat(repeat) => steps.push(:repeat(plan_repeat(repeat)))
    :branch(branch) => steps.push(:branch(plan_branch(branch, room)))
    :counted(counted) => {
      slots = counted.slots.map(slots => plan_repeat(slots))
      steps.push(:counted(CountedRepeat { length: counted.length, slots }))
    }
  }
}

fn plan_repeat(repeat: Repeat<List<Piece>>) -> Repeat<List<Step>> {
  proved require pieces.fit(repeat.body, repeat.stride)
  claim result.span == repeat.span, result.stride == repeat.stride, fit(result.body, repeat.stride)
  claim every count: Int, pair: Pair {
    elements_order(result.body, repeat.stride, count, pair)
      == pieces.elements_order(repeat.body, repeat.stride, count, pair)
  }

  body = plan(repeat.body, proof_only(repeat.stride))
  prove every count: Int, pair: Pair {
    elements_order(body, repeat.stride, count, pair)
      == pieces.elements_order(repeat.body, repeat.stride, count, pair)
  } by {
    elements_keep_their_order(body, repeat.body, repeat.stride, count, pair)
  }

  repeat.with_body(body)
}

fn plan_branch(branch: Branch<List<Piece>>, room: ProofOnly<Size>) -> Branch<List<Step>> {
  proved require Piece.branch(branch).fits(room)
  claim Step.branch(result).fits(room)
  claim every pair: Pair {
    Step.branch(result).order(pair) == Piece.branch(branch).order(pair)
  }

  var arms = List<Arm<List<Step>>>()
  for done, arm in branch.arms {
    invariant arms.size == done
    invariant every i in 0..done {
      arms[i].key == branch.arms[i].key and fit(arms[i].body, room) and every pair: Pair {
        order_by(arms[i].body, pair) == pieces.order(branch.arms[i].body, pair)
      }
    }

    arms.push(Arm { key: arm.key, body: plan(arm.body, room) })
  }

  Branch<List<Step>>.new(branch.tag, arms, plan(branch.otherwise, room))
}

// Apart from bytes themselves, that's an unsigned integer that fills its bytes, and has the most
// significant one first.
fn ordered_as_bytes(piece: Piece, room: ProofOnly<Size>) -> Span? {
  proved require piece.fits(room)
  claim if result is some(span) {
    span.offset + span.size <= room
      and every pair: Pair { span_order(span, pair) == piece.order(pair) }
  }

  if piece is :bytes(span) { return span }
  :scalar(number) = piece else return none
  span = try number.whole_bytes()
  if number.kind != :integer(0) or not (number.is_big_endian or span.size == 1) { return none }
  prove every pair: Pair { span_order(span, pair) == number.order(pair) } by {
    number_is_its_bytes(number, span, pair)
  }

  span
}

fn add_bytes(edit steps: List<Step>, span: Span, room: ProofOnly<Size>) {
  proved require fit(steps, room), span.offset + span.size <= room
  claim fit(steps, room)
  claim every pair: Pair {
    order_by(steps, pair) == then(order_by(old steps, pair), span_order(span, pair))
  }

  if span.size >= min_range_size { return steps.push(:range(span)) }
  var done: Size = 0
  while done < span.size {
    invariant every pair: Pair {
      order_by(steps, pair)
        == then(order_by(old steps, pair), span_order(Span { ..span, size: done }, pair))
    }

    part = Span { offset: span.offset + done, size: min(span.size - done, 8) }
    number = Scalar(part, true, 0, 8 * part.size, :integer(0))
    prove every pair: Pair {
      span_order(Span { ..span, size: done + part.size }, pair)
        == then(span_order(Span { ..span, size: done }, pair), number.order(pair))
    } by {
      start = pair.base + span.offset
      model.bytes_in_two_parts(pair.a, pair.b, start, start + done, start + done + part.size)
      number_is_its_bytes(number, part, pair)
    }

    add_number(edit steps, number, room)
    done += part.size
  }
}

fn add_number(edit steps: List<Step>, number: Scalar, room: ProofOnly<Size>) {
  proved require fit(steps, room), number.limit() <= room
  claim fit(steps, room)
  claim every pair: Pair {
    order_by(steps, pair) == then(order_by(old steps, pair), number.order(pair))
  }

  spec before = steps
  if edit steps.last() is some(:word(last)) and last.try_add(number, room) {
    prove every pair: Pair {
      order_by(steps, pair) == then(order_by(before, pair), number.order(pair))
    } by {
      last_step_follows(steps, pair)
      last_step_follows(before, pair)
    }

    return
  }

  var word = Word { offset: number.offset, mask: 0, numbers: [] }
  word.push(number, room)
  steps.push(:word(word))
}

// Returns false if no one word can hold this number as well as the others.
fn Word.try_add(edit self, number: Scalar, room: ProofOnly<Size>) -> Bool {
  proved require @fits(room), number.limit() <= room
  claim @fits(room), result or identical(self, old self)
  claim if result {
    every pair: Pair {
      @order(pair) == then((old self).order(pair), number.order(pair))
    }
  }

  offset = min(@offset, number.offset)
  end = max(@offset + @mask.bit_width().ceil_div(8), number.end())
  if end > offset + 8 { return false }

  if offset < @offset { @move_to(offset, room) }
  @push(number.within_word_at(offset), room)
  true
}

// Starts the word earlier.
fn Word.move_to(edit self, offset: Size, room: ProofOnly<Size>) {
  proved require @fits(room)
  proved require offset <= @offset, @offset + @mask.bit_width().ceil_div(8) <= offset + 8
  claim @fits(room), @offset == offset
  claim every pair: Pair { @order(pair) == (old self).order(pair) }

  prove every number in @numbers { number.limit() <= offset + 8 } by {
    mask_covers_the_number(self, number)
  }

  var moved = Word { offset, mask: 0, numbers: [] }
  for done, number in @numbers {
    invariant every pair: Pair { moved.order(pair) == numbers_order(@numbers[..done], pair) }

    prove every pair: Pair {
      numbers_order(@numbers[..done + 1], pair)
        == then(numbers_order(@numbers[..done], pair), number.order(pair))
    } by {
      // Without this step, the proof is only just found.
      prove @numbers[..done + 1] == @numbers[..done] + [number]
    }

    moved.push(number.within_word_at(offset), room)
  }

  self = moved
}

fn Word.push(edit self, number: Scalar, room: ProofOnly<Size>) {
  proved require @holds_its_numbers(room), number.offset == @offset, number.limit() <= room
  claim @holds_its_numbers(room), @offset == old @offset, @numbers == old @numbers + [number]
  claim every pair: Pair {
    @order(pair) == then((old self).order(pair), number.order(pair))
  }

  @mask |= number.footprint()
  @numbers.push(number)
}
