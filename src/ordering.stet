// Plans and runs a comparison for order. Unlike equality's checks, its steps keep the declared
// order, so only fields that are declared one after another are merged.

import ./control { Branch, Repeat }
import ./order { Order }
import ./pieces { Piece }
import ./scalar { Scalar }
import ./text
import ./words { Span }

// A shorter span is quicker as words, which it can share with its neighbors.
const min_range_size = 32

// The first step that finds a difference decides the order.
pub type Step =
  | word(Word)
  | range(Span)
  | text(Span)
  | repeat(Repeat<List<Step>>)
  | branch(Branch<List<Step>>)

// Numbers that lie in one word, in declared order. If the bits in the mask are the same, they're
// all equal. Otherwise the raw bits don't tell the order, and the numbers' keys decide.
pub data Word { offset: Size, mask: u64, numbers: List<Scalar> }

pub inline fn compare(steps: [Step], a: [u8], b: [u8], base: Size) -> Order {
  // Words are the commonest steps, and those at the start are run here without a call.
  for at, step in steps {
    :word(word) = step else return compare_steps(steps[at..], a, b, base)
    found = word.compare(a, b, base)
    if found != :equal { return found }
  }

  :equal
}

fn compare_steps(steps: [Step], a: [u8], b: [u8], base: Size) -> Order {
  for step in steps {
    found = match step {
      :word(word) => word.compare(a, b, base)
      :range(span) => compare_bytes(a, b, base + span.offset, base + span.end())
      :text(span) => text.compare(a, b, base + span.offset, base + span.end())
      :repeat(repeat) => compare_elements(repeat, a, b, base)
      :branch(branch) => compare(branch.select(a, base), a, b, base)
    }

    if found != :equal { return found }
  }

  :equal
}

inline fn Word.compare(self, a: [u8], b: [u8], base: Size) -> Order {
  x = words.load(a, base + @offset)
  y = words.load(b, base + @offset)
  if (x ^ y) & @mask == 0 { return :equal }
  for number in @numbers {
    found = order.of_keys(number.key(x), number.key(y))
    if found != :equal { return found }
  }

  :equal
}

fn compare_bytes(a: [u8], b: [u8], start: Size, end: Size) -> Order {
  at = words.first_difference(a, b, start, end) else return :equal
  order.of_keys(a[at], b[at])
}

fn compare_elements(repeat: Repeat<List<Step>>, a: [u8], b: [u8], base: Size) -> Order {
  var start = base + repeat.span.offset
  while repeat.next_unlike(a, b, base, start) is some(element) {
    found = compare(repeat.body, a, b, element)
    if found != :equal { return found }
    start = element + repeat.stride
  }

  :equal
}

pub fn plan(pieces: [Piece]) -> List<Step> {
  var steps = List<Step>()
  for piece in join_spans(pieces) {
    match piece {
      :scalar(number) => add_number(edit steps, number)
      :bytes(span) => add_bytes(edit steps, span)
      :text(span) => steps.push(:text(span))
      // allow(may-not-terminate): a body is part of `pieces`, and is nested as its layout is.
      :repeat(repeat) => steps.push(:repeat(repeat.with_body(plan(repeat.body))))
      // allow(may-not-terminate): so is each arm.
      :branch(branch) => steps.push(:branch(branch.map(plan)))
    }
  }

  steps
}

// Joins pieces that are ordered as their bytes are, where each starts just as the last one ends.
fn join_spans(pieces: [Piece]) -> List<Piece> {
  var joined = List<Piece>()
  for piece in pieces {
    span = ordered_as_bytes(piece) else {
      joined.push(piece)
      continue
    }

    if edit joined.last() is some(:bytes(last)) and last.end() == span.offset {
      last.size += span.size
    } else {
      joined.push(:bytes(span))
    }
  }

  joined
}

// Apart from bytes themselves, that's an unsigned integer that fills its bytes, and has the most
// significant one first.
fn ordered_as_bytes(piece: Piece) -> Span? {
  if piece is :bytes(span) { return span }
  :scalar(number) = piece else return none
  span = try number.whole_bytes()
  if number.kind == :integer(0) and (number.is_big_endian or span.size == 1) { span } else { none }
}

fn add_bytes(edit steps: List<Step>, span: Span) {
  if span.size >= min_range_size { return steps.push(:range(span)) }
  for offset in span.offset..span.end() by 8 {
    size = min(span.end() - offset, 8)
    add_number(edit steps, Scalar(Span { offset, size }, true, 0, 8 * size, :integer(0)))
  }
}

fn add_number(edit steps: List<Step>, number: Scalar) {
  if edit steps.last() is some(:word(word)) and word.try_add(number) { return }
  steps.push(:word(Word { offset: number.offset, mask: number.footprint(), numbers: [number] }))
}

// Returns false if no one word can hold this number as well as the others.
fn Word.try_add(edit self, number: Scalar) -> Bool {
  offset = min(@offset, number.offset)
  end = max(@offset + @mask.bit_width().ceil_div(8), number.end())
  if end > offset + 8 { return false }

  if offset < @offset {
    for edit earlier in @numbers { earlier = earlier.within_word_at(offset) }
    @mask <<= 8 * (@offset - offset)
    @offset = offset
  }

  added = number.within_word_at(offset)
  @mask |= added.footprint()
  @numbers.push(added)
  true
}
