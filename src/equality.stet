// Plans and runs the test for equality. Its answer doesn't depend on the order of its checks, so
// all the bits that stand for themselves are merged by address, whichever fields they came from.

import ./control { Branch, Repeat }
import ./pieces { Piece }
import ./scalar { Scalar }
import ./text
import ./words { Span }

// A shorter span is quicker as masked words. Hashing needs a range to fill one of its blocks.
const min_range_size = 32

// Two records are equal if they agree on every word and every step.
pub data Checks { words: List<MaskedWord>, steps: List<Step> }

pub data MaskedWord { offset: Size, mask: u64 }

pub type Step =
  | range(Span)
  | scalar(Scalar)  // A float or a boolean, whose values have several spellings.
  | text(Span)
  | repeat(Repeat<Checks>)
  | branch(Branch<Checks>)

pub inline fn Checks.agree(self, a: [u8], b: [u8], base: Size) -> Bool {
  for word in @words {
    at = base + word.offset
    if (words.load(a, at) ^ words.load(b, at)) & word.mask != 0 { return false }
  }

  @steps.is_empty() or steps_agree(@steps, a, b, base)
}

fn steps_agree(steps: [Step], a: [u8], b: [u8], base: Size) -> Bool {
  for step in steps {
    agrees = match step {
      :range(span) =>
        a[base + span.offset..base + span.end()] == b[base + span.offset..base + span.end()]
      :scalar(number) => numbers_agree(number, a, b, base)
      :text(span) => text.compare(a, b, base + span.offset, base + span.end()) == :equal
      :repeat(repeat) => elements_agree(repeat, a, b, base)
      :branch(branch) => branch.select(a, base).agree(a, b, base)
    }

    if not agrees { return false }
  }

  true
}

inline fn numbers_agree(number: Scalar, a: [u8], b: [u8], base: Size) -> Bool {
  x = words.load(a, base + number.offset)
  y = words.load(b, base + number.offset)

  // Most equal numbers are spelled alike, and then there's no need for their keys.
  (x ^ y) & number.footprint() == 0 or number.key(x) == number.key(y)
}

fn elements_agree(repeat: Repeat<Checks>, a: [u8], b: [u8], base: Size) -> Bool {
  var start = base + repeat.span.offset
  while repeat.next_unlike(a, b, base, start) is some(element) {
    if not repeat.body.agree(a, b, element) { return false }
    start = element + repeat.stride
  }

  true
}

pub fn plan(pieces: [Piece]) -> Checks { gather(pieces).finish() }

// The checks so far. The spans and the bytes' masks have the bits that stand for themselves, and
// may overlap.
type Draft { spans: List<Span> = [], byte_masks: Map<Size, u8> = Map(), steps: List<Step> = [] }

fn gather(pieces: [Piece]) -> Draft {
  var draft = Draft {}
  for piece in pieces {
    match piece {
      :scalar(number) => match number.kind {
        :integer(_) =>
          draft.add_word(MaskedWord { offset: number.offset, mask: number.footprint() })
        :boolean | :float(_) => draft.steps.push(:scalar(number))
      }
      :bytes(span) => draft.spans.push(span)
      :text(span) => draft.steps.push(:text(span))
      :repeat(repeat) => draft.add_repeat(repeat)
      :branch(branch) => draft.add_branch(branch.map(plan))
    }
  }

  draft
}

fn Draft.add_word(edit self, word: MaskedWord) {
  for i, mask in word.mask.le_bytes() {
    if mask != 0 { @byte_masks.get_or_insert(word.offset + i, 0) |= mask }
  }
}

// An array is one range if every bit of its element stands for itself.
fn Draft.add_repeat(edit self, repeat: Repeat<List<Piece>>) {
  element = gather(repeat.body)
  if element.steps.is_empty()
      and element.whole_spans() == [Span { offset: 0, size: repeat.stride }] {
    @spans.push(repeat.span)
  } else {
    @steps.push(:repeat(repeat.with_body(element.finish())))
  }
}

// Cases that are ordered differently may still have the same checks, as an i32 and a u32 do.
fn Draft.add_branch(edit self, take branch: Branch<Checks>) {
  if not branch.arms.is_empty() { return @steps.push(:branch(branch)) }
  for word in branch.otherwise.words { @add_word(word) }
  for step in branch.otherwise.steps {
    if step is :range(span) { @spans.push(span) } else { @steps.push(step) }
  }
}

// Returns the longest spans of bytes whose bits all count, in address order.
fn Draft.whole_spans(self) -> List<Span> {
  var spans = copy @spans
  for offset, mask in @byte_masks {
    if mask == 0xff { spans.push(Span { offset, size: 1 }) }
  }

  var merged = List<Span>()
  for span in spans.sorted_by(span => span.offset) {
    if edit merged.last() is some(last) and span.offset <= last.end() {
      last.size = max(last.end(), span.end()) - last.offset
    } else {
      merged.push(span)
    }
  }

  merged
}

fn Draft.finish(self) -> Checks {
  var ranges = List<Step>()
  var bytes = @byte_masks.map((offset, mask) => (offset, mask)).filter(((_, mask)) => mask != 0xff)
  for span in @whole_spans() {
    if span.size >= min_range_size {
      ranges.push(:range(span))
    } else {
      for offset in span.offset..span.end() { bytes.push((offset, 0xff)) }
    }
  }

  Checks { words: pack(bytes.sorted()), steps: ranges + @steps }
}

// Covers bytes, given as offsets and masks in address order, with the fewest words.
fn pack(bytes: [(Size, u8)]) -> List<MaskedWord> {
  var packed = List<MaskedWord>()
  for (offset, mask) in bytes {
    if edit packed.last() is some(word) and offset < word.offset + 8 {
      word.mask |= u64(mask) << (8 * (offset - word.offset))
    } else {
      packed.push(MaskedWord { offset, mask })
    }
  }

  packed
}
