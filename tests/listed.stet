// Reads a listing's steps for ordering back into fields, as README.md explains them. If those order
// records as the plan does, no plan with another order can have that listing.

import ../recordplan { Bits, Case, Counted, Field, Layout, Meaning, Union }

// Only the plain version is given these fields, and it needs no size but an element's.
const unknown_size = 0

pub fn fields_of(listing: Str) -> List<Field> {
  fields_in((listing.cut_text("ordering:\n").1 else panic("no steps")).lines())
}

fn fields_in(lines: [Str]) -> List<Field> {
  // allow(may-not-terminate): each call has fewer lines.
  steps_in(lines).flat_map(step => fields_of_step(step))
}

// A line, and those that are indented under it.
data Step { line: Str, inner: [Str] }

fn steps_in(lines: [Str]) -> List<Step> {
  var steps = List<Step>(), start = 0
  for end in 1..=lines.size {
    if end == lines.size or indent_of(lines[end]) == indent_of(lines[0]) {
      steps.push(Step { line: lines[start].trim(), inner: lines[start + 1..end] })
      start = end
    }
  }

  steps
}

fn indent_of(line: Str) -> Size { line.size - line.trim_start().size }

fn fields_of_step(step: Step) -> List<Field> {
  words = step.line.words().list()
  match words {
    ["word", ..] =>
      (step.line.cut(':').1 else "").split(',').map(text => number_of(text.words().list()))
    ["range", span] => [Field("", start_of(span), :bytes(size_of(span)))]
    ["text", span] => [Field("", start_of(span), :text(size_of(span)))]
    ["padded", "text", span] => [Field("", start_of(span), :padded_text(size_of(span)))]
    ["each", stride, "bytes", "of", span] => [
      Field("", start_of(span), :array(size_of(span) / int(stride), element_of(step))),
    ]
    ["branch", "on", ..] => [Field("", 0, :union(union_of(number_of(words[2..]), step.inner)))]
    ["capacity", capacity, "with", slots, "slots", "counted", "by", ..] => {
      each_slot = steps_in(step.inner)
      counted = Counted {
        size: unknown_size,
        count: number_of(words[7..]),
        counts: if slots == "free" { :free } else { :used },
        elements_offset: if each_slot is [only] {
          start_of(only.line.words().list()[4])
        } else {
          0
        },
        capacity: int(capacity.trim_suffix(",")),
        element: if each_slot is [only] { element_of(only) } else { :bytes(0) },
      }

      [Field("", 0, :counted(counted))]
    }
    else => panic("not a step: {step.line}")
  }
}

fn element_of(loop_step: Step) -> Meaning {
  :record(Layout {
    size: int(loop_step.line.words().list()[1]),
    fields: fields_in(loop_step.inner),
  })
}

fn union_of(take tag: Field, lines: [Str]) -> Union {
  var union = Union { size: unknown_size, tag, cases: [], otherwise: [] }
  for arm in steps_in(lines) {
    fields = fields_in(arm.inner)
    if arm.line.strip_prefix("case ") is some(value) {
      union.cases.push(Case { tag: tag_of(value), fields })
    } else {
      union.otherwise = fields
    }
  }

  union
}

fn number_of(words: [Str]) -> Field {
  match words {
    [name, "at", offset] => {
      size = bit_count_of(name).ceil_div(8)
      meaning: Meaning = match name[0] {
        'u' => :unsigned(size)
        'i' => :signed(size)
        'f' => :float(size)
        else => :boolean(size)
      }

      Field("", int(offset), in_order_of(name, meaning))
    }
    [name, "in", "bits", low, "to", high, "of", holder, "at", offset] => {
      bits = Bits { size: bit_count_of(holder) / 8, low: int(low), count: int(high) + 1 - int(low) }
      if bits.count != bit_count_of(name) { panic("{name} isn't bits {low} to {high}") }
      meaning: Meaning = if name[0] == 'u' { :unsigned_bits(bits) } else { :signed_bits(bits) }
      Field("", int(offset), in_order_of(holder, meaning))
    }
    else => panic("not a number: {words}")
  }
}

fn bit_count_of(name: Str) -> Size { int(name.trim_chars(letters)) }

const letters = ascii_set_where(c => c is 'a'..='z')

fn in_order_of(name: Str, take meaning: Meaning) -> Meaning {
  if name.ends_with("be") { :big_endian(meaning) } else { meaning }
}

fn start_of(span: Str) -> Size { int(span.cut('.').0) }

fn size_of(span: Str) -> Size { int(span.cut_last('.').1 else "") - start_of(span) }

fn int(text: Str) -> Size { text.to_int() else panic("not a size: {text}") }

fn tag_of(text: Str) -> i128 {
  magnitude = i128(text.trim_prefix("-").to_u64() else panic("not a tag: {text}"))
  if text.starts_with("-") { -magnitude } else { magnitude }
}
