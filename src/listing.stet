// Writes a plan as text, one step to a line, so that its author can see what was merged.

import ./control { Branch, CountedRepeat, Repeat }
import ./equality
import ./length { Length }
import ./ordering
import ./scalar { Scalar }
import ./words { Span }

pub fn of_plan(checks: equality.Checks, steps: [ordering.Step]) -> Text {
  var out = "equality and hashing:\n"
  add_checks(edit out, checks, deeper(""))
  out.add("ordering:\n")
  add_steps(edit out, steps, deeper(""))
  out
}

fn add_checks(edit out: Text, checks: equality.Checks, indent: Str) {
  for word in checks.words {
    add_line(edit out, indent, word_text(word.offset, word.mask))
  }

  for step in checks.steps {
    match step {
      :range(span) => add_line(edit out, indent, "range {span_text(span)}")
      :scalar(number) => add_line(edit out, indent, number_text(number))
      :text(span) => add_line(edit out, indent, "text {span_text(span)}")
      :padded_text(span) => add_line(edit out, indent, "padded text {span_text(span)}")
      :repeat(repeat) => add_repeat(edit out, repeat, indent, add_checks)
      :branch(branch) => add_branch(edit out, branch, indent, add_checks)
      :counted(counted) => add_counted(edit out, counted, indent, add_checks)
      :dense_counted(length, slots) => {
        add_line(edit out, indent, "{length_text(length)}, as one range")
        add_repeat(edit out, slots, deeper(indent), add_checks)
      }
    }
  }
}

fn add_steps(edit out: Text, steps: [ordering.Step], indent: Str) {
  for step in steps {
    match step {
      :word(word) => {
        numbers = word.numbers.map(number_text).join(", ")
        add_line(edit out, indent, "{word_text(word.offset, word.mask)}: {numbers}")
      }
      :range(span) => add_line(edit out, indent, "range {span_text(span)}")
      :text(span) => add_line(edit out, indent, "text {span_text(span)}")
      :padded_text(span) => add_line(edit out, indent, "padded text {span_text(span)}")
      :repeat(repeat) => add_repeat(edit out, repeat, indent, add_steps)
      :branch(branch) => add_branch(edit out, branch, indent, add_steps)
      :counted(counted) => add_counted(edit out, counted, indent, add_steps)
    }
  }
}

fn add_repeat<Body: Owned>(
  edit out: Text,
  repeat: Repeat<Body>,
  indent: Str,
  add_body: fn(edit Text, Body, Str),
) {
  add_line(edit out, indent, "each {repeat.stride} bytes of {span_text(repeat.span)}")
  add_body(edit out, repeat.body, deeper(indent))
}

fn add_branch<Body: Owned>(
  edit out: Text,
  branch: Branch<Body>,
  indent: Str,
  add_body: fn(edit Text, Body, Str),
) {
  add_line(edit out, indent, "branch on {number_text(branch.tag)}")
  for arm in branch.arms {
    add_line(edit out, deeper(indent), "case {branch.tag.value_of(arm.key)}")
    add_body(edit out, arm.body, deeper(deeper(indent)))
  }

  add_line(edit out, deeper(indent), "otherwise")
  add_body(edit out, branch.otherwise, deeper(deeper(indent)))
}

fn add_counted<Body: Owned>(
  edit out: Text,
  counted: CountedRepeat<Body>,
  indent: Str,
  add_body: fn(edit Text, Body, Str),
) {
  add_line(edit out, indent, length_text(counted.length))
  if counted.slots is some(slots) { add_repeat(edit out, slots, deeper(indent), add_body) }
}

fn length_text(length: Length) -> Text {
  slots = if length.counts_free { "free" } else { "used" }
  "capacity {length.capacity}, with {slots} slots counted by {number_text(length.count)}"
}

fn deeper(indent: Str) -> Text { "{indent}  " }

fn add_line(edit out: Text, indent: Str, line: Str) { out.add("{indent}{line}\n") }

fn word_text(offset: Size, mask: u64) -> Text { "word {offset} & {mask.hex(16)}" }

fn span_text(span: Span) -> Text { "{span.offset}..{span.end()}" }

// A short name, such as u16 or f64be, and the first byte that the number occupies. One that takes
// only part of a byte is some bits of the integer that its bytes make.
fn number_text(number: Scalar) -> Text {
  letters = match number.kind {
    :integer(sign) => if sign == 0 { "u" } else { "i" }
    :boolean => "bool"
    :float(_) => "f"
  }

  bit_count = number.mask.count_ones()
  low = number.shift % 8
  width = (low + bit_count).round_up(8)
  suffix = if number.is_big_endian and width > 8 { "be" } else { "" }
  bits = if bit_count < width { " in bits {low} to {low + bit_count - 1} of u{width}" } else { "" }
  first_byte = number.offset + number.footprint().trailing_zeros() / 8
  "{letters}{bit_count}{bits}{suffix} at {first_byte}"
}
