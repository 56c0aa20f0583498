// Writes a plan as text, one step to a line, so that its author can see what was merged.

import ./control { Branch, Repeat }
import ./equality
import ./ordering
import ./scalar { Scalar }
import ./words { Span }

pub fn of_plan(checks: equality.Checks, steps: [ordering.Step]) -> Text {
  var out = "equality and hashing:\n"
  add_checks(edit out, checks, 1)
  out.add("ordering:\n")
  add_steps(edit out, steps, 1)
  out
}

fn add_checks(edit out: Text, checks: equality.Checks, depth: Size) {
  for word in checks.words { add_line(edit out, depth, word_text(word.offset, word.mask)) }
  for step in checks.steps {
    match step {
      :range(span) => add_line(edit out, depth, "range {span_text(span)}")
      :scalar(number) => add_line(edit out, depth, number_text(number))
      :text(span) => add_line(edit out, depth, "text {span_text(span)}")
      :repeat(repeat) => add_repeat(edit out, repeat, depth, add_checks)
      :branch(branch) => add_branch(edit out, branch, depth, add_checks)
    }
  }
}

fn add_steps(edit out: Text, steps: [ordering.Step], depth: Size) {
  for step in steps {
    match step {
      :word(word) => {
        numbers = word.numbers.map(number_text).join(", ")
        add_line(edit out, depth, "{word_text(word.offset, word.mask)}: {numbers}")
      }
      :range(span) => add_line(edit out, depth, "range {span_text(span)}")
      :text(span) => add_line(edit out, depth, "text {span_text(span)}")
      :repeat(repeat) => add_repeat(edit out, repeat, depth, add_steps)
      :branch(branch) => add_branch(edit out, branch, depth, add_steps)
    }
  }
}

fn add_repeat<Body: Owned>(
  edit out: Text,
  repeat: Repeat<Body>,
  depth: Size,
  add_body: fn(edit Text, Body, Size),
) {
  add_line(edit out, depth, "each {repeat.stride} bytes of {span_text(repeat.span)}")
  add_body(edit out, repeat.body, depth + 1)
}

fn add_branch<Body: Owned>(
  edit out: Text,
  branch: Branch<Body>,
  depth: Size,
  add_body: fn(edit Text, Body, Size),
) {
  add_line(edit out, depth, "branch on {number_text(branch.tag)}")
  for arm in branch.arms {
    add_line(edit out, depth + 1, "case {branch.tag.value_of(arm.key)}")
    add_body(edit out, arm.body, depth + 2)
  }

  add_line(edit out, depth + 1, "otherwise")
  add_body(edit out, branch.otherwise, depth + 2)
}

fn add_line(edit out: Text, depth: Size, line: Str) { out.add("{"  ".repeat(depth)}{line}\n") }

fn word_text(offset: Size, mask: u64) -> Text { "word {offset} & {mask.hex(16)}" }

fn span_text(span: Span) -> Text { "{span.offset}..{span.end()}" }

// A short name, such as u16 or f64be, and the first byte that the number occupies.
fn number_text(number: Scalar) -> Text {
  letters = match number.kind {
    :integer(sign) => if sign == 0 { "u" } else { "i" }
    :boolean => "bool"
    :float(_) => "f"
  }

  bit_count = number.mask.count_ones()
  suffix = if number.is_big_endian and bit_count > 8 { "be" } else { "" }
  "{letters}{bit_count}{suffix} at {number.offset + number.footprint().trailing_zeros() / 8}"
}
