// Plans and compares records that are too large for the ordinary tests. A planner that took
// quadratic time would never get through them.

import recordplan { Case, Counted, Field, Layout, Meaning, Union }
import ../tests/layouts { counted_of, plan_of }
import ../tests/plain { size_of }

const many = 200_000
const depth = 1000

fn main() {
  small: List<Meaning> = [:float(2), :signed(1), :text(2), :unsigned(2)]
  fields = List.filled_by(many, i => Field("f", 2 * (many - 1 - i), small[i % small.size]))
  check("many fields", :record(Layout { size: 2 * many, fields }), deciding_byte: 0)

  // The cases are listed from the highest tag down, and the last is the one that zeros select.
  tag = Field("tag", 0, :unsigned(4))
  cases = List.filled_by(many, i => Case {
    tag: 3 * (many - 1 - i),
    fields: [Field("f", 4, small[i % small.size])],
  })

  check("many cases", :union(Union { size: 6, tag, cases, otherwise: [] }), deciding_byte: 4)
  check("a long array", :array(1 << 24, :float(4)), deciding_byte: (4 << 24) - 1)
  check_padded(1 << 28)

  var nested = Meaning.unsigned(1)
  for level in 1..=depth {
    inner: List<Case> = [Case { tag: 0, fields: [Field("next", 4, nested)] }]
    nested = :union(Union { size: 4 * level + 1, tag, cases: inner, otherwise: [] })
  }

  check("deep unions", nested, deciding_byte: 4 * depth)

  // A count of no free slots makes every element live.
  for element in [Meaning.unsigned(4), :float(4), :counted(counted_of(3))] {
    full = Counted { ..counted_of(1 << 24, element, count_size: 4), counts: :free }
    check("a full counted field", :counted(full), deciding_byte: full.size - 4)
  }
}

// Compares a letter and its spaces with the same letter and a zero, and then with a longer name.
fn check_padded(size: Size) {
  start = Clock.monotonic()
  plan = plan_of(:padded_text(size))
  var filled = List.filled(size, u8(' '))
  filled[0] = 'a'
  var other = copy filled
  (other[1], other[size - 1]) = (0, 'b')
  if not plan.equal(filled, other) or plan.hash(filled) != plan.hash(other) {
    panic("a long padded text: its spaces counted")
  }

  other[1] = ' '
  if plan.compare(filled, other) != :less or plan.hash(filled) == plan.hash(other) {
    panic("a long padded text: its last letter was missed")
  }

  Console.print("a long padded text: {Clock.monotonic() - start}")
}

// Compares a record of zeros with itself, and with one in which a single byte is 1.
fn check(name: Str, meaning: Meaning, deciding_byte: Size) {
  start = Clock.monotonic()
  size = size_of(meaning)
  plan = plan_of(meaning)
  zeros = List.filled(size, u8(0))
  var changed = copy zeros
  if not plan.equal(zeros, changed) { panic("{name}: a copy isn't equal") }

  changed[deciding_byte] = 1
  if plan.equal(zeros, changed) { panic("{name}: a change was missed") }
  if plan.compare(zeros, changed) != :less { panic("{name}: the order is wrong") }
  if plan.hash(zeros) == plan.hash(changed) { panic("{name}: the hash missed a change") }
  Console.print("{name}: {Clock.monotonic() - start}")
}
