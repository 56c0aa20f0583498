// Laws that hold for every plan and every value. Users can't import this file.

import ./recordplan { Plan }
import ./src/model { Pair, are_same, byte }
import ./src/padded
import ./src/plan as plans
import ./src/proofs/laws { Trio }

// A plan's own claims say that it follows the model. The next four say what mustn't happen to a
// caller, whatever the model says.

// A sort or a search tree goes wrong if the order ever runs in a circle.
pub proof fn order_is_transitive(plan: Plan, a: [u8], b: [u8], c: [u8]) {
  spec size = plan.record_size

  require a.size >= size, b.size >= size, c.size >= size
  require plan.compare(a, b) is not :greater, plan.compare(b, c) is not :greater

  claim plan.compare(a, c) == if plan.equal(a, b) and plan.equal(b, c) { :equal } else { :less }

  laws.fields_line_up(plan.layout.fields, false, Trio { a: a[..size], b: b[..size], c: c[..size] })
}

// It also goes wrong if the answer depends on which record is passed first.
pub proof fn swapping_reverses_the_order(plan: Plan, a: [u8], b: [u8]) {
  spec size = plan.record_size

  require a.size >= size, b.size >= size

  claim (plan.compare(a, b) is :less) == (plan.compare(b, a) is :greater)
  claim plan.equal(a, b) == plan.equal(b, a)

  laws.same_fields_are_equal(plan.layout.fields, size, false, Pair { a: a[..size], b: a[..size] })
  laws.fields_line_up(plan.layout.fields, false, Trio { a: a[..size], b: b[..size], c: a[..size] })
}

// A table always finds a copy of a record, whatever its padding holds and whatever follows it.
pub proof fn a_copy_is_found(plan: Plan, a: [u8], b: [u8], seed: u64) {
  spec size = plan.record_size

  require a.size >= size, b.size >= size
  require model.share_their_fields(plan.layout.fields, Pair { a, b })

  claim plan.equal(a, b), plan.hash(a, seed) == plan.hash(b, seed)

  laws.same_fields_are_equal(plan.layout.fields, size, false, Pair { a: a[..size], b: b[..size] })
  plans.equal_records_hash_alike(plan, a, b, seed)
}

// Stale slots can't split a key in two, or move it in a sorted list. `a` and `b` may have anything
// in the slots that aren't live, and no answer about them and a third record shows it.
pub proof fn stale_slots_change_nothing(plan: Plan, a: [u8], b: [u8], other: [u8], seed: u64) {
  spec size = plan.record_size

  require a.size >= size, b.size >= size, other.size >= size
  require model.share_what_is_live(plan.layout.fields, false, Pair { a: a[..size], b: b[..size] })

  claim plan.equal(a, b), plan.hash(a, seed) == plan.hash(b, seed)
  claim plan.compare(a, other) == plan.compare(b, other),
    plan.equal(a, other) == plan.equal(b, other)

  laws.live_fields_are_equal(plan.layout.fields, false, Pair { a: a[..size], b: b[..size] })
  laws.fields_line_up(plan.layout.fields, false, Trio {
    a: a[..size],
    b: b[..size],
    c: other[..size],
  })

  plans.equal_records_hash_alike(plan, a, b, seed)
}

// The next three are about a record that's one padded text, in the words of its callers.
spec fn is_one_padded_text(plan: Plan) -> Bool {
  plan.layout.fields is [field]
    and field.offset == 0
    and field.meaning == :padded_text(plan.record_size)
}

// A table doesn't keep a name twice because one writer filled it out and another ended it.
pub proof fn a_filled_name_equals_an_ended_one(
  plan: Plan,
  filled: [u8],
  ended: [u8],
  length: Size,
  seed: u64,
) {
  spec size = plan.record_size

  require is_one_padded_text(plan), filled.size == size, ended.size == size, length < size
  require are_same(filled, ended, 0, length), ended[length] == 0
  require every at in length..size { filled[at] == ' ' }

  claim plan.equal(filled, ended), plan.hash(filled, seed) == plan.hash(ended, seed)

  one_padded_text_decides(plan, filled, ended)
  plans.equal_records_hash_alike(plan, filled, ended, seed)
}

// Nor does it take two names for one. Equal names share all that leads up to any byte but a space.
pub proof fn only_trailing_spaces_are_ignored(plan: Plan, a: [u8], b: [u8], last: Size) {
  spec size = plan.record_size

  require is_one_padded_text(plan), a.size == size, b.size == size, last < size
  require a[last] != ' ', every at in 0..last + 1 { a[at] != 0 }

  claim if plan.equal(a, b) { are_same(a, b, 0, last + 1) }
}

// Unequal names keep their order as plain texts, unless a trailing space that's dropped would have
// decided it, as with "a " and "a\t".
pub proof fn unequal_names_keep_their_order(plan: Plan, a: [u8], b: [u8]) {
  spec size = plan.record_size

  require is_one_padded_text(plan), a.size == size, b.size == size, not plan.equal(a, b)

  claim plan.compare(a, b) == model.text_order(a, b, 0, size)
    or any at in 0..size { clashes_at(a, b, at) or clashes_at(b, a, at) }

  one_padded_text_decides(plan, a, b)
  at = laws.parting(a, b, 0, size)
  padded.first_stop_decides(a, b, 0, at, size)
}

// Whether two texts first differ where `a` has a trailing space, and `b` a byte from 01 to 1f.
spec fn clashes_at(a: [u8], b: [u8], at: Int) -> Bool {
  are_same(a, b, 0, at)
    and 0 < byte(b, at) < ' '
    and at < model.text_end(a, 0, a.size)
    and every later in at..model.text_end(a, 0, a.size) { byte(a, later) == ' ' }
}

proof fn one_padded_text_decides(plan: Plan, a: [u8], b: [u8]) {
  require is_one_padded_text(plan), a.size == plan.record_size, b.size == plan.record_size
  claim model.compare(plan.layout, a[..plan.record_size], b[..plan.record_size])
    == model.padded_order(a, b, 0, plan.record_size)
}

// Whether x comes before y: as IEEE 754 has it, but with the NaNs together at the end.
spec fn is_before_64(x: F64, y: F64) -> Bool { x < y or (y.is_nan() and not x.is_nan()) }

spec fn is_before_32(x: F32, y: F32) -> Bool { x < y or (y.is_nan() and not x.is_nan()) }

// The model orders floats of any size and position by their ranks, and `Plan.compare` claims the
// model's order. So these three say how a plan orders floats.
pub proof fn doubles_have_their_ranks_order(x: u64, y: u64) {
  claim (model.float_rank(x, 8) < model.float_rank(y, 8))
    == is_before_64(F64.from_bits(x), F64.from_bits(y))
}

pub proof fn singles_have_their_ranks_order(x: u32, y: u32) {
  claim (model.float_rank(x, 4) < model.float_rank(y, 4))
    == is_before_32(F32.from_bits(x), F32.from_bits(y))
}

pub proof fn halves_have_their_ranks_order(x: u16, y: u16) {
  claim (model.float_rank(x, 2) < model.float_rank(y, 2)) == match (half_value(x), half_value(y)) {
    (some(first), some(second)) => first < second
    (some(_), none) => true
    (none, _) => false
  }
}

// Stet has no two-byte floats. This is IEEE 754's value in units of 2^-24, or none for a NaN. The
// same formula puts the infinities beyond every finite value.
spec fn half_value(bits: u16) -> Int? {
  (exponent, fraction) = (Int(bits) / 1024 % 32, Int(bits) % 1024)
  if exponent == 31 and fraction != 0 { return none }
  magnitude = if exponent == 0 { fraction } else { (1024 + fraction) << (exponent - 1) }
  if bits >= 0x8000 { -magnitude } else { magnitude }
}
