// Checks that unused bytes cost no time, wherever they lie. test/unused.sh builds and runs this.

import ../recordplan { Case, Counted, Field, Layout, Meaning, Union }
import ./layouts { counted_of, plan_of }
import ./plain { size_of }

// What holds the next level.
type Holder = array | counted | record | case | otherwise

// The same values, held by arrays and counted fields, and spelled out as separate fields.
data Twins { looped: Meaning, separate: Meaning, element_count: Size }

fn main() {
  check("16 texts", unused => :array(16, :text(unused)), named: 16)
  check("16 padded texts", unused => :array(16, :padded_text(unused)), named: 16)
  check("16 unions", unused => :array(16, wasteful_union(unused)))
  check("16 live unions", unused => all_live(16, wasteful_union(unused)))
  check_large_capacities()

  for unused in [4096, 65_536] {
    for kind, meaning in wasteful_meanings(unused) {
      check_inside(
        "{kind} of {unused}",
        Twins { looped: meaning, separate: meaning, element_count: 1 },
        3,
      )
    }
  }
}

// Each way to leave about this many bytes unused, in a record of zeros.
fn wasteful_meanings(unused: Size) -> Map<Text, Meaning> {
  small = Field("small", 1, :float(4))
  large = Field("large", 1, :bytes(unused))
  Map.of_pairs([
    ("a text", Meaning.text(unused)),
    ("a padded text", :padded_text(unused)),
    ("another case", wasteful_union(unused)),
    ("otherwise", union_of(1 + unused, [Case { tag: 0, fields: [small] }], [large])),
    ("every case", union_of(1 + unused, [Case { tag: 1, fields: [large] }], [])),
    ("a union's tail", union_of(unused, [], [small])),
    ("padding", :record(Layout { size: unused, fields: [small] })),
    ("stale slots", :counted(counted_of(unused))),
  ])
}

// Tries every way to put the twins inside up to `levels` holders.
fn check_inside(name: Str, inner: Twins, levels: Size) {
  if levels == 0 { return }
  for holder in Holder.all {
    (title, twins) = ("{name}, in {holder}", held_by(holder, inner))
    check_twins(title, twins)

    // allow(may-not-terminate): `levels` falls with each call.
    check_inside(title, twins, levels - 1)
  }
}

// A shared machine can run at half speed for much longer than one timing takes. So twins that miss
// the bound are timed again for a while, and the best time of each counts.
fn check_twins(name: Str, twins: Twins) {
  deadline = Clock.monotonic() + 10s
  var looped = 1h, separate = 1h
  while Clock.monotonic() < deadline {
    looped = min(looped, time_of(twins.looped))
    separate = min(separate, time_of(twins.separate))

    // An element may cost 50 ns more. Reading 4,096 bytes of it twice takes several times that.
    if looped <= separate * 3 + 5us * twins.element_count { return }
  }

  panic("{name}: {looped}, and {separate} as separate fields")
}

fn held_by(holder: Holder, inner: Twins) -> Twins {
  count = if holder is :array | :counted { 4 } else { 1 }
  stride = size_of(inner.looped)
  start = if holder is :array { 0 } else { 1 }
  size = start + count * stride
  copies = List.filled_by(count, i => Field("f", start + i * stride, inner.separate))
  field = Field("f", start, inner.looped)
  (looped, separate): (Meaning, Meaning) = match holder {
    :array => (:array(count, inner.looped), :record(Layout { size, fields: copies }))
    :counted => (all_live(count, inner.looped), :record(Layout { size, fields: copies }))
    :record => (:record(Layout { size, fields: [field] }), :record(Layout { size, fields: copies }))
    :case => (
      union_of(size, [Case { tag: 0, fields: [field] }], []),
      union_of(size, [Case { tag: 0, fields: copies }], []),
    )
    :otherwise => (
      union_of(size, [Case { tag: 1, fields: [] }], [field]),
      union_of(size, [Case { tag: 1, fields: [] }], copies),
    )
  }

  Twins { looped, separate, element_count: count * inner.element_count }
}

fn union_of(size: Size, take cases: List<Case>, take otherwise: List<Field>) -> Meaning {
  :union(Union { size, tag: Field("tag", 0, :unsigned(1)), cases, otherwise })
}

fn wasteful_union(unused: Size) -> Meaning {
  small = Case { tag: 0, fields: [Field("small", 8, :unsigned(8))] }
  large = Case { tag: 1, fields: [Field("large", 8, :bytes(unused))] }
  union_of(8 + unused, [small, large], [])
}

// It counts its free slots, so every element is live in a record of zeros.
fn all_live(capacity: Size, element: Meaning) -> Meaning {
  :counted(Counted { ..counted_of(capacity, element), counts: :free })
}

// A plan that read the unused bytes would take 16 times as long with 16 times as many.
fn check(name: Str, with_unused: fn(Size) -> Meaning, named: Size = 0) {
  (quick, slow) = (time_of(with_unused(4096), named), time_of(with_unused(65_536), named))
  if slow > quick * 4 + 100us {
    panic("{name}: {slow} with many unused bytes, and {quick} with few")
  }
}

// Times 100 tests for equality and as many for order, in the best of several rounds. The records
// are all zeros, but for "name" at the start of each of `named` equal parts.
fn time_of(meaning: Meaning, named: Size = 0) -> Duration {
  size = size_of(meaning)
  plan = plan_of(meaning)
  var a = List.filled(size, u8(0))
  for i in 0..named { a[i * (size / named)..][..4].copy_from("name") }
  var b = copy a, best = 1h
  for _ in 0..10 {
    start = Clock.monotonic()
    for _ in 0..100 {
      if not plan.equal(a, b) or plan.compare(a, b) != :equal { panic("a copy isn't equal") }
    }

    best = min(best, Clock.monotonic() - start)
  }

  if named > 0 {
    b[size - size / named + 3] = 'f'
    if plan.equal(a, b) or plan.compare(a, b) != :less { panic("the last name was missed") }
  }

  best
}

// A few live elements among 16 million slots, alone and inside each kind of loop.
fn check_large_capacities() {
  large = Meaning.counted(counted_of(1 << 24, count_size: 4))
  tag = Field("tag", 0, :unsigned(4))
  in_case: List<Case> = [Case { tag: 3, fields: [Field("f", 0, large)] }]
  in_union = Union { size: size_of(large), tag, cases: in_case, otherwise: [] }
  in_otherwise = Union {
    ..in_union,
    cases: [Case { tag: 9, fields: [] }],
    otherwise: in_case[0].fields,
  }

  check_nearly_empty("a large counted field", large)
  check_nearly_empty("an array of them", :array(2, large))
  check_nearly_empty("an array of arrays of them", :array(2, :array(2, large)))
  check_nearly_empty("an array of them in cases", :array(2, :union(in_union)))
  check_nearly_empty("an array of them in otherwise", :array(2, :union(in_otherwise)))
  check_nearly_empty("a counted field of them", :counted(Counted {
    ..counted_of(2, large, count_size: 4),
    elements_offset: 0,
  }))
}

// The first count is 3, and the stale slots are the same in both records. A plan that read those
// would take many minutes.
fn check_nearly_empty(name: Str, meaning: Meaning) {
  size = size_of(meaning)
  plan = plan_of(meaning)
  var a = List.filled(size, u8(0))
  a[0] = 3
  var b = copy a
  start = Clock.monotonic()
  for round in 0..200_000 {
    (a[4], b[4]) = (u8(round % 256), u8(round % 256))
    if not plan.equal(a, b) or plan.compare(a, b) != :equal or plan.hash(a) != plan.hash(b) {
      panic("{name}: a copy isn't equal")
    }

    if Clock.monotonic() - start > 20s { panic("{name}: the time grows with the capacity") }
  }
}
