// Checks that unused room costs no time, by timing the same values with little room and with a lot.

import recordplan { Case, Counted, Field, Layout, Meaning, Plan, Union }

const little = 4096

fn main() {
  check("16 texts", 65_536, room => :array(16, :text(room)), named: 16)
  check("16 padded texts", 65_536, room => :array(16, :padded_text(room)), named: 16)
  check("16 unions", 65_536, room => :array(16, roomy_union(room)))
  check("16 live unions", 65_536, room => all_live(16, roomy_union(room)))
}

fn roomy_union(room: Size) -> Meaning {
  :union(Union {
    size: 8 + room,
    tag: Field("tag", 0, :unsigned(1)),
    cases: [
      Case { tag: 0, fields: [Field("small", 8, :unsigned(8))] },
      Case { tag: 1, fields: [Field("large", 8, :bytes(room))] },
    ],
    otherwise: [],
  })
}

// It counts its free slots, so every element is live in a record of zeros.
fn all_live(capacity: Size, take element: Meaning) -> Meaning {
  :counted(Counted {
    size: 1 + capacity * size_of(element),
    count: Field("free", 0, :unsigned(1)),
    counts: :free,
    elements_offset: 1,
    capacity,
    element,
  })
}

fn size_of(meaning: Meaning) -> Size { meaning.size() else panic("too large") }

// A plan that read the room would take at least 16 times as long with a lot of it.
fn check(name: Str, lot: Size, with_room: fn(Size) -> Meaning, named: Size = 0) {
  (quick, slow) = (time_of(with_room(little), named), time_of(with_room(lot), named))
  if slow > quick * 4 + 100us {
    panic("{name}: {slow} with a lot of room, and {quick} with little")
  }
}

// Times 100 tests for equality and as many for order, in the best of several rounds. The records
// are all zeros, but for "name" at the start of each of `named` equal parts.
fn time_of(meaning: Meaning, named: Size) -> Duration {
  size = size_of(meaning)
  plan = Plan(Layout { size, fields: [Field("f", 0, meaning)] })
  var a = List.filled(size, u8(0))
  for i in 0..named { a[i * (size / named)..][..4].copy_from("name") }
  var b = copy a, best = 1h
  for _ in 0..10 {
    start = Clock.monotonic()
    for _ in 0..100 {
      if not plan.equal(a, b) or plan.compare(a, b) != :equal { panic("a copy isn't equal") }
    }

    best = min(best, Clock.monotonic() - start)
  }

  if named > 0 {
    b[size - size / named + 3] = 'f'
    if plan.equal(a, b) or plan.compare(a, b) != :less { panic("the last name was missed") }
  }

  best
}
