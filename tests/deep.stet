// Nests layouts in every way, up to their limit and far past it. test/stack.sh runs this with a
// small stack, which no call may run out of. Given a depth, it only tries that one.

import ../recordplan { Case, Counted, Field, Layout, Meaning, Plan, Union }

const limit = 1000

// Where the next level goes. A tag or a count has to be a number, so only big_endians can nest in
// one.
type Place = element | big_endian | field | case | otherwise | tag | slot | count

fn main() {
  if Env.args() is [argument] {
    depth = argument.to_int() else panic("not a depth")
    for place in Place.all { expect_a_plan(place, depth) }
    return
  }

  for place in Place.all {
    expect_a_plan(place, limit)
    for depth in [limit + 1, 200 * limit] { expect_a_refusal(place, depth) }
  }
}

fn expect_a_plan(place: Place, depth: Size) {
  layout = nested(place, depth)
  if layout.fields[0].meaning.size() is none { panic("{place}: it has no size") }

  plan = Plan(layout)
  if plan.describe().is_empty() { panic("{place}: it has no description") }

  // The first byte holds every tag and count, and only the innermost level reads the second.
  (a, b) = ([u8(0), 1], [u8(0), 2])
  if plan.equal(a, b) or plan.compare(a, b) != :less or plan.hash(a) == plan.hash(b) {
    panic("{place}: the innermost field was missed")
  }
}

fn expect_a_refusal(place: Place, depth: Size) {
  layout = nested(place, depth)
  if layout.fields[0].meaning.size() is not none { panic("{place}: {depth} levels have a size") }

  _ = Plan(layout) catch _ { return }
  panic("{place}: {depth} levels got a plan")
}

// A two-byte number inside `depth` levels.
fn nested(place: Place, depth: Size) -> Layout {
  var meaning = Meaning.unsigned(2)
  for level in 1..=depth {
    is_inside_number = place is :tag | :count and level < depth
    meaning = wrapped(meaning, if is_inside_number { :big_endian } else { place })
  }

  holding(meaning)
}

fn wrapped(take inner: Meaning, place: Place) -> Meaning {
  union = Union { size: 2, tag: Field("tag", 0, :unsigned(1)), cases: [], otherwise: [] }
  counted = Counted {
    size: 2,
    count: Field("free", 0, :unsigned(1)),
    counts: :free,
    elements_offset: 0,
    capacity: 1,
    element: :bytes(0),
  }

  match place {
    :element => :array(1, inner)
    :big_endian => :big_endian(inner)
    :field => :record(holding(inner))
    :case => :union(Union { ..union, cases: [Case { tag: 0, fields: [Field("f", 0, inner)] }] })
    :otherwise => :union(Union {
      ..union,
      cases: [Case { tag: 1, fields: [] }],
      otherwise: [Field("f", 0, inner)],
    })
    :tag => :union(Union { ..union, tag: Field("tag", 0, inner) })
    :slot => :counted(Counted { ..counted, element: inner })
    :count => :counted(Counted { ..counted, count: Field("used", 0, inner), counts: :used })
  }
}

fn holding(take meaning: Meaning) -> Layout { Layout { size: 2, fields: [Field("f", 0, meaning)] } }
