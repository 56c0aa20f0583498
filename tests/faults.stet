// Plants faults in random layouts. Each layout is built from its fault outward, and the path that
// its error should have is built with it.

import random { Rng }
import ../recordplan { Bits, Case, Counted, Field, Layout, LayoutError, Meaning, Problem, Union }

// The size of every record, union and counted field here.
const size = 16

// What holds the next level. The first five hold it in a field.
type Holder = record | case | otherwise | tag | count | array | slots | big_endian

// A meaning with a fault in it, and the steps from the field that has it to the field at fault.
data Planted { meaning: Meaning, path: List<Text> = [], problem: Problem }

// A layout with one fault, and the error that it should get.
pub data Faulty { layout: Layout, error: LayoutError }

// One layout for each kind of fault but `:too_deep`, which lies up to four levels down.
pub fn of_each_kind(edit rng: Rng) -> List<Faulty> {
  var layouts = List<Faulty>()
  for first in faults(edit rng) {
    var planted = first
    for _ in 0..rng.below(5) {
      holder = Holder.all[rng.below(Holder.all.size)]
      planted = held_by(edit rng, holder, planted)
    }

    layouts.push(in_a_record(edit rng, planted))
  }

  layouts
}

pub fn too_deep(edit rng: Rng) -> Faulty {
  var deep = Meaning.unsigned(1)
  for _ in 0..1001 { deep = :big_endian(deep) }
  in_a_record(edit rng, Planted { meaning: deep, problem: :too_deep })
}

fn in_a_record(edit rng: Rng, planted: Planted) -> Faulty {
  (fields, step) = among_others(edit rng, planted.meaning)
  path = ([step] + planted.path).join(".")
  Faulty { layout: Layout { size, fields }, error: LayoutError { path, problem: planted.problem } }
}

// One of each kind.
fn faults(edit rng: Rng) -> List<Planted> {
  stray = Planted { meaning: :bytes(size + 1), problem: :does_not_fit }
  holder = Holder.all[rng.below(5)]
  empty = Case { tag: 7, fields: [] }
  [
    held_by(edit rng, holder, stray),
    held_by(edit rng, :tag, Planted { meaning: :float(4), problem: :unsuitable_tag }),
    held_by(edit rng, :count, Planted { meaning: :boolean(1), problem: :unsuitable_count }),
    Planted { meaning: :float(3), problem: :unsupported_size(3) },
    Planted { meaning: :signed_bits(Bits { size: 1, low: 0, count: 0 }), problem: :bad_bit_range },
    Planted {
      meaning: :union(Union { ..sound_union(), cases: [empty, empty] }),
      problem: :repeated_tag(7),
    },
    Planted {
      meaning: :union(Union { ..sound_union(), cases: [Case { tag: -1, fields: [] }] }),
      problem: :impossible_tag(-1),
    },
    Planted {
      meaning: :counted(Counted { ..sound_counted(), capacity: size + 1 }),
      problem: :capacity_does_not_fit,
    },
  ]
}

fn held_by(edit rng: Rng, holder: Holder, take inner: Planted) -> Planted {
  (fields, listed) = among_others(edit rng, inner.meaning)
  (single, alone) = perhaps_named(edit rng, inner.meaning, "#{holder.name}")
  cases = List.filled_by(rng.below(3), tag => Case { tag, fields: sound_fields(edit rng) })
  union = Union { ..sound_union(), cases, otherwise: sound_fields(edit rng) }
  (meaning, steps): (Meaning, List<Text>) = match holder {
    :record => (:record(Layout { size, fields }), [listed])
    :case => (:union(Union { ..union, cases: union.cases + [Case { tag: 9, fields }] }), [listed])
    :otherwise => (:union(Union { ..union, otherwise: fields }), [listed])
    :tag => (:union(Union { ..union, tag: single }), [alone])
    :count => (:counted(Counted { ..sound_counted(), count: single }), [alone])
    :array => (:array(1, inner.meaning), [])
    :slots => (:counted(Counted { ..sound_counted(), element: inner.meaning }), [])
    :big_endian => (:big_endian(inner.meaning), [])
  }

  Planted { meaning, path: steps + inner.path, problem: inner.problem }
}

// Returns a list that has a field with this meaning, and what a path should call that field.
fn among_others(edit rng: Rng, meaning: Meaning) -> (List<Field>, Text) {
  before = sound_fields(edit rng)
  (field, step) = perhaps_named(edit rng, meaning, "#{before.size}")
  (before + [field] + sound_fields(edit rng), step)
}

fn perhaps_named(edit rng: Rng, meaning: Meaning, stand_in: Str) -> (Field, Text) {
  if rng.chance(0.6) { return (Field("", 0, meaning), stand_in) }
  name = "f{rng.below(100)}"
  (Field(name, 0, meaning), name)
}

fn sound_fields(edit rng: Rng) -> List<Field> {
  List.filled_by(
    rng.below(4),
    _ => Field(if rng.chance(0.5) { "" } else { "other" }, 0, :signed(1)),
  )
}

fn sound_union() -> Union {
  Union { size, tag: Field("", 0, :unsigned(1)), cases: [], otherwise: [] }
}

fn sound_counted() -> Counted {
  Counted {
    size,
    count: Field("", 0, :unsigned(1)),
    counts: :used,
    elements_offset: 0,
    capacity: 1,
    element: :unsigned(1),
  }
}
