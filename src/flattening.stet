// Flattens a checked layout into pieces. Nested records disappear and short arrays are unrolled, so
// that their fields can merge with neighbors.

import ./control { Arm, Branch, CountedRepeat, Repeat, Stride }
import ./layout { Bits, Counted, Field, Layout, Meaning, Union, size_of }
import ./length { Length }
import ./model { Pair, then }
import ./pieces { Piece, elements_order, fit, order }
import ./scalar { Kind, Scalar }
import ./waste
import ./words { Span }

part proofs/flattening

// A larger array stays a loop, so a plan's size doesn't depend on its arrays' lengths.
const max_unrolled_size = 32

internal fn flatten(layout: Layout) -> List<Piece> {
  proved require model.are_valid(layout.fields, layout.size)
  claim fit(result, layout.size)
  claim every pair: Pair {
    order(result, pair) == model.fields_order(layout.fields, false, pair)
  }

  of_fields(layout.fields, 0, false, proof_only(layout.size))
}

fn of_fields(
  fields: [Field],
  base: Size,
  is_big_endian: Bool,
  room: ProofOnly<Size>,
) -> List<Piece> {
  proved require model.are_valid(fields, room - base)
  claim fit(result, room)
  claim every pair: Pair {
    order(result, pair) == model.fields_order(fields, is_big_endian, pair.moved(base))
  }

  var run = List<Piece>()
  add_fields(edit run, fields, base, is_big_endian, room)
  run
}

fn add_fields(
  edit run: List<Piece>,
  fields: [Field],
  base: Size,
  is_big_endian: Bool,
  room: ProofOnly<Size>,
) {
  proved require fit(run, room), model.are_valid(fields, room - base)
  claim fit(run, room)
  claim every pair: Pair {
    order(run, pair)
      == then(order(old run, pair), model.fields_order(fields, is_big_endian, pair.moved(base)))
  }

  for done, field in fields {
    invariant every pair: Pair {
      order(run, pair) == then(
        order(old run, pair),
        model.fields_order(fields[..done], is_big_endian, pair.moved(base)),
      )
    }

    add(edit run, field.meaning, base + field.offset, is_big_endian, room)
  }
}

fn add(
  edit run: List<Piece>,
  meaning: Meaning,
  offset: Size,
  is_big_endian: Bool,
  room: ProofOnly<Size>,
) {
  proved require fit(run, room), can_lie_at(meaning, offset, room)
  claim fit(run, room)
  claim every pair: Pair {
    order(run, pair)
      == then(order(old run, pair), model.value_order(meaning, is_big_endian, pair.moved(offset)))
  }

  span = Span { offset, size: size_of(meaning) else panic("a checked layout's fields have sizes") }
  if span.size == 0 {
    prove every pair: Pair { model.value_order(meaning, is_big_endian, pair) is :equal } by {
      nothing_is_equal(meaning, is_big_endian, pair)
    }

    return
  }

  match meaning {
    :unsigned(_) | :signed(_) | :unsigned_bits(_) | :signed_bits(_) | :boolean(_) | :float(_) =>
      run.push(:scalar(scalar_of(meaning, offset, is_big_endian)))
    :bytes(_) => run.push(:bytes(span))
    :text(_) => run.push(:text(span))
    :padded_text(_) => run.push(:padded_text(span))
    :array(count, element) => add_array(edit run, element, count, span, is_big_endian, room)
    :record(layout) => add_fields(edit run, layout.fields, offset, is_big_endian, room)
    :union(union) => add_union(edit run, union, offset, is_big_endian, room)
    :big_endian(inner) => add(edit run, inner, offset, true, room)
    :counted(counted) => run.push(:counted(counted_repeat_of(counted, offset, is_big_endian, room)))
  }
}

fn add_array(
  edit run: List<Piece>,
  element: Meaning,
  count: Size,
  span: Span,
  is_big_endian: Bool,
  room: ProofOnly<Size>,
) {
  proved require fit(run, room), model.is_valid(element), model.has_a_size(element)
  proved require span.size == count * model.size_of(element), 0 < span.size <= room - span.offset
  claim fit(run, room)
  claim every pair: Pair {
    order(run, pair) == then(
      order(old run, pair),
      model.elements_order(element, count, is_big_endian, pair.moved(span.offset)),
    )
  }

  stride = span.size / count
  if count == 1 or span.size <= max_unrolled_size {
    for i in 0..count {
      add(edit run, element, span.offset + i * stride, is_big_endian, room)
    }

    return
  }

  if repeat_of(element, span, stride, is_big_endian) is some(repeat) { run.push(:repeat(repeat)) }
}

// Returns none if the element has nothing to compare.
fn repeat_of(
  element: Meaning,
  span: Span,
  stride: Stride,
  is_big_endian: Bool,
) -> Repeat<List<Piece>>? {
  proved require model.is_valid(element),
    model.has_a_size(element),
    stride == model.size_of(element)
  claim if result is some(repeat) {
    repeat.span == span and repeat.stride == stride and fit(repeat.body, stride)
  }

  claim every count: Int, pair: Pair {
    model.elements_order(element, count, is_big_endian, pair)
      == if result is some(repeat) {
        elements_order(repeat.body, stride, count, pair)
      } else {
        :equal
      }
  }

  var body = List<Piece>()
  add(edit body, element, 0, is_big_endian, proof_only(stride))
  prove every count: Int, pair: Pair {
    model.elements_order(element, count, is_big_endian, pair)
      == if body.size > 0 { elements_order(body, stride, count, pair) } else { :equal }
  } by {
    elements_are_the_models(body, element, count, is_big_endian, pair)
  }

  if body.is_empty() { return none }
  Repeat { span, stride, body, is_wasteful: waste.is_wasteful(body, stride) }
}

fn counted_repeat_of(
  counted: Counted,
  offset: Size,
  is_big_endian: Bool,
  room: ProofOnly<Size>,
) -> CountedRepeat<List<Piece>> {
  proved require model.is_valid_counted(counted), offset + counted.size <= room
  claim Piece.counted(result).fits(room)
  claim every pair: Pair {
    Piece.counted(result).order(pair)
      == model.counted_order(counted, is_big_endian, pair.moved(offset))
  }

  proof counts_are_integers(counted.count.meaning)
  length = Length {
    count: scalar_of(counted.count.meaning, offset + counted.count.offset, is_big_endian),
    counts_free: counted.counts is :free,
    capacity: counted.capacity,
  }

  stride = size_of(counted.element) else panic("a checked layout's elements have sizes")
  span = Span { offset: offset + counted.elements_offset, size: counted.capacity * stride }

  // With no capacity, the element may be larger than its field. Planning it anyway would let nested
  // arrays unroll without limit.
  slots = if span.size == 0 {
    none
  } else {
    repeat_of(counted.element, span, stride, is_big_endian)
  }

  flat = CountedRepeat { length, slots }
  prove length.fits(room)
  prove span.size == 0 or span.size / stride == counted.capacity
  prove every pair: Pair {
    Piece.counted(flat).order(pair)
      == model.counted_order(counted, is_big_endian, pair.moved(offset))
  } by {
    if span.size == 0 {
      no_elements_are_equal(
        counted.element,
        length.live_in_both(pair),
        is_big_endian,
        pair.moved(span.offset),
      )
    }
  }

  flat
}

fn add_union(
  edit run: List<Piece>,
  union: Union,
  offset: Size,
  is_big_endian: Bool,
  room: ProofOnly<Size>,
) {
  proved require fit(run, room), model.is_valid_union(union), offset + union.size <= room
  claim fit(run, room)
  claim every pair: Pair {
    order(run, pair)
      == then(order(old run, pair), model.union_order(union, is_big_endian, pair.moved(offset)))
  }

  branch = branch_of(union, offset, is_big_endian, room)
  run.push(:scalar(branch.tag))
  if branch.arms.is_empty() { run.extend(branch.otherwise) } else { run.push(:branch(branch)) }
}

fn branch_of(
  union: Union,
  offset: Size,
  is_big_endian: Bool,
  room: ProofOnly<Size>,
) -> Branch<List<Piece>> {
  proved require model.is_valid_union(union), offset + union.size <= room
  claim Piece.branch(result).fits(room)
  claim every pair: Pair {
    then(result.tag.order(pair), Piece.branch(result).order(pair))
      == model.union_order(union, is_big_endian, pair.moved(offset))
  }

  tag = scalar_of(union.tag.meaning, offset + union.tag.offset, is_big_endian)
  var arms = List<Arm<List<Piece>>>()
  for done, case in union.cases {
    invariant arms.size == done
    invariant every i, arm in arms {
      arm.key == union.cases[i].tag + tag.bias() and arm.key <= tag.mask and fit(arm.body, room)
    }

    invariant every i, arm in arms {
      every pair: Pair {
        order(arm.body, pair)
          == model.fields_order(union.cases[i].fields, is_big_endian, pair.moved(offset))
      }
    }

    body = of_fields(case.fields, offset, is_big_endian, room)
    arms.push(Arm { key: tag.key_of(case.tag), body })
  }

  Branch<List<Piece>>.new(tag, arms, of_fields(union.otherwise, offset, is_big_endian, room))
}

fn scalar_of(meaning: Meaning, offset: Size, is_big_endian: Bool) -> Scalar {
  proved require model.is_valid(meaning), meaning is :float(_) or model.can_be_a_tag(meaning)
  proved require offset + model.size_of(meaning) <= model.max_size
  claim result.limit() <= offset + model.size_of(meaning)
  claim (result.kind is :float(_)) == (meaning is :float(_))
  claim if model.can_be_a_count(meaning) { result.kind is :integer(_) }
  claim every value: i128 {
    if model.can_hold(meaning, value) { 0 <= value + result.bias() <= result.mask }
  }

  claim every pair: Pair {
    result.key_at(pair.a, pair.base) - result.bias()
        == model.number(meaning, is_big_endian, pair.a, pair.base + offset)
      and result.key_at(pair.b, pair.base) - result.bias()
        == model.number(meaning, is_big_endian, pair.b, pair.base + offset)
  }

  (bits, kind) = match meaning {
    :unsigned(size) => (all_of(size), Kind.integer(0))
    :signed(size) => (all_of(size), signed(8 * size))
    :unsigned_bits(bits) => (bits, Kind.integer(0))
    :signed_bits(bits) => (bits, signed(bits.count))
    :boolean(size) => (all_of(size), Kind.boolean)
    :float(size) => (all_of(size), Kind.float(scalar.infinity_bits(size)))
    :big_endian(inner) => return scalar_of(inner, offset, true)
    :bytes(_) | :text(_) | :padded_text(_) | :array(_, _) | :record(_) | :union(_) | :counted(_) =>
      panic("not a number")
  }

  number = Scalar(Span { offset, size: bits.size }, is_big_endian, bits.low, bits.count, kind)
  prove every pair: Pair {
    number.key_at(pair.a, pair.base) - number.bias()
        == model.number(meaning, is_big_endian, pair.a, pair.base + offset)
      and number.key_at(pair.b, pair.base) - number.bias()
        == model.number(meaning, is_big_endian, pair.b, pair.base + offset)
  } by {
    key_is_the_models(number, bits, meaning, pair.a, pair.base)
    key_is_the_models(number, bits, meaning, pair.b, pair.base)
  }

  number
}

fn all_of(size: Size) -> Bits {
  require size <= 8

  Bits { size, low: 0, count: 8 * size }
}

fn signed(bit_count: Size) -> Kind {
  require 1 <= bit_count <= 64

  :integer(u64(1) << (bit_count - 1))
}
