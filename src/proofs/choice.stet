part of choice

// The position in the table of a record's shape.
spec fn position(offset: Int, shift: Shift, mask: u64, count: Int, record: [u8], base: Int) -> Int {
  min(Int((word_at(record, base + offset) >> shift) & mask), count - 1)
}

// Whether the first record's tag finds pieces that order the pair as `run` does, and an equal
// record's tag finds the same ones.
spec fn looks_up(
  offset: Int,
  shift: Shift,
  mask: u64,
  run: [Piece],
  runs: [List<Piece>],
  pair: Pair,
) -> Bool {
  at = position(offset, shift, mask, runs.size, pair.a, pair.base)
  runs.size > 0
    and pieces.order(runs[at], pair) == pieces.order(run, pair)
    and (pieces.order(run, pair) is not :equal
      or at == position(offset, shift, mask, runs.size, pair.b, pair.base))
}

spec fn is_table_size(branch: Branch<List<Piece>>, count: Int) -> Bool {
  if branch.tag.kind is :boolean { return count == 2 }
  2 <= count <= 257
    and (every arm in branch.arms { 0 <= arm.key - branch.tag.bias() < count - 1 })
    and any arm in branch.arms { arm.key - branch.tag.bias() == count - 2 }
}

// The pieces of a record whose tag has this value.
spec fn case_run(run: [Piece], at: Int, branch: Branch<List<Piece>>, value: Int) -> [Piece] {
  require 0 <= at < run.size

  run[..at] + branch.body(u64.wrap(value + branch.tag.bias())) + run[at + 1..]
}

proof fn case_run_fits(run: [Piece], at: Int, branch: Branch<List<Piece>>, value: Int, room: Int) {
  require 0 <= at < run.size, run[at] == :branch(branch), pieces.fit(run, room)
  claim every piece in case_run(run, at, branch, value) { piece.fits(room) }
}

proof fn table_is_right(
  run: [Piece],
  at: Int,
  branch: Branch<List<Piece>>,
  runs: [List<Piece>],
  offset: Int,
  pair: Pair,
) {
  spec tag = branch.tag

  require 0 < at < run.size, run[at] == :branch(branch), run[at - 1] == :scalar(tag)
  require tag.fills_its_bytes(), not tag.is_big_endian or tag.bit_count() == 8
  require tag.kind is not :float(_), every arm in branch.arms { arm.key <= tag.mask }
  require offset <= tag.start(), tag.limit() <= offset + 8, is_table_size(branch, runs.size)
  require every i in 0..runs.size { runs[i] == case_run(run, at, branch, i) }

  claim looks_up(offset, 8 * (tag.start() - offset), tag.mask, run, runs, pair)

  tag_is_read(tag, offset, pair.a, pair.base)
  tag_is_read(tag, offset, pair.b, pair.base)
  word = word_at(pair.a, pair.base + tag.offset)
  value = min(Int(tag.bits(word)), runs.size - 1)
  table_has_the_body(branch, runs.size, word)
  body = branch.body(tag.key_at(pair.a, pair.base))
  prove runs[value] == run[..at] + body + run[at + 1..]
  prove run == run[..at] + [run[at]] + run[at + 1..]
  prove pieces.order([run[at]], pair) == pieces.order(body, pair)
  if pieces.order(run, pair) is :equal {
    prove run[at - 1].order(pair) is :equal
    scalar.key_is_biased(tag, word)
    scalar.key_is_biased(tag, word_at(pair.b, pair.base + tag.offset))
    prove value == min(Int(tag.bits(word_at(pair.b, pair.base + tag.offset))), runs.size - 1)
  }
}

proof fn tag_is_read(tag: scalar.Scalar, offset: Int, record: [u8], base: Int) {
  spec word = word_at(record, base + tag.offset)

  require tag.fills_its_bytes(), not tag.is_big_endian or tag.bit_count() == 8
  require offset <= tag.start(), tag.limit() <= offset + 8

  claim (word_at(record, base + offset) >> (8 * (tag.start() - offset))) & tag.mask
    == tag.bits(word)
  claim tag.key_at(record, base) == tag.key(word), tag.bits(word) < 1 << tag.bit_count()

  scalar.whole_bytes_are_the_models(tag, record, base)
  scalar.integer_in_a_word(record, base + offset, tag.start() - offset, tag.bit_count() / 8)
}

// A tag that's past the end of the table, or negative, has no arm, and nor has the last entry's.
proof fn table_has_the_body(branch: Branch<List<Piece>>, count: Int, word: u64) {
  spec tag = branch.tag

  require tag.kind is not :float(_), every arm in branch.arms { arm.key <= tag.mask }
  require is_table_size(branch, count)

  claim branch.body(u64.wrap(min(Int(tag.bits(word)), count - 1) + tag.bias()))
    == branch.body(tag.key(word))

  scalar.key_is_biased(tag, word)
  prove tag.bits(word) <= tag.mask, tag.mask + 1 == 1 << tag.bit_count()
}

pub proof fn shape_stands_for_records<n>(choice: Choice<n>, a: [u8], b: [u8], base: Int) {
  spec answer = pieces.order(choice.run, Pair { a, b, base })
  spec (x, y) = (choice.frame.load(a[base..]), choice.frame.load(b[base..]))
  spec found = choice.shape_for(a[base..])

  require 0 <= base, base + choice.frame.end <= min(a.size, b.size)

  claim if found.ties(x, y) { answer is :equal }
  claim if found.tells_apart(x, y) { answer is not :equal }
  claim every verdict: order.Order {
    if found.has_verdict(x, y, verdict) { answer == verdict }
  }

  claim if answer is :equal {
    identical(found, choice.shape_for(b[base..]))
      and every group in found.groups { group.is_alike(x, y) }
  }

  pair = Pair { a, b, base }
  words.word_of_the_rest(b, base, choice.tag_offset)
  at = position(choice.tag_offset, choice.tag_shift, choice.tag_mask, choice.shapes.size, a, base)
  prove looks_up(
    choice.tag_offset, choice.tag_shift, choice.tag_mask, choice.run, choice.runs, pair,
  )
  prove identical(found, choice.shapes[at])
  frame.rows_stand_for_records(choice.frame, choice.shapes[at], choice.runs[at], x, y, pair)
}

pub proof fn equal_records_mix_alike<n>(
  choice: Choice<n>,
  state: u64,
  a: [u8],
  b: [u8],
  base: Int,
) {
  require 0 <= base, base + choice.frame.end <= min(a.size, b.size)
  require pieces.order(choice.run, Pair { a, b, base }) is :equal
  claim choice.mix_row(state, a[base..]) == choice.mix_row(state, b[base..])

  shape_stands_for_records(choice, a, b, base)
  (x, y) = (choice.frame.load(a[base..]), choice.frame.load(b[base..]))
  shape.alike_rows_mix_alike(choice.shape_for(a[base..]), state, x, y)
}
