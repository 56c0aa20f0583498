// Runs pieces that fit in one row and include a union. Its tag looks up the row's shape in a table,
// so no branch depends on it.

import ./control { Branch }
import ./frame { Frame }
import ./model { Pair }
import ./order
import ./pieces { Piece }
import ./scalar { Shift }
import ./shape { Lead, Shape }
import ./words { word_at }

part proofs/choice

// The tag is `(word >> tag_shift) & tag_mask`, of the word at `tag_offset`. There's a shape for
// each tag from 0 up, and the last one stands for all the rest.
pub type Choice<n> {
  pub readonly frame: Frame<n>,
  tag_offset: Size,
  tag_shift: Shift,
  tag_mask: u64,
  shapes: List<Shape<n>>,
  // The pieces that it stands for, and those of each shape.
  pub readonly run: ProofOnly<List<Piece>>,
  runs: ProofOnly<List<List<Piece>>>,
} where tag_offset + 8 <= frame.end, shapes.size > 0
  claim @runs.size == @shapes.size, every i, shape in @shapes { @frame.lays_out(shape, @runs[i]) }
  claim every pair: Pair {
    looks_up(@tag_offset, @tag_shift, @tag_mask, @run, @runs, pair)
  }

// The run has to include the piece for its branch's tag.
internal fn Choice.fit<n>(run: [Piece], room: Size) -> Choice<n>? {
  proved require pieces.fit(run, room)
  claim if result is some(choice) { choice.run == run and choice.frame.end <= room }

  at = try run.find_where(piece => piece is :branch(_))
  :branch(branch) = run[at] else return none
  tag = try branch.tag.whole_bytes()
  if branch.tag.is_big_endian and tag.size > 1 { return none }

  prove run[at].fits(room), pieces.follows_its_tag(run, at)
  count = try table_size(branch)
  can_fit = frame.may_fit(run[..at])
    and frame.may_fit(run[at + 1..])
    and frame.may_fit(branch.otherwise)
    and branch.arms.all(arm => frame.may_fit(arm.body))
  if not can_fit { return none }

  var runs = List<List<Piece>>()
  for raw in 0..count {
    invariant runs.size == raw, every i in 0..raw { runs[i] == case_run(run, at, branch, i) }

    runs.push(run[..at] + branch.body_for(branch.tag.key_of(raw)) + run[at + 1..])
  }

  prove every i, each_run in runs {
    every piece in each_run { piece.fits(room) }
  } by {
    case_run_fits(run, at, branch, i, room)
  }

  (fitted, shapes) = try frame.fit<n>(runs, room)
  prove runs[0][at - 1] == :scalar(branch.tag), runs[0][at - 1].fits(fitted.end)
  tag_offset = min(tag.offset, fitted.end - 8)
  tag_shift = 8 * (tag.offset - tag_offset)
  prove every pair: Pair {
    looks_up(tag_offset, tag_shift, branch.tag.mask, run, runs, pair)
  } by {
    table_is_right(run, at, branch, runs, tag_offset, pair)
  }

  Choice<n> {
    frame: fitted,
    tag_offset,
    tag_shift,
    tag_mask: branch.tag.mask,
    shapes,
    run: proof_only(run),
    runs: proof_only(runs),
  }
}

// Returns none if the cases' tags are negative, or would need a table that's large or mostly empty.
fn table_size(branch: Branch<List<Piece>>) -> Size? {
  proved require branch.tag.kind is not :float(_)
  claim if result is some(count) { is_table_size(branch, count) }

  if branch.tag.kind is :boolean { return 2 }
  lowest = branch.tag.value_of((try branch.arms.first()).key)
  highest = branch.tag.value_of((try branch.arms.last()).key)
  if lowest < 0 or highest >= min(16 + 4 * branch.arms.size, 256) { return none }
  Int(highest) + 2
}

// The tag has lanes before those of its case, so the second record's case is the same if it counts.
pub simd fn Choice.equal(self, a: [u8], b: [u8]) -> Bool? {
  require a.size >= @frame.end, b.size >= @frame.end
  claim if result is some(is_equal) { is_equal == (pieces.order(@run, Pair { a, b }) is :equal) }

  proof shape_stands_for_records(self, a, b, 0)
  @shape_for(a).equal(@frame.load(a), @frame.load(b))
}

pub simd fn Choice.compare(self, a: [u8], b: [u8]) -> Lead {
  require a.size >= @frame.end, b.size >= @frame.end
  claim result.allows(pieces.order(@run, Pair { a, b }))

  proof shape_stands_for_records(self, a, b, 0)
  @shape_for(a).compare(@frame.load(a), @frame.load(b))
}

pub simd fn Choice.mix(self, state: u64, record: [u8]) -> u64? {
  require record.size >= @frame.end

  @mix_row(state, record)
}

pub inline fn Choice.mix_row(self, state: u64, record: [u8]) -> u64? {
  require record.size >= @frame.end
  claim never panics

  @shape_for(record).mix(state, @frame.load(record))
}

pub inline fn Choice.shape_for(self, record: [u8]) -> read Shape<n> {
  require record.size >= @frame.end
  claim identical(
    result,
    @shapes[position(@tag_offset, @tag_shift, @tag_mask, @shapes.size, record, 0)],
  )

  tag = (record.load_le64(@tag_offset) >> @tag_shift) & @tag_mask
  @shapes[Int(min(tag, u64(@shapes.size - 1)))]
}
