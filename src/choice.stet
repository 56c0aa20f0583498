// Runs pieces that fit in one row and include a union. Its tag looks up the row's shape in a table,
// so no branch depends on it.

import ./control { Branch }
import ./frame { Frame }
import ./pieces { Piece }
import ./scalar { Shift }
import ./shape { Lead, Shape }

// The tag is `(word >> tag_shift) & tag_mask`, of the word at `tag_offset`. There's a shape for
// each tag from 0 up, and the last one stands for all the rest.
pub type Choice<n> {
  pub readonly frame: Frame<n>,
  tag_offset: Size,
  tag_shift: Shift,
  tag_mask: u64,
  shapes: List<Shape<n>>,
} where tag_offset + 8 <= frame.end, shapes.size > 0

// The run has to include the piece for its branch's tag.
pub fn Choice.fit<n>(run: [Piece], room: Size) -> Choice<n>? {
  at = try run.find_where(piece => piece is :branch(_))
  :branch(branch) = run[at] else return none
  tag = try branch.tag.whole_bytes()
  if branch.tag.is_big_endian and tag.size > 1 { return none }

  count = try table_size(branch)
  can_fit = frame.may_fit(run[..at])
    and frame.may_fit(run[at + 1..])
    and frame.may_fit(branch.otherwise)
    and branch.arms.all(arm => frame.may_fit(arm.body))
  if not can_fit { return none }

  runs = List.filled_by(count, raw => {
    key = branch.tag.key_of(if branch.tag.kind is :boolean { min(raw, 1) } else { raw })
    run[..at] + branch.body_for(key) + run[at + 1..]
  })

  (fitted, shapes) = try frame.fit<n>(runs, room)
  tag_offset = min(tag.offset, fitted.end - 8)
  tag_shift = 8 * (tag.offset - tag_offset)
  Choice<n> { frame: fitted, tag_offset, tag_shift, tag_mask: branch.tag.mask, shapes }
}

// Returns none if the cases' tags are negative, or would need a table that's large or mostly empty.
fn table_size(branch: Branch<List<Piece>>) -> Size? {
  lowest = branch.tag.value_of((try branch.arms.first()).key)
  highest = branch.tag.value_of((try branch.arms.last()).key)
  if lowest < 0 or highest >= min(16 + 4 * branch.arms.size, 256) { return none }
  Int(highest) + 2
}

// The tag has lanes before those of its case, so the second record's case is the same if it counts.
pub simd fn Choice.equal(self, a: [u8], b: [u8]) -> Bool? {
  require a.size >= @frame.end, b.size >= @frame.end

  @shape_for(a).equal(@frame.load(a), @frame.load(b))
}

pub simd fn Choice.compare(self, a: [u8], b: [u8]) -> Lead {
  require a.size >= @frame.end, b.size >= @frame.end

  @shape_for(a).compare(@frame.load(a), @frame.load(b))
}

pub simd fn Choice.mix(self, state: u64, record: [u8]) -> u64? {
  require record.size >= @frame.end

  @shape_for(record).mix(state, @frame.load(record))
}

pub inline fn Choice.shape_for(self, record: [u8]) -> read Shape<n> {
  require record.size >= @frame.end

  tag = (record.load_le64(@tag_offset) >> @tag_shift) & @tag_mask
  @shapes[Int(min(tag, u64(@shapes.size - 1)))]
}
