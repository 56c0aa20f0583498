// Runs pieces that fit in one row, and are the same in every record.

import ./frame { Frame }
import ./pieces { Piece }
import ./shape { Lead, Shape }

pub type Window<n> { pub readonly frame: Frame<n>, is_plain: Bool, shape: Shape<n> }

pub fn Window.fit<n>(run: [Piece], room: Size) -> Window<n>? {
  if not frame.may_fit(run) { return none }
  (fitted, shapes) = try frame.fit<n>([copy run], room)
  Window<n> { frame: fitted, is_plain: shapes[0].is_plain(), shape: shapes[0] }
}

pub simd fn Window.equal(self, a: [u8], b: [u8]) -> Bool? {
  require a.size >= @frame.end, b.size >= @frame.end

  (x, y) = (@frame.load(a), @frame.load(b))
  if @is_plain { @shape.have_same_bytes(x, y) } else { @shape.equal(x, y) }
}

pub simd fn Window.compare(self, a: [u8], b: [u8]) -> Lead {
  require a.size >= @frame.end, b.size >= @frame.end

  (x, y) = (@frame.load(a), @frame.load(b))
  if @is_plain { @shape.compare_plain(x, y) } else { @shape.compare(x, y) }
}

pub simd fn Window.mix(self, state: u64, record: [u8]) -> u64? {
  require record.size >= @frame.end

  row = @frame.load(record)
  if @is_plain { @shape.mix_plain(state, row) } else { @shape.mix(state, row) }
}
