// Runs pieces that fit in one row, and are the same in every record.

import ./frame { Frame }
import ./model { Pair }
import ./pieces { Piece }
import ./shape { Lead, Shape }

pub type Window<n> {
  pub readonly frame: Frame<n>,
  is_plain: Bool,
  shape: Shape<n>,
  pub readonly run: ProofOnly<List<Piece>>,
}
  claim @frame.lays_out(@shape, @run), @is_plain == @shape.is_plain()

internal fn Window.fit<n>(run: [Piece], room: Size) -> Window<n>? {
  proved require pieces.fit(run, room)
  claim if result is some(window) { window.run == run and window.frame.end <= room }

  if not frame.may_fit(run) { return none }
  (fitted, shapes) = try frame.fit<n>([copy run], room)
  Window<n> {
    frame: fitted,
    is_plain: shapes[0].is_plain(),
    shape: shapes[0],
    run: proof_only(run),
  }
}

pub simd fn Window.equal(self, a: [u8], b: [u8]) -> Bool? {
  require a.size >= @frame.end, b.size >= @frame.end
  claim if result is some(is_equal) { is_equal == (pieces.order(@run, Pair { a, b }) is :equal) }

  (x, y) = (@frame.load(a), @frame.load(b))
  proof frame.rows_stand_for_records(@frame, @shape, @run, x, y, Pair { a, b })
  if @is_plain { @shape.have_same_bytes(x, y) } else { @shape.equal(x, y) }
}

pub simd fn Window.compare(self, a: [u8], b: [u8]) -> Lead {
  require a.size >= @frame.end, b.size >= @frame.end
  claim result.allows(pieces.order(@run, Pair { a, b }))

  (x, y) = (@frame.load(a), @frame.load(b))
  proof frame.rows_stand_for_records(@frame, @shape, @run, x, y, Pair { a, b })
  if @is_plain { @shape.compare_plain(x, y) } else { @shape.compare(x, y) }
}

pub simd fn Window.mix(self, state: u64, record: [u8]) -> u64? {
  require record.size >= @frame.end

  row = @frame.load(record)
  if @is_plain { @shape.mix_plain(state, row) } else { @shape.mix(state, row) }
}

pub proof fn equal_records_mix_alike<n>(window: Window<n>, state: u64, a: [u8], b: [u8]) {
  require a.size >= window.frame.end, b.size >= window.frame.end
  require pieces.order(window.run, Pair { a, b }) is :equal
  claim window.mix(state, a) == window.mix(state, b)

  (x, y) = (window.frame.load(a), window.frame.load(b))
  frame.rows_stand_for_records(window.frame, window.shape, window.run, x, y, Pair { a, b })
  shape.alike_rows_mix_alike(window.shape, state, x, y)
}
