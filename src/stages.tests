import ./control { Repeat, Vector }
import ./length { Length }
import ./scalar { Scalar }
import ./words { Span }

// A count, and then room for three bytes.
fn short_string() -> List<Stage> {
  byte = Scalar(Span { offset: 0, size: 1 }, false, 0, 8, :integer(0))
  body: List<Piece> = [:scalar(byte)]
  vector = Vector {
    length: Length { count: byte, counts_free: false, capacity: 3 },
    slots: Repeat { span: Span { offset: 1, size: 3 }, stride: 1, body },
  }

  [Stage([:vector(vector)], :general, 4)]
}

test "a vector's steps visit its live elements, and then its length" {
  stages = short_string()
  (a, b, expected): (List<u8>, List<u8>, Order) = each(
    ([1, 7, 0, 0], [1, 7, 9, 9], :equal),
    ([2, 7, 7, 0], [1, 8, 0, 0], :less),
    ([2, 7, 0, 0], [1, 7, 9, 9], :greater),
    ([3, 7, 7, 7], [3, 7, 7, 8], :less),
  )

  expect compare(stages, a, b) == expected
  expect all_agree(stages, a, b) == (expected == :equal)
  expect (mix(0, stages, a) == mix(0, stages, b)) == (expected == :equal)
}
