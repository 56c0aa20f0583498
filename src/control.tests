import ./equality
import ./hashing
import ./order { Order }
import ./ordering
import ./pieces { Piece }

const first_byte = Scalar(words.Span { offset: 0, size: 1 }, false, 0, 8, :integer(0))

test "a branch finds the arm for each tag, however they're numbered" {
  tags: List<u8> = each([], [0, 1, 2], [7, 5, 6], [255, 0, 2, 3, 40])
  branch = Branch<Int>.new(first_byte, tags.map(tag => Arm { key: tag, body: Int(tag) }), -1)
  for tag in 0..256 {
    expect branch.select([u8(tag)], 0) == if tags.has(u8(tag)) { tag } else { -1 }
  }
}

test "a branch drops the arms that are the same as its fallback" {
  branch = Branch<Int>.new(first_byte, [Arm { key: 1, body: 0 }, Arm { key: 2, body: 1 }], 0)
  expect branch.arms == [Arm { key: 2, body: 1 }]
}

test "a loop skips to the start of the next element that differs" {
  repeat = Repeat { span: words.Span { offset: 1, size: 9 }, stride: 3, body: 0 }
  a = [u8(0); 12]
  b: [u8; 12] = [9, 9, 0, 0, 9, 0, 0, 0, 0, 9, 0, 9]
  expect repeat.next_to_compare(a, b, 2, 11) == 2
  expect repeat.next_to_compare(a, b, 5, 11) == 8
  expect repeat.next_to_compare(a, b, 11, 11) is none
  expect repeat.next_to_compare(a, b, 5, 8) is none
}

test "a loop skips no element that's wasteful, since it would read all its unused bytes" {
  repeat = Repeat { span: words.Span { offset: 0, size: 6 }, stride: 3, body: 0, is_wasteful: true }
  same = [u8(0); 6]
  expect repeat.next_to_compare(same, same, 3, 6) == 3
  expect repeat.next_to_compare(same, same, 6, 6) is none
}

// A count, and then three slots of one byte.
fn short_string() -> List<Piece> {
  body: List<Piece> = [:scalar(first_byte)]
  counted = CountedRepeat {
    length: Length { count: first_byte, counts_free: false, capacity: 3 },
    slots: Repeat { span: words.Span { offset: 1, size: 3 }, stride: 1, body },
  }

  [:counted(counted)]
}

test "a counted field's steps visit its live elements, and then its length" {
  steps = ordering.plan(short_string(), proof_only(4))
  checks = equality.plan(short_string(), proof_only(4))
  (a, b, expected): (List<u8>, List<u8>, Order) = each(
    ([1, 7, 0, 0], [1, 7, 9, 9], :equal),
    ([2, 7, 7, 0], [1, 8, 0, 0], :less),
    ([2, 7, 0, 0], [1, 7, 9, 9], :greater),
    ([3, 7, 7, 7], [3, 7, 7, 8], :less),
  )

  expect ordering.compare(steps, a, b, 0) == expected
  expect checks.agree(a, b, 0) == (expected == :equal)
  hash_alike = hashing.mix_checks(0, checks, a, 0) == hashing.mix_checks(0, checks, b, 0)
  expect hash_alike == (expected == :equal)
}
