test "a description shows loops, branches and ranges" {
  choice = Union {
    size: 40,
    tag: Field("tag", 0, :signed(1)),
    cases: [Case { tag: -1, fields: [Field("digest", 8, :bytes(32))] }],
    otherwise: [Field("weight", 4, :big_endian(:float(4)))],
  }

  plan = Plan(Layout { size: 128, fields: [Field("choices", 8, :array(3, :union(choice)))] })
  expect plan.describe() == """
    equality and hashing:
      each 40 bytes of 8..128
        word 0 & 00000000000000ff
        branch on i8 at 0
          case -1
            range 8..40
          otherwise
            f32be at 4
    ordering:
      each 40 bytes of 8..128
        word 0 & 00000000000000ff: i8 at 0
        branch on i8 at 0
          case -1
            range 8..40
          otherwise
            word 4 & 00000000ffffffff: f32be at 4

    """
}

test "a description shows a counted field's count, its capacity and its element's steps" {
  levels = Counted {
    size: 14,
    count: Field("spare", 12, :big_endian(:signed(2))),
    counts: :free,
    elements_offset: 0,
    capacity: 3,
    element: :float(4),
  }

  empty = Counted { ..levels, counts: :used, capacity: 0 }
  ids = Counted { ..levels, element: :unsigned(4) }
  fields: List<Field> = [
    Field("levels", 2, :counted(levels)),
    Field("empty", 16, :counted(empty)),
    Field("ids", 30, :counted(ids)),
  ]
  expect Plan(Layout { size: 44, fields }).describe() == """
    equality and hashing:
      capacity 3, with free slots counted by i16be at 14
        each 4 bytes of 2..14
          f32 at 0
      capacity 0, with used slots counted by i16be at 28
      capacity 3, with free slots counted by i16be at 42, as one range
        each 4 bytes of 30..42
          word 0 & 00000000ffffffff
    ordering:
      capacity 3, with free slots counted by i16be at 14
        each 4 bytes of 2..14
          word 0 & 00000000ffffffff: f32 at 0
      capacity 0, with used slots counted by i16be at 28
      capacity 3, with free slots counted by i16be at 42
        each 4 bytes of 30..42
          word 0 & 00000000ffffffff: u32 at 0

    """
}

test "a description tells a padded text from a plain one" {
  fields: List<Field> = [Field("plain", 0, :text(4)), Field("padded", 4, :padded_text(4))]
  expect Plan(Layout { size: 8, fields }).describe() == """
    equality and hashing:
      text 0..4
      padded text 4..8
    ordering:
      text 0..4
      padded text 4..8

    """
}
