test "a description shows loops, branches and ranges" {
  choice = Union {
    size: 40,
    tag: Field("tag", 0, :signed(1)),
    cases: [Case { tag: -1, fields: [Field("digest", 8, :bytes(32))] }],
    otherwise: [Field("weight", 4, :big_endian(:float(4)))],
  }

  plan = Plan(Layout { size: 128, fields: [Field("choices", 8, :array(3, :union(choice)))] })
  expect plan.describe() == """
    equality and hashing:
      each 40 bytes of 8..128
        word 0 & 00000000000000ff
        branch on i8 at 0
          case -1
            range 8..40
          otherwise
            f32be at 4
    ordering:
      each 40 bytes of 8..128
        word 0 & 00000000000000ff: i8 at 0
        branch on i8 at 0
          case -1
            range 8..40
          otherwise
            word 4 & 00000000ffffffff: f32be at 4

    """
}
