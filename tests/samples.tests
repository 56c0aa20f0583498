test "the samples have plenty of each answer, and of equal records whose bytes differ" {
  var rng = random.new(1), less = 0, greater = 0, disguised = 0
  for _ in 0..50 {
    sample = layout(edit rng)
    each_pair(edit rng, sample, (a, b) => match plain.compare(sample, a, b) {
      :less => less += 1
      :greater => greater += 1
      :equal => disguised += Int(a != b)
    })
  }

  expect less > 300 and greater > 300 and disguised > 300
}
