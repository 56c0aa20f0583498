import ../recordplan { Plan }
import ./structs

test "the samples have plenty of each answer, and of equal records whose bytes differ" {
  var rng = random.new(1), less = 0, greater = 0, disguised = 0
  for _ in 0..50 {
    sample = layout(edit rng)
    each_pair(edit rng, sample, (a, b) => match plain.compare(sample, a, b) {
      :less => less += 1
      :greater => greater += 1
      :equal => disguised += Int(a != b)
    })
  }

  expect less > 300 and greater > 300 and disguised > 300
}

test "plenty of random layouts have a padded text, and most have none" {
  var rng = random.new(1), wholly_random = 0, of_any_kind = 0
  for _ in 0..200 {
    wholly_random += Int(has_a_padded_text(layout(edit rng)))
    of_any_kind += Int(has_a_padded_text(structs.any_layout(edit rng)))
  }

  expect 20 < wholly_random < 100 and 20 < of_any_kind < 100
}

fn has_a_padded_text(sample: Layout) -> Bool { Plan(sample).describe().contains("padded text") }
