test "at least eight children can go on, and nobody misses over three whistles running" (
  seed: Int,
) {
  var rng = random.new(seed), absences = Absences.new(), missed = [0; team_size]
  for _ in 0..200 {
    _ = absences.pass_whistle(edit rng)
    available = absences.available()
    expect available.size >= 8
    for id in roster.ids() {
      missed[id] = if available.has(id) { 0 } else { missed[id] + 1 }
      expect missed[id] <= 3
    }
  }
}

test "a child who has a mishap is away for the whistles that it lasts" {
  var rng = random.new(1), absences = Absences.new(), seen = 0
  for _ in 0..100 {
    absence = absences.pass_whistle(edit rng) else continue
    seen += 1
    for _ in 0..absence.whistles_left {
      expect absences.mishap_of(absence.id) == absence.mishap
      _ = absences.pass_whistle(edit rng)
    }

    expect absences.available().has(absence.id)
  }

  expect seen > 5
}
