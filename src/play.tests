data Tally { goals_for: Int = 0, goals_against: Int = 0, shifts: List<Int> = [] }

// Plays as long as twenty games, with the same two lines out throughout.
fn tally(ours: Strength, theirs: Strength) -> Tally {
  var rng = random.new(7), puck = face_off(edit rng), result = Tally {}, seconds = 0
  for _ in 0..18_000 {
    seconds += 1
    outcome = puck.advance(ours, theirs, seconds, edit rng)
    expect puck.position.abs() < goal_line and puck.passer != puck.carrier
    if outcome is :play_on | :rebound { continue }
    if outcome is :goal and puck.side is :us { result.goals_for += 1 }
    if outcome is :goal and puck.side is :them { result.goals_against += 1 }
    result.shifts.push(seconds)
    (puck, seconds) = (face_off(edit rng), 0)
  }

  result
}

const average = Strength { attack: 45, defence: 45 }

test "even lines score two to five goals a game each" {
  even = tally(average, average)
  expect 40 <= even.goals_for <= 100 and 40 <= even.goals_against <= 100
}

test "there's no telling how long a shift will be" {
  shifts = tally(average, average).shifts.sorted()
  expect shortest_shift <= shifts[0] < 12 and shifts[shifts.size - 1] > 150
  expect 30 <= shifts.sum() / shifts.size <= 55
}

test "attack makes goals, and defence prevents them" {
  even = tally(average, average)
  expect tally(Strength { attack: 70, defence: 45 }, average).goals_for > even.goals_for * 3 / 2
  expect tally(Strength { attack: 45, defence: 70 }, average).goals_against < even.goals_against / 2
}
