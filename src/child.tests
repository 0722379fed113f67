fn after_skating(rating: Rating, seconds: Size) -> Child {
  var child = Child.new("Pip", Skills { attack: rating, defence: rating })
  for _ in 0..seconds { child.skate() }
  child
}

test "25 seconds on the bench undo a minute on the ice" {
  var child = after_skating(10, 60)
  expect child.tiredness == 300
  child.rest(24)
  expect child.tiredness == 12
  child.rest(1)
  expect child.tiredness == 0 and child.seconds_this_season == 60
}

test "an exhausted child has half of their skills" {
  child = after_skating(90, 200)
  expect child.tiredness == exhausted
  expect child.form() == Skills { attack: 45, defence: 45 }
}

test "a child fades steadily, and isn't exhausted until 3:20" {
  expect after_skating(90, 100).form() == Skills { attack: 67, defence: 67 }
  expect after_skating(90, 199).tiredness < exhausted
  expect after_skating(90, 900).form() == Skills { attack: 45, defence: 45 }
}

test "a beginner gains more from the same minutes than a star does" {
  expect after_skating(10, 2000).skills().attack == 36
  expect after_skating(80, 2000).skills().attack == 83
}

test "a new game keeps the season's seconds and what was learned" {
  var child = after_skating(10, 2000)
  child.start_game()
  expect child.seconds_today == 0 and child.seconds_this_season == 2000
  expect child.form() == Skills { attack: 36, defence: 36 }
  for _ in 0..2000 { child.skate() }
  expect child.skills_before_today().attack == 36 and child.skills().attack == 50
}

test "a returning child goes on learning as though the years were one long season" {
  var pip = after_skating(10, 2082).next_year()
  expect pip.seconds_this_season == 0 and pip.seconds_today == 0 and pip.tiredness == 0
  expect pip.skills() == Skills { attack: 37, defence: 37 }
  for seconds in 1..=800 {
    pip.skate()
    expect (pip.skills() == Skills { attack: 42, defence: 42 }) == (585 <= seconds <= 726)
  }

  expect pip.skills_in_fall() == Skills { attack: 37, defence: 37 }
  expect pip.next_year().skills() == after_skating(10, 2882).skills()
}
