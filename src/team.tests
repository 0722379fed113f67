import ./coaches { play_shift }

test "a line is five different children" {
  expect Line.of([0, 1, 2, 3, 10]) is not none
  expect Line.of([0, 1, 2, 3]) is none
  expect Line.of([0, 1, 2, 3, 0]) is none
}

test "the five on the ice get the seconds and tire, while the rest recover" {
  var team = Team.new()
  play_shift(edit team, [0, 1, 2, 3, 4], 40)
  play_shift(edit team, [4, 5, 6, 7, 8], 10)
  expect team.seconds_today == 50
  expect team.children.map(each => each.seconds_today) == [40, 40, 40, 40, 50, 10, 10, 10, 10, 0, 0]
  expect team.children.map(each => each.tiredness) == [80, 80, 80, 80, 250, 50, 50, 50, 50, 0, 0]
}

test "a break rests everyone and takes no time off the clock" {
  var team = Team.new()
  play_shift(edit team, [0, 1, 2, 3, 4], 40)
  team.take_break(10)
  expect team.children[0].tiredness == 80 and team.seconds_today == 40
}

test "a new game starts today's count again, and the season's carries on" {
  var team = Team.new()
  play_shift(edit team, [0, 1, 2, 3, 4], 40)
  team.start_game()
  play_shift(edit team, [0, 1, 2, 3, 4], 5)
  expect team.seconds_today == 5 and team.seconds_this_season == 45
  expect team.children[0].seconds_today == 5 and team.children[0].seconds_this_season == 45
}

test "next year's team has a newcomer in each place that was left, and nobody has played yet" {
  var team = Team.new(), newcomers: [Skills?; team_size] = [none; team_size]
  play_shift(edit team, [0, 1, 2, 3, 10], 900)
  newcomers[1] = Skills { attack: 20, defence: 50 }
  next = team.next_year(newcomers)
  expect next.year == 2 and next.seconds_today == 0 and next.seconds_this_season == 0
  expect next.children[1] == Child.new("Olive", Skills { attack: 20, defence: 50 })
  expect next.children[10].name == "Pip" and next.children[10].skills().attack == 24
  expect next.children.all(each => each.seconds_this_season == 0 and each.tiredness == 0)
}
