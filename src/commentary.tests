import ./season { Season }

test "every event fits on one row of the panel" (event: Event, nth: Size) {
  expect describe(Season.new(1).game, event, nth).text.char_count() <= 27
}

test "a goal names the scorer, and then who passed" {
  game = Season.new(1).game
  expect describe(game, :goal_for(10, 0), 0).text == "GOAL! Pip, from Maya!"
  expect describe(game, :goal_for(10, none), 0).text == "GOAL! Pip, all alone!"
}
