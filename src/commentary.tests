import random
import ./child { Skills }
import ./coaches { Coach }
import ./roster { Year }
import ./screens { clock }
import ./season { Season }
import ./stopwatch { follow_season }
import ./team { Team }

test "every event fits on one row of the panel" (event: Event, nth: Size) {
  expect describe(Season.new(1).game, event, nth).text.char_count() <= 27
}

test "every event fits when the team is all newcomers" (event: Event, nth: Size) {
  var team = Team.new()
  for _ in 0..each(1, 2) {
    team = team.next_year([Skills { attack: 10, defence: 10 }; 11])
  }

  game = Game.new(:badgers, team, Season.new(1).game.friendships, random.new(1))
  expect describe(game, event, nth).text.char_count() <= 27
}

test "a goal names the scorer, and then who passed" {
  game = Season.new(1).game
  expect describe(game, :goal_for(10, 0), 0).text == "GOAL! Pip, from Maya!"
  expect describe(game, :goal_for(10, none), 0).text == "GOAL! Pip, all alone!"
}

test "the panel has the length of the shift, and its latest events" (
  seed: Int,
  coach: Coach,
  year: Year,
) {
  set_time_limit(120s)
  var last_whistle = 0
  follow_season(coach, seed, year, (scene, app, stopwatch) => {
    (game, played) = (app.career.season.game, stopwatch.played_today())
    if scene is :whistle | :shift(_) and played > 0 {
      which = if scene is :whistle { "Last" } else { "This" }
      shown = screens.draw(app).panel("{which} shift")
      expect shown.title == "{which} shift: {clock(played - last_whistle)}"

      told = List.filled_by(game.events.size, i => describe(game, game.events[i], i).text)
      expect shown.rows.map(row => row.words()).filter(words => not words.is_empty())
        == told.last_items(6)
    }

    if scene is :whistle { last_whistle = played }
  })
}
