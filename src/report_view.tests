// These tests hold the screen against a stopwatch all season, so they don't depend on the tuning.
import ./child { Skills }
import ./coaches { Coach }
import ./game { Game }
import ./roster { Year }
import ./screens { Panel, bar, clock, squeeze }
import ./stopwatch { Stopwatch, follow_season }

fn check_children(lobby: Panel, season: Season, at_faceoff: [Skills], stopwatch: Stopwatch) {
  expect lobby.rows[0].words() == "Child Ice time Att Def Their parents"
  for id, child in season.game.team.children {
    seconds = stopwatch.today(id)
    attack = child.skills().attack - at_faceoff[id].attack
    defence = child.skills().defence - at_faceoff[id].defence

    // No gain is left blank, so these two have to keep their columns.
    gains =
      [attack, defence].map(points => if points == 0 { "    " } else { "+{points}".pad_start(4) })
    remark = parents.remark(parents.mood(seconds), id, stopwatch.games.size)
    row = lobby.rows[id + 1]
    expect row.words() == squeeze(
      "{child.name} {bar(seconds, 900, 15)} {clock(seconds)}{gains.join("")} \"{remark}\""
    )
    expect row.text().contains("{clock(seconds)}{gains.join("")}  \"")
    expect (row.style_of(clock(seconds)) == look.good) == (seconds >= 330)
  }
}

fn check_points(points: Panel, game: Game, stopwatch: Stopwatch) {
  today = stopwatch.games[stopwatch.games.size - 1]
  result = match today.win_points() {
    10 => "beat"
    5 => "tied"
    else => "lost to"
  }

  short = match today.children_short() {
    0 => "Nobody"
    1 => "1 child"
    count => "{count} children"
  }

  var expected: List<Text> = [
    "Winning {today.win_points()} of 10 You {result} the {game.rival.nickname}.",
    "Fairness {today.fair_points()} of 5 {short} played less than 5:30.",
    "This season, {clock(stopwatch.gap())} separates the children who've played most and least.",
    "A season that ends that way gets {stopwatch.even_points()} of the 25 points for being even.",
  ]

  if today.benched() is some((id, seconds)) {
    name = game.team.children[id].name
    expected.insert(2, "Your promise is broken: {name} played {clock(seconds)}.")
  }

  expect points.rows.map(row => row.words()).filter(words => not words.is_empty()) == expected
}

test "the lobby has that game's times, gains and points, and the gap for the whole season" (
  seed: Int,
  coach: Coach,
  year: Year,
) {
  set_time_limit(120s)
  var at_faceoff = List<Skills>()
  follow_season(coach, seed, year, (scene, app, stopwatch) => {
    game = app.career.season.game
    if stopwatch.played_today() == 0 { at_faceoff = game.team.children.map(each => each.skills()) }
    if scene is not :lobby { return }
    screen = screens.draw(app)
    check_children(screen.panel("In the lobby"), app.career.season, at_faceoff, stopwatch)
    check_points(screen.panel("Points"), game, stopwatch)
  })
}
