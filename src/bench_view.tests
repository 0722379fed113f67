// These tests hold the screen against a stopwatch all season, so they don't depend on the tuning.
import ./coaches { Coach }
import ./roster { Year }
import ./screens { Panel, Row, bar, clock, pace_style, squeeze }
import ./stopwatch { Scene, Stopwatch, follow_season }

fn check_scoreboard(row: Row, game: Game, stopwatch: Stopwatch) {
  played = stopwatch.played_today()
  time = match played {
    0..=299 => "1st period {clock(300 - played)}"
    300..=599 => "2nd period {clock(600 - played)}"
    600..=899 => "3rd period {clock(900 - played)}"
    else => "Final"
  }

  score = "Gophers {game.goals_for} - {game.goals_against} {game.rival.nickname}"
  expect row.words() == "Year {stopwatch.year}, Game {stopwatch.games.size} of 5 {score} {time}"
}

fn check_bench(bench: Panel, scene: Scene, game: Game, stopwatch: Stopwatch) {
  total = roster.ids().sum(id => stopwatch.today(id))
  expect bench.title == "Your bench: an even share is {clock(total / 11)}"
  expect bench.rows[0].words() == "Child Att Def Tired Today Season Friends"

  seasons = roster.ids().map(id => stopwatch.season(id))
  for id, child in game.team.children {
    mark = if seasons[id] == seasons.min() and seasons.sum() > 0 { "▸" } else { "" }
    skills = "{child.skills().attack} {child.skills().defence}"
    times = "{clock(stopwatch.today(id))} {clock(seasons[id])}"
    friends = game.friendships.of(id).map(friend => game.team.children[friend].name).join(" ")
    note = game.absences.mishap_of(id).map(mishap => "({mishap.label})") else friends
    row = bench.rows[id + 1]
    expect row.words()
      == squeeze("{mark} {child.name} {skills} {bar(child.tiredness, 1000, 5)} {times} {note}")

    is_on_ice = scene is :shift(line) and line.has(id)
    expect (row.style_of(child.name) == look.accent) == is_on_ice
    expect row.style_of(":") == pace_style(stopwatch.today(id), stopwatch.played_today())
  }
}

fn check_opponents(panel: Panel, scene: Scene, game: Game, year: Year) {
  attack = game.unit.attack + game.rival.level + 3 * (year - 1)
  defence = game.unit.defence + game.rival.level + 3 * (year - 1)
  expect panel.title.ends_with(if scene is :whistle { "coming out" } else { "on the ice" })
  expect panel.rows.map(row => row.words()) == [
    game.unit.title,
    game.unit.advice,
    "Attack {attack} {bar(attack, 90, 16)}",
    "Defence {defence} {bar(defence, 90, 16)}",
  ]
}

test "the scoreboard, the bench and the opponents are right all season" (
  seed: Int,
  coach: Coach,
  year: Year,
) {
  set_time_limit(120s)
  follow_season(coach, seed, year, (scene, app, stopwatch) => {
    if scene is :summary { return }
    (screen, game) = (screens.draw(app), app.career.season.game)
    check_scoreboard(screen.rows[0], game, stopwatch)
    if scene is :lobby { return }
    check_bench(screen.panel("Your bench"), scene, game, stopwatch)
    check_opponents(screen.panel(game.rival.nickname), scene, game, year)
  })
}
