// These tests hold the screen against a stopwatch all season, so they don't depend on the tuning.
import ./coaches { Coach }
import ./rivals { Rival }
import ./roster { Year }
import ./screens { Panel, bar, clock }
import ./stopwatch { Stopwatch, follow_season }

fn check_children(panel: Panel, in_fall: [Child], game: Game, stopwatch: Stopwatch) {
  expect panel.rows[0].words() == "Child Ice time Attack Defence"
  for id, fall in in_fall {
    (was, now) = (fall.skills(), game.team.children[id].skills())
    time = "{bar(stopwatch.season(id), 5 * 900, 14)} {clock(stopwatch.season(id))}"
    expect panel.rows[id + 1].words()
      == "{fall.name} {time} {was.attack} → {now.attack} {was.defence} → {now.defence}"
  }
}

fn check_games(panel: Panel, stopwatch: Stopwatch) {
  expect panel.rows[0].words() == "Against Score Win Fair"
  for i, game in stopwatch.games {
    points = "{game.win_points()} {game.fair_points()}"
    expect panel.rows[i + 1].words()
      == "{Rival.all[i].nickname} {game.goals.0}-{game.goals.1} {points}"
  }
}

fn check_awards(panel: Panel, in_fall: [Child], game: Game) {
  gains = roster.ids().map(id => {
    (was, now) = (in_fall[id].skills(), game.team.children[id].skills())
    (now.attack - was.attack) + (now.defence - was.defence)
  })

  pairs = roster.ids().sum(id => game.friendships.of(id).size) / 2
  text = panel.rows.map(row => row.words()).join(" ")
  expect roster.ids().any(
    id => gains[id] == gains.max()
      and text.starts_with("{game.team.children[id].name} gets the ribbon")
  )
  expect text.contains("There are {pairs} pairs of friends")
}

fn check_score(panel: Panel, stopwatch: Stopwatch) {
  games = stopwatch.games
  won = games.count(game => game.win_points() == 10)
  tied = games.count(game => game.win_points() == 5)
  (in_games, even) = (games.sum(game => game.fair_points()), stopwatch.even_points())
  score = scoring.Score { winning: 10 * won + 5 * tied, fairness: in_games + even }
  gap = clock(stopwatch.gap())

  expect panel.title == "Your season: {score.winning + score.fairness} of 100"
  expect panel.rows[0].words()
    == "Winning {score.winning} of 50 Won {won}, lost {5 - won - tied} and tied {tied}."
  expect panel.rows[1].words()
    == "Fairness {score.fairness} of 50 {in_games} from the games, and {even} for a gap of {gap}."
  expect panel.rows.any(row => row.words() == stopwatch.verdict())
}

fn check_promise(panel: Panel, children: [Child], stopwatch: Stopwatch) {
  var expected = List<Text>(), least = Int.max_value()
  for i, game in stopwatch.games {
    if game.benched() is some((id, seconds)) and seconds < least {
      least = seconds
      (name, rival) = (children[id].name, Rival.all[i].nickname)
      expected = ["Your promise is broken: {name} played {clock(seconds)} against the {rival}."]
    }
  }

  rows = panel.rows.map(row => row.words())
  expect rows.filter(words => words.contains("broken")) == expected

  // That line leaves room for the whole of the story, which doesn't contradict it.
  story = rows.last_items(2).join(" ")
  expect Verdict.all.any(verdict => title_and_story(verdict).1 == story)
  if not expected.is_empty() { expect not story.contains("kept") }
}

test "the summary has every child's season, every game, and the points that they add up to" (
  seed: Int,
  coach: Coach,
  year: Year,
) {
  set_time_limit(120s)
  var in_fall = List<Child>()
  follow_season(coach, seed, year, (scene, app, stopwatch) => {
    if in_fall.is_empty() { in_fall.extend(app.career.season.game.team.children) }
    if scene is not :summary { return }
    screen = screens.draw(app)
    check_children(screen.panel("What the minutes"), in_fall, app.career.season.game, stopwatch)
    check_games(screen.panel("Games"), stopwatch)
    check_awards(screen.panel("At the windup"), in_fall, app.career.season.game)
    check_score(screen.panel("Your season"), stopwatch)
    check_promise(screen.panel("Your season"), in_fall, stopwatch)
  })
}
