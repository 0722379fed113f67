// This test holds the page against a stopwatch, so it doesn't depend on the tuning.
import ./app { App }
import ./coaches { Coach }
import ./stopwatch { Stopwatch, follow_season }
import ./screens

fn points(stopwatch: Stopwatch) -> Int {
  stopwatch.games.sum(game => game.win_points() + game.fair_points()) + stopwatch.even_points()
}

fn year_row(stopwatch: Stopwatch) -> Text {
  [won, lost, tied] = [10, 0, 5].map(
    worth => stopwatch.games.count(game => game.win_points() == worth)
  ) else panic("there are three results")
  record = "Won {won}, lost {lost} and tied {tied}."
  "{stopwatch.year} {record} {points(stopwatch)} of 100 {stopwatch.verdict()}"
}

fn children_who_quit(stopwatch: Stopwatch, app: App) -> Int {
  moving_up = match stopwatch.year {
    1 => ["Maya", "Owen", "Tess"]
    2 => ["Kiran", "Dez", "Lucie"]
    3 => return 0
  }

  roster.ids().count(
    id => stopwatch.games.any(game => game.seconds[id] < 165)
      and not moving_up.has(app.career.season.game.team.children[id].name)
  )
}

test "the career page has each year, the total, how many quit and the seed" (
  seed: Int,
  coach: Coach,
) {
  set_time_limit(120s)
  var years = List<Stopwatch>(), quit = 0, last = App.new(seed, :not_wanted)
  for year in 1..=3 {
    follow_season(coach, seed, year, (scene, app, stopwatch) => {
      if scene is not :summary { return }
      years.push(stopwatch)
      quit += children_who_quit(stopwatch, app)
      last = app
    })
  }

  last.go_on()
  screen = screens.draw(last)
  expect screen.panel("Year by year").rows[1..].map(row => row.words()) == years.map(year_row)
  totals = screen.panel("Your career:")
  expect totals.title == "Your career: {years.sum(points)} of 300"
  expect totals.rows.map(row => row.words()) == [
    "Children who quit {quit}",
    "Seed {seed}",
    "Best finished career {years.sum(points)} of 300",
  ]
}
