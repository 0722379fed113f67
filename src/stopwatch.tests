// A parent in the stands, who times every child without looking at the team's books.
import random
import ./app { App }
import ./coaches { Coach }
import ./roster { ChildId, Year, team_size }
import ./team { Line }
import ./screens

pub data GameTimes {
  played: Int = 0,
  seconds: [Int; team_size] = [0; team_size],
  // The parent notes the score at the final buzzer.
  goals: (Int, Int) = (0, 0),
}

// The last of the games is today's.
pub data Stopwatch { year: Year, games: List<GameTimes> }

pub fn Stopwatch.played_today(self) -> Int { @games[@games.size - 1].played }

pub fn Stopwatch.today(self, id: ChildId) -> Int { @games[@games.size - 1].seconds[id] }

pub fn Stopwatch.season(self, id: ChildId) -> Int { @games.sum(game => game.seconds[id]) }

fn Stopwatch.count_second(edit self, line: Line) {
  edit game = @games[@games.size - 1]
  game.played += 1
  for id in line { game.seconds[id] += 1 }
}

// The points, from README.md's words and not from the scoring module.
pub fn GameTimes.win_points(self) -> Int { [0, 5, 10][(@goals.0 - @goals.1).sign() + 1] }

pub fn GameTimes.children_short(self) -> Int { @seconds.count(each => each < 5 * 60 + 30) }

pub fn GameTimes.fair_points(self) -> Int {
  var points = 5
  for seconds in @seconds {
    var owed = 5 * 60 + 30 - seconds
    while owed > 0 and points > 0 {
      owed -= 60
      points -= 1
    }
  }

  points
}

// The first child with the least time under 2:45, and that time.
pub fn GameTimes.benched(self) -> (ChildId, Int)? {
  for seconds in 0..2 * 60 + 45 {
    if @seconds.find(seconds) is some(id) { return (ChildId(id), seconds) }
  }

  none
}

pub fn Stopwatch.gap(self) -> Int {
  var gap = 0
  for a in roster.ids() {
    for b in roster.ids() { gap = max(gap, @season(a) - @season(b)) }
  }

  gap
}

pub fn Stopwatch.even_points(self) -> Int { 25 - min(@gap() / 40, 25) }

pub fn Stopwatch.verdict(self) -> Str {
  winning = @games.sum(game => game.win_points())
  fairness = @games.sum(game => game.fair_points()) + @even_points()
  is_broken = @games.any(game => game.benched() is not none)
  if winning + fairness >= 90 and not is_broken { return "Coach of the Year" }
  wins_over_losses = @games.sum(game => (game.goals.0 - game.goals.1).sign())
  match (wins_over_losses > 0, fairness >= 40 and not is_broken) {
    (true, true) => "Asked back for next year"
    (false, true) => "Everybody got a shift"
    (true, false) => "A quiet windup party"
    (false, false) => "Thanks for volunteering"
  }
}

pub type Scene = whistle | shift(Line) | lobby | summary

// Plays a career up to this year. Then it plays that season, and calls `check` at each whistle,
// every minute during the shifts, in the lobby after each game, and at the end.
pub fn follow_season(coach: Coach, seed: Int, year: Year, check: fn(Scene, App, Stopwatch)) {
  var app = screens.at_bench(seed).app, rng = random.stream(seed, 1)
  coach.play_up_to(year, edit app)
  var stopwatch = Stopwatch { year, games: [] }
  for today in 0..5 {
    stopwatch.games.push(GameTimes {})
    while copy app.career.season.game.phase is :choosing(three) {
      check(:whistle, app, stopwatch)
      choice = coach.choose(app.career.season.game, three, edit rng)
      line = three[choice].line
      app.pick(choice)
      while app.career.season.game.phase is :playing(_) {
        if stopwatch.played_today() % 60 == 59 { check(:shift(line), app, stopwatch) }
        app.career.play_second()
        stopwatch.count_second(line)
      }

      app.skip_to_whistle()
    }

    stopwatch.games[today].goals =
      (app.career.season.game.goals_for, app.career.season.game.goals_against)
    check(:lobby, app, stopwatch)
    app.go_on()
  }

  check(:summary, app, stopwatch)
}
