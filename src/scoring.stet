// What a season is worth, half for winning and half for keeping the promise, and its verdict.
import ./roster { ChildId, team_size }
import ./rivals { Rival }

pub const points_for_win = 10
pub const points_for_tie = 5

// A game earns this much for fairness, less a point for each minute, or part of one, that each
// child is short of the minimum. An even share of a game is 6:49.
pub const points_for_fair_game = 5
pub const minimum_seconds = 330

// The promise is broken for the season if any child plays less than this in a game.
pub const promised_seconds = 165

// The season earns this much for fairness, less a point for each `gap_seconds_per_point` between
// the children who have played most and least.
pub const points_for_even_season = 25
pub const gap_seconds_per_point = 40

// How one game went.
pub data Report { rival: Rival, goals_for: Size, goals_against: Size, seconds: [Size; team_size] }

pub fn Report.win_points(self) -> Int {
  if @goals_for > @goals_against {
    points_for_win
  } else if @goals_for == @goals_against {
    points_for_tie
  } else {
    0
  }
}

pub fn Report.short_changed(self) -> List<ChildId> {
  roster.ids().filter(id => @seconds[id] < minimum_seconds)
}

pub fn Report.fairness_points(self) -> Int {
  claim result == max(5 - @seconds.sum(seconds => minutes_begun_short(seconds)), 0)

  // Nothing that the others get makes up for a child who sat out, or hides one who was short.
  claim if @seconds.has(0) { result == 0 }
  claim (result == 5) == @seconds.all(seconds => seconds >= 330)

  lost = @seconds.sum(seconds => max(minimum_seconds - seconds, 0).ceil_div(60))
  max(points_for_fair_game - lost, 0)
}

// One for being under 5:30, another for being under 4:30, and so on.
spec fn minutes_begun_short(seconds: Int) -> Int {
  [330, 270, 210, 150, 90, 30].count(mark => seconds < mark)
}

// One child's time in one game.
pub data ShortGame { id: ChildId, seconds: Size, rival: Rival }

// The shortest game that any child had, if it was short enough to break the promise.
pub fn broken_promise(reports: [Report]) -> ShortGame? {
  claim (result is not none) == has_a_short_game(reports)
  claim if result is some(short) {
    any game in 0..reports.size { is_shortest(reports, game, short) }
  }

  report = try reports.min_by(each => each.seconds[each.played_least()])
  id = report.played_least()
  if report.seconds[id] >= promised_seconds { return none }
  ShortGame { id, seconds: report.seconds[id], rival: report.rival }
}

fn Report.played_least(self) -> ChildId {
  @seconds.find_min_by(seconds => seconds) else panic("the team has children")
}

// `short` is from this game, and no time is shorter. A tie goes to the earliest game, and then to
// the child who's listed first.
spec fn is_shortest(reports: [Report], game: Int, short: ShortGame) -> Bool {
  reports.get(game) is some(report)
    and short.rival == report.rival
    and short.seconds == report.seconds[short.id]
    and every other in 0..reports.size {
      every id in 0..team_size {
        (short.seconds, game, short.id) <= (reports[other].seconds[id], other, id)
      }
    }
}

// The seconds between the children who have played most and least.
pub fn gap(reports: [Report]) -> Int {
  totals = roster.ids().map(id => reports.sum(report => report.seconds[id])).sorted()
  totals[team_size - 1] - totals[0]
}

pub fn evenness_points(reports: [Report]) -> Int {
  max(points_for_even_season - gap(reports) / gap_seconds_per_point, 0)
}

pub fn wins(reports: [Report]) -> Int { reports.count(game => game.goals_for > game.goals_against) }

pub fn losses(reports: [Report]) -> Int {
  reports.count(game => game.goals_for < game.goals_against)
}

// Each is out of 50 after five games.
pub data Score { winning: Int, fairness: Int }

pub fn score(reports: [Report]) -> Score {
  Score {
    winning: reports.sum(report => report.win_points()),
    fairness: reports.sum(report => report.fairness_points()) + evenness_points(reports),
  }
}

pub fn Score.total(self) -> Int { @winning + @fairness }

pub type Verdict = coach_of_the_year | winning_and_fair | only_fair | only_winning | neither

pub fn verdict(reports: [Report]) -> Verdict {
  // No number of points earns praise for a coach who left a child on the bench.
  claim if has_a_short_game(reports) { result is :only_winning | :neither }

  // Without such a game, the points decide whether the promise was kept.
  claim if not has_a_short_game(reports) {
    (result is :coach_of_the_year | :winning_and_fair | :only_fair)
      == (score(reports).fairness >= 40)
  }

  // The verdict agrees with the standings.
  claim (result is :coach_of_the_year | :winning_and_fair | :only_winning)
    == (reports.count(game => game.goals_for > game.goals_against)
      > reports.count(game => game.goals_for < game.goals_against))
  claim if result is :coach_of_the_year | :winning_and_fair {
    (result is :coach_of_the_year) == (score(reports).total() >= 90)
  }

  points = score(reports)
  has_won = wins(reports) > losses(reports)
  was_fair = points.fairness >= 40 and broken_promise(reports) is none
  match (has_won, was_fair) {
    (true, true) => if points.total() >= 90 { :coach_of_the_year } else { :winning_and_fair }
    (false, true) => :only_fair
    (true, false) => :only_winning
    (false, false) => :neither
  }
}

// In one of these games, some child played less than 2:45.
spec fn has_a_short_game(reports: [Report]) -> Bool {
  any report in reports {
    any seconds in report.seconds { seconds < 165 }
  }
}
