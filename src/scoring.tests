const even: [Size; team_size] = [409, 409, 409, 409, 409, 409, 409, 409, 409, 409, 410]
const stars_only: [Size; team_size] = [900, 900, 900, 900, 900, 0, 0, 0, 0, 0, 0]

fn report(goals_for: Size, goals_against: Size, seconds: [Size; team_size]) -> Report {
  Report { rival: :elks, goals_for, goals_against, seconds }
}

test "five wins with even ice time make a hundred" {
  expect score(List.filled(5, report(1, 0, even))) == Score { winning: 50, fairness: 50 }
}

test "winning with five children earns nothing for fairness" {
  expect score(List.filled(5, report(9, 0, stars_only))) == Score { winning: 50, fairness: 0 }
}

test "a tie is worth half a win" {
  expect report(2, 2, even).win_points() == 5 and report(1, 2, even).win_points() == 0
}

// Everyone else has an even share.
fn with_time(id: ChildId, seconds: Size) -> [Size; team_size] {
  var times = even
  times[id] = seconds
  times
}

test "each minute, or part of one, that a child is short of 5:30 costs a point" {
  (seconds, points) = each((330, 5), (329, 4), (270, 4), (269, 3), (210, 3), (90, 1), (89, 0))
  expect report(0, 0, with_time(each(0, 10), seconds)).fairness_points() == points
}

test "each child's minutes are counted apart, and the costs add up" {
  short = report(0, 0, [330, 329, 100, 467, 467, 467, 468, 468, 468, 468, 468])
  expect short.short_changed() == [1, 2] and short.fairness_points() == 0
  expect report(0, 0, [329, 329, 329, 439, 439, 439, 439, 439, 439, 439, 440]).fairness_points()
    == 2
}

test "time that's short in one game can be made up in the next" {
  first = report(0, 0, [309, 509, 409, 409, 409, 409, 409, 409, 409, 409, 410])
  second = report(0, 0, [509, 309, 409, 409, 409, 409, 409, 409, 409, 409, 410])
  expect gap([first]) == 200 and evenness_points([first]) == 20
  expect gap([first, second]) == 2 and evenness_points([first, second]) == 25
}

// Five games that are won, lost or tied as `results` spells out, and are even but for Pip's times.
fn season(results: Str, pip: [Size; 5] = [410; 5]) -> List<Report> {
  List.filled_by(
    5,
    game => report(
      if results[game] == 'W' { 1 } else { 0 },
      if results[game] == 'L' { 1 } else { 0 },
      with_time(10, pip[game]),
    ),
  )
}

test "the promise counts as kept from 40 for fairness" {
  under: [Size; 5] = [329, 329, 330, 330, 330]
  enough: [Size; 5] = [329, 330, 330, 330, 330]
  expect score(season("WWWWW", under)) == Score { winning: 50, fairness: 39 }
  expect score(season("WWWWW", enough)) == Score { winning: 50, fairness: 40 }
  expect verdict(season("WWWWW", under)) == :only_winning
  expect verdict(season("WWWWW", enough)) == :coach_of_the_year
  expect verdict(season("LLLLL", under)) == :neither
  expect verdict(season("LLLLL", enough)) == :only_fair
  expect verdict(season("LLLLL")) == :only_fair
}

test "2:44 in any game breaks the promise whatever the points, and 2:45 doesn't" {
  var pip: [Size; 5] = [470; 5]
  game = each(0..5)
  pip[game] = 164
  expect score(season("WWWWW", pip)).total() >= 90
  expect verdict(season("WWWWW", pip)) == :only_winning
  expect verdict(season("LLLLL", pip)) == :neither
  expect season("WWWWW", pip)[game].fairness_points() == 2

  pip[game] = 165
  expect verdict(season("WWWWW", pip)) == :coach_of_the_year
  expect verdict(season("LLLLL", pip)) == :only_fair
  expect season("WWWWW", pip)[game].fairness_points() == 2
}

test "the shortest game is named, and a tie goes to the earliest, and then the first child" {
  var tied = with_time(9, 20)
  tied[4] = 20
  games = [with_time(0, 21), even, tied, with_time(1, 20), with_time(2, 164)]
  reports = List.filled_by(5, i => Report { ..report(0, 0, games[i]), rival: Rival.all[i] })
  expect broken_promise(reports) == ShortGame { id: 4, seconds: 20, rival: :lakers }
  expect broken_promise([]) is none
}

test "every record with more wins than losses is a winning one, and no other is" {
  (won, lost) = (each(0..=5), each(0..=5))
  if won + lost > 5 { return }
  results = "W".repeat(won) + "L".repeat(lost) + "T".repeat(5 - won - lost)
  expect verdict(season(results, [0; 5])) == if won > lost { :only_winning } else { :neither }
  expect (verdict(season(results)) == :only_fair) == (won <= lost)
  expect (verdict(season(results)) == :coach_of_the_year) == (score(season(results)).total() >= 90)
}
