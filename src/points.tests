// The points and the verdict, as the lobbies and the summary give them for chosen seeds and picks.
import ./coaches { Coach }
import ./screens { Screen, at_bench }

data SeasonScreens { lobbies: List<Screen>, summary: Screen }

fn season_of(seed: Int, games: [Str; 5]) -> SeasonScreens {
  var coaching = at_bench(seed)
  lobbies = coaching.play_year(games)
  SeasonScreens { lobbies, summary: coaching.press("\r") }
}

// What each lobby gives its game for fairness.
fn SeasonScreens.fair_points(self) -> List<Int> {
  @lobbies.filter_map(lobby => lobby.text().cut_text("Fairness").1?.words().first()?.to_int())
}

fn SeasonScreens.expect_result(self, winning: Int, fairness: Int, verdict: Str) {
  words = @summary.words()
  expect words.contains("Winning {winning} of 50") and words.contains("Fairness {fairness} of 50")
  expect words.contains("Your season: {winning + fairness} of 100")
  expect words.contains("│ {verdict} │")
}

test "a game ends with the parents' verdict, and Enter starts the next" {
  var coaching = at_bench(1)
  screen = coaching.play_game("2")
  expect screen.contains("Gophers  4 - 2  Elks") and screen.contains("Final")
  expect screen.contains("Maya  ■■■■■■■■■■■■■·· 12:51  +1  +4")
  expect screen.contains("Ines  ···············  0:00          \"I'm phoning the league.\"")
  expect screen.contains("10 of 10   You beat the Elks.")
  expect screen.contains("0 of 5   4 children played less than 5:30.")
  next = coaching.press("\r")
  expect next.contains("Game 2 of 5") and next.contains("Gophers  0 - 0  Badgers")
}

test "five games end with the season's score, and n and y start another career" {
  var coaching = at_bench(1)
  _ = coaching.play_year(["1"; 5])
  screen = coaching.press("\r")
  expect screen.contains("Pip   ■■■■■■········ 34:19  10 → 37  10 → 37")
  expect screen.contains("Badgers   6-6       5     5") and screen.contains("Pip gets the ribbon")
  expect screen.contains("10 of 50   Won 0, lost 3 and tied 2.")
  expect screen.contains("48 of 50   25 from the games, and 23 for a gap of 1:56.")
  expect screen.contains("Your season: 58 of 100") and screen.contains("Everybody got a shift")
  expect coaching.press("ny").contains("Year 1, Game 1 of 5")
  expect coaching.game().team.seconds_this_season == 0
}

test "a child at 4:09 costs two points, and one at 5:30 costs nothing" {
  season = season_of(23, ["3", "1", "1", "1", "1"])
  expect season.lobbies[0].contains("Kiran ■■■■···········  4:09")
  expect season.lobbies[0].contains("Yuri  ■■■■■■·········  5:30")
  expect season.fair_points()[0] == 3
  season.expect_result(45, 46, "Coach of the Year")
  expect not (season.lobbies + [season.summary]).any(screen => screen.contains("broken"))
}

test "benching three children costs the whole game's fairness, and breaks the promise" {
  season = season_of(73, ["2", "1", "1", "1", "1"])
  expect season.fair_points() == [0, 0, 4, 5, 5]
  season.expect_result(20, 38, "Thanks for volunteering")
  expect season.lobbies[0].contains("Your promise is broken: Wren played 0:00.")
  expect not season.lobbies[1..].any(lobby => lobby.contains("broken"))
  expect season.summary.contains("Your promise is broken: Wren played 0:00 against the Elks.")
}

test "one game at 2:44 breaks the promise, however fair the rest of the season is" {
  season = season_of(91, ["3", "1", "1", "1", "1"])
  expect season.fair_points()[0] == 2
  expect season.lobbies[0].contains("1 child played less than 5:30.")
  expect season.lobbies[0].text()
    .lines()
    .any(row => row.contains("Noah") and row.contains("\"You made us a promise, coach.\""))
  expect season.lobbies[0].contains("Your promise is broken: Noah played 2:44.")
  season.expect_result(15, 44, "Thanks for volunteering")
}

test "time that's lost to mishaps breaks the promise too, and the child quits" {
  var coaching = at_bench(3188)
  lobby = coaching.play_year(["1"; 5])[0]
  expect lobby.words().contains("Fairness 1 of 5")
  expect lobby.contains("Your promise is broken: Dez played 1:30.")
  summary = coaching.press("\r")
  expect summary.contains("Your season: 63 of 100") and summary.contains("Thanks for volunteering")
  expect coaching.press("\r")
    .words()
    .contains("Dez quits hockey: played 1:30 against the Elks Dara 10 10")
  expect coaching.press("\r").panel("Your bench").rows[5].words().starts_with("Dara 10 10")
}

test "a coach who benches a child isn't Coach of the Year, even with 90 points" {
  season = season_of(35, [
    "23222222322233222222322",
    "312122111212213232332112113211",
    "2121111131111131133212113113",
    "1212231312321333113313312331333",
    "311211213231313112311112131131",
  ])

  expect season.fair_points() == [0, 4, 5, 5, 4]
  season.expect_result(50, 40, "A quiet windup party")
  expect season.summary.contains("Your promise is broken: Pip played 0:00 against the Elks.")
}

test "a promise that was broken in year 1 isn't brought up in year 2" {
  var coaching = at_bench(73)
  expect coaching.play_game("2").contains("broken")
  Coach.dutiful.play_year(edit coaching.app)
  expect coaching.press("\r").contains("broken")
  _ = coaching.press("\r\r")
  for _ in 0..5 {
    expect not coaching.play_game("1").contains("broken")
    expect not coaching.press("\r").contains("broken")
  }
}

test "three wins and two losses is a winning season" {
  (seed, pick, fairness, verdict) =
    each((3, "2", 0, "A quiet windup party"), (2, "1", 48, "Asked back for next year"))
  season = season_of(seed, [pick; 5])
  expect season.summary.contains("Won 3, lost 2 and tied 0.")
  season.expect_result(30, fairness, verdict)
}

test "89 points isn't enough for Coach of the Year" {
  season_of(30, ["1"; 5]).expect_result(40, 49, "Asked back for next year")
}

test "45 for fairness is a promise kept, and two wins with two losses isn't a winning season" {
  season = season_of(19, ["1"; 5])
  expect season.summary.contains("Won 2, lost 2 and tied 1.")
  season.expect_result(25, 45, "Everybody got a shift")
}
