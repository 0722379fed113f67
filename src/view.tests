import random
import ./coaches { Coach }
import ./roster { Year }
import ./screens { Screen, at_bench, at_help, text_of }

data SeasonScreens { lobbies: List<Screen>, summary: Screen }

fn season_of(seed: Int, games: [Str; 5]) -> SeasonScreens {
  var coaching = at_bench(seed)
  lobbies = coaching.play_year(games)
  SeasonScreens { lobbies, summary: coaching.press("\r") }
}

// What each lobby gives its game for fairness.
fn SeasonScreens.fair_points(self) -> List<Int> {
  @lobbies.filter_map(lobby => lobby.text().cut_text("Fairness").1?.words().first()?.to_int())
}

fn SeasonScreens.expect_result(self, winning: Int, fairness: Int, verdict: Str) {
  words = @summary.words()
  expect words.contains("Winning {winning} of 50") and words.contains("Fairness {fairness} of 50")
  expect words.contains("Your season: {winning + fairness} of 100")
  expect words.contains("│ {verdict} │")
}

test "a whistle shows the children, the opponents and three groups" {
  var coaching = at_bench(1)
  screen = coaching.press("1 2 ")
  expect screen.contains("Gophers  1 - 0  Elks") and screen.contains("1st period  2:31")
  expect screen.contains("  Maya   80  63 ■■■■·  2:29   2:29 Yuri")
  expect screen.contains("▸ Yuri   16  42 ·····  0:00   0:00 (cold toes)")
  expect screen.contains("Elks coming out") and screen.contains("The beginners")
  expect ["1  Owed a turn", "2  Hold the lead", "3  Pals"].all(title => screen.contains(title))
  expect screen.contains("Noah  ·····  0:00 ♥P") and screen.contains("Att 37 +15  Def 26 +8")
}

test "the play-by-play starts with a rumour, and then tells of the last shift" {
  var coaching = at_bench(1)
  expect coaching.screen().contains("Elbow Elks")
  screen = coaching.press("1 ")
  expect screen.contains("Last shift: 2:20") and screen.contains("Yuri can't feel any toes.")
}

test "each number sends out the group on its card" {
  choice = each(0, 1, 2)
  var coaching = at_bench(1)
  :choosing(three) = copy coaching.game().phase else panic("a game starts with a choice")
  _ = coaching.press("{choice + 1} ")
  for id, child in coaching.game().team.children {
    expect (child.seconds_today > 0) == three[choice].line.has(id)
  }
}

test "a shift that's watched ends as it would if it were skipped" (seed: Int) {
  var skipped = at_bench(seed), watched = at_bench(seed)
  expected = skipped.press("2 ")
  var screen = watched.press("2")
  while watched.app.on_rink is some(line) {
    // The rink is on rows 15 to 21.
    rink = text_of(screen.rows[15..22])
    expect line.all(id => rink.contains(watched.game().team.children[id].name))
    expect rink.count("X") == 5 and rink.count("●") == 1
    watched.session.advance(second_of_play)
    screen = watched.screen()
  }

  expect screen == expected
}

test "a line's strength can be seen to fade during a long shift" {
  var coaching = at_bench(1)
  expect coaching.press("1").rows[22].text().contains("Att 61")
  for _ in 0..100 { coaching.app.career.play_second() }
  expect coaching.screen().rows[22].text().contains("Att 47")
}

test "a number that's pressed during a shift picks nothing" {
  var coaching = at_bench(1)
  before = coaching.press("1")
  expect coaching.press("23") == before
}

test "the clock stops for the help, for the question about quitting, and in a small window" {
  var coaching = at_bench(1)
  _ = coaching.press("1")
  coaching.session.advance(second_of_play)
  _ = coaching.screen()
  match each("?", "q", "shrink") {
    "shrink" => coaching.session.resize((40, 10))
    key => coaching.session.send_keys(key)
  }

  for _ in 0..5 {
    _ = coaching.screen()
    coaching.session.advance(1s)
  }

  expect coaching.game().team.seconds_today == 1
}

test "a game ends with the parents' verdict, and Enter starts the next" {
  var coaching = at_bench(1)
  screen = coaching.play_game("2")
  expect screen.contains("Gophers  4 - 2  Elks") and screen.contains("Final")
  expect screen.contains("Maya  ■■■■■■■■■■■■■·· 12:51  +1  +4")
  expect screen.contains("Ines  ···············  0:00          \"I'm phoning the league.\"")
  expect screen.contains("10 of 10   You beat the Elks.")
  expect screen.contains("0 of 5   4 children played less than 5:30.")
  next = coaching.press("\r")
  expect next.contains("Game 2 of 5") and next.contains("Gophers  0 - 0  Badgers")
}

test "five games end with the season's score, and n and y start another career" {
  var coaching = at_bench(1)
  _ = coaching.play_year(["1"; 5])
  screen = coaching.press("\r")
  expect screen.contains("Pip   ■■■■■■········ 34:19  10 → 37  10 → 37")
  expect screen.contains("Badgers   6-6       5     5") and screen.contains("Pip gets the ribbon")
  expect screen.contains("10 of 50   Won 0, lost 3 and tied 2.")
  expect screen.contains("48 of 50   25 from the games, and 23 for a gap of 1:56.")
  expect screen.contains("Your season: 58 of 100") and screen.contains("Everybody got a shift")
  expect coaching.press("ny").contains("Year 1, Game 1 of 5")
  expect coaching.game().team.seconds_this_season == 0
}

test "benching three children costs the whole game's fairness, and breaks the promise" {
  season = season_of(73, ["2", "1", "1", "1", "1"])
  expect season.fair_points() == [0, 0, 4, 5, 5]
  season.expect_result(20, 38, "Thanks for volunteering")
  expect season.lobbies[0].contains("Your promise is broken: Wren played 0:00.")
  expect not season.lobbies[1..].any(lobby => lobby.contains("broken"))
  expect season.summary.contains("Your promise is broken: Wren played 0:00 against the Elks.")
}

test "a child at 4:09 costs two points, and one at 5:30 costs nothing" {
  season = season_of(23, ["3", "1", "1", "1", "1"])
  expect season.lobbies[0].contains("Kiran ■■■■···········  4:09")
  expect season.lobbies[0].contains("Yuri  ■■■■■■·········  5:30")
  expect season.fair_points()[0] == 3
  season.expect_result(45, 46, "Coach of the Year")
  expect not (season.lobbies + [season.summary]).any(screen => screen.contains("broken"))
}

test "a coach who benches a child isn't Coach of the Year, even with 90 points" {
  season = season_of(35, [
    "23222222322233222222322",
    "312122111212213232332112113211",
    "2121111131111131133212113113",
    "1212231312321333113313312331333",
    "311211213231313112311112131131",
  ])

  expect season.fair_points() == [0, 4, 5, 5, 4]
  season.expect_result(50, 40, "A quiet windup party")
  expect season.summary.contains("Your promise is broken: Pip played 0:00 against the Elks.")
}

test "one game at 2:44 breaks the promise, however fair the rest of the season is" {
  season = season_of(91, ["3", "1", "1", "1", "1"])
  expect season.fair_points()[0] == 2
  expect season.lobbies[0].contains("1 child played less than 5:30.")
  expect season.lobbies[0].text()
    .lines()
    .any(row => row.contains("Noah") and row.contains("\"You made us a promise, coach.\""))
  expect season.lobbies[0].contains("Your promise is broken: Noah played 2:44.")
  season.expect_result(15, 44, "Thanks for volunteering")
}

test "three wins and two losses is a winning season" {
  (seed, pick, fairness, verdict) =
    each((3, "2", 0, "A quiet windup party"), (2, "1", 48, "Asked back for next year"))
  season = season_of(seed, [pick; 5])
  expect season.summary.contains("Won 3, lost 2 and tied 0.")
  season.expect_result(30, fairness, verdict)
}

test "89 points isn't enough for Coach of the Year" {
  season_of(30, ["1"; 5]).expect_result(40, 49, "Asked back for next year")
}

test "45 for fairness is a promise kept, and two wins with two losses isn't a winning season" {
  season = season_of(19, ["1"; 5])
  expect season.summary.contains("Won 2, lost 2 and tied 1.")
  season.expect_result(25, 45, "Everybody got a shift")
}

test "the last report and the summary fit, however the season was coached" (
  seed: Int,
  coach: Coach,
  year: Year,
) {
  var coaching = at_bench(seed)
  coach.play_up_to(year, edit coaching.app)
  coach.play_year(edit coaching.app)
  report = coaching.screen()
  expect report.contains("Game 5 of 5") and not report.contains("…")
  summary = coaching.press("\r")
  expect summary.contains("The season is over") and not summary.contains("…")
}

test "the program opens with the rules, and ? brings them back" {
  var coaching = at_help(1)
  rules = coaching.screen()
  expect not rules.contains("…")
  expect rules.words()
    .contains("5 each, less 1 for each minute, or part of one, that each child is short of 5:30.")
  expect rules.contains("A game in which any child plays under 2:45 breaks that year's promise.")
  expect rules.contains("10 for a win, and 5 for a tie") and rules.contains("each 40 seconds")
  expect coaching.press("\r").contains("Owed a turn")
  expect coaching.press("?") == rules
}

test "Space turns to the help on careers and back, and Enter leaves from either page" {
  var coaching = at_help(1)
  rules = coaching.screen()
  careers = coaching.press(" ").words()
  expect careers.contains("under 2:45 in a game that year quits hockey")
  expect careers.contains("you come back to where it ends.") and not careers.contains("…")
  expect coaching.press(" ") == rules
  expect coaching.press(" \r").contains("Owed a turn")
  expect coaching.press("?") == rules
}

test "the help explains sitting a child down" {
  var coaching = at_help(1)
  expect coaching.screen().contains("an initial sits that child down or brings them back.")
  second = coaching.press(" ").words()
  expect second.contains("They're on no card until") and second.contains("this season, can't sit.")
}

test "q asks before it throws a season away" {
  var coaching = at_bench(1)
  expect coaching.press("1 q").contains("Leave the rink?")
  expect not coaching.press("n").contains("Leave the rink?")
  expect not coaching.session.has_quit()
  _ = coaching.press("qy")
  expect coaching.session.has_quit()
}

test "q asks at the start of a later game too, and Escape goes back to the same whistle" {
  var coaching = at_bench(1)
  _ = coaching.play_game("1")
  whistle = coaching.press("\r")
  expect coaching.press("q").contains("Leave the rink?")

  // A number doesn't reach the cards behind the question.
  _ = coaching.press("1")
  coaching.session.send_event(:key(:escape, :plain))
  expect coaching.screen() == whistle and not coaching.session.has_quit()
}

test "q doesn't ask before a career's first pick, or from year 3's summary on" {
  var coaching = at_bench(1)
  if each(none, "", "\r", "n") is some(keys) {
    Coach.dutiful.finish_career(edit coaching.app)
    _ = coaching.press(keys)
  }

  _ = coaching.press("q")
  expect coaching.session.has_quit()
}

test "the lobby names the rival that Enter brings on" {
  var coaching = at_bench(1)
  for next in ["Birsay Badgers", "Lucky Lake Lakers", "Outlook Oilers", "Kyle Kings"] {
    expect coaching.play_game("1").contains("Enter play the {next}")
    expect coaching.press("\r").contains("│ {next}")
  }

  expect coaching.play_game("1").contains("Enter see how the season went")
}

test "any keys, at any pace, leave a screen on which nothing is cut off" (seed: Int) {
  set_time_limit(120s)
  var coaching = at_help(seed), rng = random.new(seed)
  for _ in 0..200 {
    coaching.session.advance(100ms * rng.below(12))
    key = rng.choice(["1 ", "2 ", "3 ", "1", "2", "3", " ", "\r", "\r", "?", "qn", "x", ""]) else ""
    screen = coaching.press(key)
    expect not screen.contains("…") and screen.bottom_row().contains("q quit")
  }
}

test "a screen of any size shows the game, or asks for more room" (columns: u8, rows: u8) {
  var coaching = at_bench(1)
  coaching.session.resize((Int(columns), Int(rows)))
  screen = coaching.screen()
  expect screen.contains("Your bench") == (columns >= 80 and rows >= 24)
  if 20 <= columns < 80 and rows >= 5 { expect screen.contains("Please") }
}

test "Enter goes from the summary to who leaves, and on to a year whose growth is its own" {
  var coaching = at_bench(2)
  _ = coaching.play_year(["1"; 5])
  first = coaching.press("\r").words()
  expect first.contains("year 1 of 3") and first.contains("34:42 10 → 37 10 → 37")
  expect coaching.press("\r").contains("Enter start year 2")
  expect coaching.press("\r").contains("Year 2, Game 1 of 5")

  _ = coaching.play_year(["1"; 5])
  second = coaching.press("\r")
  expect second.contains("year 2 of 3")
  expect second.text().lines().any(row => row.contains("│ Pip ") and row.count(" 37 → ") == 2)
  expect coaching.press("\r\r").contains("Year 3, Game 1 of 5")
}

test "q asks after the first pick, and between years, if nothing is being saved" {
  var coaching = at_bench(1)
  _ = coaching.press("1")
  if each(none, "\r", "\r\r", "\r\r\r") is some(keys) {
    coaching.app.skip_to_whistle()
    Coach.dutiful.play_year(edit coaching.app)
    _ = coaching.press(keys)
  }

  asked = coaching.press("q")
  expect asked.contains("Your latest picks aren't saved.") and not coaching.session.has_quit()
}

test "n asks before it gives up a career, which then doesn't count as the best" {
  var coaching = at_bench(2)
  Coach.dutiful.play_up_to(each(1, 2), edit coaching.app)
  Coach.dutiful.play_year(edit coaching.app)
  summary = coaching.press("\r")
  asked = coaching.press("n")
  expect asked.contains("Start a new career?") and not asked.contains("…")

  // Enter doesn't reach the summary behind the question.
  expect coaching.press("\rn") == summary
  expect coaching.press("ny").contains("Year 1, Game 1 of 5")
  expect coaching.app.career.seed != 2 and coaching.app.career.best() is none
}

test "n after year 3 starts again without asking, and the best total is kept until it's beaten" {
  var coaching = at_bench(2)
  (first, second) = each((Coach.dutiful, Coach.ruthless), (Coach.ruthless, Coach.dutiful))
  first.finish_career(edit coaching.app)
  earlier = coaching.app.career.total()
  Random.below.answer_next(5)
  expect coaching.press(each("n", "\rn")).contains("Year 1, Game 1 of 5")
  expect coaching.app.career.seed == 5 and coaching.game().team.children == roster.children()

  second.finish_career(edit coaching.app)
  (page, total) = (coaching.press("\r").words(), coaching.app.career.total())
  expect (total > earlier) == (second is :dutiful)
  expect page.contains("Your career: {total} of 300")
  expect page.contains("Best finished career {max(earlier, total)} of 300")
}

test "every page has room to say that saving has failed, and why" {
  var coaching = at_help(1)
  reason = each(FsError.full, :missing, :busy, :changed, :denied)
  coaching.app.record_save(reason)
  var pages = ["", " ", "\r", "1"].map(keys => coaching.press(keys))
  coaching.app.skip_to_whistle()
  while coaching.app.career.page is not :career {
    if not coaching.app.career.replay(:pick(0)) {
      pages.push(coaching.screen())
      coaching.app.go_on()
    }
  }

  for page in pages + [coaching.screen()] {
    expect page.bottom_row().ends_with("q quit Not saved: {in_brief(reason)}")
  }
}

test "a promise that was broken in year 1 isn't brought up in year 2" {
  var coaching = at_bench(73)
  expect coaching.play_game("2").contains("broken")
  Coach.dutiful.play_year(edit coaching.app)
  expect coaching.press("\r").contains("broken")
  _ = coaching.press("\r\r")
  for _ in 0..5 {
    expect not coaching.play_game("1").contains("broken")
    expect not coaching.press("\r").contains("broken")
  }
}
