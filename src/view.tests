// A Session runs the view with no terminal.
import random
import ./coaches { Coach }
import ./roster { Year }
import ./screens { at_bench, squeeze }

fn screen(edit session: ui.Session, edit app: App) -> Text {
  session.render((edit provider) => with ui.View = edit provider { show(edit app) }).text()
}

fn press(edit session: ui.Session, edit app: App, keys: Str) -> Text {
  session.send_keys(keys)
  screen(edit session, edit app)
}

// Presses the next of these numbers at each whistle, round and round, until the game is over.
fn play_game(edit session: ui.Session, edit app: App, picks: Str) -> Text {
  var whistle = 0
  while app.career.season.game.phase is not :over {
    played = app.career.season.game.team.seconds_today
    _ = press(edit session, edit app, "{Char(picks[whistle % picks.size])} ")
    expect app.career.season.game.team.seconds_today > played
    whistle += 1
  }

  screen(edit session, edit app)
}

data SeasonScreens { lobbies: List<Text>, summary: Text }

// Plays a season, with a string of picks for each game.
fn play_games(seed: Int, games: [Str; 5]) -> SeasonScreens {
  var app = at_bench(seed), session = ui.Session.new((80, 24)), lobbies = List<Text>()
  for picks in games {
    lobbies.push(play_game(edit session, edit app, picks))
    _ = press(edit session, edit app, "\r")
  }

  SeasonScreens { lobbies, summary: screen(edit session, edit app) }
}

// What each lobby gives its game for fairness.
fn SeasonScreens.fair_points(self) -> List<Int> {
  @lobbies.filter_map(lobby => lobby.cut_text("Fairness").1?.words().first()?.to_int())
}

fn SeasonScreens.expect_result(self, winning: Int, fairness: Int, verdict: Str) {
  words = squeeze(@summary)
  expect words.contains("Winning {winning} of 50") and words.contains("Fairness {fairness} of 50")
  expect words.contains("Your season: {winning + fairness} of 100")
  expect words.contains("│ {verdict} │")
}

test "a whistle shows the children, the opponents and three groups" {
  var app = at_bench(1), session = ui.Session.new((80, 24))
  text = press(edit session, edit app, "1 2 ")
  expect text.contains("Gophers  1 - 0  Elks") and text.contains("1st period  2:31")
  expect text.contains("  Maya   80  63 ■■■■·  2:29   2:29 Yuri")
  expect text.contains("▸ Yuri   16  42 ·····  0:00   0:00 (cold toes)")
  expect text.contains("Elks coming out") and text.contains("The beginners")
  expect ["1  Owed a turn", "2  Hold the lead", "3  Pals"].all(title => text.contains(title))
  expect text.contains("Noah  ·····  0:00 ♥P") and text.contains("Att 37 +15  Def 26 +8")
}

test "the play-by-play starts with a rumour, and then tells of the last shift" {
  var app = at_bench(1), session = ui.Session.new((80, 24))
  expect screen(edit session, edit app).contains("Elbow Elks")
  text = press(edit session, edit app, "1 ")
  expect text.contains("Last shift: 2:20") and text.contains("Yuri can't feel any toes.")
}

test "each number sends out the group on its card" {
  choice = each(0, 1, 2)
  var app = at_bench(1), session = ui.Session.new((80, 24))
  :choosing(three) = copy app.career.season.game.phase else panic("a game starts with a choice")
  _ = press(edit session, edit app, "{choice + 1} ")
  for id, child in app.career.season.game.team.children {
    expect (child.seconds_today > 0) == three[choice].line.has(id)
  }
}

test "a shift that's watched ends as it would if it were skipped" (seed: Int) {
  var skipped = at_bench(seed), watched = at_bench(seed), session = ui.Session.new((80, 24))
  expected = press(edit session, edit skipped, "2 ")
  var text = press(edit session, edit watched, "2")
  while watched.on_rink is some(line) {
    // The rink is on rows 15 to 21.
    rink = text.lines()[15..22].join("\n")
    expect line.all(id => rink.contains(watched.career.season.game.team.children[id].name))
    expect rink.count("X") == 5 and rink.count("●") == 1
    session.advance(second_of_play)
    text = screen(edit session, edit watched)
  }

  expect text == expected
}

test "a line's strength can be seen to fade during a long shift" {
  var app = at_bench(1), session = ui.Session.new((80, 24))
  expect press(edit session, edit app, "1").lines()[22].contains("Att 61")
  for _ in 0..100 { app.career.play_second() }
  expect screen(edit session, edit app).lines()[22].contains("Att 47")
}

test "a number that's pressed during a shift picks nothing" {
  var app = at_bench(1), session = ui.Session.new((80, 24))
  before = press(edit session, edit app, "1")
  expect press(edit session, edit app, "23") == before
}

test "the clock stops for the help, for the question about quitting, and in a small window" {
  var app = at_bench(1), session = ui.Session.new((80, 24))
  _ = press(edit session, edit app, "1")
  session.advance(second_of_play)
  _ = screen(edit session, edit app)
  match each("?", "q", "shrink") {
    "shrink" => session.resize((40, 10))
    key => session.send_keys(key)
  }

  for _ in 0..5 {
    _ = screen(edit session, edit app)
    session.advance(1s)
  }

  expect app.career.season.game.team.seconds_today == 1
}

test "a game ends with the parents' verdict, and Enter starts the next" {
  var app = at_bench(1), session = ui.Session.new((80, 24))
  text = play_game(edit session, edit app, "2")
  expect text.contains("Gophers  4 - 2  Elks") and text.contains("Final")
  expect text.contains("Maya  ■■■■■■■■■■■■■·· 12:51  +1  +4")
  expect text.contains("Ines  ···············  0:00          \"I'm phoning the league.\"")
  expect text.contains("10 of 10   You beat the Elks.")
  expect text.contains("0 of 5   4 children played less than 5:30.")
  next = press(edit session, edit app, "\r")
  expect next.contains("Game 2 of 5") and next.contains("Gophers  0 - 0  Badgers")
}

test "five games end with the season's score, and n and y start another career" {
  var app = at_bench(1), session = ui.Session.new((80, 24)), text = Text()
  for _ in 0..5 {
    _ = play_game(edit session, edit app, "1")
    text = press(edit session, edit app, "\r")
  }

  expect text.contains("Pip   ■■■■■■········ 34:19  10 → 37  10 → 37")
  expect text.contains("Badgers   6-6       5     5") and text.contains("Pip gets the ribbon")
  expect text.contains("10 of 50   Won 0, lost 3 and tied 2.")
  expect text.contains("48 of 50   25 from the games, and 23 for a gap of 1:56.")
  expect text.contains("Your season: 58 of 100") and text.contains("Everybody got a shift")
  expect press(edit session, edit app, "ny").contains("Year 1, Game 1 of 5")
  expect app.career.season.game.team.seconds_this_season == 0
}

test "benching three children costs the whole game's fairness, and breaks the promise" {
  season = play_games(73, ["2", "1", "1", "1", "1"])
  expect season.fair_points() == [0, 0, 4, 5, 5]
  season.expect_result(20, 38, "Thanks for volunteering")
  expect season.lobbies[0].contains("Your promise is broken: Wren played 0:00.")
  expect not season.lobbies[1..].any(lobby => lobby.contains("broken"))
  expect season.summary.contains("Your promise is broken: Wren played 0:00 against the Elks.")
}

test "a child at 4:09 costs two points, and one at 5:30 costs nothing" {
  season = play_games(23, ["3", "1", "1", "1", "1"])
  expect season.lobbies[0].contains("Kiran ■■■■···········  4:09")
  expect season.lobbies[0].contains("Yuri  ■■■■■■·········  5:30")
  expect season.fair_points()[0] == 3
  season.expect_result(45, 46, "Coach of the Year")
  expect not (season.lobbies + [season.summary]).any(text => text.contains("broken"))
}

test "a coach who benches a child isn't Coach of the Year, even with 90 points" {
  season = play_games(35, [
    "23222222322233222222322",
    "312122111212213232332112113211",
    "2121111131111131133212113113",
    "1212231312321333113313312331333",
    "311211213231313112311112131131",
  ])

  expect season.fair_points() == [0, 4, 5, 5, 4]
  season.expect_result(50, 40, "A quiet windup party")
  expect season.summary.contains("Your promise is broken: Pip played 0:00 against the Elks.")
}

test "one game at 2:44 breaks the promise, however fair the rest of the season is" {
  season = play_games(91, ["3", "1", "1", "1", "1"])
  expect season.fair_points()[0] == 2
  expect season.lobbies[0].contains("1 child played less than 5:30.")
  expect season.lobbies[0].lines()
    .any(row => row.contains("Noah") and row.contains("\"You made us a promise, coach.\""))
  expect season.lobbies[0].contains("Your promise is broken: Noah played 2:44.")
  season.expect_result(15, 44, "Thanks for volunteering")
}

test "three wins and two losses is a winning season" {
  (seed, pick, fairness, verdict) =
    each((3, "2", 0, "A quiet windup party"), (2, "1", 48, "Asked back for next year"))
  season = play_games(seed, [pick; 5])
  expect season.summary.contains("Won 3, lost 2 and tied 0.")
  season.expect_result(30, fairness, verdict)
}

test "89 points isn't enough for Coach of the Year" {
  play_games(30, ["1"; 5]).expect_result(40, 49, "Asked back for next year")
}

test "45 for fairness is a promise kept, and two wins with two losses isn't a winning season" {
  season = play_games(19, ["1"; 5])
  expect season.summary.contains("Won 2, lost 2 and tied 1.")
  season.expect_result(25, 45, "Everybody got a shift")
}

test "the last report and the summary fit, however the season was coached" (
  seed: Int,
  coach: Coach,
  year: Year,
) {
  var app = at_bench(seed), session = ui.Session.new((80, 24))
  coach.play_up_to(year, edit app)
  coach.play_year(edit app)
  report = screen(edit session, edit app)
  expect report.contains("Game 5 of 5") and not report.contains("…")
  summary = press(edit session, edit app, "\r")
  expect summary.contains("The season is over") and not summary.contains("…")
}

test "the program opens with the rules, and ? brings them back" {
  var app = App.new(1), session = ui.Session.new((80, 24))
  rules = screen(edit session, edit app)
  expect not rules.contains("…")
  expect squeeze(rules)
    .contains("5 each, less 1 for each minute, or part of one, that each child is short of 5:30.")
  expect rules.contains("A game in which any child plays under 2:45 breaks that year's promise.")
  expect rules.contains("10 for a win, and 5 for a tie") and rules.contains("each 40 seconds")
  expect press(edit session, edit app, "\r").contains("Owed a turn")
  expect press(edit session, edit app, "?") == rules
}

test "Space turns to the help on careers and back, and Enter leaves from either page" {
  var app = App.new(1), session = ui.Session.new((80, 24))
  rules = screen(edit session, edit app)
  careers = squeeze(press(edit session, edit app, " "))
  expect careers.contains("under 2:45 in a game that year quits hockey")
  expect careers.contains("you come back to where it ends.") and not careers.contains("…")
  expect press(edit session, edit app, " ") == rules
  expect press(edit session, edit app, " \r").contains("Owed a turn")
  expect press(edit session, edit app, "?") == rules
}

test "the help explains sitting a child down" {
  var app = App.new(1), session = ui.Session.new((80, 24))
  expect screen(edit session, edit app)
    .contains("an initial sits that child down or brings them back.")
  second = squeeze(press(edit session, edit app, " "))
  expect second.contains("They're on no card until") and second.contains("this season, can't sit.")
}

test "q asks before it throws a season away" {
  var app = at_bench(1), session = ui.Session.new((80, 24))
  expect press(edit session, edit app, "1 q").contains("Leave the rink?")
  expect not press(edit session, edit app, "n").contains("Leave the rink?")
  expect not session.has_quit()
  _ = press(edit session, edit app, "qy")
  expect session.has_quit()
}

test "q asks at the start of a later game too, and Escape goes back to the same whistle" {
  var app = at_bench(1), session = ui.Session.new((80, 24))
  _ = play_game(edit session, edit app, "1")
  whistle = press(edit session, edit app, "\r")
  expect press(edit session, edit app, "q").contains("Leave the rink?")

  // A number doesn't reach the cards behind the question.
  _ = press(edit session, edit app, "1")
  session.send_event(:key(:escape, :plain))
  expect screen(edit session, edit app) == whistle and not session.has_quit()
}

test "q doesn't ask before a career's first pick, or from year 3's summary on" {
  var app = at_bench(1), session = ui.Session.new((80, 24))
  if each(none, "", "\r", "n") is some(keys) {
    Coach.dutiful.finish_career(edit app)
    _ = press(edit session, edit app, keys)
  }

  _ = press(edit session, edit app, "q")
  expect session.has_quit()
}

test "the lobby names the rival that Enter brings on" {
  var app = at_bench(1), session = ui.Session.new((80, 24))
  for next in ["Birsay Badgers", "Lucky Lake Lakers", "Outlook Oilers", "Kyle Kings"] {
    expect play_game(edit session, edit app, "1").contains("Enter play the {next}")
    expect press(edit session, edit app, "\r").contains("│ {next}")
  }

  expect play_game(edit session, edit app, "1").contains("Enter see how the season went")
}

test "any keys, at any pace, leave a screen on which nothing is cut off" (seed: Int) {
  set_time_limit(120s)
  var app = App.new(seed), session = ui.Session.new((80, 24)), rng = random.new(seed)
  for _ in 0..200 {
    session.advance(100ms * rng.below(12))
    key = rng.choice(["1 ", "2 ", "3 ", "1", "2", "3", " ", "\r", "\r", "?", "qn", "x", ""]) else ""
    text = press(edit session, edit app, key)
    expect not text.contains("…") and text.lines()[23].contains("q quit")
  }
}

test "a screen of any size shows the game, or asks for more room" (columns: u8, rows: u8) {
  var app = at_bench(1), session = ui.Session.new((Int(columns), Int(rows)))
  text = screen(edit session, edit app)
  expect text.contains("Your bench") == (columns >= 80 and rows >= 24)
  if 20 <= columns < 80 and rows >= 5 { expect text.contains("Please") }
}

// Plays a year with these picks in every game, and stops at its summary.
fn play_year(edit session: ui.Session, edit app: App, picks: Str) -> Text {
  for _ in 0..5 {
    _ = play_game(edit session, edit app, picks)
    _ = press(edit session, edit app, "\r")
  }

  screen(edit session, edit app)
}

test "Enter goes from the summary to who leaves, and on to a year whose growth is its own" {
  var app = at_bench(2), session = ui.Session.new((80, 24))
  first = squeeze(play_year(edit session, edit app, "1"))
  expect first.contains("year 1 of 3") and first.contains("34:42 10 → 37 10 → 37")
  expect press(edit session, edit app, "\r").contains("Enter start year 2")
  expect press(edit session, edit app, "\r").contains("Year 2, Game 1 of 5")

  second = play_year(edit session, edit app, "1")
  expect second.contains("year 2 of 3")
  expect second.lines().any(row => row.contains("│ Pip ") and row.count(" 37 → ") == 2)
  expect press(edit session, edit app, "\r\r").contains("Year 3, Game 1 of 5")
}

test "q asks after the first pick, and between years, if nothing is being saved" {
  var app = at_bench(1), session = ui.Session.new((80, 24))
  _ = press(edit session, edit app, "1")
  if each(none, "\r", "\r\r", "\r\r\r") is some(keys) {
    app.skip_to_whistle()
    Coach.dutiful.play_year(edit app)
    _ = press(edit session, edit app, keys)
  }

  asked = press(edit session, edit app, "q")
  expect asked.contains("Your latest picks aren't saved.") and not session.has_quit()
}

test "n asks before it gives up a career, which then doesn't count as the best" {
  var app = at_bench(2), session = ui.Session.new((80, 24))
  Coach.dutiful.play_up_to(each(1, 2), edit app)
  Coach.dutiful.play_year(edit app)
  summary = press(edit session, edit app, "\r")
  asked = press(edit session, edit app, "n")
  expect asked.contains("Start a new career?") and not asked.contains("…")

  // Enter doesn't reach the summary behind the question.
  expect press(edit session, edit app, "\rn") == summary
  expect press(edit session, edit app, "ny").contains("Year 1, Game 1 of 5")
  expect app.career.seed != 2 and app.career.best() is none
}

test "n after year 3 starts again without asking, and the best total is kept until it's beaten" {
  var app = at_bench(2), session = ui.Session.new((80, 24))
  (first, second) = each((Coach.dutiful, Coach.ruthless), (Coach.ruthless, Coach.dutiful))
  first.finish_career(edit app)
  earlier = app.career.total()
  Random.below.answer_next(5)
  expect press(edit session, edit app, each("n", "\rn")).contains("Year 1, Game 1 of 5")
  expect app.career.seed == 5 and app.career.season.game.team.children == roster.children()

  second.finish_career(edit app)
  (page, total) = (squeeze(press(edit session, edit app, "\r")), app.career.total())
  expect (total > earlier) == (second is :dutiful)
  expect page.contains("Your career: {total} of 300")
  expect page.contains("Best finished career {max(earlier, total)} of 300")
}

test "every page has room to say that saving has failed, and why" {
  var app = App.new(1), session = ui.Session.new((80, 24))
  reason = each(FsError.full, :missing, :busy, :changed, :denied)
  app.record_save(reason)
  var pages = ["", " ", "\r", "1"].map(keys => press(edit session, edit app, keys))
  app.skip_to_whistle()
  while app.career.page is not :career {
    if not app.career.replay(:pick(0)) {
      pages.push(screen(edit session, edit app))
      app.go_on()
    }
  }

  for page in pages + [screen(edit session, edit app)] {
    expect squeeze(page.lines()[23]).ends_with("q quit Not saved: {in_brief(reason)}")
  }
}

test "a promise that was broken in year 1 isn't brought up in year 2" {
  var app = at_bench(73), session = ui.Session.new((80, 24))
  expect play_game(edit session, edit app, "2").contains("broken")
  Coach.dutiful.play_year(edit app)
  expect press(edit session, edit app, "\r").contains("broken")
  _ = press(edit session, edit app, "\r\r")
  for _ in 0..5 {
    expect not play_game(edit session, edit app, "1").contains("broken")
    expect not press(edit session, edit app, "\r").contains("broken")
  }
}

// Seed 3, after this many shifts of the second card.
fn after_shifts_of_2(count: Size) -> App {
  var app = at_bench(3), session = ui.Session.new((80, 24))
  _ = press(edit session, edit app, "2 ".repeat(count))
  app
}

// The children are on rows 3 to 13, and the cards on rows 15 to 22.
fn bench_row(text: Str, id: Int) -> Text { squeeze(text.lines()[3 + id].first_chars(48)) }

fn cards(text: Str) -> Text { text.lines()[15..23].join("\n") }

// The children whose rows say that they're sitting.
fn sitters(text: Str) -> List<Text> {
  rows = roster.ids().map(id => bench_row(text, id)).filter(row => row.ends_with("(sitting)"))
  rows.filter_map(
    row => row.words().first_where(word => word[0].is_letter()).map(name => Text(name))
  )
}

test "an initial sits a child down, and they stay off the cards and the ice" {
  var app = after_shifts_of_2(10), session = ui.Session.new((80, 24))
  before = screen(edit session, edit app)
  expect squeeze(before).contains("Gophers 3 - 1 Elks 2nd period 1:53")
  expect before.contains("The snipers") and bench_row(before, 0).ends_with("6:47 6:47 Pip")
  expect app.career.season.game.phase is :choosing(three)
    and three[1].line.sorted() == [0, 2, 3, 4, 5]
  expect squeeze(before.lines()[23]) == "1 2 3 send a group out a-z sit ? help q quit"

  sat = press(edit session, edit app, each("m", "M"))
  expect sitters(sat) == ["Maya"] and not cards(sat).contains("Maya")
  expect sat.lines()[..15].join("\n").replace("(sitting)", "Pip      ")
    == before.lines()[..15].join("\n")

  expect sitters(press(edit session, edit app, "1")) == ["Maya"]
  next = press(edit session, edit app, " ")
  expect bench_row(next, 0).ends_with("6:47 6:47 (sitting)") and not cards(next).contains("Maya")
}

test "the same initial again brings back the screen, and the game goes on as if it weren't pressed" {
  var app = after_shifts_of_2(10)
  var untouched = after_shifts_of_2(11)
  var session = ui.Session.new((80, 24))
  before = screen(edit session, edit app)
  expect press(edit session, edit app, each("mm", "mM", "mtt", "mtmm")) == before

  next = press(edit session, edit app, "2 ")
  expect squeeze(next).contains("Gophers 3 - 2 Elks 2nd period 1:37")
  expect bench_row(next, 0).ends_with("7:03 7:03 Pip")
    and next == screen(edit session, edit untouched)
  expect play_game(edit session, edit app, "123") == play_game(edit session, edit untouched, "123")
}

test "another initial sits that child instead, and each child always gives the same cards" {
  var app = after_shifts_of_2(10)
  var direct = after_shifts_of_2(10)
  var session = ui.Session.new((80, 24))
  maya = press(edit session, edit app, "m")
  tess = press(edit session, edit app, "T")
  expect sitters(tess) == ["Tess"] and not cards(tess).contains("Tess")
  expect tess == press(edit session, edit direct, "t")
  expect press(edit session, edit app, "m") == maya
}

test "a child can sit for the rest of a game, and the next opens with nobody sitting" {
  var app = after_shifts_of_2(11), session = ui.Session.new((80, 24))
  _ = press(edit session, edit app, "m")
  lobby = play_game(edit session, edit app, "1")
  expect lobby.lines().any(row => row.contains("Maya ") and row.contains(" 7:03"))
  next = press(edit session, edit app, "\r")
  expect next.contains("Game 2 of 5") and not next.contains("sit)") and sitters(next).is_empty()
}

test "the initial of a child who's away does nothing, and nor does one that's nobody's" {
  var app = after_shifts_of_2(9), session = ui.Session.new((80, 24))
  before = press(edit session, edit app, each("", "m"))
  moves = copy app.career.moves
  expect bench_row(before, 9).ends_with("(hiccups)")
  expect press(edit session, edit app, each("i", "I", "x")) == before and app.career.moves == moves
}

test "an initial sits nobody in the help, in a question, during a shift, or in a small window" {
  var app = after_shifts_of_2(9), session = ui.Session.new((80, 24))
  _ = press(edit session, edit app, each("?m\r", "qmNYn", "2m "))
  session.resize((40, 10))
  _ = press(edit session, edit app, "m")
  session.resize((80, 24))
  text = screen(edit session, edit app)
  expect text.contains("Owed a turn") and sitters(text).is_empty()
}

test "an initial sits nobody while the rink is still shown after the whistle" {
  var app = after_shifts_of_2(9), session = ui.Session.new((80, 24))
  _ = press(edit session, edit app, "2")
  app.career.finish_shift()
  before = screen(edit session, edit app)
  expect before.contains("skip to the whistle") and press(edit session, edit app, "m") == before
}

test "an initial does nothing in the lobby, on a summary or between years" {
  var app = at_bench(1), session = ui.Session.new((80, 24))
  Coach.dutiful.play_year(edit app)
  page = press(edit session, edit app, each("", "\r", "\r\r"))
  moves = copy app.career.moves
  expect press(edit session, edit app, "my") == page and app.career.moves == moves
}

test "the n and y that answer a question don't sit Noah or Yuri" {
  var app = after_shifts_of_2(10), session = ui.Session.new((80, 24))
  before = screen(edit session, edit app)
  expect press(edit session, edit app, "q").contains("Leave the rink?")
  expect press(edit session, edit app, "n") == before
  sat = press(edit session, edit app, "n")
  expect sitters(sat) == ["Noah"] and not sat.contains("new career")

  Coach.dutiful.play_year(edit app)
  fresh = press(edit session, edit app, "\rny")
  expect fresh.contains("Year 1, Game 1 of 5") and sitters(fresh).is_empty()
}

test "a sitting child's mishap is shown until it's over, and then they're still sitting" {
  var app = after_shifts_of_2(3), session = ui.Session.new((80, 24))
  expect sitters(press(edit session, edit app, "i")) == ["Ines"]
  var text = Text()
  while app.career.season.game.absences.mishap_of(9) is none {
    text = press(edit session, edit app, "2 ")
  }

  expect bench_row(text, 9).ends_with("(hiccups)") and press(edit session, edit app, "i") == text
  while app.career.season.game.absences.mishap_of(9) is not none {
    text = press(edit session, edit app, "2 ")
  }

  expect sitters(text) == ["Ines"] and not cards(text).contains("Ines")
}

test "a child who's alone in having played least can't sit until they've had a turn" {
  var app = at_bench(7), session = ui.Session.new((80, 24))
  before = press(edit session, edit app, "1 ".repeat(8))
  asked = press(edit session, edit app, "y")
  expect bench_row(asked, 8).ends_with("2:12 2:12 (can't sit)") and sitters(asked).is_empty()
  expect cards(asked) == cards(before) and cards(asked).contains("Yuri")
  expect press(edit session, edit app, "y") == before

  // Yuri passes Noah and Ines during this shift, but isn't shown as sitting while on the ice.
  _ = press(edit session, edit app, "y1")
  for _ in 0..7 { app.career.play_second() }
  expect bench_row(screen(edit session, edit app), 8).ends_with("2:19 2:19 (can't sit)")
  expect sitters(press(edit session, edit app, " ")) == ["Yuri"]
}

test "each child's initial sits that child, in every year" (seed: Int, year: Year) {
  var app = at_bench(seed), session = ui.Session.new((80, 24))
  Coach.ruthless.play_up_to(year, edit app)
  for child in copy app.career.season.game.team.children {
    text = press(edit session, edit app, child.name.first_bytes(1).lower_ascii())
    expect sitters(text) == [child.name] and not cards(text).contains(child.name)
  }
}

test "whatever keys are pressed, a child who's shown as sitting is on no card and gets no time" (
  seed: Int,
) {
  set_time_limit(120s)
  var app = at_bench(seed), session = ui.Session.new((80, 24)), rng = random.new(seed)
  for _ in 0..100 {
    key = rng.choice(["1", "2", "3", "m", "o", "K", "n", "y", "P", "\r", ""]) else ""
    text = press(edit session, edit app, key)
    children = copy app.career.season.game.team.children
    shown = sitters(text)
    expect shown.size <= 1 and not text.contains("…")

    _ = press(edit session, edit app, if key is "1" | "2" | "3" { " " } else { "" })
    for id, child in children {
      if not shown.has(child.name) { continue }
      expect not cards(text).contains(child.name)
      expect app.career.season.game.team.children[id].seconds_today == child.seconds_today
    }
  }
}

// Maya was sat down five shifts ago, and has now lost a mitt.
fn with_maya_away() -> App {
  var app = at_bench(7), session = ui.Session.new((80, 24))
  text = press(edit session, edit app, "2 ".repeat(10) + "m" + "2 ".repeat(5))
  expect squeeze(text).contains("Gophers 1 - 6 Elks 2nd period 1:36")
  expect bench_row(text, 0).ends_with("(lost mitt)")
  app
}

test "a sitting child who's away still sits after others are sat down and brought back" {
  var app = with_maya_away(), session = ui.Session.new((80, 24))
  before = screen(edit session, edit app)
  expect press(edit session, edit app, each("tt", "ttm", "too", "m", "tttt", "tmt")) == before

  later = press(edit session, edit app, "2 2 ")
  expect squeeze(later).contains("Gophers 1 - 7 Elks 2nd period 1:05")
  expect sitters(later) == ["Maya"] and not cards(later).contains("Maya")
}

test "picking while another child sits ends the sitting of one who's away" {
  var app = with_maya_away(), session = ui.Session.new((80, 24))
  (keys, sitting): (Str, List<Text>) = each(("t2 2 ", ["Tess"]), ("t2 t2 ", []))
  later = press(edit session, edit app, keys)
  expect sitters(later) == sitting
  :choosing(three) = app.career.season.game.phase else panic("it's a whistle")
  expect three[1].line.has(0)
  if keys == "t2 2 " { expect three[0].line.has(0) }
}

// Presses a few initials on a copy. If the screen is then the same, so must the game be.
fn expect_no_unseen_change(app: App, edit rng: random.Rng) {
  var untouched = copy app, dithered = copy app, session = ui.Session.new((80, 24))
  before = screen(edit session, edit untouched)
  initials = app.career.season.game.team.children.map(child => Text(child.name.first_bytes(1)))
  tried = List.filled_by(1 + rng.below(3), _ => initials[rng.below(initials.size)])
  if press(edit session, edit dithered, tried.join("") + tried[tried.size - 1]) != before { return }

  // No mishap lasts longer than this.
  for _ in 0..3 {
    expect press(edit session, edit dithered, "1 ") == press(edit session, edit untouched, "1 ")
  }
}

test "initials that leave the screen as it was leave the game as it was, whoever sits or is away" (
  seed: Int,
) {
  set_time_limit(120s)
  var app = at_bench(seed), rng = random.new(seed)
  while app.career.season.game.phase is :choosing(_) {
    // A sitting child's mishap is rare, so this looks for each child who'd have one.
    choice = rng.below(3)
    lucky = rng.below(roster.team_size)
    for id in roster.ids() {
      var next = copy app
      next.toggle_sitting(id)
      expect next.career.replay(:pick(choice))
      if id == lucky or next.career.season.game.absences.mishap_of(id) is not none {
        expect_no_unseen_change(next, edit rng)
      }
    }

    expect app.career.replay(:pick(choice))
  }
}
