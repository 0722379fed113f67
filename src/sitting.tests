// Sitting a child down, by the keys and the screen. game.tests has the same rules without them.
import random
import ./app { App }
import ./coaches { Coach }
import ./roster { ChildId, Year }
import ./screens { Coaching, Screen, at_bench, text_of }

fn bench_row(screen: Screen, id: ChildId) -> Text {
  screen.panel("Your bench").rows[1 + id].words()
}

// All that's below the bench, so during a shift it has the rink in place of the cards.
fn cards(screen: Screen) -> Text { text_of(screen.rows[screen.panel("Your bench").end..]) }

fn above_cards(screen: Screen) -> Text { text_of(screen.rows[..screen.panel("Your bench").end]) }

// The children whose rows say that they're sitting.
fn sitters(screen: Screen) -> List<Text> {
  bench = screen.find_panel("Your bench") else return []
  rows = bench.rows.map(row => row.words()).filter(row => row.ends_with("(sitting)"))
  rows.filter_map(
    row => row.words().first_where(word => word[0].is_letter()).map(name => Text(name))
  )
}

// Seed 3, after this many shifts of the second card.
fn after_shifts_of_2(count: Size) -> Coaching {
  var coaching = at_bench(3)
  _ = coaching.press("2 ".repeat(count))
  coaching
}

// Maya was sat down five shifts ago, and has now lost a mitt.
fn with_maya_away() -> Coaching {
  var coaching = at_bench(7)
  screen = coaching.press("2 ".repeat(10) + "m" + "2 ".repeat(5))
  expect screen.words().contains("Gophers 1 - 6 Elks 2nd period 1:36")
  expect bench_row(screen, 0).ends_with("(lost mitt)")
  coaching
}

// Presses a few initials on a copy. If the screen is then the same, so must the game be.
fn expect_no_unseen_change(app: App, edit rng: random.Rng) {
  var untouched = Coaching { app }, dithered = Coaching { app }
  before = untouched.screen()
  initials = app.career.season.game.team.children.map(child => Text(child.name.first_bytes(1)))
  tried = List.filled_by(1 + rng.below(3), _ => initials[rng.below(initials.size)])
  after = dithered.press(tried.join("") + tried[tried.size - 1])
  if after.text() != before.text() { return }

  // No mishap lasts longer than this.
  for _ in 0..3 { expect dithered.press("1 ") == untouched.press("1 ") }
}

test "an initial sits a child down, and they stay off the cards and the ice" {
  var coaching = after_shifts_of_2(10)
  before = coaching.screen()
  expect before.words().contains("Gophers 3 - 1 Elks 2nd period 1:53")
  expect before.contains("The snipers") and bench_row(before, 0).ends_with("6:47 6:47 Pip")
  expect coaching.game().phase is :choosing(three) and three[1].line.sorted() == [0, 2, 3, 4, 5]
  expect before.bottom_row() == "1 2 3 send a group out a-z sit ? help q quit"

  sat = coaching.press(each("m", "M"))
  expect sitters(sat) == ["Maya"] and not cards(sat).contains("Maya")
  expect above_cards(sat).replace("(sitting)", "Pip      ") == above_cards(before)

  expect sitters(coaching.press("1")) == ["Maya"]
  next = coaching.press(" ")
  expect bench_row(next, 0).ends_with("6:47 6:47 (sitting)") and not cards(next).contains("Maya")
}

test "each child's initial sits that child, in every year" (seed: Int, year: Year) {
  var coaching = at_bench(seed)
  Coach.ruthless.play_up_to(year, edit coaching.app)
  for child in copy coaching.game().team.children {
    screen = coaching.press(child.name.first_bytes(1).lower_ascii())
    expect sitters(screen) == [child.name] and not cards(screen).contains(child.name)
  }
}

test "the same initial again brings back the screen, and the game goes on as if it weren't pressed" {
  var coaching = after_shifts_of_2(10)
  var untouched = after_shifts_of_2(11)
  before = coaching.screen()
  expect coaching.press(each("mm", "mM", "mtt", "mtmm")) == before

  next = coaching.press("2 ")
  expect next.words().contains("Gophers 3 - 2 Elks 2nd period 1:37")
  expect bench_row(next, 0).ends_with("7:03 7:03 Pip") and next == untouched.screen()
  expect coaching.play_game("123") == untouched.play_game("123")
}

test "another initial sits that child instead, and each child always gives the same cards" {
  var coaching = after_shifts_of_2(10)
  var direct = after_shifts_of_2(10)
  maya = coaching.press("m")
  tess = coaching.press("T")
  expect sitters(tess) == ["Tess"] and not cards(tess).contains("Tess")
  expect tess == direct.press("t")
  expect coaching.press("m") == maya
}

test "a child can sit for the rest of a game, and the next opens with nobody sitting" {
  var coaching = after_shifts_of_2(11)
  _ = coaching.press("m")
  lobby = coaching.play_game("1")
  expect lobby.text().lines().any(row => row.contains("Maya ") and row.contains(" 7:03"))
  next = coaching.press("\r")
  expect next.contains("Game 2 of 5") and not next.contains("sit)") and sitters(next).is_empty()
}

test "a child who's alone in having played least can't sit until they've had a turn" {
  var coaching = at_bench(7)
  before = coaching.press("1 ".repeat(8))
  asked = coaching.press("y")
  expect bench_row(asked, 8).ends_with("2:12 2:12 (can't sit)") and sitters(asked).is_empty()
  expect cards(asked) == cards(before) and cards(asked).contains("Yuri")
  expect coaching.press("y") == before

  // Yuri passes Noah and Ines during this shift, but isn't shown as sitting while on the ice.
  _ = coaching.press("y1")
  for _ in 0..7 { coaching.app.career.play_second() }
  expect bench_row(coaching.screen(), 8).ends_with("2:19 2:19 (can't sit)")
  expect sitters(coaching.press(" ")) == ["Yuri"]
}

test "a child who has played most today can't sit while they've played least this season" {
  var coaching = at_bench(2)
  _ = coaching.play_game("1")
  var before = coaching.press("\r")
  while coaching.game().team.seconds_today < 900 - 160 { before = coaching.press("1 ") }
  expect before.contains("Game 2 of 5") and before.contains("3rd period  2:40")
  expect sitters(coaching.press("o")) == ["Owen"]

  asked = coaching.press("m")
  expect bench_row(asked, 0).ends_with("5:57 12:16 (can't sit)") and sitters(asked).is_empty()
  expect coaching.game().team.children[1..]
    .all(other => other.seconds_today < 5 * 60 + 57 and other.seconds_this_season > 12 * 60 + 16)
  expect cards(asked) == cards(before)
  expect coaching.press("m") == before
}

test "the initial of a child who's away does nothing, and nor does one that's nobody's" {
  var coaching = after_shifts_of_2(9)
  before = coaching.press(each("", "m"))
  moves = copy coaching.app.career.moves
  expect bench_row(before, 9).ends_with("(hiccups)")
  expect coaching.press(each("i", "I", "x")) == before and coaching.app.career.moves == moves
}

test "an initial sits nobody in the help, in a question, during a shift, or in a small window" {
  var coaching = after_shifts_of_2(9)
  _ = coaching.press(each("?m\r", "qmNYn", "2m "))
  coaching.session.resize((40, 10))
  _ = coaching.press("m")
  coaching.session.resize((80, 24))
  screen = coaching.screen()
  expect screen.contains("Owed a turn") and sitters(screen).is_empty()
}

test "an initial sits nobody while the rink is still shown after the whistle" {
  var coaching = after_shifts_of_2(9)
  _ = coaching.press("2")
  coaching.app.career.finish_shift()
  before = coaching.screen()
  expect before.contains("skip to the whistle") and coaching.press("m") == before
}

test "an initial does nothing in the lobby, on a summary or between years" {
  var coaching = at_bench(1)
  Coach.dutiful.play_year(edit coaching.app)
  page = coaching.press(each("", "\r", "\r\r"))
  moves = copy coaching.app.career.moves
  expect coaching.press("my") == page and coaching.app.career.moves == moves
}

test "the n and y that answer a question don't sit Noah or Yuri" {
  var coaching = after_shifts_of_2(10)
  before = coaching.screen()
  expect coaching.press("q").contains("Leave the rink?")
  expect coaching.press("n") == before
  sat = coaching.press("n")
  expect sitters(sat) == ["Noah"] and not sat.contains("new career")

  Coach.dutiful.play_year(edit coaching.app)
  fresh = coaching.press("\rny")
  expect fresh.contains("Year 1, Game 1 of 5") and sitters(fresh).is_empty()
}

test "a sitting child's mishap is shown until it's over, and then they're still sitting" {
  var coaching = after_shifts_of_2(3)
  expect sitters(coaching.press("i")) == ["Ines"]
  var screen = coaching.screen()
  while coaching.game().absences.mishap_of(9) is none { screen = coaching.press("2 ") }

  expect bench_row(screen, 9).ends_with("(hiccups)") and coaching.press("i") == screen
  while coaching.game().absences.mishap_of(9) is not none { screen = coaching.press("2 ") }

  expect sitters(screen) == ["Ines"] and not cards(screen).contains("Ines")
}

test "a sitting child who's away still sits after others are sat down and brought back" {
  var coaching = with_maya_away()
  before = coaching.screen()
  expect coaching.press(each("tt", "ttm", "too", "m", "tttt", "tmt")) == before

  later = coaching.press("2 2 ")
  expect later.words().contains("Gophers 1 - 7 Elks 2nd period 1:05")
  expect sitters(later) == ["Maya"] and not cards(later).contains("Maya")
}

test "picking while another child sits ends the sitting of one who's away" {
  var coaching = with_maya_away()
  (keys, sitting): (Str, List<Text>) = each(("t2 2 ", ["Tess"]), ("t2 t2 ", []))
  later = coaching.press(keys)
  expect sitters(later) == sitting
  :choosing(three) = coaching.game().phase else panic("it's a whistle")
  expect three[1].line.has(0)
  if keys == "t2 2 " { expect three[0].line.has(0) }
}

test "whatever keys are pressed, a child who's shown as sitting is on no card and gets no time" (
  seed: Int,
) {
  set_time_limit(120s)
  var coaching = at_bench(seed), rng = random.new(seed)
  for _ in 0..100 {
    key = rng.choice(["1", "2", "3", "m", "o", "K", "n", "y", "P", "\r", ""]) else ""
    screen = coaching.press(key)
    children = copy coaching.game().team.children
    shown = sitters(screen)
    expect shown.size <= 1 and not screen.contains("…")

    _ = coaching.press(if key is "1" | "2" | "3" { " " } else { "" })
    for id, child in children {
      if not shown.has(child.name) { continue }
      expect not cards(screen).contains(child.name)
      expect coaching.game().team.children[id].seconds_today == child.seconds_today
    }
  }
}

test "initials that leave the screen as it was leave the game as it was, whoever sits or is away" (
  seed: Int,
) {
  set_time_limit(120s)
  var app = at_bench(seed).app, rng = random.new(seed)
  while app.career.season.game.phase is :choosing(_) {
    // A sitting child's mishap is rare, so this looks for each child who'd have one.
    choice = rng.below(3)
    lucky = rng.below(roster.team_size)
    for id in roster.ids() {
      var next = copy app
      next.toggle_sitting(id)
      expect next.career.replay(:pick(choice))
      if id == lucky or next.career.season.game.absences.mishap_of(id) is not none {
        expect_no_unseen_change(next, edit rng)
      }
    }

    expect app.career.replay(:pick(choice))
  }
}
