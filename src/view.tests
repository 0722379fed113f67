// Playing a game by the keys, and fitting each page on the screen.
import random
import ./coaches { Coach }
import ./roster { Year }
import ./screens { Coaching, at_bench, at_help, text_of }

const readme: [u8] = embed "../README.md"

test "the example in README.md runs as shown" {
  var coaching = at_help(1)
  rows = coaching.press("\r1 2 ").rows.map(row => Text(row.text().trim_end()))
  expect readme.contains("```\n{rows.join("\n")}\n```")
}

test "a whistle shows the children, the opponents and three groups" {
  var coaching = at_bench(1)
  screen = coaching.press("1 2 ")
  expect screen.contains("Gophers  1 - 0  Elks") and screen.contains("1st period  2:31")
  expect screen.contains("  Maya   80  63 ■■■■·  2:29   2:29 Yuri")
  expect screen.contains("▸ Yuri   16  42 ·····  0:00   0:00 (cold toes)")
  expect screen.contains("Elks coming out") and screen.contains("The beginners")
  expect ["1  Owed a turn", "2  Hold the lead", "3  Pals"].all(title => screen.contains(title))
  expect screen.contains("Noah  ·····  0:00 ♥P") and screen.contains("Att 37 +15  Def 26 +8")
}

test "the play-by-play starts with a rumour, and then tells of the last shift" {
  var coaching = at_bench(1)
  expect coaching.screen().contains("Elbow Elks")
  screen = coaching.press("1 ")
  expect screen.contains("Last shift: 2:20") and screen.contains("Yuri can't feel any toes.")
}

test "each number sends out the group on its card" {
  choice = each(0, 1, 2)
  var coaching = at_bench(1)
  :choosing(three) = copy coaching.game().phase else panic("a game starts with a choice")
  _ = coaching.press("{choice + 1} ")
  for id, child in coaching.game().team.children {
    expect (child.seconds_today > 0) == three[choice].line.has(id)
  }
}

test "a number that's pressed during a shift picks nothing" {
  var coaching = at_bench(1)
  before = coaching.press("1")
  expect coaching.press("23") == before
}

test "a shift that's watched ends as it would if it were skipped" (seed: Int) {
  var skipped = at_bench(seed), watched = at_bench(seed)
  expected = skipped.press("2 ")
  var screen = watched.press("2")
  while watched.app.on_rink is some(line) {
    // The rink is on rows 15 to 21.
    rink = text_of(screen.rows[15..22])
    expect line.all(id => rink.contains(watched.game().team.children[id].name))
    expect rink.count("X") == 5 and rink.count("●") == 1
    watched.session.advance(second_of_play)
    screen = watched.screen()
  }

  expect screen == expected
}

test "a line's strength can be seen to fade during a long shift" {
  var coaching = at_bench(1)
  expect coaching.press("1").rows[22].text().contains("Att 61")
  for _ in 0..100 { coaching.app.career.play_second() }
  expect coaching.screen().rows[22].text().contains("Att 47")
}

test "the clock stops for the help, for the question about quitting, and in a small window" {
  var coaching = at_bench(1)
  _ = coaching.press("1")
  coaching.session.advance(second_of_play)
  _ = coaching.screen()
  match each("?", "q", "shrink") {
    "shrink" => coaching.session.resize((40, 10))
    key => coaching.session.send_keys(key)
  }

  for _ in 0..5 {
    _ = coaching.screen()
    coaching.session.advance(1s)
  }

  expect coaching.game().team.seconds_today == 1
}

test "the lobby names the rival that Enter brings on" {
  var coaching = at_bench(1)
  for next in ["Birsay Badgers", "Lucky Lake Lakers", "Outlook Oilers", "Kyle Kings"] {
    expect coaching.play_game("1").contains("Enter play the {next}")
    expect coaching.press("\r").contains("│ {next}")
  }

  expect coaching.play_game("1").contains("Enter see how the season went")
}

test "the last report and the summary fit, however the season was coached" (
  seed: Int,
  coach: Coach,
  year: Year,
) {
  var coaching = at_bench(seed)
  coach.play_up_to(year, edit coaching.app)
  coach.play_year(edit coaching.app)
  report = coaching.screen()
  expect report.contains("Game 5 of 5") and not report.contains("…")
  summary = coaching.press("\r")
  expect summary.contains("The season is over") and not summary.contains("…")
}

test "every page has room to say that saving has failed, and why" {
  (storage, reason) = each(
    (Storage.no_home, "no folder"),
    (:file(:missing), "no folder"),
    (:file(:full), "disk is full"),
    (:file(:busy), "file in use"),
    (:file(:changed), "file changed"),
    (:file(:denied), "can't write"),
  )
  var coaching = Coaching { app: App.new(1, storage) }
  var pages = ["", " ", "\r", "1"].map(keys => coaching.press(keys))
  coaching.app.skip_to_whistle()
  while coaching.app.career.page is not :career {
    if not coaching.app.career.replay(:pick(0)) {
      pages.push(coaching.screen())
      coaching.app.go_on()
    }
  }

  for page in pages + [coaching.screen()] {
    expect page.bottom_row().ends_with("q quit Not saved: {reason}")
  }
}

test "any keys, at any pace, leave a screen on which nothing is cut off" (seed: Int) {
  set_time_limit(120s)
  var coaching = at_help(seed), rng = random.new(seed)
  for _ in 0..200 {
    coaching.session.advance(100ms * rng.below(12))
    key = rng.choice(["1 ", "2 ", "3 ", "1", "2", "3", " ", "\r", "\r", "?", "qn", "x", ""]) else ""
    screen = coaching.press(key)
    expect not screen.contains("…") and screen.bottom_row().contains("q quit")
  }
}

test "a screen of any size shows the game, or asks for more room" (columns: u8, rows: u8) {
  var coaching = at_bench(1)
  coaching.session.resize((Int(columns), Int(rows)))
  screen = coaching.screen()
  expect screen.contains("Your bench") == (columns >= 80 and rows >= 24)
  if 20 <= columns < 80 and rows >= 5 { expect screen.contains("Please") }
}
