// All but the last of these tests pin the figures from chosen seeds.
import ./coaches { Coach }
import ./screens { Coaching, Screen, at_bench }

// Plays year 1 with these picks, and goes on to the page that follows its summary.
fn after_year_1(seed: Int, games: [Str; 5]) -> Coaching {
  var coaching = at_bench(seed)
  _ = coaching.play_year(games)
  _ = coaching.press("\r\r")
  coaching
}

fn who_leaves(screen: Screen) -> List<Text> {
  screen.panel("Who leaves").rows[1..].map(row => row.words())
}

// Each child's name, attack and defence. Nobody has played, is tired or is marked.
fn opening_bench(screen: Screen) -> List<Text> {
  screen.panel("Your bench").rows[1..].map(row => {
    (child, some(_)) = row.words().cut_text(" ····· 0:00 0:00") else panic("{row.words()}")
    copy child
  })
}

const first_to_move_up: List<Text> = [
  "Maya moves up an age group Milo 50 20",
  "Owen moves up an age group Olive 20 50",
  "Tess moves up an age group Theo 20 20",
]

test "three move up after a fair year, and the rest return with what they learned" {
  var coaching = after_year_1(2, ["1"; 5])
  expect who_leaves(coaching.screen()) == first_to_move_up
  expect coaching.screen().panel("Year 2").rows[0].words().starts_with("8 of the 11 will be back")
  bench = coaching.press("\r")
  expect bench.rows[0].words().starts_with("Year 2, Game 1 of 5 Gophers 0 - 0 Elks")
  expect opening_bench(bench) == [
    "Milo 50 20", "Olive 20 50", "Theo 20 20", "Kiran 70 68", "Dez 71 47", "Lucie 50 72",
    "Noah 58 58", "Wren 57 43", "Yuri 41 58", "Ines 43 43", "Pip 37 37",
  ]
}

test "benched children quit, and one who had a game of 5:29 returns" {
  var coaching = after_year_1(73, ["2", "1", "1", "1", "1"])
  expect who_leaves(coaching.screen())
    == first_to_move_up + [
      "Wren quits hockey: played 0:00 against the Elks Wade 10 10",
      "Ines quits hockey: played 0:00 against the Elks Isla 10 10",
      "Pip quits hockey: played 0:00 against the Elks Priya 10 10",
    ]
  expect coaching.app.career.season.reports().any(report => report.seconds[4] == 329)

  bench = opening_bench(coaching.press("\r"))
  expect [4, 7, 9, 10].map(id => bench[id])
    == ["Dez 71 47", "Wade 10 10", "Isla 10 10", "Priya 10 10"]
}

test "a child who played 2:44 quits" {
  var coaching = after_year_1(91, ["3", "1", "1", "1", "1"])
  expect who_leaves(coaching.screen())
    == first_to_move_up + ["Noah quits hockey: played 2:44 against the Elks Nia 10 10"]
}

test "Kiran returns after a game of 4:09, and moves up after year 2" {
  var coaching = after_year_1(23, ["3", "1", "1", "1", "1"])
  expect who_leaves(coaching.screen()) == first_to_move_up
  expect opening_bench(coaching.press("\r"))[3] == "Kiran 70 68"

  _ = coaching.play_year(["1"; 5])
  expect who_leaves(coaching.press("\r\r")) == [
    "Kiran moves up an age group Kofi 50 20",
    "Dez moves up an age group Drew 20 50",
    "Lucie moves up an age group Lena 20 20",
  ]
}

test "a team with only four children back has eleven initials, and pals for the third card" {
  var coaching = after_year_1(3, ["2"; 5])
  screen = coaching.press("\r")
  bench = opening_bench(screen)
  expect bench[3..7] == ["Kiran 74 72", "Dez 74 54", "Lucie 54 74", "Noah 58 58"]
  expect bench[7..] == ["Wade 10 10", "Yara 10 10", "Isla 10 10", "Priya 10 10"]
  expect Set.of(bench.map(child => child[0])).size == 11
  expect screen.panel("Your bench").rows.count(row => row.words().ends_with("0:00")) <= 1
  expect screen.panel("3  Pals").rows.count(row => row.text().contains("♥")) >= 2
}

test "the page lists exactly those who are gone next year, and who comes in their place" (
  seed: Int,
  coach: Coach,
  is_second: Bool,
) {
  var coaching = at_bench(seed)
  coach.play_up_to(if is_second { 2 } else { 1 }, edit coaching.app)
  coach.play_year(edit coaching.app)
  page = coaching.press("\r\r")
  (was, rows) = (copy coaching.game().team.children, who_leaves(page))
  expect not page.contains("…")

  _ = coaching.press("\r")
  now = coaching.game().team.children
  gone = roster.ids().filter(id => now[id].name != was[id].name)
  expect rows.size == gone.size
  for i, id in gone {
    skills = now[id].skills()
    expect rows[i].starts_with("{was[id].name} ")
      and rows[i].ends_with(" {now[id].name} {skills.attack} {skills.defence}")
  }
}
