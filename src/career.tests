// Going from year to year, and from one career to the next, by the keys and the screen.
import ./coaches { Coach }
import ./screens { Screen, at_bench }

fn who_quits(page: Screen) -> List<Text> {
  rows = page.panel("Who leaves").rows.map(row => row.words())
  rows.filter(row => row.contains("quits hockey")).map(row => Text(row.cut(' ').0))
}

test "Enter goes from the summary to who leaves, and on to a year whose growth is its own" {
  var coaching = at_bench(2)
  _ = coaching.play_year(["1"; 5])
  first = coaching.press("\r").words()
  expect first.contains("year 1 of 3") and first.contains("34:42 10 → 37 10 → 37")
  expect coaching.press("\r").contains("Enter start year 2")
  expect coaching.press("\r").contains("Year 2, Game 1 of 5")

  _ = coaching.play_year(["1"; 5])
  second = coaching.press("\r")
  expect second.contains("year 2 of 3")
  expect second.text().lines().any(row => row.contains("│ Pip ") and row.count(" 37 → ") == 2)
  expect coaching.press("\r\r").contains("Year 3, Game 1 of 5")
}

test "a coach who always picks the second card loses nine children, newcomers among them" {
  var coaching = at_bench(3)
  _ = coaching.play_year(["2"; 5])
  expect who_quits(coaching.press("\r\r")) == ["Wren", "Yuri", "Ines", "Pip"]
  _ = coaching.press("\r")
  _ = coaching.play_year(["2"; 5])
  expect who_quits(coaching.press("\r\r")) == ["Theo", "Wade", "Yara", "Isla", "Priya"]
  _ = coaching.press("\r")
  _ = coaching.play_year(["2"; 5])

  page = coaching.press("\r\r")
  for year, points in [30, 15, 0] {
    expect page.panel("Year by year").rows[1 + year].words().contains(". {points} of 100")
  }

  expect page.panel("Your career: 45 of 300").rows[0].words() == "Children who quit 9"
}

test "n asks before it gives up a career, which then doesn't count as the best" {
  var coaching = at_bench(2)
  Coach.dutiful.play_up_to(each(1, 2), edit coaching.app)
  Coach.dutiful.play_year(edit coaching.app)
  summary = coaching.press("\r")
  asked = coaching.press("n")
  expect asked.contains("Start a new career?") and not asked.contains("…")

  // Enter doesn't reach the summary behind the question.
  expect coaching.press("\rn") == summary
  expect coaching.press("ny").contains("Year 1, Game 1 of 5")
  expect coaching.app.career.seed != 2 and coaching.app.career.best() is none
}

test "n after year 3 starts again without asking, and the best total is kept until it's beaten" {
  var coaching = at_bench(2)
  (first, second) = each((Coach.dutiful, Coach.ruthless), (Coach.ruthless, Coach.dutiful))
  first.finish_career(edit coaching.app)
  earlier = coaching.app.career.total()
  Random.below.answer_next(5)
  expect coaching.press(each("n", "\rn")).contains("Year 1, Game 1 of 5")
  expect coaching.app.career.seed == 5 and coaching.game().team.children == roster.children()

  second.finish_career(edit coaching.app)
  (page, total) = (coaching.press("\r").words(), coaching.app.career.total())
  expect (total > earlier) == (second is :dutiful)
  expect page.contains("Your career: {total} of 300")
  expect page.contains("Best finished career {max(earlier, total)} of 300")
}
