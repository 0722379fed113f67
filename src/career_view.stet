// The page at the end of a career.
import extra/term_ui as ui
import ./career { Career }
import ./look { run }
import ./roster { year_count }
import ./scoring
import ./summary_view

pub fn career(career: Career) {
  ui.label("Your career is over", style: look.headline, align: :center)
  ui.panel("Year by year", padding: (1, 0), () => {
    ui.label("Year  Record                          Points   Verdict", style: look.faint)
    for i, reports in career.years() {
      look.row([
        run("{i + 1}".pad_end(6), look.strong),
        run(summary_view.record(reports).pad_end(28)),
        run("{scoring.score(reports).total()} of 100".pad_start(10)),
        run("   {summary_view.title_and_story(scoring.verdict(reports)).0}", look.accent),
      ])
    }
  })

  ui.panel(
    "Your career: {out_of_all(career.total())}",
    padding: (1, 0),
    border_style: look.accent,
    () => {
      fact("Children who quit", "{career.children_who_quit}")
      fact("Seed", "{career.seed}")
      fact("Best finished career", out_of_all(career.best() else panic("this career is finished")))
    },
  )

  ui.spacer()
}

fn out_of_all(points: Int) -> Text { "{points} of {100 * year_count}" }

fn fact(title: Str, value: Str) { look.row([run(title.pad_end(22), look.strong), run(value)]) }
