// The page between two years: who leaves, why, and who replaces them.
import extra/term_ui as ui
import extra/tui { Run }
import ./departures { Departure }
import ./look { run }
import ./rivals { gain_per_year }
import ./roster { ChildId, team_size }
import ./season { Season }

// `season` is the one that has just ended.
pub fn changes(season: Season) {
  rows = roster.ids().filter_map(id => season.departure(id).map(why => child_row(season, id, why)))
  ui.label("Over the summer", style: look.headline, align: :center)
  ui.panel("Who leaves", padding: (1, 0), () => {
    ui.label("Child  {"Why".pad_end(51)}Newcomer  Att  Def", style: look.faint)
    for row in rows { look.row(row) }
  })

  ui.panel("Year {season.year() + 1}", padding: (1, 0), border_style: look.accent, () => {
    ui.label(
      "{team_size - rows.size} of the {team_size} will be back, with all that they've learned."
    )
    ui.label("The same rivals return, with {gain_per_year} more for attack and defence.")
  })

  ui.spacer()
}

fn child_row(season: Season, id: ChildId, departure: Departure) -> List<Run> {
  (why, style) = match departure {
    :moves_up(_) => ("moves up an age group", look.plain)
    :quits(short) => (
      "quits hockey: played {look.clock(short.seconds)} against the {short.rival.nickname}",
      look.bad,
    )
  }

  talent = departure.newcomers_talent()
  [
    run(season.game.team.children[id].name.pad_end(7)),
    run(why.pad_end(51), style),
    run(roster.name(id, season.year() + 1).pad_end(8), look.good),
    run("{talent.attack}".pad_start(5) + "{talent.defence}".pad_start(5)),
  ]
}
