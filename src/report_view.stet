// The screen after a game: each child's time, what they learned, and the points.
import extra/term_ui as ui
import extra/tui { Run }
import ./game { game_seconds }
import ./look { run }
import ./parents
import ./roster { ChildId }
import ./scoring { Report, minimum_seconds, points_for_even_season, points_for_fair_game }
import ./season { Season }

pub fn report(season: Season) {
  ui.panel("In the lobby afterwards", padding: (1, 0), () => {
    ui.label("Child Ice time              Att Def  Their parents", style: look.faint)
    for id in roster.ids() { look.row(child_row(season, id)) }
  })

  ui.panel("Points", height: :fill, padding: (1, 0), () => {
    game_points(season.report())
    if scoring.broken_promise([season.report()]) is some(short) {
      name = season.game.team.children[short.id].name
      ui.label(
        "Your promise is broken: {name} played {look.clock(short.seconds)}.",
        style: look.bad,
      )
    }

    ui.spacer()
    season_so_far(season.reports())
  })
}

fn child_row(season: Season, id: ChildId) -> List<Run> {
  child = season.game.team.children[id]
  (before, now) = (child.skills_before_today(), child.skills())
  mood = parents.mood(child.seconds_today)
  style = match mood {
    :furious => look.bad
    :let_down => look.worrying
    :content | :spoiled => look.good
  }

  [run(child.name.pad_end(6))] + look.bar(child.seconds_today, game_seconds, 15, style) + [
    run(look.clock(child.seconds_today).pad_start(6), style),
    run(gain(now.attack - before.attack) + gain(now.defence - before.defence)),
    run(
      "  \"{parents.remark(mood, id, season.game_number())}\"",
      if style == look.good { look.plain } else { style },
    ),
  ]
}

fn gain(points: Int) -> Text {
  (if points > 0 { "+{points}" } else { "" }).pad_start(4)
}

fn game_points(game: Report) {
  result = match (game.goals_for - game.goals_against).sign() {
    1 => "You beat the {game.rival.nickname}."
    0 => "You tied the {game.rival.nickname}."
    else => "You lost to the {game.rival.nickname}."
  }

  look.points("Winning", game.win_points(), scoring.points_for_win, result)

  short = game.short_changed().size
  who = if short == 0 { "Nobody" } else { short.with_noun("child", "children") }
  look.points(
    "Fairness",
    game.fairness_points(),
    points_for_fair_game,
    "{who} played less than {look.clock(minimum_seconds)}.",
  )
}

fn season_so_far(reports: [Report]) {
  gap = look.clock(scoring.gap(reports))
  points = "{scoring.evenness_points(reports)} of the {points_for_even_season} points"
  ui.label("This season, {gap} separates the children who've played most and least.")
  ui.label("A season that ends that way gets {points} for being even.")
}
