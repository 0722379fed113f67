// The screen at the end of the season.
import extra/term_ui as ui
import extra/tui { Run }
import ./child { Child }
import ./game { Game, game_seconds }
import ./look { run }
import ./roster
import ./scoring { Report, Verdict }
import ./season { Season, game_count }

const half_of_score = game_count * scoring.points_for_win

pub fn summary(season: Season) {
  reports = season.reports()
  ui.label(
    "The season is over: year {season.year()} of {roster.year_count}",
    style: look.headline,
    align: :center,
  )
  ui.row(() => {
    ui.panel("What the minutes made of them", width: :fixed(49), padding: (1, 0), () => {
      ui.label("Child Ice time               Attack  Defence", style: look.faint)
      for child in season.game.team.children { look.row(child_row(child)) }
    })

    ui.column(width: :fill, () => {
      ui.panel("Games", padding: (1, 0), () => {
        ui.label("Against  Score    Win  Fair", style: look.faint)
        for report in reports { look.row(game_row(report)) }
      })

      ui.panel("At the windup", height: :fixed(6), padding: (1, 0), () => awards(season.game))
    })
  })

  score = scoring.score(reports)
  ui.panel(
    "Your season: {score.total()} of 100",
    height: :fill,
    padding: (1, 0),
    border_style: look.accent,
    () => {
      look.points("Winning", score.winning, half_of_score, record(reports))
      look.points("Fairness", score.fairness, half_of_score, evenness(reports))
      if scoring.broken_promise(reports) is some(short) {
        (name, time) = (season.game.team.children[short.id].name, look.clock(short.seconds))
        ui.label(
          "Your promise is broken: {name} played {time} against the {short.rival.nickname}.",
          style: look.bad,
        )
      }

      ui.spacer()
      (title, story) = title_and_story(scoring.verdict(reports))
      ui.label(title, style: look.accent)
      ui.text(story)
    },
  )
}

fn child_row(child: Child) -> List<Run> {
  (fall, skills) = (child.skills_in_fall(), child.skills())
  [run(child.name.pad_end(6))]
    + look.bar(child.seconds_this_season, game_count * game_seconds, 14, look.good)
    + [run(look.clock(child.seconds_this_season).pad_start(6))]
    + growth(fall.attack, skills.attack)
    + growth(fall.defence, skills.defence)
}

fn growth(fall: Int, spring: Int) -> List<Run> { [run("  {fall} → ", look.faint), run("{spring}")] }

fn game_row(report: Report) -> List<Run> {
  style = match report.win_points() {
    scoring.points_for_win => look.good
    0 => look.bad
    else => look.plain
  }

  [
    run(report.rival.nickname.pad_end(9)),
    run("{report.goals_for}".pad_start(2) + "-" + "{report.goals_against}".pad_end(2), style),
    run("{report.win_points()}".pad_start(7) + "{report.fairness_points()}".pad_start(6)),
  ]
}

fn awards(game: Game) {
  best = game.team.children.max_by(improvement) else panic("the team has children")
  ui.text("{best.name} gets the ribbon for most improved.")
  ui.text(
    "There are {game.friendships.count_pairs_in(roster.ids())} pairs of friends on the team.",
    style: look.friendly,
  )
}

fn improvement(child: Child) -> Int {
  (fall, skills) = (child.skills_in_fall(), child.skills())
  skills.attack + skills.defence - fall.attack - fall.defence
}

pub fn record(reports: [Report]) -> Text {
  (won, lost) = (scoring.wins(reports), scoring.losses(reports))
  "Won {won}, lost {lost} and tied {reports.size - won - lost}."
}

fn evenness(reports: [Report]) -> Text {
  in_games = reports.sum(game => game.fairness_points())
  gap = look.clock(scoring.gap(reports))
  "{in_games} from the games, and {scoring.evenness_points(reports)} for a gap of {gap}."
}

pub fn title_and_story(verdict: Verdict) -> (Str, Str) {
  match verdict {
    :coach_of_the_year => (
      "Coach of the Year",
      "There's a banner in the rafters, and all eleven children think that they won it. They're right.",
    )
    :winning_and_fair => (
      "Asked back for next year",
      "A winning team and a promise kept. You get a signed stick and a freezer full of sausage.",
    )
    :only_fair => (
      "Everybody got a shift",
      "You kept your word, and they all sign up again. A few more wins were there for the taking.",
    )
    :only_winning => (
      "A quiet windup party",
      "The standings look good, but some families stay home, and one pair of skates is for sale.",
    )
    :neither => (
      "Thanks for volunteering",
      "Not many wins, and not much of a promise. The club wonders if you'd like to run the canteen.",
    )
  }
}
