// The first screen, which is also the help.
import extra/term_ui as ui
import extra/tui { Run }
import ./look { run }
import ./scoring
import ./season { game_count }
import ./strength { friendship_bonus }

pub fn help() {
  ui.label("E V E R Y B O D Y   G E T S   A   S H I F T", style: look.headline, align: :center)
  ui.column(height: :fill, gap: 1, padding: (3, 1), () => {
    ui.text(
      "It's thirty below outside the rink, and not much better inside. You coach the eleven Coteau "
        + "Gophers, and you've promised their parents equal time on the ice. At each whistle you "
        + "send out one of three groups. They might be out there for ten seconds, or two minutes."
    )

    ui.column(() => {
      explain(
        look.bar(3, 5, 5, look.worrying),
        "Tiredness. It costs up to half of a child's skill.",
      )
      explain([run("Att +8", look.good)], "Your attack against their defence. Def is the reverse.")
      explain(
        [run("♥P", look.friendly)],
        "Out with a friend, such as Pip. Each pair adds {friendship_bonus} to both.",
      )
      explain([run("2:10", look.worrying)], "Ice time today, in yellow if it's falling behind.")
      explain([run("▸", look.worrying)], "Has played least this season.")
    })

    ui.text("Children improve only on the ice, and beginners improve fastest.")

    ui.column(() => {
      ui.label("{game_count} games, 100 points", style: look.strong)
      explain(
        [run("50")],
        "Winning: {scoring.points_for_win} for a win, and {scoring.points_for_tie} for a tie.",
      )
      explain(
        [run("25")],
        "Fair games: {scoring.points_for_fair_game} each, less 1 for each minute, or part of one,",
      )
      explain([], "that each child is short of {look.clock(scoring.minimum_seconds)}.")
      explain(
        [run("25")],
        "An even season: less 1 for each {scoring.gap_seconds_per_point} seconds between the children",
      )
      explain([], "who have played most and least.")
      ui.label(
        "A game in which any child plays under {look.clock(scoring.promised_seconds)} breaks your promise for good."
      )
    })
  })
}

fn explain(take sample: List<Run>, meaning: Str) {
  ui.row(() => {
    ui.styled_text(sample, wraps: false, width: :fixed(8))
    ui.label(meaning)
  })
}
