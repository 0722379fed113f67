// The first screen, which is also the help, and its second page.
import extra/term_ui as ui
import extra/tui { Run }
import ./look { run }
import ./rivals { gain_per_year }
import ./roster { year_count }
import ./scoring
import ./season { game_count }
import ./strength { friendship_bonus }

pub fn rules() {
  ui.label("E V E R Y B O D Y   G E T S   A   S H I F T", style: look.headline, align: :center)
  ui.column(height: :fill, gap: 1, padding: (3, 1), () => {
    ui.text(
      "It's thirty below outside the rink, and not much better inside. You coach the eleven Coteau "
        + "Gophers, and you've promised their parents equal time on the ice. At each whistle you "
        + "send out one of three groups. They might be out there for ten seconds, or two minutes. Children improve only on the "
        + "ice, and beginners improve fastest."
    )

    ui.column(() => {
      explain(
        look.bar(3, 5, 5, look.worrying),
        "Tiredness. It costs up to half of a child's skill.",
      )
      explain([run("Att +8", look.good)], "Your attack against their defence. Def is the reverse.")
      explain(
        [run("♥P", look.friendly)],
        "Out with a friend, such as Pip. Each pair adds {friendship_bonus} to both.",
      )
      explain([run("2:10", look.worrying)], "Ice time today, in yellow if it's falling behind.")
      explain([run("▸", look.worrying)], "Has played least this season.")
      explain(
        [run("a-z", look.accent)],
        "At a whistle, an initial sits that child down or brings them back.",
      )
    })

    ui.column(() => {
      ui.label(
        "A career is {year_count} years, each of {game_count} games and 100 points",
        style: look.strong,
      )
      explain(
        [run("50")],
        "Winning: {scoring.points_for_win} for a win, and {scoring.points_for_tie} for a tie.",
      )
      explain(
        [run("25")],
        "Fair games: {scoring.points_for_fair_game} each, less 1 for each minute, or part of one,",
      )
      explain([], "that each child is short of {look.clock(scoring.minimum_seconds)}.")
      explain(
        [run("25")],
        "An even season: less 1 for each {scoring.gap_seconds_per_point} seconds between the children",
      )
      explain([], "who have played most and least.")
      ui.label(
        "A game in which any child plays under {look.clock(scoring.promised_seconds)} breaks that year's promise."
      )
    })
  })
}

pub fn careers() {
  ui.label("Y O U R   C A R E E R", style: look.headline, align: :center)
  ui.column(height: :fill, gap: 1, padding: (3, 1), () => {
    ui.text(
      "You coach for {year_count} years, and the minutes you give now make the team you get later. "
        + "Children come back with their friends and all they've learned."
    )

    ui.text(
      "Maya, Owen and Tess move up an age group after year 1, and Kiran, Dez and Lucie after year 2. "
        + "Any other child who played under {look.clock(scoring.promised_seconds)} in a game that "
        + "year quits hockey, and is replaced by a raw beginner."
    )

    ui.text(
      "Ice time, the points and your promise start afresh each year. The same rivals return, with "
        + "{gain_per_year} more for attack and defence. A career is worth {100 * year_count} points. "
        + "On a summary or the career page, n starts another, and your best finished total is kept."
    )

    ui.column(() => {
      ui.label("Saving", style: look.strong)
      ui.text(
        "Your career is saved as you go, under your home folder or in the file that --save names. "
          + "With --seed alone, nothing is saved. A pick is final: if you quit during a shift, you "
          + "come back to where it ends."
      )
    })

    ui.column(() => {
      ui.label("Sitting a child down", style: look.strong)
      ui.text(
        "They're on no card until you bring them back or sit another, or the game ends. One who "
          + "alone has played least, today or this season, can't sit."
      )
    })
  })
}

fn explain(take sample: List<Run>, meaning: Str) {
  ui.row(() => {
    ui.styled_text(sample, wraps: false, width: :fixed(8))
    ui.label(meaning)
  })
}
