// The play-by-play, in a line for each event.
import extra/term_ui as ui
import extra/tui { Run, Style }
import ./game { Event, Game }
import ./look { run }

const rows = 6
const our_misses = ["shoots. Saved!", "hits the post!", "fans on the shot.", "just misses!"]
const their_misses = ["They shoot. Big save!", "They shoot wide.", "They ring one off the post."]

pub fn panel(game: Game) {
  if game.team.seconds_today == 0 {
    ui.panel("Word in the lobby", height: :fill, padding: (1, 0), () => {
      ui.label("{game.rival.town} {game.rival.nickname}", style: look.strong)
      ui.text(game.rival.rumour)
    })

    return
  }

  which = if game.phase is :playing(_) { "This" } else { "Last" }
  ui.panel(
    "{which} shift: {look.clock(game.shift_seconds)}",
    height: :fill,
    padding: (1, 0),
    () => {
      for i in max(game.events.size - rows, 0)..game.events.size {
        look.row([describe(game, game.events[i], i)])
      }
    },
  )
}

// `nth` only varies the words, so that a flurry of shots doesn't read the same.
fn describe(game: Game, event: Event, nth: Size) -> Run {
  children = game.team.children
  cheer = Style { ..look.good, bold: true }
  match event {
    :goal_for(scorer, some(passer)) =>
      run("GOAL! {children[scorer].name}, from {children[passer].name}!", cheer)
    :goal_for(scorer, none) => run("GOAL! {children[scorer].name}, all alone!", cheer)
    :goal_against => run("The {game.rival.nickname} score.", Style { ..look.bad, bold: true })
    :shot_for(shooter) => run("{children[shooter].name} {our_misses[nth % our_misses.size]}")
    :shot_against => run(their_misses[nth % their_misses.size], look.faint)
    :frozen => run("The goalie pounces on it.")
    :whistle(call) => run(call.story)
    :buzzer(period) => run("End of period {period}.", look.strong)
    :new_friends(a, b) => run("♥ {children[a].name} and {children[b].name} are pals", look.friendly)
    :mishap(id, mishap) => run("{children[id].name} {mishap.story}.", look.worrying)
  }
}
