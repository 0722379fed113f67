// The three cards that the coach picks from at a whistle.
import extra/term_ui as ui
import extra/tui { Run }
import ./game { Game }
import ./look { run }
import ./offers { Offer }
import ./roster { ChildId }
import ./team { Line }

pub fn cards(game: Game, three: [Offer; 3]) {
  ui.row(() => {
    for i, offer in three { card(game, offer, i + 1) }
  })
}

fn card(game: Game, offer: Offer, key: Int) {
  ui.panel(
    "{key}  {offer.plan.title}",
    width: :fill,
    padding: (1, 0),
    border_style: look.accent,
    () => {
      for id in offer.line.sorted() { look.row(skater_row(game, offer.line, id)) }
      look.row(matchup(game, offer.line))
    },
  )
}

// How a line measures up to the opponents right now.
pub fn matchup(game: Game, line: Line) -> List<Run> {
  ours = game.strength_of(line)
  theirs = game.opposition()
  [
    run("Att {ours.attack} ", look.strong),
    edge(ours.edge_over(theirs)),
    run(" Def {ours.defence} ", look.strong),
    edge(-theirs.edge_over(ours)),
  ]
}

fn skater_row(game: Game, line: Line, id: ChildId) -> List<Run> {
  child = game.team.children[id]
  friends = game.friendships.among(id, line)
  initials = friends.map(friend => game.team.children[friend].name.first_bytes(1)).join("")
  [run(child.name.pad_end(6))] + look.tiredness_bar(child) + [
    run(" "),
    look.time_today(child, game.team.seconds_today),
    run(if friends.is_empty() { "" } else { " ♥{initials}" }, look.friendly),
  ]
}

// How far one of our ratings is above or below the one that it's up against.
fn edge(points: Int) -> Run {
  match points.sign() {
    1 => run("+{points}".pad_end(4), look.good)
    0 => run("±0".pad_end(4))
    else => run("{points}".pad_end(4), look.bad)
  }
}
