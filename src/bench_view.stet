// The top of the screen during a game: the scoreboard, the children and the opponents.
import extra/term_ui as ui
import extra/tui { Run }
import ./game { Game, period_seconds }
import ./look { run }
import ./roster { ChildId, team_size }
import ./season { Season, game_count }
import ./team { line_size }

pub fn scoreboard(season: Season) {
  game = season.game
  ui.row(padding: (1, 0), style: look.headline, () => {
    ui.label("Year {season.year()}, Game {season.game_number()} of {game_count}", width: :fixed(20))
    ui.label(
      "Gophers  {game.goals_for} - {game.goals_against}  {game.rival.nickname}",
      align: :center,
      width: :fill,
    )
    ui.label(game_clock(game), align: :right, width: :fixed(20))
  })
}

fn game_clock(game: Game) -> Text {
  if game.phase is :over { return "Final" }
  played = game.team.seconds_today
  period = ["1st", "2nd", "3rd"][played / period_seconds]
  "{period} period  {look.clock(period_seconds - played % period_seconds)}"
}

pub fn children(game: Game) {
  even_share = game.team.seconds_today * line_size / team_size
  ui.panel("Your bench: an even share is {look.clock(even_share)}", width: :fixed(49), () => {
    ui.label("  Child Att Def Tired Today Season Friends", style: look.faint)
    for id in roster.ids() { look.row(child_row(game, id)) }
  })
}

fn child_row(game: Game, id: ChildId) -> List<Run> {
  child = game.team.children[id]
  skills = child.skills()
  is_least = has_played_least(game, id)
  is_on_ice = game.phase is :playing(line) and line.has(id)
  name_style = if is_on_ice {
    look.accent
  } else if game.absences.mishap_of(id) is none and game.sitting.child() != id {
    look.plain
  } else {
    look.faint
  }

  var runs = [
    run(if is_least { "▸ " } else { "  " }, look.worrying),
    run(child.name.pad_end(5), name_style),
    run(" {"{skills.attack}".pad_start(3)} {"{skills.defence}".pad_start(3)} "),
  ] + look.tiredness_bar(child)
  runs.push(run(" "))
  runs.push(look.time_today(child, game.team.seconds_today))
  runs.push(run("{look.clock(child.seconds_this_season).pad_start(7)} "))
  runs.push(note(game, id))
  runs
}

// The end of a child's row, which has their friends if there's nothing else to say.
fn note(game: Game, id: ChildId) -> Run {
  match (game.absences.mishap_of(id), game.sitting.request) {
    (some(mishap), _) => run("({mishap.label})", look.bad)
    (none, :granted(asked)) if asked == id => run("(sitting)", look.strong)
    (none, :refused(asked)) if asked == id => run("(can't sit)", look.worrying)
    else => {
      friends = game.friendships.of(id).map(friend => game.team.children[friend].name)
      run(friends.join(" "), look.friendly)
    }
  }
}

// Before anyone has played, nobody is behind.
fn has_played_least(game: Game, id: ChildId) -> Bool {
  seconds = game.team.children[id].seconds_this_season
  game.team.seconds_this_season > 0
    and game.team.children.all(other => seconds <= other.seconds_this_season)
}

pub fn opponents(game: Game) {
  theirs = game.opposition()
  title = if game.phase is :choosing(_) { "coming out" } else { "on the ice" }
  ui.panel("{game.rival.nickname} {title}", padding: (1, 0), () => {
    ui.label(game.unit.title, style: look.strong)
    ui.label(game.unit.advice, style: look.faint)
    look.row([run("Attack  {theirs.attack} ")] + look.bar(theirs.attack, 90, 16, look.bad))
    look.row([run("Defence {theirs.defence} ")] + look.bar(theirs.defence, 90, 16, look.bad))
  })
}
