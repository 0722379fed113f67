// Which screen is shown, and what each key does.
import extra/term_ui as ui
import extra/tui { Run }
import ./app { App }
import ./bench_view
import ./career_view
import ./changes_view
import ./commentary
import ./help_view
import ./look { run }
import ./offers { Offer }
import ./offers_view
import ./report_view
import ./rink_view
import ./roster
import ./save_status { Storage }
import ./saving
import ./summary_view
import ./team { Line }

const width = 80
const height = 24

const second_of_play = 110ms
const pause_at_whistle = 1100ms

pub fn show(edit app: App) {
  ui.with_size((columns, rows) => {
    if columns < width or rows < height {
      ui.text("Please make this window at least {width} columns by {height} rows.")
    } else {
      ui.column(padding: ((columns - width) / 2, (rows - height) / 2), () => {
        ui.column(width: :fixed(width), height: :fixed(height), () => current_screen(edit app))
      })
    }
  })

  if ui.is_pressed(:char('q')) { quit_or_ask(edit app) }

  match app.question {
    some(:quit) => confirm_quit(edit app)
    some(:new_career) => confirm_new_career(edit app)
    none => {}
  }

  // This ends every pass, so a pick is saved before any of its shift is drawn.
  saving.save_if_due(edit app)
}

fn current_screen(edit app: App) {
  if app.is_help_open { return read_help(edit app) }
  match app.career.page {
    :game => game_screen(edit app)
    :summary => read_summary(edit app)
    :changes => read_changes(edit app)
    :career => read_career(edit app)
  }

  if ui.is_pressed(:char('?')) { app.is_help_open = true }
}

fn quit_or_ask(edit app: App) {
  saving.retry_if_failed(edit app)
  if app.would_lose_picks() { app.question = :quit } else { ui.quit() }
}

fn confirm_quit(edit app: App) {
  ui.dialog("quit", "Leave the rink?", width: :fixed(36), () => {
    ui.label(" Your latest picks aren't saved.")
    look.row(key_hints([("y", "quit"), ("n", "keep coaching")]))
    if ui.is_pressed(:char('y')) { ui.quit() }
    if is_declined() { app.question = none }
  })
}

fn confirm_new_career(edit app: App) {
  ui.dialog("new career", "Start a new career?", width: :fixed(48), () => {
    ui.label(" This one isn't finished, and will be lost.")
    look.row(key_hints([("y", "start again"), ("n", "keep coaching")]))
    if ui.is_pressed(:char('y')) { app.start_new_career() }
    if is_declined() { app.question = none }
  })
}

fn is_declined() -> Bool { ui.is_pressed(:char('n')) or ui.is_pressed(:escape) }

fn read_help(edit app: App) {
  is_first = app.help_page is :rules
  if is_first { help_view.rules() } else { help_view.careers() }
  turn = if is_first { "next page" } else { "first page" }
  bottom_row(app, [("Enter", "go to the bench"), ("Space", turn), ("q", "quit")])

  if ui.is_pressed(:char(' ')) {
    app.help_page = if is_first { :careers } else { :rules }
  }

  if ui.is_pressed(:enter) or ui.is_pressed(:escape) {
    (app.is_help_open, app.help_page) = (false, :rules)
  }
}

fn game_screen(edit app: App) {
  bench_view.scoreboard(app.career.season)
  if app.career.season.game.phase is :over and app.on_rink is none { return read_report(edit app) }

  ui.row(height: :fixed(14), () => {
    bench_view.children(app.career.season.game)
    ui.column(width: :fill, () => {
      bench_view.opponents(app.career.season.game)
      commentary.panel(app.career.season.game)
    })
  })

  if copy app.on_rink is some(line) {
    watch_shift(edit app, line)
  } else if copy app.career.season.game.phase is :choosing(three) {
    choose_group(edit app, three)
  }
}

fn choose_group(edit app: App, three: [Offer; 3]) {
  offers_view.cards(app.career.season.game, three)
  keys(app, [("1 2 3", "send a group out"), ("a-z", "sit")])
  for choice, key in ['1', '2', '3'] {
    if ui.is_pressed(:char(key)) { return app.pick(choice) }
  }

  for id in roster.ids() {
    initial = Char(app.career.season.game.team.children[id].name[0])
    if ui.is_pressed(:char(initial)) or ui.is_pressed(:char(initial.lower_ascii())) {
      return app.toggle_sitting(id)
    }
  }
}

fn watch_shift(edit app: App, line: Line) {
  rink_view.rink(app.career.season.game, line)
  is_playing = app.career.season.game.phase is :playing(_)
  if is_playing {
    look.row(offers_view.matchup(app.career.season.game, line), :center)
  }

  ui.spacer()
  keys(app, [("Space", "skip to the whistle")])

  if app.question is not none { return }
  if is_playing {
    if ui.every("second", second_of_play) { app.career.play_second() }
  } else if ui.after("whistle", pause_at_whistle) {
    app.on_rink = none
  }

  if ui.is_pressed(:char(' ')) { app.skip_to_whistle() }
}

fn read_report(edit app: App) {
  report_view.report(app.career.season)
  next = app.career.season.next_rival().map(rival => "play the {rival.town} {rival.nickname}")
  keys(app, [("Enter", next else "see how the season went")])
  if ui.is_pressed(:enter) { app.go_on() }
}

fn read_summary(edit app: App) {
  summary_view.summary(app.career.season)
  next = if app.career.has_next_year() { "see who leaves" } else { "see your career" }
  keys(app, [("Enter", next), ("n", "new career")])
  if ui.is_pressed(:enter) { app.go_on() }
  offer_new_career(edit app)
}

fn read_changes(edit app: App) {
  changes_view.changes(app.career.season)
  keys(app, [("Enter", "start year {app.career.season.year() + 1}")])
  if ui.is_pressed(:enter) { app.go_on() }
}

fn read_career(edit app: App) {
  career_view.career(app.career)
  keys(app, [("n", "new career")])
  offer_new_career(edit app)
}

fn offer_new_career(edit app: App) {
  if not ui.is_pressed(:char('n')) { return }
  if app.career.is_finished() { app.start_new_career() } else { app.question = :new_career }
}

// Lists these keys and the ones that always work.
fn keys(app: App, own: [(Str, Str)]) { bottom_row(app, own + [("?", "help"), ("q", "quit")]) }

fn bottom_row(app: App, hints: [(Str, Str)]) {
  ui.row(() => {
    look.row(key_hints(hints))
    if why_not_saved(app.save_status.storage) is some(reason) {
      ui.label("Not saved: {reason} ", style: look.bad, align: :right, width: :fill)
    }
  })
}

table why_not_saved(storage: Storage) -> Str? {
  :file(none) or :not_wanted          => none
  :no_home                            => "no folder"
  :file(some(:missing | :not_folder)) => "no folder"
  :file(some(:full))                  => "disk is full"
  :file(some(:busy))                  => "file in use"
  :file(some(:changed))               => "file changed"
  :file(some(_))                      => "can't write"
}

fn key_hints(hints: [(Str, Str)]) -> List<Run> {
  hints.flat_map(((key, action)) => [run(" {key} ", look.accent), run("{action}  ", look.faint)])
}
