// Presses keys with no terminal and reads the screen back, for tests of what the coach sees.
import extra/term_ui as ui
import extra/tui { Style }
import ./app { App }
import ./game { Game }
import ./look
import ./save_file { SaveFile }
import ./saving { Lender, Shelf }
import ./view

// A run of the game, with the file that it saves to if it has one.
pub data Coaching {
  app: App,
  file: SaveFile? = none,
  session: ui.Session = ui.Session.new((80, 24)),
}

// A new career that has just opened on the help, as with --seed alone.
pub fn at_help(seed: Int) -> Coaching { Coaching { app: App.new(seed, :not_wanted) } }

// The same, with the help closed.
pub fn at_bench(seed: Int) -> Coaching {
  var coaching = at_help(seed)
  coaching.app.is_help_open = false
  coaching
}

pub fn Coaching.game(self) -> read Game { @app.career.season.game }

// Handles any keys that were sent and any time that has passed, and draws the screen.
pub fn Coaching.screen(edit self) -> Screen {
  with Lender = Shelf { file: @file.take() } {
    frame =
      @session.render((edit provider) => with ui.View = edit provider { view.show(edit @app) })

    @file = Lender.lend()
    Screen { rows: frame.runs().map(runs => Row { cells: runs.flat_map(cells_of) }) }
  }
}

pub fn Coaching.press(edit self, keys: Str) -> Screen {
  @session.send_keys(keys)
  @screen()
}

pub fn draw(take app: App) -> Screen {
  var coaching = Coaching { app }
  coaching.screen()
}

// Presses the next of these numbers at each whistle, round and round, and returns the lobby.
pub fn Coaching.play_game(edit self, picks: Str) -> Screen {
  var whistle = 0
  while @game().phase is not :over {
    played = @game().team.seconds_today
    _ = @press("{Char(picks[whistle % picks.size])} ")
    expect @game().team.seconds_today > played
    whistle += 1
  }

  @screen()
}

// Plays a year with a string of picks for each game. It returns the lobbies, and stops in the last,
// as `Coach.play_year` does.
pub fn Coaching.play_year(edit self, games: [Str; 5]) -> List<Screen> {
  var lobbies = List<Screen>()
  for picks in games {
    if not lobbies.is_empty() { _ = @press("\r") }
    lobbies.push(@play_game(picks))
  }

  lobbies
}

data Cell { char: Char, style: Style }

pub type Row { cells: List<Cell> }

pub fn Row.text(self) -> Text {
  var text = Text()
  for cell in @cells { text.push_char(cell.char) }
  text
}

// The text with single spaces, so that a test needn't know how wide the columns are.
pub fn Row.words(self) -> Text { squeeze(@text()) }

// The style in which `part` begins, where it first appears.
pub fn Row.style_of(self, part: Str) -> Style {
  text = @text()
  (before, some(_)) = text.cut_text(part) else panic("{part} isn't in {text}")
  @cells[before.char_count()].style
}

pub type Screen { pub readonly rows: List<Row> }

// `rows` is what's inside the border, and `end` is the first row of the screen that's below it.
pub data Panel { title: Text, rows: List<Row>, end: Size }

pub fn text_of(rows: [Row]) -> Text { rows.map(row => row.text()).join("\n") }

pub fn Screen.text(self) -> Text { text_of(@rows) }

pub fn Screen.words(self) -> Text { squeeze(@text()) }

pub fn Screen.contains(self, part: Str) -> Bool { @rows.any(row => row.text().contains(part)) }

// It has the keys, and any warning.
pub fn Screen.bottom_row(self) -> Text { @rows[@rows.size - 1].words() }

fn cells_of(run: tui.Run) -> List<Cell> {
  run.text.char_list().map(char => Cell { char, style: run.style })
}

pub fn Screen.panel(self, title: Str) -> Panel {
  @find_panel(title) else panic("there's no panel called {title}")
}

// The panel whose title starts this way.
pub fn Screen.find_panel(self, title: Str) -> Panel? {
  for top, row in @rows {
    text = row.text()
    (before, some(rest)) = text.cut_text("╭ {title}") else continue
    inside = title + rest.cut_text("╮").0
    (left, width) = (before.char_count(), inside.char_count() + 1)
    height = @rows[top + 1..].find_where(below => below.cells[left].char == '╰') else break
    return Panel {
      title: inside.cut_text(" ─").0,
      rows: @rows[top + 1..=top + height].map(below => Row {
        cells: below.cells[left + 1..=left + width],
      }),
      end: top + height + 2,
    }
  }

  none
}

pub fn squeeze(text: Str) -> Text { text.words().list().join(" ") }

// These two don't call look's, so that a mistake there can't be on both sides of a test.
pub fn clock(seconds: Int) -> Text { "{seconds / 60}:{seconds % 60 / 10}{seconds % 10}" }

// A cell is filled if the value reaches its middle.
pub fn bar(value: Int, full: Int, width: Size) -> Text {
  List
    .filled_by(width, cell => if 2 * value * width >= (2 * cell + 1) * full { "■" } else { "·" })
    .join("")
}

// A time today is green from 5:30, and yellow if the same share of a whole game would come to less.
pub fn pace_style(today: Int, played: Int) -> Style {
  if today >= 330 { return look.good }
  if played > 0 and today * 900 / played < 330 { look.worrying } else { look.plain }
}
