// Draws the whole screen and reads it back, for tests of what the coach sees.
import extra/term_ui as ui
import extra/tui { Style }
import ./app { App }
import ./look
import ./view

// A new career, with the help closed.
pub fn at_bench(seed: Int) -> App {
  var app = App.new(seed)
  app.is_help_open = false
  app
}

data Cell { char: Char, style: Style }

pub type Row { cells: List<Cell> }

pub fn Row.text(self) -> Text {
  var text = Text()
  for cell in @cells { text.push_char(cell.char) }
  text
}

// The text with single spaces, so that a test needn't know how wide the columns are.
pub fn Row.words(self) -> Text { squeeze(@text()) }

// The style in which `part` begins, where it first appears.
pub fn Row.style_of(self, part: Str) -> Style {
  text = @text()
  (before, some(_)) = text.cut_text(part) else panic("{part} isn't in {text}")
  @cells[before.char_count()].style
}

pub type Screen { pub readonly rows: List<Row> }

pub data Panel { title: Text, rows: List<Row> }

pub fn draw(take app: App) -> Screen {
  var session = ui.Session.new((80, 24))
  frame = session.render((edit provider) => with ui.View = edit provider { view.show(edit app) })
  Screen { rows: frame.runs().map(runs => Row { cells: runs.flat_map(cells_of) }) }
}

fn cells_of(run: tui.Run) -> List<Cell> {
  run.text.char_list().map(char => Cell { char, style: run.style })
}

// What's inside the panel whose title starts this way.
pub fn Screen.panel(self, title: Str) -> Panel {
  for top, row in @rows {
    text = row.text()
    (before, some(rest)) = text.cut_text("╭ {title}") else continue
    inside = title + rest.cut_text("╮").0
    (left, width) = (before.char_count(), inside.char_count() + 1)
    height = @rows[top + 1..].find_where(below => below.cells[left].char == '╰') else break
    return Panel {
      title: inside.cut_text(" ─").0,
      rows: @rows[top + 1..=top + height].map(below => Row {
        cells: below.cells[left + 1..=left + width],
      }),
    }
  }

  panic("there's no panel called {title}")
}

pub fn squeeze(text: Str) -> Text { text.words().list().join(" ") }

// These two don't call look's, so that a mistake there can't be on both sides of a test.
pub fn clock(seconds: Int) -> Text { "{seconds / 60}:{seconds % 60 / 10}{seconds % 10}" }

// A cell is filled if the value reaches its middle.
pub fn bar(value: Int, full: Int, width: Size) -> Text {
  List
    .filled_by(width, cell => if 2 * value * width >= (2 * cell + 1) * full { "■" } else { "·" })
    .join("")
}

// A time today is green from 5:30, and yellow if the same share of a whole game would come to less.
pub fn pace_style(today: Int, played: Int) -> Style {
  if today >= 330 { return look.good }
  if played > 0 and today * 900 / played < 330 { look.worrying } else { look.plain }
}
