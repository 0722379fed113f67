// Which screen is shown, and what each key does.
import extra/term_ui as ui
import ./app { App }
import ./bench_view
import ./commentary
import ./look { run }
import ./offers_view

const width = 80
const height = 24

pub fn show(edit app: App) {
  ui.with_size((columns, rows) => {
    if columns < width or rows < height {
      ui.text("Please make this window at least {width} columns by {height} rows.")
    } else {
      ui.column(padding: ((columns - width) / 2, (rows - height) / 2), () => {
        ui.column(width: :fixed(width), height: :fixed(height), () => game_screen(edit app))
      })
    }
  })

  if ui.is_pressed(:char('q')) { ui.quit() }
}

fn game_screen(edit app: App) {
  bench_view.scoreboard(app.season)
  ui.row(height: :fixed(14), () => {
    bench_view.children(app.season.game)
    ui.column(width: :fill, () => {
      bench_view.opponents(app.season.game)
      commentary.panel(app.season.game)
    })
  })

  if app.season.game.phase is :choosing(three) {
    offers_view.cards(app.season.game, three)
    keys([("1 2 3", "send a group out")])
    for choice, key in ['1', '2', '3'] {
      if ui.is_pressed(:char(key)) { return app.pick(choice) }
    }
  }
}

// The bottom row, which lists these keys and the ones that always work.
fn keys(own: [(Str, Str)]) {
  look.row((own + [("q", "quit")]).flat_map(((key, action)) => {
    [run(" {key} ", look.accent), run("{action}  ", look.faint)]
  }))
}
