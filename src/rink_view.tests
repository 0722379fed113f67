import ./app { App }
import ./screens

test "the banner at a whistle says who scored, if anyone did" (seed: Int) {
  var app = App { ..App.new(seed), is_help_open: false }
  while app.season.game.phase is :choosing(_) {
    before = copy app.season.game
    app.pick(0)
    app.season.game.finish_shift()
    banner = if app.season.game.goals_for > before.goals_for {
      "G O A L !"
    } else if app.season.game.goals_against > before.goals_against {
      "Elks score"
    } else {
      "Tweet!"
    }

    // The rink starts on row 15.
    expect screens.draw(app).rows[15].text().contains(banner)
  }
}
