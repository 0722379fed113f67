import ./screens { Row }

test "the banner at a whistle says who scored, if anyone did" (seed: Int) {
  var app = screens.at_bench(seed).app
  while app.career.season.game.phase is :choosing(_) {
    before = copy app.career.season.game
    app.pick(0)
    app.career.finish_shift()
    banner = if app.career.season.game.goals_for > before.goals_for {
      "G O A L !"
    } else if app.career.season.game.goals_against > before.goals_against {
      "Elks score"
    } else {
      "Tweet!"
    }

    // The rink starts on row 15.
    expect screens.draw(app).rows[15].text().contains(banner)
  }
}

fn check_puck(lanes: [Row], game: Game, line: Line, has_scored: Bool) {
  puck = game.puck
  if has_scored {
    expect lanes[2].text().contains(if puck.side is :us { "G●]" } else { "[●G" })
    return
  }

  lane = lanes[puck.carrier].text()
  name = game.team.children[line[puck.carrier]].name
  expect lane.char_list().find('●') == 40 + puck.position
  expect lane.contains(if puck.side is :us { "{name}●" } else { "●X" })
}

test "the puck is with whoever has it, or in the right net, and nobody is drawn over" {
  set_time_limit(120s)
  var app = screens.at_bench(each(0..3)).app
  while app.career.season.game.phase is :choosing(_) {
    goals = (app.career.season.game.goals_for, app.career.season.game.goals_against)
    app.pick(0)
    while copy app.career.season.game.phase is :playing(line) {
      app.career.play_second()
      game = app.career.season.game
      lanes = screens.draw(app).rows[16..21]
      check_puck(lanes, game, line, (game.goals_for, game.goals_against) != goals)

      for slot, id in line {
        (_, some(ahead)) = lanes[slot].text().cut_text(game.team.children[id].name)
          else panic("a child is missing from their lane")
        expect ahead.count("X") == 1
      }

      expect lanes[2].text().count("G") == 2
    }
  }
}
