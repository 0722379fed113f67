// These tests hold the screen against a stopwatch all season, so they don't depend on the tuning.
import ./coaches { Coach }
import ./roster { Year }
import ./screens { Panel, Row, bar, clock, pace_style, squeeze }
import ./stopwatch { Stopwatch, follow_season }

fn check_card(card: Panel, line: Line, game: Game, stopwatch: Stopwatch) {
  expect card.rows.size == 6
  for place, id in line.sorted() {
    (row, child) = (card.rows[place], game.team.children[id])
    friends = game.friendships.of(id).filter(friend => line.has(friend))
    initials = friends.map(friend => game.team.children[friend].name.first_chars(1)).join("")
    heart = if friends.is_empty() { "" } else { "♥{initials}" }
    time = clock(stopwatch.today(id))
    expect row.words() == squeeze("{child.name} {bar(child.tiredness, 1000, 5)} {time} {heart}")
    expect row.style_of(time) == pace_style(stopwatch.today(id), stopwatch.played_today())
  }

  check_matchup(card.rows[5], line, game, stopwatch.year)
}

// Works the figures out from the children as they are now, and not from `strength.of`.
fn check_matchup(row: Row, line: Line, game: Game, year: Year) {
  pairs = line.sum(id => game.friendships.of(id).count(friend => line.has(friend))) / 2
  attack = line.sum(id => game.team.children[id].form().attack) / 5 + 3 * pairs
  defence = line.sum(id => game.team.children[id].form().defence) / 5 + 3 * pairs
  level = game.rival.level + 3 * (year - 1)
  attack_edge = signed(attack - (game.unit.defence + level))
  defence_edge = signed(defence - (game.unit.attack + level))
  expect row.words() == "Att {attack} {attack_edge} Def {defence} {defence_edge}"

  for sign, style in Map.of_pairs([("+", look.good), ("-", look.bad)]) {
    if row.text().contains(sign) { expect row.style_of(sign) == style }
  }
}

fn signed(points: Int) -> Text {
  if points == 0 { "±0" } else if points > 0 { "+{points}" } else { "{points}" }
}

test "the cards, and the strength of the line on the ice, are right all season" (
  seed: Int,
  coach: Coach,
  year: Year,
) {
  set_time_limit(120s)
  follow_season(coach, seed, year, (scene, app, stopwatch) => {
    game = app.career.season.game
    if scene is :shift(line) { check_matchup(screens.draw(app).rows[22], line, game, year) }
    :choosing(three) = game.phase else return
    screen = screens.draw(app)
    for i, offer in three {
      check_card(screen.panel("{i + 1}  {offer.plan.title}"), offer.line, game, stopwatch)
    }
  })
}
