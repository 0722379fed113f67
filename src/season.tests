import ./coaches { Coach, play_season }
import ./offers { Offer }
import ./stopwatch { follow_season }

// The spec's rules for a whistle, from its words.
fn check_whistle(game: Game, three: [Offer; 3]) {
  children = game.team.children
  expect children.sum(each => each.seconds_today) == 5 * game.team.seconds_today
  expect children.sum(each => each.seconds_this_season) == 5 * game.team.seconds_this_season

  available = roster.ids().filter(id => game.absences.mishap_of(id) is none)
  least = available.map(id => children[id].seconds_this_season).min()
  expect three.any(offer => offer.line.any(id => children[id].seconds_this_season == least))
  expect three.all(
    offer => Set.of(offer.line).size == 5 and offer.line.all(id => available.has(id))
  )
  expect Set.of(three.map(offer => offer.line.sorted())).size == 3
}

test "the rules hold at every whistle of a season, however it's coached" (seed: Int, coach: Coach) {
  season = play_season(coach, seed, check_whistle)
  reports = season.reports()
  expect reports.map(report => report.rival) == Rival.all
  expect season.game.team.seconds_this_season == 5 * 900
  for id, child in season.game.team.children {
    expect reports.sum(report => report.seconds[id]) == child.seconds_this_season
  }
}

test "the rules hold at every whistle of the later years too" (seed: Int, coach: Coach) {
  follow_season(coach, seed, each(2, 3), (_, app, _) => {
    game = app.career.season.game
    :choosing(three) = game.phase else return
    check_whistle(game, three)
    expect game.friendships.count_pairs_in(three[2].line) >= 1
  })
}

test "the same seed and the same picks give the same season" {
  first = play_season(:careless, 3, (_, _) => {}).reports()
  expect play_season(:careless, 3, (_, _) => {}).reports() == first
  expect play_season(:careless, 4, (_, _) => {}).reports() != first
}

test "the weakest child ends up better under a coach who plays everyone" {
  pip = 10
  played = play_season(:dutiful, 1, (_, _) => {}).game.team.children[pip]
  benched = play_season(:ruthless, 1, (_, _) => {}).game.team.children[pip]
  expect played.skills().attack >= benched.skills().attack + 10
}

// The average over forty seasons.
fn points(coach: Coach) -> scoring.Score {
  scores =
    List.filled_by(40, seed => scoring.score(play_season(coach, seed, (_, _) => {}).reports()))
  scoring.Score {
    winning: scores.sum(score => score.winning) / scores.size,
    fairness: scores.sum(score => score.fairness) / scores.size,
  }
}

test "no simple habit does as well as thinking about each whistle" {
  set_time_limit(120s)
  (careless, ruthless) = (points(:careless), points(:ruthless))
  (dutiful, thoughtful) = (points(:dutiful), points(:thoughtful))
  expect ruthless.winning >= dutiful.winning + 8 and ruthless.fairness <= 10
  expect dutiful.fairness >= 45
  expect thoughtful.total() >= dutiful.total() + 8
  expect dutiful.total() > careless.total() > ruthless.total()
}

test "a game starts with everyone fresh, and with the friends that they had at the last buzzer" (
  seed: Int,
) {
  var season = Season.new(seed)
  while season.next_rival() is not none {
    while season.game.phase is :choosing(_) {
      season.game.pick(1)
      season.game.finish_shift()
    }

    friendships = copy season.game.friendships
    season.start_next_game()
    expect season.game.friendships == friendships
    expect season.game.team.children.all(child => child.tiredness == 0)
  }
}

test "those who had a short game or are too old leave, and the others return as they were" (
  seed: Int,
  coach: Coach,
) {
  was = play_season(coach, seed, (_, _) => {})
  now = was.next_year(random.new(seed))
  expect now.year() == 2 and now.game_number() == 1 and now.reports().is_empty()
  for id, child in was.game.team.children {
    is_leaving = id < 3 or was.reports().any(report => report.seconds[id] < 165)
    expect now.game.team.children.any(each => each.name == child.name) == not is_leaving
    if not is_leaving { expect now.game.team.children[id].skills() == child.skills() }
  }
}
