// Plays on without a screen, for tests that need a shift, a year or a whole career behind them.
import random { Rng }
import ./app { App }
import ./career { Career }
import ./game { Choice, Game }
import ./offers { Offer }
import ./roster { Year }
import ./season { Season }
import ./team { Line, Team }

pub fn play_shift(edit team: Team, line: Line, seconds: Size) {
  for _ in 0..seconds { team.play_second(line) }
}

// Seed 7's career, after this many shifts of the first card.
pub fn after_shifts(count: Size) -> Career {
  var career = Career.new(7)
  for _ in 0..count { expect career.replay(:pick(0)) }
  career
}

// Each picks by a fixed habit.
pub type Coach = careless | ruthless | dutiful | thoughtful

pub fn Coach.choose(self, game: Game, three: [Offer; 3], edit rng: Rng) -> Choice {
  choice = match self {
    :careless => rng.below(3)
    :ruthless => three.find_max_by(offer => advantage(game, offer))
    :dutiful => 0
    :thoughtful => three.find_max_by(offer => weigh(game, offer))
  }

  Choice(choice else panic("there are three offers"))
}

// Roughly the goals that this group would gain over the opponents in a quarter of a game.
fn advantage(game: Game, offer: Offer) -> F64 {
  ours = game.strength_of(offer.line)
  theirs = game.opposition()
  (F64(ours.edge_over(theirs)) / 25.0).exp() - (F64(theirs.edge_over(ours)) / 25.0).exp()
}

// Goes for an advantage while the score is close, and otherwise pays back the time that's owed.
fn weigh(game: Game, offer: Offer) -> F64 {
  lead = F64(game.goals_for - game.goals_against)
  played = offer.line.sum(id => {
    game.team.children[id].seconds_today + game.team.children[id].seconds_this_season
  })

  advantage(game, offer) / (1.0 + lead * lead / 3.0) - F64(played) / 400.0
}

// Plays a season, and calls `check` at each whistle.
pub fn play_season(coach: Coach, seed: Int, check: fn(Game, [Offer; 3])) -> Season {
  var season = Season.new(seed), rng = random.stream(seed, 1)
  loop {
    while copy season.game.phase is :choosing(three) {
      check(season.game, three)
      season.game.pick(coach.choose(season.game, three, edit rng))
      season.game.finish_shift()
    }

    if season.next_rival() is none { return season }
    season.start_next_game()
  }
}

// Plays what's left of this year, and stops in the lobby after its last game.
pub fn Coach.play_year(self, edit app: App) {
  var rng = random.stream(app.career.seed, 1)
  while not app.career.season.is_over() {
    if copy app.career.season.game.phase is :choosing(three) {
      app.pick(@choose(app.career.season.game, three, edit rng))
      app.skip_to_whistle()
    } else {
      app.go_on()
    }
  }
}

// Plays a new career as far as this year's first whistle.
pub fn Coach.play_up_to(self, year: Year, edit app: App) {
  for _ in 1..year {
    @play_year(edit app)
    while app.career.season.is_over() { app.go_on() }
  }
}

// Plays a new career as far as year 3's summary.
pub fn Coach.finish_career(self, edit app: App) {
  @play_up_to(3, edit app)
  @play_year(edit app)
  app.go_on()
}

// A career that has had the first card until this year.
pub fn first_whistle_of(year: Year, seed: Int) -> Career {
  var app = App.new(seed, :not_wanted)
  Coach.dutiful.play_up_to(year, edit app)
  app.career
}
