// A career: one season after another, and the page that the coach has reached.
import ./game { Choice, has_finished_shift }
import ./season { Season }

// The game's page includes the lobby afterwards.
pub type Page = game | summary

pub type Career {
  pub readonly seed: Int,
  // The season that's being played, or that has just ended.
  pub readonly season: Season,
  pub readonly page: Page = :game,
}

// The same seed and the same picks give the same career.
pub fn Career.new(seed: Int) -> Career { Career { seed, season: Season.new(seed) } }

pub fn Career.pick(edit self, choice: Choice) { @season.game.pick(choice) }

pub fn Career.play_second(edit self) { @season.game.play_second() }

pub fn Career.finish_shift(edit self) {
  claim has_finished_shift((old @season).game, @season.game)

  @season.game.finish_shift()
}

// Moves on from the report of a game.
pub fn Career.go_on(edit self) {
  if @season.is_over() { @page = :summary } else { @season.start_next_game() }
}
