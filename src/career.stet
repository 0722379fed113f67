// A career: three seasons, one after another, and the page that the coach has reached.
import random
import ./game { Choice, has_finished_shift }
import ./roster { year_count }
import ./season { Season }

// The game's page includes the lobby afterwards. `changes` comes between two years.
pub type Page = game | summary | changes

pub type Career {
  pub readonly seed: Int,
  // The season that's being played, or that has just ended.
  pub readonly season: Season,
  pub readonly page: Page = :game,
}

// The same seed and the same picks give the same career.
pub fn Career.new(seed: Int) -> Career { Career { seed, season: Season.new(seed) } }

pub fn Career.pick(edit self, choice: Choice) { @season.game.pick(choice) }

pub fn Career.play_second(edit self) { @season.game.play_second() }

pub fn Career.finish_shift(edit self) {
  claim has_finished_shift((old @season).game, @season.game)

  @season.game.finish_shift()
}

// Moves on from the lobby, or from a page that follows it.
pub fn Career.go_on(edit self) {
  match @page {
    :game if @season.is_over() => @page = :summary
    :game => @season.start_next_game()
    :summary => @page = :changes
    :changes => @start_next_year()
  }
}

pub fn Career.has_next_year(self) -> Bool { @season.year() < year_count }

fn Career.start_next_year(edit self) {
  // Year 1 drew on the seed's stream 0.
  @season = @season.next_year(random.stream(@seed, @season.year()))
  @page = :game
}
