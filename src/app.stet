// The state of the interface. This module knows nothing about the screen.
import ./game { Choice, has_finished_shift }
import ./season { Season }
import ./team { Line }

pub type Screen = game | summary

pub data App {
  season: Season,
  screen: Screen = :game,
  // The help covers the screen, and stops the clock. The program starts with it open.
  is_help_open: Bool = true,
  is_confirming_quit: Bool = false,
  // The children who are shown on the rink. They stay for a moment after the whistle.
  on_rink: Line? = none,
}

pub fn App.new(seed: Int) -> App { App { season: Season.new(seed) } }

pub fn App.pick(edit self, choice: Choice) {
  // The five who are shown on the rink are the five who were picked, and who'll get the time.
  claim (old @season).game.phase is :choosing(three)
    and @season.game.phase == :playing(three[choice].line)
    and @on_rink == three[choice].line
  claim @season.game.team == (old @season).game.team

  @season.game.pick(choice)
  :playing(line) = @season.game.phase else panic("a pick starts a shift")
  @on_rink = line
}

pub fn App.skip_to_whistle(edit self) {
  claim has_finished_shift((old @season).game, @season.game)

  @season.game.finish_shift()
  @on_rink = none
}

// Moves on from the report of a game.
pub fn App.go_on(edit self) {
  if @season.next_rival() is none { @screen = :summary } else { @season.start_next_game() }
}

pub fn App.start_another_season(edit self) {
  self = App { season: Season.new(random_seed()), is_help_open: false }
}

// Nothing is saved, so quitting now would throw this away.
pub fn App.is_mid_season(self) -> Bool {
  @season.game.team.seconds_this_season > 0 and @screen is not :summary
}

pub fn random_seed() -> Int { Random.below(1_000_000_000) }
