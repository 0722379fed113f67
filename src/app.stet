// The state of the interface. This module knows nothing about the screen.
import ./game { Choice }
import ./season { Season }
import ./team { Line }

pub data App {
  season: Season,
  // The children who are shown on the rink. They stay for a moment after the whistle.
  on_rink: Line? = none,
}

pub fn App.new(seed: Int) -> App { App { season: Season.new(seed) } }

pub fn App.pick(edit self, choice: Choice) {
  @season.game.pick(choice)
  :playing(line) = @season.game.phase else panic("a pick starts a shift")
  @on_rink = line
}

pub fn App.skip_to_whistle(edit self) {
  @season.game.finish_shift()
  @on_rink = none
}
