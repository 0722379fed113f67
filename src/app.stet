// The state of the interface. This module knows nothing about the screen.
import ./game { Choice }
import ./season { Season }

pub data App { season: Season }

pub fn App.new(seed: Int) -> App { App { season: Season.new(seed) } }

pub fn App.pick(edit self, choice: Choice) {
  @season.game.pick(choice)
  @season.game.finish_shift()
}
