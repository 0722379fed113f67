// The state of the interface. This module knows nothing about the screen.
import system { FsError }
import ./career { Career }
import ./game { Choice, has_finished_shift }
import ./roster { ChildId }
import ./save_status { SaveStatus, Storage }
import ./team { Line }

pub type HelpPage = rules | careers

// What the coach is being asked to confirm.
pub type Question = quit | new_career

pub type App {
  pub career: Career,
  // The help covers the screen, and stops the clock. The program starts with it open.
  pub is_help_open: Bool = true,
  pub help_page: HelpPage = :rules,
  pub question: Question? = none,
  pub readonly save_status: SaveStatus,
  // The children who are shown on the rink. They stay for a moment after the whistle.
  pub on_rink: Line? = none,
}
  // Only an attempt to save can take the warning away.
  claim every method except [record_save] { @save_status.storage == (old @save_status).storage }
  // Nor does anything else forget a pick that should have been saved.
  claim every method except [record_save] {
    if (old @save_status).has_unsaved_picks and @save_status.storage is not :not_wanted {
      @save_status.has_unsaved_picks
    }
  }

pub fn App.new(seed: Int, storage: Storage) -> App {
  App { career: Career.new(seed), save_status: SaveStatus.new(storage) }
}

pub fn App.resume(take career: Career) -> App {
  App { career, save_status: SaveStatus.new(:file(none)) }
}

pub fn App.pick(edit self, choice: Choice) {
  // The five who are shown on the rink are the five who were picked, and who'll get the time.
  claim (old @career).season.game.phase is :choosing(three)
    and @career.season.game.phase == :playing(three[choice].line)
    and @on_rink == three[choice].line
  claim @career.season.game.team == (old @career).season.game.team

  @career.pick(choice)
  :playing(line) = @career.season.game.phase else panic("a pick starts a shift")
  @on_rink = line
  @save_status.record_pick()
}

// Sits this child down, or brings them back. It does nothing if they're away with a mishap.
pub fn App.toggle_sitting(edit self, id: ChildId) {
  // However many are tried, bringing the last one back returns to the sitter who's away, if any.
  spec was = (old @career).season.game
  claim @career.season.game.sitting.fallback == was.sitting.fallback
  claim if was.sitting.asked() == id and was.absences.mishap_of(id) is none {
    @career.season.game.sitting.asked() == was.sitting.fallback
  }

  game = @career.season.game
  :ask(asked) = game.sitting.effect_of_initial(id, game.absences) else return
  @career.sit(asked)
  @save_status.record_change()
}

pub fn App.skip_to_whistle(edit self) {
  claim has_finished_shift((old @career).season.game, @career.season.game)

  @career.finish_shift()
  @on_rink = none
}

pub fn App.go_on(edit self) {
  @career.go_on()
  @save_status.record_change()
}

pub fn App.start_new_career(edit self) {
  career = Career.new(random_seed(), @career.best())
  self = App { career, is_help_open: false, save_status: @save_status }
  @save_status.record_new_career()
}

pub fn App.record_save(edit self, failure: FsError?) { @save_status.record_attempt(failure) }

pub fn App.would_lose_picks(self) -> Bool { @save_status.would_lose_picks(@career.is_finished()) }

pub fn random_seed() -> Int { Random.below(1_000_000_000) }
