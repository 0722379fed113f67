// Whether the career is saved, and whether quitting would lose any picks.
import system { FsError }

// Which kind of run this is.
pub type Storage =
  | file(FsError?)  // This has why the latest attempt to save failed, if it did.
  | no_home         // The usual save was wanted, but there's no home folder to keep it in.
  | not_wanted      // The coach gave --seed alone.

pub type SaveStatus {
  pub readonly storage: Storage,
  // Whether a group has been picked since the last good save.
  pub readonly has_unsaved_picks: Bool = false,
  // Whether the career has changed since the last attempt to save it.
  has_changed: Bool = false,
}

pub fn SaveStatus.new(storage: Storage) -> SaveStatus { SaveStatus { storage } }

pub fn SaveStatus.record_change(edit self) { @has_changed = true }

pub fn SaveStatus.record_pick(edit self) {
  @has_changed = true
  @has_unsaved_picks = true
}

pub fn SaveStatus.record_new_career(edit self) {
  @has_changed = true

  // The last career was never going to be kept. In any other run, its picks are still missed.
  if @storage is :not_wanted { @has_unsaved_picks = false }
}

pub fn SaveStatus.record_attempt(edit self, failure: FsError?) {
  require @storage is :file(_)

  @storage = :file(failure)
  @has_changed = false
  if failure is none { @has_unsaved_picks = false }
}

pub fn SaveStatus.is_due(self) -> Bool { @storage is :file(_) and @has_changed }

pub fn SaveStatus.has_failed(self) -> Bool { @storage is :file(some(_)) }

pub fn SaveStatus.would_lose_picks(self, is_career_finished: Bool) -> Bool {
  match @storage {
    :file(_) | :no_home => @has_unsaved_picks
    // It was never going to be kept, so there's only something to lose while there's more to play.
    :not_wanted => @has_unsaved_picks and not is_career_finished
  }
}
