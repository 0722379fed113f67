// The file that a career is kept in, which only one copy of the program may use at a time.
//
// The lock is on the save itself, so it holds under any name for the file, and needs no access to
// anything beside it. Each save replaces the file, so its writer then has to lock the new one.
import file_details
import io
import settings
import system { FsError }
import tasks
import ./career { Career }
import ./save

// Far longer than a copy takes to lock the file that it has just written.
const time_to_relock = 250ms

// The longest that the screen may freeze while another copy has its turn.
const time_to_wait = 1s

pub type Refusal =
  | in_use
  | other_seed(Int)
  | not_intact(save.Flaw)
  | broken_link
  | file_error(FsError)

pub Refusal is Shown {
  fn text(self) -> Text {
    match self {
      :in_use => "another copy of the game is using it"
      :other_seed(seed) => "its career has seed {seed}, which doesn't match --seed"
      :not_intact(flaw) => flaw.reason
      :broken_link => "a link to it leads nowhere"
      :file_error(reason) => "{reason}"
    }
  }
}

pub type SaveFile {
  pub readonly path: Path,
  // The game's own folder, which is made if it's missing.
  own_folder: Path? = none,
  locked: io.File? = none,
  // What the file may hold if nobody else has changed it. A save that fails may still have been
  // written, so there can be several.
  versions: List<List<u8>> = [],
}

pub fn SaveFile.new(take path: Path) -> SaveFile { SaveFile { path } }

// The usual save, or none if the user has no home folder.
pub fn SaveFile.under_home() -> SaveFile? {
  folder = try (settings.path("HOME/.local/share/everybody-gets-a-shift") catch _ { none })
  SaveFile { path: "{folder}/career", own_folder: folder }
}

// Takes the file for this copy, and returns its career, or none if there's no file yet.
pub fn SaveFile.resume(edit self, seed: Int?) -> Career? {
  // Only the disk's own word counts as there being no file. A failure to look never does.
  claim if succeeds and result is none { io.stat(old @path) returned none }

  contents = {
    if not @exists() { return none }
    @take_and_read()
  } catch io.Error(e) {
    fail refusal(e.reason)
  }

  career = save.decode(contents) catch flaw { fail Refusal.not_intact(flaw) }
  if seed is some(wanted) and wanted != career.seed { fail Refusal.other_seed(career.seed) }
  @versions = [contents]
  career
}

// What an error from the disk means to the coach.
fn refusal(reason: FsError) -> Refusal {
  match reason {
    :busy => :in_use
    :too_large | :not_file => :not_intact(:not_a_save)
    else => :file_error(reason)
  }
}

// Whether there's a file at the path. Anything else that's there is refused.
fn SaveFile.exists(self) -> Bool {
  if io.stat(@path) is some(stat) {
    if stat.kind is not :file { fail Refusal.not_intact(:not_a_save) }
    return true
  }

  // The career may be on a disk that isn't there just now.
  if is_broken_link(@path) or @own_folder is some(folder) and is_broken_link(folder) {
    fail Refusal.broken_link
  }

  false
}

fn is_broken_link(path: Path) -> Bool {
  file_details.metadata(path, follow: false)?.kind is some(:link) and io.stat(path) is none
}

// A save that's read-only can still be played on from, though it can't be kept from other copies.
fn SaveFile.take_and_read(edit self) -> List<u8> {
  file = @open_to_lock() catch io.Error { reason: :denied | :read_only, .. } {
    return @read_under_lock(io.open(@path), shared: true)
  }

  contents = @read_under_lock(file, shared: false)
  @locked = file
  contents
}

fn SaveFile.read_under_lock(self, file: io.File, shared: Bool) -> List<u8> {
  // A copy that's running may have only just written this file, so it gets time to lock it.
  _ = tasks.sleep(time_to_relock)
  file.lock(0s, shared: shared)

  // That copy has replaced the file meanwhile.
  if not @is_at_path(file) { fail Refusal.in_use }
  file.read_all(save.max_bytes)
}

// If this fails, the last good save survives. It fails with :busy if another copy has the file, and
// with :changed if something else has been put there.
pub fn SaveFile.write(edit self, career: Career) {
  contents = save.encode(career)
  if @own_folder is some(folder) { io.make_folders(folder) }

  // Until this copy has had a file, any that's there is another's, which it mustn't lock out.
  if not @versions.is_empty() { @keep_locked(0s) }
  io.update(@path, save.max_bytes, time_to_wait, found => {
    if found is some(there) and not @versions.any(version => version == there) {
      @locked = none  // It isn't this copy's to keep.
      fail io.error(@path, :changed)
    }

    @versions.push(contents)
    contents
  })

  @versions = [contents]
  @keep_locked(time_to_wait)
}

// Locks whichever file is at the path now, if there is one.
fn SaveFile.keep_locked(edit self, wait: Duration) {
  if @locked is some(held) and @is_at_path(held) { return }
  file = @open_to_lock() catch io.Error { reason: :missing, .. } { return }
  file.lock(wait)
  @locked = file
}

fn SaveFile.open_to_lock(self) -> io.File { io.open_to_write(@path, create: false, durable: false) }

fn SaveFile.is_at_path(self, file: io.File) -> Bool {
  io.stat(@path) is some(named) and named.is_same_file(file.stat())
}
