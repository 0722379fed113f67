// Keeps the save up to date as the game is played.
import ./app { App, random_seed }
import ./save_file { Refusal, SaveFile }

// Resumes the career in the file, or starts one there.
pub fn start(edit file: SaveFile, seed: Int?) -> App {
  claim before App.new(_, _) { SaveFile.resume returned none }

  if file.resume(seed) is some(career) { return App.resume(career) }
  var app = App.new(seed else random_seed(), :file(none))
  save(edit file, edit app)

  // Another copy has started a career there since this one looked.
  if app.save_status.storage is :file(some(:busy | :changed)) { fail Refusal.in_use }
  app
}

// The view runs in a task of its own, which can reach the file only through a shared port. Its
// methods can't wait, so it lends the file out for each save.
pub shared port Lender = Shelf { lend, give_back }

// There's no file with --seed alone, or with no home folder.
pub data Shelf { file: SaveFile? }

fn Shelf.lend(edit self) -> SaveFile? { @file.take() }

fn Shelf.give_back(edit self, take file: SaveFile) { @file = file }

pub fn save_if_due(edit app: App) {
  if app.save_status.is_due() { borrow_and_save(edit app) }
}

pub fn retry_if_failed(edit app: App) {
  if app.save_status.has_failed() { borrow_and_save(edit app) }
}

fn borrow_and_save(edit app: App) {
  var file = Lender.lend() else return  // A save that panicked never gave it back.
  save(edit file, edit app)
  Lender.give_back(file)
}

fn save(edit file: SaveFile, edit app: App) {
  file.write(app.career) catch e { return app.record_save(e.reason) }
  app.record_save(none)
}
