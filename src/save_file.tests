import file_details
import system { FakeDisk }
import ./coaches { after_shifts }

with Fs, Disk, FileInfo, FileControl = FakeDisk.new()

// Saves as a copy of the program that then quits.
fn leave_save(career: Career) {
  var file = SaveFile.new("career")
  file.write(career)
}

fn resume(seed: Int? = none) -> Career? {
  var file = SaveFile.new("career")
  file.resume(seed)
}

test "a save is resumed with its own seed or with none, and another is refused" {
  expect resume() is none and resume(8) is none
  leave_save(after_shifts(8))
  before = io.read("career")
  expect resume(each(none, 7))?.moves.size == 8
  expect resume(8) fails Refusal.other_seed(7)
  expect io.read("career") == before
}

test "a save is refused while another copy has it, before and after that copy writes" {
  leave_save(after_shifts(1))
  var first = SaveFile.new("career")
  _ = first.resume(none)
  expect resume() fails Refusal.in_use
  first.write(after_shifts(2))
  expect resume() fails Refusal.in_use

  _ = take first
  expect resume()?.moves.size == 2
}

test "a copy that starts while another is writing is refused, and stops none of its saves" {
  var first = SaveFile.new("career")
  first.write(after_shifts(0))
  pause = each(0ms, 100ms, 250ms)
  simulate(only: [], () => {
    _ = tasks.all(
      () => for count in 1..=3 {
        _ = tasks.sleep(pause)
        first.write(after_shifts(count))
      },
      () => { expect resume() fails Refusal.in_use },
    )
  })
}

test "a copy doesn't overwrite a career that another has saved since it started" {
  var late = SaveFile.new("career")
  expect late.resume(none) is none
  leave_save(after_shifts(3))
  expect late.write(after_shifts(1)) fails io.Error { reason: :changed, .. }
  expect resume()?.moves.size == 3
  expect late.write(after_shifts(1)) fails io.Error { reason: :changed, .. }
}

test "a save that has been removed is written again" {
  var file = SaveFile.new("career")
  file.write(after_shifts(1))
  io.remove("career")
  file.write(after_shifts(2))
  expect io.read("career") == save.encode(after_shifts(2))
}

test "a save that's read-only is resumed unless another copy has it, and isn't replaced" {
  var first = SaveFile.new("career"), second = SaveFile.new("career")
  first.write(after_shifts(1))
  file_details.chmod("career", 0o444)
  expect resume() fails Refusal.in_use

  _ = take first
  expect second.resume(none)?.moves.size == 1
  expect second.write(after_shifts(2)) fails io.Error { reason: :denied, .. }
  expect io.read("career") == save.encode(after_shifts(1))
}

test "a folder, or a file that's far too large, isn't a save" {
  if each(true, false) { io.make_folders("career") } else { io.save("career", "x".repeat(100_000)) }
  expect resume() fails Refusal.not_intact(:not_a_save)
}

test "whatever fails, the file has the last good save or a later one, and saving picks up again" {
  var file = SaveFile.new("career"), last_good = 0
  file.write(after_shifts(0))
  simulate(
    () => for count in 1..=2 {
      file.write(after_shifts(count)) catch _ { continue }
      last_good = count
    }
  )

  expect save.decode(io.read("career")).moves.size >= last_good
  file.write(after_shifts(3))
  expect io.read("career") == save.encode(after_shifts(3))
}

test "a power cut leaves the last good save or the new one" {
  var file = SaveFile.new("career"), is_saved = true
  file.write(after_shifts(1))
  Disk.power_loss_after = each(0..10)
  file.write(after_shifts(2)) catch _ { is_saved = false }
  _ = take file
  Disk.restart(each(0..10))
  expect resume()?.moves.size is some(count) and (count == 2 or count == 1 and not is_saved)
}

test "a save that fails at any step, and works when it's tried again, outlasts a power cut" {
  var file = SaveFile.new("career")
  file.write(after_shifts(1))
  Fs.failing_changes = [each(0..10)]
  file.write(after_shifts(2)) catch _ {
    Fs.failing_changes = []
    file.write(after_shifts(2))
  }

  Fs.failing_changes = []
  _ = take file
  Disk.restart(each(0..10))
  expect resume()?.moves.size == 2
}
