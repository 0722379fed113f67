// Holds what the coach is told about saving against what's really on the disk.
import random
import system { FakeDisk }
import extra/term_ui as ui
import ./coaches { Coach, first_whistle_of }
import ./roster { Year }
import ./save
import ./save_file { SaveFile }
import ./saving
import ./screens { Coaching }

with Fs, Disk, FileInfo, FileControl = FakeDisk.new()

fn Coaching.is_on_disk(self) -> Bool { Fs.files.get("career") == save.encode(@app.career) }

type Step = pick | sit | enter | help | finish_year | new_career | fill_disk | empty_disk | quit

// Returns whether a group was picked.
fn Coaching.take_step(edit self, step: Step) -> Bool {
  page = @screen()
  is_whistle = page.contains("send a group out")
  match step {
    :pick => _ = @press("1 ")
    :sit => _ = @press("p")
    :enter => _ = @press("\r")
    :help => _ = @press("?")
    :finish_year => if is_whistle {
      // This is far quicker than pressing the keys, and is saved only afterwards.
      Coach.dutiful.play_year(edit @app)
      _ = @press("\r")
    }
    :new_career => if page.contains("n new career") {
      if @press("n").contains("Start a new career?") { _ = @press("y") }
    }
    // Setting `free_bytes` wouldn't keep it full, since a replaced save gives its bytes back.
    :fill_disk => Fs.max_file_size = 0
    :empty_disk => Fs.max_file_size = 1 << 20
    :quit => if @press("q").contains("Leave the rink?") { _ = @press("n") }
  }

  is_whistle and step is :pick | :finish_year
}

// Starts a career at this year's first whistle, and takes random steps. After each, `check` is
// given the step, and whether a pick has been made since the career was last on the disk.
fn follow(seed: Int, year: Year, has_home: Bool, check: fn(Coaching, Step, Bool)) {
  var file = SaveFile.new("career"), rng = random.new(seed)
  var app = if has_home { saving.start(edit file, seed) } else { App.new(seed, :no_home) }
  app.career = first_whistle_of(year, seed)
  if has_home { file.write(app.career) }

  var coaching = Coaching { app, file: if has_home { file } else { none } }
  var is_pick_at_risk = false
  _ = coaching.press("\r")
  for _ in 0..40 {
    step = Step.all[rng.below(Step.all.size)]
    has_picked = coaching.take_step(step)
    is_pick_at_risk = (is_pick_at_risk or has_picked) and not coaching.is_on_disk()
    check(coaching, step, is_pick_at_risk)

    // It goes on from where it quit, so that later pages are reached too.
    if coaching.session.has_quit() {
      coaching.session = ui.Session.new((80, 24))
      coaching.app.question = none
    }
  }
}

test "whenever the disk fills, q saves if it can, and asks exactly when a pick would be lost" (
  seed: Int,
  year: Year,
) {
  set_time_limit(120s)
  has_home = each(true, false)
  follow(seed, year, has_home, (coaching, step, is_pick_at_risk) => if step is :quit {
    expect coaching.session.has_quit() == not is_pick_at_risk
    if has_home and Fs.max_file_size > 0 { expect coaching.is_on_disk() }
  })
}

test "the bottom row says \"Not saved\" exactly while the career isn't on the disk" (
  seed: Int,
  year: Year,
) {
  set_time_limit(120s)
  follow(seed, year, each(true, false), (coaching, _, _) => {
    bottom_row = screens.draw(coaching.app).bottom_row()
    expect bottom_row.contains("Not saved") == not coaching.is_on_disk()
  })
}
