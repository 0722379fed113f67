// These tests run the real main on a simulated machine, each copy on a terminal of its own.
import file_details
import io
import extra/tui
import server/scenarios {
  HostProcess, becomes_true, main_host, read_file_bytes, set_disk_fault, start_command, wait,
  write_file,
}
import ./coaches { first_whistle_of }
import ./main
import ./roster
import ./save
import ./screens { squeeze }

const usual_folder = "/home/coach/.local/share/everybody-gets-a-shift"
const usual_save = "/home/coach/.local/share/everybody-gets-a-shift/career"
const synced_save = "/home/coach/Sync/career"

// The last release before children could sit wrote this, after eight shifts of 1 from seed 7.
const seed_7_save: [u8] = embed "golden/eight_shifts.save"

// The last release in which a change of mind ended such a sitting wrote this, two shifts after one.
const save_after_change_of_mind: [u8] = embed "golden/change_of_mind.save"

// A terminal emulator, and how much of a copy's output it has been given.
type Display { pane: tui.Pane = tui.Pane.new(80, 24, 0), bytes_shown: Size = 0 }

fn Display.catch_up(edit self, game: HostProcess) -> Text {
  output = game.terminal_output()
  _ = @pane.push(output.bytes[@bytes_shown..])
  @bytes_shown = output.size
  @pane.frame(0).text()
}

fn screen(game: HostProcess) -> Text {
  var display = Display {}
  display.catch_up(game)
}

// The simulated disk takes a few milliseconds for each step of a save.
fn type_keys(game: HostProcess, keys: Str) {
  game.type_text(keys)
  wait(100ms * keys.size)
}

fn press(game: HostProcess, keys: Str) -> Text {
  type_keys(game, keys)
  screen(game)
}

// Starts the game, and closes the help.
fn open(arguments: Str) -> HostProcess {
  game = start_command(arguments, has_terminal: true)
  expect becomes_true(2s, () => screen(game).contains("go to the bench"))
  type_keys(game, "\r")
  game
}

fn quit_unasked(game: HostProcess) {
  game.type_text("q")
  expect game.wait_for_exit(1s) == 0
}

fn quit_when_asked(game: HostProcess) {
  expect press(game, "q").contains("Leave the rink?")
  game.type_text("y")
  expect game.wait_for_exit(1s) == 0
}

// Runs the game, and expects one line that names the save and gives this reason.
fn expect_refused(arguments: Str, path: Str, reason: Str) {
  before = read_file_bytes(path)
  game = start_command(arguments, has_terminal: true)
  expect game.wait_for_exit(2s) == 1
  expect game.terminal_output().lines() == ["shift: {path}: {reason}"]
  expect read_file_bytes(path) == before
}

fn chmod(path: Path, mode: Int) {
  main_host().run_function(() => file_details.chmod(path, mode))
}

fn link(target: Path, at: Path) {
  main_host().run_function(() => file_details.make_symlink(target, at))
}

fn remove(path: Path) { main_host().run_function(() => io.remove(path)) }

fn make_folders(folder: Path) { main_host().run_function(() => io.make_folders(folder)) }

fn after_eight_shifts() -> HostProcess {
  game = open("--seed 7 --save career")
  expect squeeze(press(game, "1 ".repeat(8))).contains("Gophers 1 - 4 Elks 2nd period 4:37")
  game
}

// Presses this card at every whistle and Enter on every other page, as far as the page that has
// `words`, and returns every page on the way. If `is_interrupted`, it quits and resumes on each.
fn coach_until(
  edit game: HostProcess,
  words: Str,
  card: Int = 1,
  is_interrupted: Bool = false,
) -> List<Text> {
  var display = Display {}, pages = List<Text>()
  loop {
    page = display.catch_up(game)
    pages.push(page)
    if is_interrupted {
      quit_unasked(game)
      (game, display) = (open("--save career"), Display {})
      expect display.catch_up(game) == page
    }

    if page.contains(words) { return pages }
    type_keys(game, if page.contains("send a group out") { "{card} " } else { "\r" })
    expect display.catch_up(game) != page
  }
}

// The number that follows `words` on the screen.
fn figure(game: HostProcess, words: Str) -> Int {
  screen(game).cut_text(words).1?.words().first()?.to_int() else panic("there's no {words}")
}

test "quitting at a whistle comes back to it, and a kill comes back where the shift ends"
    with scenarios {
  scenarios.run(main.main, autostart: false, () => {
    first = after_eight_shifts()
    whistle = screen(first)
    quit_unasked(first)

    second = open(each("--save career", "--seed 7 --save career"))
    expect screen(second) == whistle
    type_keys(second, "2")
    wait(each(0s, 1s))
    second.signal(:kill)

    resumed = screen(open("--save career"))
    expect squeeze(resumed).contains("Gophers 2 - 4 Elks 2nd period 4:10")
    expect resumed == press(open("--seed 7"), "1 ".repeat(8) + "2 ")
  })
}

test "a save from before children could sit resumes, with nobody sitting" with scenarios {
  scenarios.run(main.main, autostart: false, () => {
    write_file("old", seed_7_save)
    game = open("--save old")
    expect screen(game) == screen(after_eight_shifts()) and not screen(game).contains("(sitting)")
    expect read_file_bytes("career") == read_file_bytes("old")
    expect squeeze(press(game, "2 ")).contains("Gophers 2 - 4 Elks 2nd period 4:10")
  })
}

test "a child who was sitting still is after quitting, and one who was brought back isn't"
    with scenarios {
  scenarios.run(main.main, autostart: false, () => {
    keys = each("l", "l2 ", "l2 l", "lw", "ll")
    first = after_eight_shifts()
    whistle = press(first, keys)
    expect whistle.contains("(sitting)") == (keys is not "l2 l" | "ll")
    quit_unasked(first)

    second = open("--save career")
    expect screen(second) == whistle
    expect press(second, "3 ") == press(open("--seed 7"), "1 ".repeat(8) + keys + "3 ")
  })
}

test "a sitting child who's away still sits after a change of mind, wherever it's quit"
    with scenarios {
  scenarios.run(main.main, autostart: false, () => {
    keys = "2 ".repeat(10) + "m" + "2 ".repeat(5)
    (before_quitting, after_resuming) = each(("t", "t"), ("to", "o"), ("tt", ""))
    first = open("--seed 7 --save career")
    whistle = press(first, keys)
    type_keys(first, before_quitting)
    quit_unasked(first)

    second = open("--save career")
    expect press(second, after_resuming) == whistle
    expect press(second, "2 2 ") == press(open("--seed 7"), keys + "2 2 ")
  })
}

test "an old save in which a change of mind ended a sitting resumes as it was played"
    with scenarios {
  scenarios.run(main.main, autostart: false, files: [("career", save_after_change_of_mind)], () => {
    whistle = screen(open("--save career"))
    expect squeeze(whistle).contains("Gophers 1 - 7 Elks 2nd period 1:05")
    expect not whistle.contains("(sitting)")
    expect whistle.lines()[16..21].any(row => row.split_text("││").get(1)?.contains("Maya") == true)
  })
}

test "a save with another seed, one that's in use, half of one and a shopping list are refused"
    with scenarios {
  scenarios.run(main.main, autostart: false, () => {
    first = after_eight_shifts()
    expect_refused("--save career", "career", "another copy of the game is using it")
    quit_unasked(first)
    expect_refused(
      "--seed 8 --save career",
      "career",
      "its career has seed 7, which doesn't match --seed",
    )

    saved = read_file_bytes("career") else panic("it was saved")
    write_file("career", saved[..saved.size / 2])
    expect_refused("--save career", "career", "the save is damaged")
    write_file("career", "eggs\nmilk\nhockey tape\n")
    expect_refused("--save career", "career", "it isn't a saved career")
  })
}

test "of two copies that start at once, one plays and the other is refused" with scenarios {
  scenarios.run(main.main, autostart: false, () => {
    if each(false, true) { quit_unasked(after_eight_shifts()) }
    arguments = each("--save career", "--seed 7 --save career")
    copies = simulate(only: [], () => {
      started = List.filled_by(2, _ => start_command(arguments, has_terminal: true))

      // The simulation may hold either copy up for seconds at a time.
      expect becomes_true(1m, () => started.any(game => screen(game).contains("go to the bench")))
      expect becomes_true(1m, () => started.any(game => game.exit_code() == 1))
      started
    })

    [player] = copies.filter(game => game.exit_code() is none) else panic("both have ended")
    whistle = press(player, "\r1 ")
    expect whistle.contains("Last shift") and not whistle.contains("Not saved")
  })
}

test "in a folder that can't be written, it plays, says so, and asks after the first pick"
    with scenarios {
  scenarios.run(main.main, autostart: false, files: [("locked/other", "")], () => {
    chmod("locked", 0o555)
    first = open("--save locked/career")
    expect screen(first).contains("Owed a turn")
      and screen(first).contains("Not saved: can't write")
    quit_unasked(first)

    second = open("--save locked/career")
    expect press(second, "1").contains("Not saved: can't write")
    quit_when_asked(second)
  })
}

test "a read-only save resumes with no warning, and is left as it was" with scenarios {
  scenarios.run(main.main, autostart: false, files: [("career", seed_7_save)], () => {
    chmod("career", 0o444)
    game = open("--save career")
    expect squeeze(screen(game)).contains("Gophers 1 - 4 Elks 2nd period 4:37")
    expect not screen(game).contains("Not saved")

    whistle = press(game, "2 ")
    expect squeeze(whistle).contains("Gophers 2 - 4 Elks 2nd period 4:10")
    expect whistle.lines()[23].contains("Not saved: can't write")
    quit_when_asked(game)
    expect read_file_bytes("career") == seed_7_save
  })
}

test "while the disk is full the last good save survives, and then saving picks up again"
    with scenarios {
  scenarios.run(main.main, autostart: false, () => {
    game = after_eight_shifts()
    last_good = read_file_bytes("career")
    set_disk_fault(:full)
    expect press(game, "2 ").contains("Not saved: disk is full")
    expect press(game, "q").contains("Leave the rink?")
    expect read_file_bytes("career") == last_good

    set_disk_fault(:ok)
    whistle = press(game, "n1 ")
    expect not whistle.contains("Not saved")
    quit_unasked(game)
    expect screen(open("--save career")) == whistle
  })
}

test "with no options there's one save under the home folder, which the options leave alone"
    with scenarios {
  scenarios.run(main.main, autostart: false, settings: ["HOME=/home/coach"], () => {
    first = open("")
    whistle = press(first, "3 2 ")
    saved = read_file_bytes(usual_save)
    expect saved is not none and start_command("", has_terminal: true).wait_for_exit(2s) == 1

    seeded = open("--seed 7")
    expect not press(seeded, "1 ").contains("Not saved")
    quit_when_asked(seeded)
    quit_unasked(after_eight_shifts())
    expect read_file_bytes(usual_save) == saved

    quit_unasked(first)
    expect screen(open("")) == whistle
  })
}

test "a link in the usual place resumes the save that it leads to, and saves there" with scenarios {
  scenarios.run(main.main, autostart: false, settings: ["HOME=/home/coach"], () => {
    write_file(synced_save, seed_7_save)
    make_folders(usual_folder)
    target: Path = if each(true, false) { synced_save } else { "../../../Sync/career" }
    link(target, usual_save)

    game = open(each("", "--save {usual_save}"))
    expect squeeze(screen(game)).contains("Gophers 1 - 4 Elks 2nd period 4:37")
    expect not screen(game).contains("Not saved")
    whistle = press(game, "2 ")
    expect squeeze(whistle).contains("Gophers 2 - 4 Elks 2nd period 4:10")

    for arguments in ["", "--save {usual_save}", "--save {synced_save}"] {
      second = start_command(arguments, has_terminal: true)
      expect second.wait_for_exit(2s) == 1
      expect second.terminal_output().contains("another copy of the game is using it")
    }

    quit_unasked(game)
    expect screen(open("--save {synced_save}")) == whistle
    expect main_host().run_function(() => file_details.link_target(usual_save))
      == target.display().bytes
  })
}

test "a save in a folder that can't be entered is refused, and resumes once it can be"
    with scenarios {
  scenarios.run(main.main, autostart: false, settings: ["HOME=/home/coach"], () => {
    write_file(usual_save, seed_7_save)
    arguments = each("", "--save {usual_save}")
    folder: Path = if each(true, false) { usual_folder } else { "/home/coach" }
    chmod(folder, each(0o644, 0))
    expect_refused(arguments, usual_save, "access is denied")

    chmod(folder, each(0o755, 0o555))
    expect squeeze(screen(open(arguments))).contains("Gophers 1 - 4 Elks 2nd period 4:37")
  })
}

test "with --save in a folder that doesn't exist, it plays and says so" with scenarios {
  scenarios.run(main.main, autostart: false, () => {
    whistle = screen(open("--save nowhere/career"))
    expect whistle.contains("Owed a turn") and whistle.contains("Not saved: no folder")
  })
}

type LinkEnd = intact | damaged | no_file | no_folder | circle

test "wherever links lead, the career that's there is resumed or the game is refused"
    with scenarios {
  scenarios.run(main.main, autostart: false, settings: ["HOME=/home/coach"], () => {
    (end, is_folder_linked) = (each(LinkEnd.all), each(false, true))
    if end is not :no_folder { make_folders("/home/coach/Sync") }
    if end is :intact { write_file(synced_save, seed_7_save) }
    if end is :damaged { write_file(synced_save, seed_7_save[..40]) }
    if end is :circle { link(usual_save, synced_save) }

    (target, name): (Path, Path) = if is_folder_linked {
      ("/home/coach/Sync", usual_folder)
    } else {
      (synced_save, usual_save)
    }

    make_folders(if is_folder_linked { "/home/coach/.local/share" } else { usual_folder })
    if each(false, true) {
      link(target, "/home/coach/hop")
      link("/home/coach/hop", name)
    } else {
      link(target, name)
    }

    match end {
      :intact => expect press(open(""), "2 ") == press(open("--seed 7"), "1 ".repeat(8) + "2 ")
      // The link works, and the folder that it leads to has no career yet.
      :no_file if is_folder_linked => {
        expect not screen(open("")).contains("Not saved")
          and read_file_bytes(synced_save) is not none
      }
      :damaged => expect_refused("", usual_save, "the save is damaged")
      :circle => expect_refused("", usual_save, "the path or the operation is invalid")
      :no_file | :no_folder => {
        expect_refused("", usual_save, "a link to it leads nowhere")
        if not is_folder_linked {
          expect_refused("--save {usual_save}", usual_save, "a link to it leads nowhere")
        }

        expect read_file_bytes(synced_save) is none
      }
    }
  })
}

test "with no home folder, it plays and says that it isn't saved" with scenarios {
  scenarios.run(main.main, autostart: false, settings: ["HOME="], () => {
    game = open("")
    expect press(game, "1 ").contains("Not saved: no folder")
    quit_when_asked(game)
  })
}

test "with no home folder, q doesn't ask about a child who was sat down before any pick"
    with scenarios {
  scenarios.run(main.main, autostart: false, () => {
    game = open("")
    rows = press(game, "m").lines()
    expect rows.any(row => row.contains("Maya") and row.contains("(sitting)"))
    expect rows[23].contains("Not saved: no folder")
    quit_unasked(game)
  })
}

test "with no home folder, it still says that nothing is saved after n" with scenarios {
  set_time_limit(120s)
  settings: List<Str> = each([], ["HOME="])
  scenarios.run(main.main, autostart: false, settings: settings, () => {
    var game = open("")
    before = coach_until(edit game, "The season is over")
    expect press(game, "ny").contains("Year 1, Game 1 of 5")
    after = coach_until(edit game, "Your career is over")
    for page in before + after { expect page.lines()[23].contains("Not saved: no folder") }
    quit_when_asked(game)
  })
}

test "quitting at every whistle and on every page gives the same career as never quitting"
    with scenarios {
  set_time_limit(120s)
  scenarios.run(main.main, autostart: false, () => {
    var straight = open("--seed 2"), resumed = open("--seed 2 --save career")
    expect coach_until(edit straight, "Your career is over")
      == coach_until(edit resumed, "Your career is over", is_interrupted: true)
    quit_unasked(straight)
  })
}

test "the best total outlasts a worse career, and a restart" with scenarios {
  set_time_limit(120s)
  scenarios.run(main.main, autostart: false, () => {
    var first = open("--seed 2 --save career")
    _ = coach_until(edit first, "Your career is over")
    best = figure(first, "Your career:")
    expect squeeze(screen(first))
      .contains("1 Won 3, lost 2 and tied 0. 78 of 100 Asked back for next year")
    expect figure(first, "Seed") == 2 and figure(first, "Best finished career") == best

    bench = press(first, "n")
    expect bench.contains("Year 1, Game 1 of 5")
      and roster.children().all(child => bench.contains(child.name))
    quit_unasked(first)

    // Always pressing 2 earns next to nothing for fairness.
    var second = open("--save career")
    expect screen(second) == bench
    _ = coach_until(edit second, "Your career is over", card: 2)
    quit_unasked(second)
    third = open("--save career")
    expect figure(third, "Your career:") < best and figure(third, "Best finished career") == best
  })
}

test "a new career takes the save, so the old --seed is refused" with scenarios {
  set_time_limit(120s)
  scenarios.run(main.main, autostart: false, () => {
    var game = open("--seed 2 --save career")
    _ = coach_until(edit game, "The season is over")
    summary = screen(game)
    for (keys, words) in [("n", "Start a new career?"), ("? ", "Y O U R   C A R E E R")] {
      expect press(game, keys).contains(words)
      expect press(game, "\x1b") == summary
    }

    bench = press(game, "ny")
    expect bench.contains("Year 1, Game 1 of 5")
    quit_unasked(game)

    seed = save.decode(read_file_bytes("career") else panic("it was saved")).seed
    reason = "its career has seed {seed}, which doesn't match --seed"
    expect_refused("--seed 2 --save career", "career", reason)
    expect screen(open("--save career")) == bench
  })
}

test "q saves a sitting that a full disk wouldn't take, though it isn't a pick" with scenarios {
  scenarios.run(main.main, autostart: false, files: [("career", seed_7_save)], () => {
    game = open("--save career")
    set_disk_fault(:full)
    expect press(game, "l").contains("Not saved")
    set_disk_fault(:ok)
    quit_unasked(game)
    expect screen(open("--save career")).contains("(sitting)")
  })
}

test "q saves what a full disk wouldn't take, and then doesn't ask" with scenarios {
  scenarios.run(main.main, autostart: false, files: [("career", seed_7_save)], () => {
    game = open("--save career")
    set_disk_fault(:full)
    expect press(game, "2 ").contains("Not saved")
    set_disk_fault(:ok)
    quit_unasked(game)
    expect not game.terminal_output().contains("Leave")
    expect squeeze(screen(open("--save career"))).contains("Gophers 2 - 4 Elks 2nd period 4:10")
  })
}

// Seed 2's career page after picking 1 throughout, with the disk full since year 3's first whistle.
fn finish_on_full_disk() -> HostProcess {
  write_file("career", save.encode(first_whistle_of(3, 2)))
  var game = open("--seed 2 --save career")
  set_disk_fault(:full)
  _ = coach_until(edit game, "Your career is over")
  page = screen(game)
  expect page.contains("Your career: 200 of 300") and page.contains("Not saved")
  game
}

test "q saves a finished career once there's room for it" with scenarios {
  set_time_limit(120s)
  scenarios.run(main.main, autostart: false, () => {
    first = finish_on_full_disk()
    set_disk_fault(:ok)
    quit_unasked(first)
    second = open("--save career")
    expect figure(second, "Your career:") == 200 and figure(second, "Best finished career") == 200
  })
}

test "q asks about a finished career that can't be saved, even after n has replaced it"
    with scenarios {
  set_time_limit(120s)
  scenarios.run(main.main, autostart: false, () => {
    game = finish_on_full_disk()
    page = screen(game)
    expect press(game, "q").contains("Leave the rink?")
    expect press(game, "n") == page
    expect press(game, "n").contains("Year 1, Game 1 of 5")
    quit_when_asked(game)
    expect squeeze(screen(open("--save career")))
      .contains("Year 3, Game 1 of 5 Gophers 0 - 0 Elks 1st period 5:00")
  })
}

test "q doesn't overwrite a save that something else has changed" with scenarios {
  scenarios.run(main.main, autostart: false, () => {
    game = after_eight_shifts()
    write_file("career", "eggs\n")
    expect press(game, "2 ").contains("Not saved: file changed")
    quit_when_asked(game)
    expect read_file_bytes("career") == "eggs\n".bytes
  })
}

test "q doesn't notice that a save which last succeeded has been removed" with scenarios {
  scenarios.run(main.main, autostart: false, files: [("career", seed_7_save)], () => {
    game = open("--save career")
    remove("career")
    quit_unasked(game)
    expect read_file_bytes("career") is none
  })
}

test "the next pick writes a removed save again, with no warning" with scenarios {
  scenarios.run(main.main, autostart: false, files: [("career", seed_7_save)], () => {
    game = open("--save career")
    remove("career")
    type_keys(game, "2 ")
    quit_unasked(game)
    expect not game.terminal_output().contains("Not saved")
    expect squeeze(screen(open("--save career"))).contains("Gophers 2 - 4 Elks 2nd period 4:10")
  })
}
