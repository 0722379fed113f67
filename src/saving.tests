// These tests run the real main on a simulated machine, each copy on a terminal of its own.
import file_details
import extra/tui
import server/scenarios {
  HostProcess, becomes_true, main_host, read_file_bytes, set_disk_fault, start_command, wait,
  write_file,
}
import ./main
import ./screens { squeeze }

fn screen(game: HostProcess) -> Text {
  var pane = tui.Pane.new(80, 24, 0)
  _ = pane.push(game.terminal_output().bytes)
  pane.frame(0).text()
}

// The simulated disk takes a few milliseconds for each step of a save.
fn press(game: HostProcess, keys: Str) -> Text {
  game.type_text(keys)
  wait(100ms * keys.size)
  screen(game)
}

// Starts the game, and closes the help.
fn open(arguments: Str) -> HostProcess {
  game = start_command(arguments, has_terminal: true)
  expect becomes_true(2s, () => screen(game).contains("go to the bench"))
  _ = press(game, "\r")
  game
}

fn quit_unasked(game: HostProcess) {
  game.type_text("q")
  expect game.wait_for_exit(1s) == 0
}

fn quit_when_asked(game: HostProcess) {
  expect press(game, "q").contains("Leave the rink?")
  game.type_text("y")
  expect game.wait_for_exit(1s) == 0
}

fn expect_refused(arguments: Str, reason: Str) {
  before = read_file_bytes("career")
  game = start_command(arguments, has_terminal: true)
  expect game.wait_for_exit(2s) == 1
  expect game.terminal_output().lines() == ["shift: career: {reason}"]
  expect read_file_bytes("career") == before
}

fn after_eight_shifts() -> HostProcess {
  game = open("--seed 7 --save career")
  expect squeeze(press(game, "1 ".repeat(8))).contains("Gophers 1 - 4 Elks 2nd period 4:37")
  game
}

test "quitting at a whistle comes back to it, and a kill comes back where the shift ends"
    with scenarios {
  scenarios.run(main.main, autostart: false, () => {
    first = after_eight_shifts()
    whistle = screen(first)
    quit_unasked(first)

    second = open(each("--save career", "--seed 7 --save career"))
    expect screen(second) == whistle
    _ = press(second, "2")
    wait(each(0s, 1s))
    second.signal(:kill)

    resumed = screen(open("--save career"))
    expect squeeze(resumed).contains("Gophers 2 - 4 Elks 2nd period 4:10")
    expect resumed == press(open("--seed 7"), "1 ".repeat(8) + "2 ")
  })
}

test "a save with another seed, one that's in use, half of one and a shopping list are refused"
    with scenarios {
  scenarios.run(main.main, autostart: false, () => {
    first = after_eight_shifts()
    expect_refused("--save career", "another copy of the game is using it")
    quit_unasked(first)
    expect_refused("--seed 8 --save career", "its career has seed 7, which doesn't match --seed")

    saved = read_file_bytes("career") else panic("it was saved")
    write_file("career", saved[..saved.size / 2])
    expect_refused("--save career", "the save is damaged")
    write_file("career", "eggs\nmilk\nhockey tape\n")
    expect_refused("--save career", "it isn't a saved career")
  })
}

test "of two copies that start at once, one plays and the other is refused" with scenarios {
  scenarios.run(main.main, autostart: false, () => {
    if each(false, true) { quit_unasked(after_eight_shifts()) }
    arguments = each("--save career", "--seed 7 --save career")
    copies = simulate(only: [], () => {
      started = List.filled_by(2, _ => start_command(arguments, has_terminal: true))

      // The simulation may hold either copy up for seconds at a time.
      expect becomes_true(1m, () => started.any(game => screen(game).contains("go to the bench")))
      expect becomes_true(1m, () => started.any(game => game.exit_code() == 1))
      started
    })

    [player] = copies.filter(game => game.exit_code() is none) else panic("both have ended")
    whistle = press(player, "\r1 ")
    expect whistle.contains("Last shift") and not whistle.contains("Not saved")
  })
}

test "in a folder that can't be written, it plays, says so, and asks after the first pick"
    with scenarios {
  scenarios.run(main.main, autostart: false, files: [("locked/other", "")], () => {
    main_host().run_function(() => file_details.chmod("locked", each(0o555, 0)))
    first = open("--save locked/career")
    expect screen(first).contains("Owed a turn")
      and screen(first).contains("Not saved: can't write")
    quit_unasked(first)

    second = open("--save locked/career")
    expect press(second, "1").contains("Not saved: can't write")
    quit_when_asked(second)
  })
}

test "while the disk is full the last good save survives, and then saving picks up again"
    with scenarios {
  scenarios.run(main.main, autostart: false, () => {
    game = after_eight_shifts()
    last_good = read_file_bytes("career")
    set_disk_fault(:full)
    expect press(game, "2 ").contains("Not saved: disk is full")
    expect press(game, "q").contains("Leave the rink?")
    expect read_file_bytes("career") == last_good

    set_disk_fault(:ok)
    whistle = press(game, "n1 ")
    expect not whistle.contains("Not saved")
    quit_unasked(game)
    expect screen(open("--save career")) == whistle
  })
}

const usual_save = "/home/coach/.local/share/everybody-gets-a-shift/career"

test "with no options there's one save under the home folder, which the options leave alone"
    with scenarios {
  scenarios.run(main.main, autostart: false, settings: ["HOME=/home/coach"], () => {
    first = open("")
    whistle = press(first, "3 2 ")
    saved = read_file_bytes(usual_save)
    expect saved is not none and start_command("", has_terminal: true).wait_for_exit(2s) == 1

    seeded = open("--seed 7")
    expect not press(seeded, "1 ").contains("Not saved")
    quit_when_asked(seeded)
    quit_unasked(after_eight_shifts())
    expect read_file_bytes(usual_save) == saved

    quit_unasked(first)
    expect screen(open("")) == whistle
  })
}

test "with no home folder, it plays and says that it isn't saved" with scenarios {
  scenarios.run(main.main, autostart: false, settings: ["HOME="], () => {
    game = open("")
    expect press(game, "1 ").contains("Not saved: no folder")
    quit_when_asked(game)
  })
}
