// Types into the built program, PROGRAM, on a terminal of its own, and checks what it draws.
//
// Keep this to starting, a few keys, quitting and the real disk. Test whole screens with a
// ui.Session.
import exec
import file_details
import io
import settings
import tasks
import extra/tui

const usual_save = "home/.local/share/everybody-gets-a-shift/career"

type Game { child: exec.Child, screen: tui.Pane }

fn start(command: exec.Command) -> Game {
  options = exec.Start {
    input: :terminal,
    output: :terminal,
    error: :terminal,
    rows: 24,
    columns: 80,
    input_permit: exec.any_input(),
    // The script runs in an empty folder, so this keeps it away from the user's own career.
    settings: [exec.EnvVar { name: "HOME", value: "home" }],
  }

  :started(child) = exec.start(command, options) else panic("it didn't start")
  Game { child, screen: tui.Pane.new(80, 24, 0) }
}

// Types the keys, and plays the program's output on a terminal emulator until that shows `text`.
fn Game.press(edit self, keys: Str, text: Str) {
  terminal = Exec.stream(@child, :input) else panic("it has no terminal")
  if not keys.is_empty() { terminal.add(keys.bytes) }
  while not @screen.frame(0).text().contains(text) {
    output = tasks.limit_waits(10s, () => terminal.next()) catch _ { none }
    _ = @screen.push(output else panic("it didn't show {text}, but {@screen.frame(0).text()}"))
  }
}

fn Game.expect_exit(self, keys: Str, code: Int) {
  terminal = Exec.stream(@child, :input) else panic("it has no terminal")
  if not keys.is_empty() { terminal.add(keys.bytes) }

  // Read to the end, since it can't end while the terminal's buffer is full.
  while tasks.limit_waits(10s, () => terminal.next()) is not none {}
  if exec.wait_for_end(@child) != :exited(code) { panic("it didn't exit with {code}") }
}

fn open(command: exec.Command, text: Str) -> Game {
  var game = start(command)
  game.press("", "go to the bench")
  game.press("\r", text)
  game
}

fn main() {
  program = settings.text("PROGRAM") else panic("PROGRAM isn't set")

  // The clock runs by itself, and Space skips the rest of the shift.
  var unsaved = open("{program} --seed 1", "Owed a turn")
  unsaved.press("1", "1st period  4:")
  unsaved.press(" ", "Last shift")
  unsaved.press("q", "Leave the rink?")
  unsaved.expect_exit("y", 0)

  var usual = open("{program}", "Owed a turn")
  usual.press("1 ", "Last shift")
  usual.expect_exit("q", 0)
  open("{program}", "Last shift").expect_exit("q", 0)

  var sitter = open("{program} --seed 3 --save sitting", "a-z sit")
  sitter.press("2 ".repeat(10) + "m", "6:47 (sitting)")
  sitter.expect_exit("q", 0)
  open("{program} --save sitting", "6:47 (sitting)").expect_exit("q", 0)

  var first = open("{program} --seed 7 --save career", "Owed a turn")
  first.press("1 ".repeat(8), "2nd period  4:37")
  first.press("2", "skip to the whistle")
  var second = start("{program} --save ./career")
  second.press("", "another copy of the game is using it")
  second.expect_exit("", 1)

  // Dropping a child kills it.
  _ = take first
  open("{program} --save career", "2nd period  4:10").expect_exit("q", 0)

  // The program's limits on files have to let it follow a link out of its own folder.
  io.remove(usual_save)
  file_details.make_symlink("../../../../career", usual_save)
  var linked = open("{program}", "2nd period  4:10")
  linked.press("l", "(sitting)")
  linked.expect_exit("q", 0)
  open("{program} --save career", "(sitting)").expect_exit("q", 0)
}
