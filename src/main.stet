// shift
//
// Everybody Gets a Shift: runs the game on the terminal until the coach quits.
import cli
import io
import screen_io { ScreenIo }
import system
import terminal
import extra/term_ui as ui
import ./app { App, random_seed }
import ./save_file { SaveFile }
import ./saving { Lender, Shelf }
import ./view

// Coach a youth hockey team, and give every child a fair share of the ice.
data Options is cli.Cli {
  // Plays the career that has this number, and not a random one. It's saved only with --save.
  seed: Int?,
  // Keeps the career in this file, and not under your home folder.
  save: cli.File?,
}

fn Options.save_file(self) -> SaveFile? {
  if @save is some(named) { return SaveFile.new(named.path()) }
  if @seed is none { SaveFile.under_home() } else { none }
}

// How long the program has to finish after a signal such as SIGTERM.
const time_to_stop = 5s

// Takes over the terminal, runs the view until it ends, and then puts the terminal back.
fn run_on_screen(edit app: App) -> ui.Ending {
  (ending, received) = terminal.full_screen(time_to_stop, screen => with ScreenIo = screen.io() {
    ui.run(edit app, (edit draft, edit provider) => with ui.View = edit provider {
      view.show(edit draft)
    })
  })

  // If a signal stopped the program, it exits by that signal once main has returned.
  if received is some(signal) { Signals.exit_with_signal(signal) }
  ending
}

pub fn main() -> u8 {
  options = cli.read<Options>("shift") catch e { return cli.report(e) }
  var file = options.save_file()
  var app = if edit file is some(kept) {
    saving.start(edit kept, options.seed) catch why {
      return io.report(1, "shift: {kept.path}: {system.unquoted_line("{why}")}")
    }
  } else if options.seed is some(seed) {
    App.new(seed, :not_wanted)
  } else {
    App.new(random_seed(), :no_home)
  }

  ending = with Lender = Shelf { file } { run_on_screen(edit app) } catch e {
    return io.report(1, "shift: can't use the terminal: {e}")
  }

  match ending {
    :quit => 0
    :interrupted => 130  // as a shell reports Ctrl-C
  }
}
