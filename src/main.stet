// grain
//
// Grain for Every Village, a puzzle that fills the terminal.
import cli
import io
import screen_io { ScreenIo }
import terminal
import extra/term_ui as ui
import ./app { App }
import ./view

// Clear every shortage on a map where a village can only give to all its neighbors at once.
data Options {
  level: StartingLevel = 1,  // start at this level
  seed: u64?,                // deal the same maps as another run with this seed
}

Options is cli.Cli

// Maps stop getting harder at level 10. This limit just leaves room to keep counting.
type StartingLevel = Int where 1 <= it <= 1_000_000

// How long the program has to finish after a signal such as SIGTERM.
const time_to_stop = 5s

// Takes over the terminal, runs the view until it ends, and then puts the terminal back.
fn run_on_screen(edit app: App) -> ui.Ending {
  (ending, received) = terminal.full_screen(time_to_stop, screen => with ScreenIo = screen.io() {
    ui.run(edit app, (edit draft, edit provider) => with ui.View = edit provider {
      view.show(edit draft)
    })
  })

  // If a signal stopped the program, it exits by that signal once main has returned.
  if received is some(signal) { Signals.exit_with_signal(signal) }
  ending
}

fn main() -> u8 {
  options = cli.read<Options>("grain") catch e { return cli.report(e) }
  var app = App.new(options.seed else Random.bytes(8).load_le64(0), options.level)
  ending = run_on_screen(edit app) catch e {
    return io.report(1, "grain: can't use the terminal: {e}")
  }

  match ending {
    :quit => 0
    :interrupted => 130  // as a shell reports Ctrl-C
  }
}
