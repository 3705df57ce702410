// The Band on the Train
//
// Takes over the terminal, and runs the game on it until the player quits.
import cli
import io
import screen_io { ScreenIo }
import terminal
import extra/term_ui as ui
import ./app { App }
import ./view

// Gather a band on a railway whose trains split and join.
data Options {
  day: u32?,  // play day N, which always has the same trains and passengers
}

Options is cli.Cli { day as "--day N" }

// How long the program has to finish after a signal such as SIGTERM.
const time_to_stop = 5s

// Takes over the terminal, runs the view until it ends, and then puts the terminal back.
fn run_on_screen(edit app: App) -> ui.Ending {
  (ending, received) = terminal.full_screen(time_to_stop, screen => with ScreenIo = screen.io() {
    ui.run(
      edit app,
      ui.Options { uses_mouse: false, uses_alt: false },
      (edit draft, edit provider) => with ui.View = edit provider {
        view.show(edit draft, screen.size())
      },
    )
  })

  // If a signal stopped the program, it exits by that signal once main has returned.
  if received is some(signal) { Signals.exit_with_signal(signal) }
  ending
}

fn main() -> u8 {
  options = cli.read<Options>("band") catch e { return cli.report(e) }
  var app = App.new(options.day else u32(1 + Random.below(9999)))
  ending = run_on_screen(edit app) catch e {
    return io.report(1, "band: can't use the terminal: {e}")
  }

  match ending {
    :quit => 0
    :interrupted => 130  // as a shell reports Ctrl-C
  }
}
