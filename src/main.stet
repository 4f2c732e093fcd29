// paddy
//
// Plays Passes Over the Paddy on the terminal.
import cli
import io
import screen_io { ScreenIo }
import terminal
import extra/term_ui as ui
import ./app { App }
import ./puzzle { FieldNumber, Level }
import ./view

// Find the dry plots in a rice field, with a drone that only counts them.
data Options {
  level: Level = :nursery,  // the size of the field
  field: FieldNumber?,      // play field number N, and not a random one
}

Options is cli.Cli { level as "--level" }

// How long the program has to finish after a signal such as SIGTERM.
const time_to_stop = 5s

// Takes over the terminal, runs the view until it ends, and then puts the terminal back.
fn run_on_screen(edit app: App) -> ui.Ending {
  (ending, received) = terminal.full_screen(time_to_stop, screen => with ScreenIo = screen.io() {
    ui.run(edit app, (edit draft, edit provider) => with ui.View = edit provider {
      view.show(edit draft)
    })
  })

  // If a signal stopped the program, it exits by that signal once main has returned.
  if received is some(signal) { Signals.exit_with_signal(signal) }
  ending
}

fn main() -> u8 {
  options = cli.read<Options>("paddy") catch e { return cli.report(e) }
  var app = App.new(puzzle.deal(options.level, options.field else puzzle.random_number()))
  ending = run_on_screen(edit app) catch e {
    return io.report(1, "paddy: can't use the terminal: {e}")
  }

  match ending {
    :quit => 0
    :interrupted => 130  // as a shell reports Ctrl-C
  }
}
