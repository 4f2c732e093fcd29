// paddy
//
// Plays Passes Over the Paddy on the terminal.
import cli
import io
import screen_io { ScreenIo }
import settings
import sockets
import system
import terminal
import unix { SignalKind }
import extra/term_ui as ui
import ./app { App }
import ./logbook { Logbook }
import ./puzzle { FieldId, FieldNumber, Level }
import ./save { SaveFile, Saves, Tenant }
import ./view

// Find the dry plots in a rice field, with a drone that only counts them.
data Options {
  level: Level?,        // the size of the field, if not nursery
  field: FieldNumber?,  // play or resume field number N, and not a random one
  save: cli.File?,      // keep rounds here, and not in ~/.local/share/paddy/save
}

Options is cli.Cli { level as "--level", save as "--save PATH" }

// How long the screen has to close after a signal such as SIGTERM.
const time_to_stop = 5s

// Takes over the terminal, runs the view until it ends, and then puts the terminal back. Returns
// the exit code, and any signal that stopped it.
fn run_on_screen(edit app: App) -> (u8, SignalKind?) {
  (ending, received) = terminal.full_screen(time_to_stop, screen => with ScreenIo = screen.io() {
    ui.run(edit app, (edit draft, edit provider) => with ui.View = edit provider {
      view.show(edit draft)
    })
  }) catch e {
    return (io.report(1, "paddy: can't use the terminal: {e}"), none)
  }

  match ending {
    :quit => (0, received)
    :interrupted => (130, received)  // as a shell reports Ctrl-C
  }
}

// Runs the game until it ends, and returns the exit code.
fn run_game(edit app: App) -> u8 {
  // However the screen is left, what's unsaved gets one more try, and isn't lost without a word.
  claim after run_on_screen(left) returned _ { left.is_unsaved() == (App.save called) }
  claim not app.is_unsaved() or Log.line called

  // Asking to exit by a signal starts a countdown, which a slow disk could outlast.
  claim after Signals.exit_with_signal(_) returned _ { App.save never called }

  (exit_code, received) = run_on_screen(edit app)

  // A second signal, or an impatient Ctrl-C, mustn't cut the last try short.
  if app.is_unsaved() {
    sockets.ignore_signals([:term, :int, :hup, :quit], () => save_or_report(edit app))
  }

  // If a signal stopped the program, it exits by that signal once main has returned.
  if received is some(signal) { Signals.exit_with_signal(signal) }
  exit_code
}

fn save_or_report(edit app: App) {
  app.save()
  failure = app.save_failure else return
  message = "your latest play wasn't saved, as {failure.reason}: {Saves.place()}"
  Log.line("paddy: {system.unquoted_line(message)}")
}

fn first_field(options: Options, book: Logbook) -> FieldId {
  level = options.level else :nursery
  if options.field is some(number) { return FieldId { level, number } }
  if options.level is none and book.last_open() is some(round) { return round.field }
  book.unplayed_from(FieldId { level, number: puzzle.random_number() })
}

fn save_path(options: Options) -> Path? {
  options.save?.path() else settings.path("HOME/.local/share/paddy/save")
}

pub fn main() -> u8 {
  options = cli.read<Options>("paddy") catch e { return cli.report(e) }
  path = save_path(options)
    else return io.report(1, "paddy: HOME isn't set, so say where to save with --save")
  (tenancy, book) = save.open(path) catch trouble {
    return io.report(1, match trouble {
      :unreadable(e) => "paddy: the save can't be read: {e}"
      :no_folder => "paddy: the save's path leads into a missing folder: {path}"
      :in_use => "paddy: the save is in use by another game: {path}"
      :damaged => "paddy: the save is damaged: {path}"
    })
  }

  first = first_field(options, book)
  var app = App.new(puzzle.deal(first.level, first.number), book)
  with Tenant = tenancy, Saves = SaveFile { path } { run_game(edit app) }
}
