// Lets tests start and stop the real game again and again, on a simulated machine.
import io
import extra/tui
import server/scenarios {
  HostProcess, main_host, read_file_bytes, run_command, set_disk_fault, start_command,
}
import ./main as paddy
import ./puzzle { FieldId }
import ./save_format
import ./screens { listed, rows }

pub const home = "/home/ada"
pub const home_folder = "{home}/.local/share/paddy"
pub const home_save = "{home_folder}/save"
pub const home_lock = "{home_save}.lock"

pub fn on_a_machine(story: fn()) {
  scenarios.run(paddy.main, autostart: false, settings: ["HOME={home}"], story)
}

pub fn screen(running: HostProcess) -> Text {
  var pane = tui.Pane.new(80, 24, 0)
  _ = pane.push(running.terminal_output().bytes)
  pane.frame(0).text()
}

pub fn start(arguments: Str) -> HostProcess {
  running = start_command(arguments, has_terminal: true)
  expect scenarios.becomes_true(5s, () => screen(running).contains("Battery"))
  running
}

// Returns whether another game on this save is refused, and told which save is in use.
pub fn is_kept_out(save: Str = home_save) -> Bool {
  ended = run_command(if save == home_save { "" } else { "--save {save}" })
  ended.exit_code == 1 and ended.stderr.contains("in use") and ended.stderr.contains(save)
}

// Types the keys, and returns the screen once the drone has left it.
pub fn press(running: HostProcess, keys: Str) -> Text {
  running.type_text(keys)
  scenarios.wait(1s)
  screen(running)
}

pub fn quit(running: HostProcess, keys: Str = "q") {
  running.type_text(keys)
  expect running.wait_for_exit(5s) == 0
}

pub fn kill(running: HostProcess) {
  running.signal(:kill)
  expect running.wait_for_exit(5s) is not none
}

// Plays while the disk is slow or about to fail, and then kills the game or cuts the power. Returns
// what the screen showed last.
pub fn crash_during(running: HostProcess, play: fn()) -> Text {
  set_disk_fault(
    each(:slow(10ms), :error_after(each(0..6))),
    optional: true,
    checks_next_run: false,
  )
  play()
  shown = screen(running)
  if each(true, false) { kill(running) } else { scenarios.power_loss() }
  set_disk_fault(:ok)
  shown
}

// Each way to stop the game, short of killing it outright.
pub table Stop | exit_code: Int {
  q            | 0
  small_window | 0
  ctrl_c       | 130
  end_of_input | 130
  hang_up      | 129
  sigint       | 130
  sigquit      | 131
  sigterm      | 143
}

// Returns what the game said on standard error. It answers y if q asks.
pub fn stop(running: HostProcess, how: Stop) -> Text {
  match how {
    :q => if press(running, "q").contains("y yes") and running.exit_code() is none {
      running.type_text("y")
    }
    :small_window => {
      running.resize(80, 23)
      scenarios.wait(1s)
      running.type_text("q")
    }
    :ctrl_c => running.type_text("\x03")
    :end_of_input => running.close_input()
    :hang_up => running.signal(:hup)
    :sigint => running.signal(:int)
    :sigquit => running.signal(:quit)
    :sigterm => running.signal(:term)
  }

  expect running.wait_for_exit(5s) == how.exit_code
  running.stderr()
}

// Starts a game just to read its list of rounds.
pub fn saved_rounds() -> List<Text> {
  running = start("")
  listing = listed(rows(press(running, "l")))
  quit(running, " q")
  listing
}

pub fn saved_fields() -> List<FieldId> {
  saved = read_file_bytes(home_save) else return []
  book = save_format.decode(saved) else panic("the save is damaged")
  book.rounds.map(round => round.field)
}

// Returns the save that these keys make on nursery 2 when nothing goes wrong.
pub fn untroubled_save(keys: Str) -> List<u8> {
  running = start("--save untroubled --field 2")
  _ = press(running, keys)
  kill(running)
  read_file_bytes("untroubled") else panic("it wasn't saved")
}

// Does something to the machine's files, as the player might from another window.
pub fn by_hand(work: fn() fails io.Error) {
  main_host().run_function(() => work() catch e { panic("{e}") })
}

pub fn is_there(path: Path) -> Bool {
  main_host().run_function(() => (io.stat_no_follow(path) catch e { panic("{e}") }) is not none)
}
