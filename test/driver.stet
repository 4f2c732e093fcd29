// Lets scripts run the built program, PROGRAM, on a terminal of its own.
import exec
import net
import settings
import tasks
import extra/tui

// Its home is the script's folder, so that the real save is left alone.
pub fn start() -> exec.Child {
  program = settings.program("PROGRAM") else panic("PROGRAM isn't set")
  options = exec.Start {
    input: :terminal,
    output: :terminal,
    rows: 24,
    columns: 80,
    settings: [exec.EnvVar { name: "HOME", value: "." }],
    input_permit: exec.any_input(),
  }

  :started(child) = exec.start(program, options) else panic("it didn't start")
  child
}

// Plays the program's output on `screen`, which is a terminal emulator, until that shows one of
// these texts. Returns the one that it showed.
pub fn wait_for(terminal: net.Conn, edit screen: tui.Pane, texts: [Str]) -> Text {
  loop {
    shown = screen.frame(0).text()
    if texts.first_where(text => shown.contains(text)) is some(text) { return text }
    output = tasks.limit_waits(10s, () => terminal.next()) catch _ { none }
    _ = screen.push(output else panic("it didn't show any of {texts}, but {shown}"))
  }
}
