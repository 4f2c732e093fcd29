// Wins a field of the largest size in the built program, PROGRAM, on a terminal of its own, by
// doing as the hints say. The field is random, and a failure prints the screen, which has its
// number.
import exec
import net
import tasks
import extra/tui
import ./driver { wait_for }

// Opens the help and closes it, so that nothing from before can be mistaken for the next answer.
fn wait_for_quiet(terminal: net.Conn, edit screen: tui.Pane) {
  terminal.add("?".bytes)
  _ = wait_for(terminal, edit screen, ["any key"])
  terminal.add("?".bytes)
  _ = wait_for(terminal, edit screen, ["fill the line"])
}

fn follow_hints(terminal: net.Conn, edit screen: tui.Pane) {
  fly = "I can't get any more"
  done = "Your passes leave only"
  for _ in 0..100 {
    terminal.add("h".bytes)
    advice = wait_for(terminal, edit screen, [fly, done, "must", "Suppose"])
    if advice == done { return }
    terminal.add(if advice == fly { "\r".bytes } else { "h".bytes })
    wait_for_quiet(terminal, edit screen)
  }

  panic("there were more hints than plots and passes")
}

fn main() {
  child = driver.start()
  terminal = Exec.stream(child, :input) else panic("it has no terminal")
  var screen = tui.Pane.new(80, 24, 0)
  _ = wait_for(terminal, edit screen, ["nursery field"])
  terminal.add("n4".bytes)
  _ = wait_for(terminal, edit screen, ["23 of 23 passes left"])
  follow_hints(terminal, edit screen)
  terminal.add("wy".bytes)
  _ = wait_for(terminal, edit screen, ["A perfect survey!"])
  _ = wait_for(terminal, edit screen, ["right on par"])
  terminal.add("q".bytes)

  // Read to the end, since it can't end while the terminal's buffer is full.
  while tasks.limit_waits(10s, () => terminal.next()) is not none {}
  if not exec.wait_for_end(child) is :exited(0) { panic("it didn't end cleanly") }
}
