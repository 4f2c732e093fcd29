// These tests run the real main on a fake terminal. Time is simulated, so waiting takes no time.
import sockets { FakeSignals }
import system { FakeDisk, FakeEnv, FakeLog, FakeStdin, FakeStdout }
import unix { FakeTerminal }
import ./save_format

with Env = FakeEnv { vars: Map.of_pairs([("HOME", "/home/ada")]) },
  Fs, Disk, FileInfo, FileControl = FakeDisk.new(),
  Log = FakeLog.new(),
  Signals = FakeSignals.new(),
  Stdin = FakeStdin { input: [], stays_open: true },
  Stdout, Console = FakeStdout.new(),
  Terminal = FakeTerminal.new()

test "q quits, and the terminal is put back" {
  // If the q were lost, the program would rightly keep running.
  run_as_written()
  Stdin.after(1s, "\t")
  Stdin.after(2s, "q")
  expect main() == 0 and Terminal.mode is :normal
  expect Stdout.out.contains("Paddy")
}

test "Ctrl-C isn't a success" {
  run_as_written()
  Stdin.after(1s, "\x03")
  expect main() == 130
}

test "Ctrl-C works in the help, in the logbook and at a question" {
  run_as_written()
  Fs.free_bytes = 0  // So that q asks.
  Stdin.after(1s, each("?", "l", "w", "n", "\rq") + "\x03")
  expect main() == 130
}

test "the terminal is put back after SIGTERM" {
  run_as_written()  // If the signal were lost, the program would rightly keep running.
  Signals.after(1s, :term)
  _ = main()
  expect Terminal.mode is :normal and Signals.exit_signal == :term
}

test "it says so if there's no terminal" {
  Terminal.attached = false
  expect main() == 1 and Log.lines.any(line => line.contains("can't use the terminal"))
}

test "the level and the field can be chosen" {
  run_as_written()
  Env.arguments = ["--level", "delta", "--field", "42"]
  Stdin.after(1s, "q")
  expect main() == 0 and Stdout.out.contains("delta field 42")
}

test "without --field, the field is random" {
  run_as_written()
  Random.below.answer_next(4321)
  Stdin.after(1s, "q")
  expect main() == 0 and Stdout.out.contains("nursery field 4322")
  expect Random.below.calls[0].args.n == 999_999
}

test "a level or a field that doesn't exist is refused" {
  Env.arguments = each(["--level", "ocean"], ["--field", "0"], ["--field", "1000000"])
  expect main() == 2
}

test "after a pass, q quits without asking" {
  run_as_written()
  Stdin.after(1s, "\rq")
  expect main() == 0
}

test "a save that can't be read stops the game" {
  Fs.files["folder/mine"] = save_format.encode(Logbook.new())
  Fs.denied = ["folder/mine"]
  path = each("folder", "folder/mine")
  Env.arguments = ["--save", path]
  expect main() == 1
    and Log.lines.any(line => line.contains("can't be read") and line.contains(path))
}

test "it says so if there's nowhere to save" {
  Env.vars.clear()
  expect main() == 1 and Log.lines.any(line => line.contains("--save"))
}

test "while saving fails, q quits only if it's confirmed" {
  run_as_written()
  Fs.free_bytes = 0
  Stdin.after(1s, "\rqn")
  Stdin.after(2s, "?")
  Stdin.after(3s, " qy")
  expect main() == 0 and Stdout.out.contains("Backspace")
}

test "a disk that has become read-only is named in the logbook, by q and on standard error" {
  run_as_written()
  Env.arguments = ["--field", "1", "--save", "mine"]
  for _ in ["the pass", "q", "the last try"] { Disk.draft.answer_next(:failed(:read_only)) }
  Stdin.after(1s, "\rl")
  Stdin.after(2s, " q")
  Stdin.after(3s, "y")
  expect main() == 0
  expect Stdout.out.contains("Not saved: the disk is read-only.")
  expect Stdout.out.contains("The disk is read-only.")
  expect Log.lines == ["paddy: your latest play wasn't saved, as the disk is read-only: mine"]
}
