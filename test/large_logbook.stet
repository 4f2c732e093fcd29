// Times the built program on a save of 5,000 long open rounds, and checks that a real kill loses
// nothing. The limits on time leave room for a busy machine, but not for dealing every field.
import exec
import extra/tui
import /src/grid
import /src/logbook { Logbook, Round }
import /src/moves { Flight, Marking, Moves }
import /src/puzzle { FieldId }
import /src/save { SaveFile, Saves, Tenant }
import ./driver { wait_for }

fn large_logbook() -> Logbook {
  lines = grid.lines(8)[1..23]
  flights = lines.map(line => Flight { origin: line.plots[0], direction: line.direction })
  markings = List.filled_by(100, index => Marking { plots: [index % 64], soil: :wet })
  state = logbook.State.open(Moves { flights, markings })
  var book = Logbook.new()
  for number in 1..=5000 {
    book.keep(Round { field: FieldId { level: :delta, number }, par: 19, hints: 0, state })
  }

  book
}

fn write_save(path: Path, book: Logbook) {
  (tenancy, _) = save.open(path)
  with Tenant = tenancy, Saves = SaveFile { path } {
    if Saves.store(book) is not :stored { panic("it couldn't be saved") }
  }
}

fn expect_within<E>(limit: Duration, name: Str, work: fn() fails E) {
  began = Clock.monotonic()
  work()
  took = Clock.monotonic() - began
  Console.print("{name}: {took}")
  if took > limit { panic("{name} took {took}") }
}

fn main() {
  save_path: Path = ".local/share/paddy/save"
  write_save(save_path, large_logbook())
  first = driver.start()
  terminal = Exec.stream(first, :input) else panic("it has no terminal")
  var screen = tui.Pane.new(80, 24, 0)
  expect_within(3s, "starting", () => _ = wait_for(terminal, edit screen, ["delta field 5000,"]))
  expect_within(3s, "a pass", () => {
    terminal.add("\r".bytes)
    _ = wait_for(terminal, edit screen, ["0 of 23 passes left"])
  })

  _ = exec.stop(first, :kill, 5s)
  second = driver.start()
  again = Exec.stream(second, :input) else panic("it has no terminal")
  screen = tui.Pane.new(80, 24, 0)
  _ = wait_for(again, edit screen, ["0 of 23 passes left"])
  expect_within(5s, "scrolling 500 rows", () => {
    again.add(("l" + "\x1b[B".repeat(500)).bytes)
    _ = wait_for(again, edit screen, ["▸ delta     4500 "])
  })

  expect_within(3s, "a drop", () => {
    again.add("dy".bytes)
    _ = wait_for(again, edit screen, ["▸ delta     4499 "])
  })

  _ = exec.stop(second, :kill, 5s)
  (_, book) = save.open(save_path)
  if book.listed().size != 4999 { panic("the drop wasn't saved") }
}
