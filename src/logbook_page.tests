import ./app { App }
import ./puzzle { FieldId, FieldNumber }
import ./screens { down, fly, rows, type_keys, up }

fn nursery(number: FieldNumber, book: Logbook = Logbook.new()) -> App {
  App.new(puzzle.deal(:nursery, number), book)
}

// Returns a practice round on nursery 3, which was lost after nursery 1 was left open.
fn practice() -> App {
  var open = nursery(1)
  _ = type_keys(edit open, fly("1"))
  var lost = nursery(3, open.book)
  _ = type_keys(edit lost, "hwy")
  nursery(3, lost.book)
}

test "l is listed in the help, and at the bottom before and after watering" {
  var state = nursery(1)
  expect type_keys(edit state, "").contains("l logbook")
  expect type_keys(edit state, "?").contains("open the logbook")
  expect type_keys(edit state, " wy").contains("l logbook")
  expect type_keys(edit state, "l").contains("Best run")
}

test "an empty logbook says so, and has nothing to choose" {
  var state = nursery(1)
  playing = type_keys(edit state, "\t")
  expect type_keys(edit state, "l{up}{down}").contains("The logbook is empty.")
  expect type_keys(edit state, "\r") == playing
}

test "it shows each level, and then the rounds with the last changed first" {
  var state = practice()
  expect rows(type_keys(edit state, "l"))[1..] == [
    "Logbook Won Stars Current run Best run",
    "nursery 0 of 1 0 0 0",
    "terrace 0 of 0 0 0 0",
    "valley 0 of 0 0 0 0",
    "delta 0 of 0 0 0 0",
    "Level Field State Passes Par Hints Stars",
    "▸ nursery 3 lost 0 {nursery(3).par} 1 ☆☆☆ 0",
    "nursery 1 open 1 {nursery(1).par} 0 -",
    "Up Down choose Enter practice other keys go back",
  ]
}

test "Enter resumes an open round, and practices a closed one" {
  var state = practice()
  resumed = type_keys(edit state, "l{down}{down}\r")
  expect resumed.contains("nursery field 1,") and resumed.contains("11 of 12")
  expect not resumed.contains("practice")
  _ = type_keys(edit state, "l{up}\r")
  expect state == practice()
}

test "Enter warns where n would, and only y goes on" {
  var state = practice()
  listing = type_keys(edit state, "\rl{down}")
  expect type_keys(edit state, "\r").contains("Give up this field")
  expect type_keys(edit state, each("\r", "n", up)) == listing
  expect type_keys(edit state, "\ry").contains("nursery field 1,")
}

test "a long list scrolls to its last round and back, and fits the screen" {
  var book = Logbook.new()
  for number in 999_960..=999_999 {
    book.keep(Round {
      field: FieldId { level: :delta, number },
      par: 20,
      hints: 100,
      state: :won(23),
    })
  }

  var state = nursery(1, book), chosen = List<Int?>()
  for key in ["l"] + List.filled(40, down) + List.filled(40, up) {
    screen = type_keys(edit state, key)
    expect screen.count("★☆☆ 1") == 14 and not screen.contains("…")
    chosen.push(rows(screen).first_where(row => row.starts_with("▸"))?.words().get(2)?.to_int())
  }

  numbers = List.filled_by(40, row => 999_999 - row)
  expect chosen.filter_map(it => it) == numbers + numbers.reversed() + [999_999]
}
