import ./app { App }
import ./puzzle { FieldId, FieldNumber }
import ./screens { after, down, fly, mark_dry, nursery, rows, type_keys, up }

// Returns a practice round on nursery 3, which was lost after nursery 1 was left open.
fn practice() -> App {
  open = after(fly("1"), 1)
  lost = after("hwy", 3, open.book)
  nursery(3, lost.book)
}

test "l is listed in the help, and at the bottom before and after watering" {
  var state = nursery(1)
  expect type_keys(edit state, "").contains("l logbook")
  expect type_keys(edit state, "?").contains("open the logbook")
  expect type_keys(edit state, " wy").contains("l logbook")
  expect type_keys(edit state, "l").contains("Best run")
}

test "an empty logbook says so, and has nothing to choose" {
  var state = nursery(1)
  playing = type_keys(edit state, "\t")
  expect type_keys(edit state, "l{up}{down}").contains("The logbook is empty.")
  expect type_keys(edit state, "\r") == playing
}

test "it shows each level, and then the rounds with the last changed first" {
  var state = practice()
  expect rows(type_keys(edit state, "l"))[1..] == [
    "Logbook Won Stars Current run Best run",
    "nursery 0 of 1 0 0 0",
    "terrace 0 of 0 0 0 0",
    "valley 0 of 0 0 0 0",
    "delta 0 of 0 0 0 0",
    "Level Field State Passes Par Hints Stars",
    "▸ nursery 3 lost 0 {nursery(3).par} 1 ☆☆☆ 0",
    "nursery 1 open 1 {nursery(1).par} 0 -",
    "Up Down choose Enter practice other keys go back",
  ]
}

test "Enter resumes an open round, and practices a closed one" {
  var state = practice()
  resumed = type_keys(edit state, "l{down}{down}\r")
  expect resumed.contains("nursery field 1,") and resumed.contains("11 of 12")
  expect not resumed.contains("practice")
  _ = type_keys(edit state, "l{up}\r")
  expect state == practice()
}

test "Enter warns where n would, and only y goes on" {
  var state = practice()
  listing = type_keys(edit state, "\rl{down}")
  expect type_keys(edit state, "\r").contains("Give up this field")
  expect type_keys(edit state, each("\r", "n", up)) == listing
  expect type_keys(edit state, "\ry").contains("nursery field 1,")
}

test "a long list scrolls to its last round and back, and fits the screen" {
  var book = Logbook.new()
  for number in 999_960..=999_999 {
    book.keep(Round {
      field: FieldId { level: :delta, number },
      par: 20,
      hints: 100,
      state: :won(23),
    })
  }

  var state = nursery(1, book), chosen = List<Int?>()
  for key in ["l"] + List.filled(40, down) + List.filled(40, up) {
    screen = type_keys(edit state, key)
    expect screen.count("★☆☆ 1") == 14 and not screen.contains("…")
    chosen.push(rows(screen).first_where(row => row.starts_with("▸"))?.words().get(2)?.to_int())
  }

  numbers = List.filled_by(40, row => 999_999 - row)
  expect chosen.filter_map(it => it) == numbers + numbers.reversed() + [999_999]
}

// Returns the game on the last of these fields, after the same keys have been typed on each.
fn played_on_each(numbers: [FieldNumber], keys: Str) -> App {
  var state = nursery(1)
  for number in numbers { state = after(keys, number, state.book) }
  state
}

// Returns the list's field numbers, with the pointer before the chosen one.
fn numbers_on(screen: Str) -> Text {
  rows(screen)[7..]
    .filter(row => row.trim_prefix("▸ ").starts_with("nursery "))
    .map(row => row.cut_text(" open").0.replace("nursery ", ""))
    .join(", ")
}

test "d is in the help, and at the bottom while an open round is chosen" {
  var state = practice()
  expect type_keys(edit state, "?").contains("drop one with d")
  expect not type_keys(edit state, " l").contains("d drop")
  expect rows(type_keys(edit state, down)).last()
    == "Up Down choose Enter resume d drop other keys go back"
}

test "d asks first, and any key but y goes back to the list" {
  var state = practice()
  _ = type_keys(edit state, "l{down}")
  listing = copy state
  expect rows(type_keys(edit state, "d"))[9..]
    == ["Drop nursery field 1 from the logbook? {still_count}", "y yes other keys go back"]
  _ = type_keys(edit state, each("\r", "n", "d", "Y", "q", "\x1by", up))
  expect state == listing
}

test "after a drop the choice moves down, or else up" {
  var state = played_on_each([1, 3, 4], "o")
  expect numbers_on(type_keys(edit state, "l")) == "▸ 4, 3, 1"
  expect numbers_on(type_keys(edit state, "{down}dy")) == "4, ▸ 1"
  expect numbers_on(type_keys(edit state, "dy")) == "▸ 4"
  expect type_keys(edit state, "dy").contains("The logbook is empty.")
}

test "d on a closed round only says that it can't be dropped, until the next key" {
  var state = played_on_each(
    each([2], [2, 3, 4] + List.filled_by(20, index => 5 + index)),
    each("wy", mark_dry("C3 D3 C4 E4 D5") + "wy"),
  )
  listing = type_keys(edit state, "l" + down.repeat(30))
  book = state.book
  refused = type_keys(edit state, "d")
  expect refused.contains("Only open rounds can be dropped.") and not refused.contains("…")
  expect refused.contains("▸ nursery   2 ") and state.book == book
  expect type_keys(edit state, down) == listing
}

test "d goes back from an empty logbook, even one whose rounds were dropped" {
  var state = played_on_each([1], each("", "xldy "))
  playing = type_keys(edit state, "\t")
  expect type_keys(edit state, "l" + each("d", "\r")) == playing
}

test "dropping the round that's being played clears its marks and hint, and gives nothing back" {
  var state = played_on_each([2], fly("3 B") + each("", mark_dry("A1 B1")) + "h")
  _ = type_keys(edit state, "ldy u")
  expect state.game == played_on_each([2], fly("3 B")).game and state.hints_taken == 1
  expect state.hint is none and state.book.listed().is_empty()
  expect rows(type_keys(edit state, "hl"))[7] == "▸ nursery 2 open 2 9 2 -"
}

test "dropping another round leaves the one that's being played as it is" {
  var state = played_on_each([1, 2], "\rxh")
  playing = type_keys(edit state, "\t")
  expect type_keys(edit state, "l{down}dy ") == playing
  expect numbers_on(type_keys(edit state, "l")) == "▸ 2"
}

test "a drop neither recharges the battery nor wins back a star" {
  var state = played_on_each([2], "h" + fly("1 2 3 4 5 A B C D E") + "\\\r/\r")
  expect type_keys(edit state, "ldy {down}\r").contains("The battery is flat.")
  expect type_keys(edit state, mark_dry("C3 D3 C4 E4 D5") + "wy").contains("★☆☆ 1 star")
}

const still_count = "Its passes and hints will still count."

test "d says that a pass or a hint will still count" {
  var state = nursery(1)
  expect rows(type_keys(edit state, "old"))[8] == "Drop nursery field 1 from the logbook?"
  expect rows(type_keys(edit state, "  " + fly("1") + "ld"))[8]
    == "Drop nursery field 1 from the logbook? {still_count}"

  var hinted = nursery(3)
  expect rows(type_keys(edit hinted, "hld"))[8]
    == "Drop nursery field 3 from the logbook? {still_count}"
}

test "d warns exactly when coming back wouldn't be a fresh start, and that fits a full list" (
  choices: List<u8>,
  row: u8,
  is_unsaved: Bool,
) {
  set_time_limit(120s)
  number: FieldNumber = 999_999
  keys = [down, screens.right, "\t", "x", "o", "X", "u", "\r", "h", "xldy "]
  var chosen = nursery(number)
  _ = type_keys(edit chosen, choices.first_items(6).map(it => keys[it % keys.size]).join(""))

  // Any of 30 rounds may be the chosen one, and each of the others has a hint.
  var book = Logbook.new()
  above = row % 30
  for at in reverse 0..30 {
    other = Round { ..chosen.round(), field: FieldId { level: :nursery, number: at + 1 }, hints: 1 }
    book.keep(if at == above { chosen.round() } else { other })
  }

  var state = App { ..nursery(1, book), save_failure: if is_unsaved { :written } else { none } }
  asking = rows(type_keys(edit state, "l{down.repeat(above)}d")).join(" ")
  _ = type_keys(edit state, "y")
  back = nursery(number, state.book)
  is_fresh = back.game == nursery(number).game and back.hints_taken == 0
  expect asking.contains("▸ nursery {number} open")
    and asking.ends_with(
      "Drop nursery field {number} from the logbook? {if is_fresh { "" } else { "{still_count} " }}"
        + "y yes other keys go back"
    )
}
