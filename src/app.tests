import ./screens { after, fly, mark_dry, nursery, screen_after, type_keys }

test "a round is kept from its first pass, mark, hint or watering" {
  expect after(each("\r", "x", "xu", "h", "wy"), 2).book.rounds.size == 1
  expect after(each("", screens.down, "\t", "u", "\x7f", "?", "wn", "n1"), 2).book.rounds.is_empty()
}

test "the reveal shows a star for the win, one for par and one for no hints" {
  dry = mark_dry("B4 C4 D4 A5 B5 D5")
  expect screen_after(fly("1 2 3 4 5 A B C") + dry + "wy", nursery(4)).contains("★★★ 3 stars")
  expect screen_after(fly("1 2 3 4 5 A B C D") + dry + "wy", nursery(4)).contains("★★☆ 2 stars")
  expect screen_after("h" + fly("1 2 3 4 5 A B C D") + dry + "wy", nursery(4))
    .contains("★☆☆ 1 star")
  expect screen_after("wy", nursery(4)).contains("☆☆☆ no stars")
}

test "n leaves the old round open, with no warning, and it comes back as it was" {
  left = after(fly("3 B") + mark_dry("A1 B1") + "h", 2)
  var state = copy left
  expect type_keys(edit state, "n").contains("Which field next?")
  _ = type_keys(edit state, "1\rx")
  back = nursery(2, state.book)
  expect back.game == left.game and back.hints_taken == 1 and not back.is_practice
}

test "resuming a round doesn't count as changing it" {
  book = after("\r", 4, after("\r", 2).book).book
  expect after("{screens.down}\t?", 2, book).book == book
}

test "n passes over a field that's in the logbook" {
  var state = after(each("\r", "wy"), 2)
  Random.below.answer_next(1)
  expect type_keys(edit state, "n1").contains("nursery field 3,")
}

test "a closed field is practice, which starts afresh, earns nothing and isn't kept" {
  book = after("\rhwy", 3).book
  var state = nursery(3, book)
  screen = type_keys(edit state, "")
  expect screen.lines()[0].contains("practice") and screen.contains("12 of 12")
  harvest = type_keys(edit state, fly("2") + mark_dry("A2 B2 A3 B3 C3 A4 A5 B5") + "wy")
  expect harvest.contains("A perfect survey!") and harvest.contains("☆☆☆ no stars in practice")
  expect state.book == book
}

test "practice warns only once it has a pass to lose" {
  book = after("wy", 3).book
  expect screen_after("\rn", nursery(3, book)).contains("Give up this field")
  expect screen_after(each("xh", "\rwy") + "n", nursery(3, book)).contains("Which field next?")
}

// Returns a logbook whose round on nursery 2 was dropped after these keys.
fn dropped_after(keys: Str) -> Logbook {
  var book = after(keys, 2).book
  book.drop_round(FieldId { level: :nursery, number: 2 })
  book
}

test "a dropped round that had only marks starts like a new field" {
  book = dropped_after("x")
  expect nursery(2, book) == App { ..nursery(2), book }
}

test "a dropped round comes back with its passes and hints, and without its marks" {
  book = dropped_after(fly("3 B") + mark_dry("A1 B1") + "h")
  back = nursery(2, book)
  expect back.game == after(fly("3 B"), 2).game and back.hints_taken == 1 and not back.is_practice
  expect screens.side_panel(screen_after("", nursery(2, book)))
    .contains("passes and hints still count")
}

test "a dropped round is listed again from its next pass, mark, hint or watering" {
  book = dropped_after(fly("1") + "xh")
  expect after(each(fly("2"), "x", "xu", "h", "wy"), 2, book).book.listed().size == 1

  // Row 1 has been flown, so Enter is refused.
  expect after(each("\r", screens.down, "\t", "u", "\x7f", "?", "l", "wn", "n1"), 2, book).book
    == book
}
