import ./helpers { at, field_of }

fn small_game(allowance: Size) -> Game { Game.new(field_of("D#.. .#.. .##. ...D"), allowance) }

test "a pass reports its total and uses one charge" {
  var round = small_game(3)
  expect round.fly(at("D3"), :row) == 2
  expect round.fly(at("C3"), :falling) == 4
  expect round.charges_left() == 1
}

test "a line isn't sold twice, from whichever plot it's aimed" {
  var round = small_game(3)
  _ = round.fly(at("A3"), :row)
  expect round.fly(at("C3"), :row) fails :already_flown
  expect round.charges_left() == 2
}

test "a flat battery flies nothing" {
  var round = small_game(1)
  _ = round.fly(at("A1"), :row)
  expect round.fly(at("A1"), :column) fails :flat_battery
}

test "a blocked ditch can't be marked wet" {
  var round = small_game(1)
  round.mark([at("A1"), at("B1")], :wet)
  expect round.marks.soil[at("A1")] == :dry and round.marks.soil[at("B1")] == :wet
}

test "undo takes back whole changes to the marks, and refunds nothing" {
  var round = small_game(1)
  round.mark([at("B1"), at("C1")], :dry)
  _ = round.fly(at("A1"), :row)
  round.mark([at("B1")], :dry)
  round.undo()
  expect round.marks == small_game(1).marks and round.charges_left() == 0
  round.undo()
  expect round.marks == small_game(1).marks
}
