import ./helpers { at, field_of }

fn small_game(allowance: Size) -> Game { Game.new(field_of("D#.. .#.. .##. ...D"), allowance) }

test "a pass reports its total and uses one charge" {
  var round = small_game(3)
  expect round.fly(at("D3"), :row) == 2
  expect round.fly(at("C3"), :falling) == 4
  expect round.charges_left() == 1
}

test "a line isn't sold twice, from whichever plot it's aimed" {
  var round = small_game(3)
  _ = round.fly(at("A3"), :row)
  expect round.fly(at("C3"), :row) fails :already_flown
  expect round.charges_left() == 2
}

test "a flat battery flies nothing" {
  var round = small_game(1)
  _ = round.fly(at("A1"), :row)
  expect round.fly(at("A1"), :column) fails :flat_battery
}

test "a blocked ditch can't be marked wet" {
  var round = small_game(1)
  round.mark([at("A1"), at("B1")], :wet)
  expect round.marks.soil[at("A1")] == :dry and round.marks.soil[at("B1")] == :wet
}

test "undo takes back whole changes to the marks, and refunds nothing" {
  var round = small_game(1)
  round.mark([at("B1"), at("C1")], :dry)
  _ = round.fly(at("A1"), :row)
  round.mark([at("B1")], :dry)
  round.undo()
  expect round.marks == small_game(1).marks and round.charges_left() == 0
  round.undo()
  expect round.marks == small_game(1).marks
}

test "watering reveals what became of each plot" {
  var round = small_game(1)
  round.mark([at("B1"), at("C1")], :dry)
  round.mark([at("B2")], :wet)
  expect round.outcome(at("B1")) is none
  round.water()
  expect Outcome.all.map(outcome => round.count(outcome)) == [3, 3, 1, 9]
  expect round.outcome(at("C1")) == :flooded and round.outcome(at("B2")) == :withered
  expect not round.is_won()
  expect round.fly(at("A1"), :row) fails :round_over
}

test "marking just the dry plots wins, with the rest left blank" {
  var round = small_game(1)
  round.mark([at("B1"), at("B2"), at("B3"), at("C3")], :dry)
  expect not round.is_won()
  round.water()
  expect round.is_won()
}

test "a round comes back from its moves, and so does each step of its undo" (
  choices: List<(u8, u8, Direction, Soil)>,
) {
  var round = small_game(5)
  for (action, place, direction, soil) in choices.first_items(40) {
    plot = grid.plots(4)[place % 16]
    match action % 4 {
      0 => _ = round.fly(plot, direction) catch _ {}
      1 => round.mark([plot], soil)
      2 => round.mark(Line.through(4, plot, direction).plots, soil)
      else => round.undo()
    }

    expect round.moves().are_possible(4, 5)
    expect Game.resume(round.truth, 5, round.moves()) == round
  }
}

test "moves that were tampered with can't overdraw the battery or wet a ditch" {
  paddy = small_game(1).truth
  flights = [
    Flight { origin: at("A1"), direction: :row },
    Flight { origin: at("A2"), direction: :row },
  ]
  expect Game.resume(paddy, 1, Moves { flights }) fails :flat_battery
  markings = [Marking { plots: [at("A1")], soil: :wet }]
  expect Game.resume(paddy, 1, Moves { markings }).marks == small_game(1).marks
}
