import ./helpers { at, field_of }

fn small_game(allowance: Size) -> Game { Game.new(field_of("D#.. .#.. .##. ...D"), allowance) }

test "a pass reports its total and uses one charge" {
  var game = small_game(3)
  expect game.fly(at("D3"), :row) == 2
  expect game.fly(at("C3"), :falling) == 4
  expect game.charges_left() == 1
}

test "a line isn't sold twice, from whichever plot it's aimed" {
  var game = small_game(3)
  _ = game.fly(at("A3"), :row)
  expect game.fly(at("C3"), :row) fails :already_flown
  expect game.charges_left() == 2
}

test "a flat battery flies nothing" {
  var game = small_game(1)
  _ = game.fly(at("A1"), :row)
  expect game.fly(at("A1"), :column) fails :flat_battery
}

test "a blocked ditch can't be marked wet" {
  var game = small_game(1)
  game.mark([at("A1"), at("B1")], :wet)
  expect game.marks.soil[at("A1")] == :dry and game.marks.soil[at("B1")] == :wet
}

test "undo takes back whole changes to the marks, and refunds nothing" {
  var game = small_game(1)
  game.mark([at("B1"), at("C1")], :dry)
  _ = game.fly(at("A1"), :row)
  game.mark([at("B1")], :dry)
  game.undo()
  expect game.marks == small_game(1).marks and game.charges_left() == 0
  game.undo()
  expect game.marks == small_game(1).marks
}

test "watering reveals what became of each plot" {
  var game = small_game(1)
  game.mark([at("B1"), at("C1")], :dry)
  game.mark([at("B2")], :wet)
  expect game.outcome(at("B1")) is none
  game.water()
  expect Outcome.all.map(outcome => game.count(outcome)) == [3, 3, 1, 9]
  expect game.outcome(at("C1")) == :flooded and game.outcome(at("B2")) == :withered
  expect not game.is_won()
  expect game.fly(at("A1"), :row) fails :round_over
}

test "marking just the dry plots wins, with the rest left blank" {
  var game = small_game(1)
  game.mark([at("B1"), at("B2"), at("B3"), at("C3")], :dry)
  expect not game.is_won()
  game.water()
  expect game.is_won()
}

test "a round comes back from its moves, and so does each step of its undo" (
  choices: List<(u8, u8, Direction, Soil)>,
) {
  var game = small_game(5)
  for (action, place, direction, soil) in choices.first_items(40) {
    plot = grid.plots(4)[place % 16]
    match action % 4 {
      0 => _ = game.fly(plot, direction) catch _ {}
      1 => game.mark([plot], soil)
      2 => game.mark(Line.through(4, plot, direction).plots, soil)
      else => game.undo()
    }

    expect game.moves().are_possible(4, 5)
    expect Game.resume(game.truth, 5, game.moves()) == game
  }
}

test "moves that were tampered with can't overdraw the battery or wet a ditch" {
  paddy = small_game(1).truth
  flights = [
    Flight { origin: at("A1"), direction: :row },
    Flight { origin: at("A2"), direction: :row },
  ]
  expect Game.resume(paddy, 1, Moves { flights }) fails :flat_battery
  markings = [Marking { plots: [at("A1")], soil: :wet }]
  expect Game.resume(paddy, 1, Moves { markings }).marks == small_game(1).marks
}
