import ./helpers { at }

fn can_fly(flights: [(Str, Direction)]) -> Bool {
  Moves {
    flights: flights.map(((name, direction)) => Flight { origin: at(name), direction }),
  }.are_possible(4, 3)
}

test can_fly {
  []             => true
  [("A1", :row), ("A1", :column), ("D4", :rising)] => true
  [("A1", :row), ("A2", :row), ("A3", :row), ("A4", :row)] => false
  [("E1", :row)] => false
  [("A2", :falling), ("A1", :row), ("C4", :falling)] => false
}

test "a mark can't be outside the field" {
  moves = Moves { markings: [Marking { plots: [at("A1"), at("A5")], soil: :dry }] }
  expect moves.are_possible(5, 0) and not moves.are_possible(4, 0)
}
