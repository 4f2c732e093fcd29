import ./helpers { at, names }

test "four lines cross at a plot" {
  expect names(Line.through(4, at("B3"), :row).plots) == "A3 B3 C3 D3"
  expect names(Line.through(4, at("B3"), :column).plots) == "B1 B2 B3 B4"
  expect names(Line.through(4, at("B3"), :falling).plots) == "A2 B3 C4"
  expect names(Line.through(4, at("B3"), :rising).plots) == "D1 C2 B3 A4"
}

test "a diagonal doesn't wrap around the largest field" {
  expect names(Line.through(8, at("H2"), :falling).plots) == "G1 H2"
  expect names(Line.through(8, at("A7"), :falling).plots) == "A7 B8"
}

test "a line is named by its number, its letter or its ends" {
  expect Direction.all.map(direction => Line.through(4, at("B3"), direction).name())
    == ["row 3", "column B", "diagonal A2-C4", "diagonal A4-D1"]
  expect Line.through(4, at("A1"), :rising).name() == "corner A1"
}

test "a plot touches only the plots that share a side with it" {
  for chosen in plots(max_side) {
    var is_chosen = [false; max_plots]
    is_chosen[chosen] = true
    expect plots(max_side).all(plot => touches(is_chosen, plot) == are_adjacent(plot, chosen))
  }
}

test "a field has its rows, its columns and two sets of diagonals" {
  side = each(1..=max_side)
  expect Set.of(lines(side)).size == 6 * side - 2 and lines(side).size == 6 * side - 2
}
