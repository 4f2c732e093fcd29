// The geometry of a square field: its plots, and the straight lines that a drone can fly.

pub const max_side = 8
pub const max_plots = max_side * max_side

pub type Side = Int where 1 <= it <= max_side

// Plots are numbered across the rows of the largest field, so a number means the same place in
// every field. A smaller field is the top left corner of that one.
pub type Plot = Int where 0 <= it < max_plots

pub fn row_of(plot: Plot) -> Int { plot / max_side }

pub fn column_of(plot: Plot) -> Int { plot % max_side }

pub fn is_inside(side: Side, plot: Plot) -> Bool { row_of(plot) < side and column_of(plot) < side }

pub fn plot_at(side: Side, row: Int, column: Int) -> Plot? {
  claim (result is not none) == (0 <= row < side and 0 <= column < side)
  claim if result is some(plot) { row_of(plot) == row and column_of(plot) == column }

  if 0 <= row < side and 0 <= column < side { row * max_side + column } else { none }
}

// Returns a field's plots in reading order.
pub fn plots(side: Side) -> List<Plot> {
  claim every plot: Plot { result.count(it => it == plot) == Int(is_inside(side, plot)) }

  var found = List<Plot>()
  for next in 0..max_plots {
    invariant every plot: Plot {
      found.count(it => it == plot) == Int(plot < next and is_inside(side, plot))
    }

    if is_inside(side, next) { found.push(next) }
  }

  found
}

// Returns whether two plots share a side.
pub fn are_adjacent(a: Plot, b: Plot) -> Bool {
  (row_of(a) - row_of(b)).abs() + (column_of(a) - column_of(b)).abs() == 1
}

// Returns whether a plot shares a side with one of the chosen plots.
pub fn touches(is_chosen: [Bool; max_plots], plot: Plot) -> Bool {
  claim every other: Plot {
    if are_adjacent(other, plot) and is_chosen[other] { result }
  }

  (column_of(plot) > 0 and is_chosen[plot - 1])
    or (column_of(plot) < max_side - 1 and is_chosen[plot + 1])
    or (row_of(plot) > 0 and is_chosen[plot - max_side])
    or (row_of(plot) < max_side - 1 and is_chosen[plot + max_side])
}

pub fn column_name(column: Int) -> Text { "ABCDEFGH"[column..column + 1] }

pub fn plot_name(plot: Plot) -> Text { "{column_name(column_of(plot))}{row_of(plot) + 1}" }

// Read from left to right, a falling diagonal goes down and a rising one goes up.
pub type Direction = row | column | falling | rising

// Returns a number that all the plots of one line in this direction share.
pub fn Direction.lane(self, plot: Plot) -> Int {
  match self {
    :row => row_of(plot)
    :column => column_of(plot)
    :falling => column_of(plot) - row_of(plot)
    :rising => column_of(plot) + row_of(plot)
  }
}

spec fn is_in_line(direction: Direction, from: Plot, to: Plot) -> Bool {
  down = row_of(to) - row_of(from)
  across = column_of(to) - column_of(from)
  match direction {
    :row => down == 0
    :column => across == 0
    :falling => across == down
    :rising => across == -down
  }
}

// A whole row, column or diagonal. Its plots are in reading order.
pub type Line { pub readonly direction: Direction, pub readonly plots: List<Plot> }

pub fn Line.through(side: Side, origin: Plot, direction: Direction) -> Line {
  claim result.direction == direction

  // A line runs from edge to edge, and has each of its plots once.
  claim every plot: Plot {
    result.plots.count(it => it == plot)
      == Int(is_inside(side, plot) and is_in_line(direction, origin, plot))
  }

  lane = direction.lane(origin)
  Line { direction, plots: plots(side).filter(plot => direction.lane(plot) == lane) }
}

// Returns whether this is one of the field's lines, which is what aiming from any of its plots
// gives.
pub spec fn Line.is_whole(self, side: Side) -> Bool {
  not @plots.is_empty() and every plot in @plots {
    is_inside(side, plot) and Line.through(side, plot, @direction) == self
  }
}

// So a line can't pass for a new one by being aimed from another plot.
pub proof fn aimed_line_is_whole(side: Side, origin: Plot, direction: Direction) {
  require is_inside(side, origin)
  claim Line.through(side, origin, direction).is_whole(side)
}

// Returns each of a field's lines once.
pub fn lines(side: Side) -> List<Line> {
  claim every line in result { line.is_whole(side) }
  claim every line: Line {
    if line.is_whole(side) { result.has(line) }
  }

  var found = List<Line>()
  for done, direction in Direction.all {
    invariant every line in found { line.is_whole(side) }
    invariant every earlier in Direction.all[..done] {
      every origin in plots(side) { found.has(Line.through(side, origin, earlier)) }
    }

    spec before = found
    var lanes = Set<Int>()
    for index, plot in plots(side) {
      invariant every line in found { line.is_whole(side) }
      invariant every line in before { found.has(line) }
      invariant every origin in plots(side)[..index] { lanes.has(direction.lane(origin)) }
      invariant every origin: Plot {
        if lanes.has(direction.lane(origin)) { found.has(Line.through(side, origin, direction)) }
      }

      if lanes.has(direction.lane(plot)) { continue }
      lanes.add(direction.lane(plot))
      proof aimed_line_is_whole(side, plot, direction)
      found.push(Line.through(side, plot, direction))
    }
  }

  found
}

pub fn Line.name(self) -> Text {
  first = @plots[0]
  last = @plots[@plots.size - 1]
  match @direction {
    :row => "row {row_of(first) + 1}"
    :column => "column {column_name(column_of(first))}"
    _ if first == last => "corner {plot_name(first)}"
    :falling => "diagonal {plot_name(first)}-{plot_name(last)}"
    :rising => "diagonal {plot_name(last)}-{plot_name(first)}"
  }
}
