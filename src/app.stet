// The state of the interface, and what the player can do to it.
import ./grid { Direction, Line, Plot, Side }

pub data App { side: Side = 6, cursor: Plot = 0, direction: Direction = :row }

pub fn App.aimed_line(self) -> Line { Line.through(@side, @cursor, @direction) }

// The cursor stops at the edges.
pub fn App.move(edit self, down: Int, across: Int) {
  row = grid.row_of(@cursor) + down
  column = grid.column_of(@cursor) + across
  if grid.plot_at(@side, row, column) is some(plot) { @cursor = plot }
}

pub fn App.turn(edit self) {
  @direction = match @direction {
    :row => :column
    :column => :falling
    :falling => :rising
    :rising => :row
  }
}
