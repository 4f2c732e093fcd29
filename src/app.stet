// The state of the interface, and what the player can do to it.
import ./game { Game }
import ./grid { Direction, Line, Plot, Side }
import ./words

pub data App { game: Game, cursor: Plot = 0, direction: Direction = :row, message: Text = "" }

pub fn App.side(self) -> Side { @game.survey.side }

pub fn App.line_toward(self, direction: Direction) -> Line {
  Line.through(@side(), @cursor, direction)
}

pub fn App.aimed_line(self) -> Line { @line_toward(@direction) }

// The cursor stops at the edges.
pub fn App.move(edit self, down: Int, across: Int) {
  row = grid.row_of(@cursor) + down
  column = grid.column_of(@cursor) + across
  if grid.plot_at(@side(), row, column) is some(plot) { @cursor = plot }
}

pub fn App.turn(edit self) {
  @direction = match @direction {
    :row => :column
    :column => :falling
    :falling => :rising
    :rising => :row
  }
}

pub fn App.fly(edit self) {
  total = @game.fly(@cursor, @direction) catch reason {
    @message = words.refusal(reason)
    return
  }

  @message = words.report(@aimed_line(), total)
}
