// Draws the field. Everything that's shown in color is also shown by a symbol.
import extra/tui { Frame, Style }
import ./app { App }
import ./grid { Direction, Line, Plot, Side }

// A plot is three cells wide and one high, and has a bank on each side.
const plot_width = 4
const plot_height = 2

// The room around the banks, for names and totals.
const margin_width = 4
const margin_height = 1

pub const width = grid.max_side * plot_width + 1 + 2 * margin_width

const bank_style = Style { color: :numbered(65) }
const aim_style = Style { color: :cyan, bold: true }

pub table track(direction: Direction) -> Str {
  :row     => "─"
  :column  => "│"
  :falling => "\u{2572}"
  :rising  => "\u{2571}"
}

// A cell of the screen.
data Point { x: Int, y: Int }

// Returns where the banks meet at the top left of the plot in this row and column.
fn corner(row: Int, column: Int) -> Point {
  Point { x: margin_width + column * plot_width, y: margin_height + row * plot_height }
}

fn center(plot: Plot) -> Point {
  top_left = corner(grid.row_of(plot), grid.column_of(plot))
  Point { x: top_left.x + plot_width / 2, y: top_left.y + plot_height / 2 }
}

// Returns the points where a line comes into this plot and leaves it, the left or upper one first.
fn crossings(plot: Plot, direction: Direction) -> [Point; 2] {
  Point { x, y } = center(plot)
  (dx, dy) = match direction {
    :row => (plot_width / 2, 0)
    :column => (0, plot_height / 2)
    :falling => (plot_width / 2, plot_height / 2)
    :rising => (plot_width / 2, -plot_height / 2)
  }

  [Point { x: x - dx, y: y - dy }, Point { x: x + dx, y: y + dy }]
}

pub fn draw(edit frame: Frame, state: App) {
  draw_banks(edit frame, state.side)
  draw_track(edit frame, state.aimed_line(), aim_style)
  for plot in grid.plots(state.side) { draw_plot(edit frame, state, plot) }
}

fn draw_banks(edit frame: Frame, side: Side) {
  for row in 0..=side {
    (left, joint, right) = match row {
      0 => ("╭", "┬", "╮")
      _ if row == side => ("╰", "┴", "╯")
      else => ("├", "┼", "┤")
    }

    Point { x, y } = corner(row, 0)
    frame.put(x, y, left + "───{joint}".repeat(side - 1) + "───{right}", bank_style)
    if row < side { frame.put(x, y + 1, "│   ".repeat(side) + "│", bank_style) }
  }

  for index in 0..side {
    Point { x, y } = corner(index, index)
    frame.put(x + plot_width / 2, 0, grid.column_name(index), Style {})
    frame.put(margin_width - 2, y + 1, "{index + 1}", Style {})
  }
}

fn draw_track(edit frame: Frame, line: Line, style: Style) {
  for plot in line.plots {
    for point in crossings(plot, line.direction) {
      frame.put(point.x, point.y, track(line.direction), style)
    }
  }
}

fn draw_plot(edit frame: Frame, state: App, plot: Plot) {
  Point { x, y } = center(plot)
  frame.put(x - 1, y, if plot == state.cursor { "[ ]" } else { "   " }, aim_style)
}
