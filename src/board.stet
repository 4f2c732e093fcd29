// Draws the field. Everything that's shown in color is also shown by a symbol.
import extra/tui { Frame, Style }
import ./app { App }
import ./chart { Soil, Verdict }
import ./game { Game, Outcome }
import ./grid { Direction, Line, Plot, Side }
import ./survey { Pass }

// A plot is three cells wide and one high, and has a bank on each side.
const plot_width = 4
const plot_height = 2

// The room around the banks, for names and totals.
const margin_width = 4
const margin_height = 1

pub const width = grid.max_side * plot_width + 1 + 2 * margin_width

const bank_style = Style { color: :numbered(65) }
pub const aim_style = Style { color: :cyan, bold: true }
const hint_style = Style { color: :black, background: :numbered(213) }

const crossed_tracks = "\u{2573}"

pub table track(direction: Direction) -> Str {
  :row     => "─"
  :column  => "│"
  :falling => "\u{2572}"
  :rising  => "\u{2571}"
}

pub data Look { symbol: Text, style: Style }

// A terminal with 16 colors merges the shades of one hue, so no symbol has the hue of its
// background.
const dry_style = Style { color: :black, background: :numbered(179) }
const wet_style = Style { color: :numbered(117), background: :numbered(18) }
pub const ditch_look = Look { symbol: "◆", style: Style { ..dry_style, color: :numbered(88) } }

pub table mark_look(soil: Soil) -> Look {
  :unknown => Look { symbol: " ", style: Style {} }
  :dry     => Look { symbol: "x", style: dry_style }
  :wet     => Look { symbol: "~", style: wet_style }
}

pub table outcome_look(outcome: Outcome) -> Look {
  :saved    => Look { symbol: "Ψ", style: Style { color: :black, background: :numbered(113) } }
  :withered => Look { symbol: "†", style: Style { color: :numbered(231), background: :numbered(124) } }
  :flooded  => Look { symbol: "≈", style: Style { color: :numbered(231), background: :numbered(27) } }
  :healthy  => Look { symbol: "\"", style: Style { color: :numbered(250), background: :numbered(22) } }
}

pub table verdict_look(verdict: Verdict) -> Look {
  :agrees  => Look { symbol: "✓", style: Style { color: :green, bold: true } }
  :short   => Look { symbol: " ", style: Style { color: :yellow, bold: true } }
  :clashes => Look { symbol: "!", style: Style { color: :red, bold: true, reverse: true } }
}

// A cell of the screen.
data Point { x: Int, y: Int }

// Returns where the banks meet at the top left of the plot in this row and column.
fn corner(row: Int, column: Int) -> Point {
  Point { x: margin_width + column * plot_width, y: margin_height + row * plot_height }
}

fn center(plot: Plot) -> Point {
  top_left = corner(grid.row_of(plot), grid.column_of(plot))
  Point { x: top_left.x + plot_width / 2, y: top_left.y + plot_height / 2 }
}

// Returns the points where a line comes into this plot and leaves it, the left or upper one first.
fn crossings(plot: Plot, direction: Direction) -> [Point; 2] {
  Point { x, y } = center(plot)
  (dx, dy) = match direction {
    :row => (plot_width / 2, 0)
    :column => (0, plot_height / 2)
    :falling => (plot_width / 2, plot_height / 2)
    :rising => (plot_width / 2, -plot_height / 2)
  }

  [Point { x: x - dx, y: y - dy }, Point { x: x + dx, y: y + dy }]
}

pub fn draw(edit frame: Frame, state: App) {
  passes = state.game.survey.passes
  draw_banks(edit frame, state.side())
  draw_flown_diagonals(edit frame, passes)
  if not state.game.is_watered { draw_track(edit frame, state.aimed_line(), aim_style) }
  for pass in passes { draw_total(edit frame, state, pass) }
  for plot in grid.plots(state.side()) { draw_plot(edit frame, state, plot) }
  if state.flight_path.first() is some(plot) {
    Point { x, y } = center(plot)
    frame.put(x - 1, y, "o+o", Style { bold: true, reverse: true })
  }
}

fn draw_banks(edit frame: Frame, side: Side) {
  for row in 0..=side {
    (left, joint, right) = match row {
      0 => ("╭", "┬", "╮")
      _ if row == side => ("╰", "┴", "╯")
      else => ("├", "┼", "┤")
    }

    Point { x, y } = corner(row, 0)
    frame.put(x, y, left + "───{joint}".repeat(side - 1) + "───{right}", bank_style)
    if row < side { frame.put(x, y + 1, "│   ".repeat(side) + "│", bank_style) }
  }

  for index in 0..side {
    Point { x, y } = corner(index, index)
    frame.put(x + plot_width / 2, 0, grid.column_name(index), Style {})
    frame.put(margin_width - 2, y + 1, "{index + 1}", Style {})
  }
}

fn draw_track(edit frame: Frame, line: Line, style: Style) {
  for plot in line.plots {
    for point in crossings(plot, line.direction) {
      frame.put(point.x, point.y, track(line.direction), style)
    }
  }
}

// A diagonal's total is hard to trace by eye, so its track stays on the banks.
fn draw_flown_diagonals(edit frame: Frame, passes: [Pass]) {
  var tracks = Map<Point, Direction>()
  for pass in passes {
    direction = pass.line.direction
    if direction is :row | :column { continue }
    for plot in pass.line.plots {
      for point in crossings(plot, direction) {
        is_crossed = tracks.get_or_insert(point, direction) != direction
        frame.put(
          point.x,
          point.y,
          if is_crossed { crossed_tracks } else { track(direction) },
          Style {},
        )
      }
    }
  }
}

// Returns where the middle of a line's total goes. Falling diagonals use the top and bottom edges
// and rising ones the left and right, so no two totals ever want the same place.
fn total_position(side: Side, line: Line) -> Point {
  first = line.plots[0]
  [first_in, first_out] = crossings(first, line.direction)
  [last_in, last_out] = crossings(line.plots[line.plots.size - 1], line.direction)
  match line.direction {
    :row => Point { ..last_out, x: last_out.x + 2 }
    :column => Point { ..last_out, y: last_out.y + 1 }
    :falling => if grid.row_of(first) == 0 { first_in } else { last_out }
    :rising if grid.column_of(first) == side - 1 => Point { ..first_out, x: first_out.x + 3 }
    :rising => Point { ..last_in, x: last_in.x - 2 }
  }
}

fn draw_total(edit frame: Frame, state: App, pass: Pass) {
  Point { x, y } = total_position(state.side(), pass.line)
  lead = if pass.line.direction is :row | :column { " " } else { track(pass.line.direction) }
  look = verdict_look(state.game.marks.verdict(pass))
  frame.put(x - 1, y, "{lead}{pass.total}{look.symbol}", look.style)
}

fn draw_plot(edit frame: Frame, state: App, plot: Plot) {
  Point { x, y } = center(plot)
  look = plot_look(state.game, plot)
  if state.hint is some(shown) and shown.plots().has(plot) {
    (open, close) = if plot == state.cursor { ("[", "]") } else { ("(", ")") }
    frame.put(x - 1, y, open + look.symbol + close, hint_style)
  } else if plot == state.cursor and not state.game.is_watered {
    frame.put(x - 1, y, "[{look.symbol}]", Style { color: :black, background: :cyan })
  } else {
    frame.put(x - 1, y, " {look.symbol} ", look.style)
  }
}

fn plot_look(game: Game, plot: Plot) -> Look {
  is_ditch = game.survey.ditches.has(plot)
  if game.outcome(plot) is some(outcome) {
    look = outcome_look(outcome)
    return if is_ditch { Look { ..look, symbol: ditch_look.symbol } } else { look }
  }

  if is_ditch { ditch_look } else { mark_look(game.marks.soil[plot]) }
}

fn drawn(blank: Frame, state: App) -> Frame {
  var frame = blank
  draw(edit frame, state)
  frame
}

// Until the field is watered, no symbol or color on the board depends on it.
pub proof fn board_hides_the_field(a: App, b: App, blank: Frame) {
  require a.looks_like(b)
  claim identical(drawn(blank, a), drawn(blank, b))
}
