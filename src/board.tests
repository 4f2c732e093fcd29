import random
import ./field { Field }
import ./screens { Board, Place, Total, type_keys }

test "no two totals overlap, and each is on the board" {
  side = each(1..=grid.max_side)
  var owners = Map<Point, Line>()
  for plot in grid.plots(side) {
    for direction in Direction.all {
      line = Line.through(side, plot, direction)
      Point { x, y } = total_position(side, line)
      expect 1 <= x < width - 1 and y >= margin_height
      for cell in x - 1..=x + 1 {
        expect owners.get_or_insert(Point { x: cell, y }, line) == line
      }
    }
  }
}

fn plot_in(place: Place) -> Plot { place.row * 8 + place.column }

// Returns what should be shown for a line, by the rules in README.md.
fn total_for(line: Line, paddy: Field, marks: [Soil]) -> Total {
  places = screens.places(paddy.side).filter(place => line.plots.has(plot_in(place)))
  count = paddy.dry.count(plot => line.plots.has(plot))
  dry = line.plots.count(plot => marks[plot] == :dry)
  not_wet = line.plots.count(plot => marks[plot] != :wet)
  sign: Char = if dry == count { '✓' } else if dry > count or not_wet < count { '!' } else { ' ' }
  Total { direction: line.direction, places, count, sign }
}

test "each pass puts its exact total at the end of its own line, and spoils no other" (seed: Int) {
  set_time_limit(120s)
  var rng = random.new(seed)
  side = each(1..=grid.max_side)
  paddy = field.grow(side, 1, rng.between(1, side * side), edit rng)
  var lines = grid.lines(side), expected = Set<Total>()
  rng.shuffle(edit lines)

  var state = screens.app_playing(Game.new(paddy, lines.size))
  for plot in grid.plots(side) { state.game.mark([plot], Soil.all[rng.below(3)]) }
  for line in lines {
    (state.cursor, state.direction) = (line.plots[rng.below(line.plots.size)], line.direction)
    expected.add(total_for(line, paddy, state.game.marks.soil))
    shown = Board.on(type_keys(edit state, "\r")).totals()
    expect Set.of(shown) == expected and shown.size == expected.size
  }

  expect Set.of(Board.on(type_keys(edit state, "wy")).totals()) == expected
}
