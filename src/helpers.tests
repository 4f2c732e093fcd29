// Lets tests name plots as a player does, and draw fields.
import random
import ./field { Field }
import ./grid { Direction, Line, Plot, Side }
import ./survey { Pass, Survey }

pub fn at(name: Str) -> Plot {
  grid.plots(grid.max_side).first_where(plot => grid.plot_name(plot) == name)
    else panic("there's no plot {name}")
}

pub fn names(plots: [Plot]) -> Text { plots.map(plot => grid.plot_name(plot)).join(" ") }

// The picture has a word for each row, with D for a blocked ditch and # for another dry plot.
pub fn field_of(picture: Str) -> Field {
  rows = picture.words().list()
  var drawn = Field.new(rows.size)
  plots = grid.plots(drawn.side)
  for plot in plots {
    if symbol(rows, plot) == 'D' { drawn.block_ditch(plot) }
  }

  while plots.first_where(it => symbol(rows, it) == '#' and drawn.can_spread_to(it)) is some(plot) {
    drawn.spread_to(plot)
  }

  if drawn.dry.size != plots.count(plot => symbol(rows, plot) != '.') {
    panic("a patch has no ditch")
  }

  drawn
}

fn symbol(rows: [Str], plot: Plot) -> u8 { rows[grid.row_of(plot)][grid.column_of(plot)] }

// Returns the ditches, and the plots in `through` that can be reached from them, side to side. It's
// written from the brief, and shares nothing with the program's idea of a neighbor.
pub fn fed_plots(ditches: [Plot], through: [Plot]) -> List<Plot> {
  var fed = copy ditches
  while through.first_where(plot => not fed.has(plot) and is_beside(plot, fed)) is some(plot) {
    fed.push(plot)
  }

  fed
}

fn is_beside(plot: Plot, others: [Plot]) -> Bool {
  others.any(
    other => (plot - other).abs() == 8 or ((plot - other).abs() == 1 and plot / 8 == other / 8)
  )
}

// Returns the survey that results from flying through each named plot in its direction.
pub fn survey_of(picture: Str, flights: [(Str, Direction)]) -> Survey {
  paddy = field_of(picture)
  var known = Survey.of(paddy)
  for (name, direction) in flights {
    line = Line.through(paddy.side, at(name), direction)
    known.passes.push(Pass { line, total: paddy.count_dry(line) })
  }

  known
}

// Returns a random field, and a survey of some random lines in it.
pub fn random_survey(side: Side, seed: Int) -> (Field, Survey) {
  var rng = random.new(seed)
  dry_count = rng.between(1, side * side)
  paddy = field.grow(side, rng.between(1, min(dry_count, 3)), dry_count, edit rng)
  var known = Survey.of(paddy)
  for origin in rng.sample(grid.plots(side), rng.between(0, 3 * side)) {
    line = Line.through(side, origin, Direction.all[rng.below(4)])
    known.passes.push_unique(Pass { line, total: paddy.count_dry(line) })
  }

  (paddy, known)
}
