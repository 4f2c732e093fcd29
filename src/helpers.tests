// Lets tests name plots as a player does, and draw fields.
import ./field { Field }
import ./grid { Direction, Line, Plot }
import ./survey { Pass, Survey }

pub fn at(name: Str) -> Plot {
  grid.plots(grid.max_side).first_where(plot => grid.plot_name(plot) == name)
    else panic("there's no plot {name}")
}

pub fn names(plots: [Plot]) -> Text { plots.map(plot => grid.plot_name(plot)).join(" ") }

// The picture has a word for each row, with D for a blocked ditch and # for another dry plot.
pub fn field_of(picture: Str) -> Field {
  rows = picture.words().list()
  var drawn = Field.new(rows.size)
  plots = grid.plots(drawn.side)
  for plot in plots {
    if symbol(rows, plot) == 'D' { drawn.block_ditch(plot) }
  }

  while plots.first_where(it => symbol(rows, it) == '#' and drawn.can_spread_to(it)) is some(plot) {
    drawn.spread_to(plot)
  }

  if drawn.dry.size != plots.count(plot => symbol(rows, plot) != '.') {
    panic("a patch has no ditch")
  }

  drawn
}

fn symbol(rows: [Str], plot: Plot) -> u8 { rows[grid.row_of(plot)][grid.column_of(plot)] }

// Returns the survey that results from flying through each named plot in its direction.
pub fn survey_of(picture: Str, flights: [(Str, Direction)]) -> Survey {
  paddy = field_of(picture)
  var known = Survey.of(paddy)
  for (name, direction) in flights {
    line = Line.through(paddy.side, at(name), direction)
    known.passes.push(Pass { line, total: paddy.count_dry(line) })
  }

  known
}
