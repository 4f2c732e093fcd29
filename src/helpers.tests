// Lets tests name plots as a player does, and draw fields.
import ./field { Field }
import ./grid { Plot }

pub fn at(name: Str) -> Plot {
  grid.plots(grid.max_side).first_where(plot => grid.plot_name(plot) == name)
    else panic("there's no plot {name}")
}

pub fn names(plots: [Plot]) -> Text { plots.map(plot => grid.plot_name(plot)).join(" ") }

// The picture has a word for each row, with D for a blocked ditch and # for another dry plot.
pub fn field_of(picture: Str) -> Field {
  rows = picture.words().list()
  var drawn = Field.new(rows.size)
  plots = grid.plots(drawn.side)
  for plot in plots {
    if symbol(rows, plot) == 'D' { drawn.block_ditch(plot) }
  }

  while plots.first_where(it => symbol(rows, it) == '#' and drawn.can_spread_to(it)) is some(plot) {
    drawn.spread_to(plot)
  }

  if drawn.dry.size != plots.count(plot => symbol(rows, plot) != '.') {
    panic("a patch has no ditch")
  }

  drawn
}

fn symbol(rows: [Str], plot: Plot) -> u8 { rows[grid.row_of(plot)][grid.column_of(plot)] }
