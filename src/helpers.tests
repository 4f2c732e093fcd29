// Lets tests name plots as a player does.
import ./grid { Plot }

pub fn at(name: Str) -> Plot {
  grid.plots(grid.max_side).first_where(plot => grid.plot_name(plot) == name)
    else panic("there's no plot {name}")
}

pub fn names(plots: [Plot]) -> Text { plots.map(plot => grid.plot_name(plot)).join(" ") }
