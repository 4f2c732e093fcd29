// A record of which plots are dry. It holds a player's guesses, or what has been deduced.
import ./field { Field }
import ./grid { Line, Plot }
import ./survey { Pass, Survey }

pub type Soil = unknown | dry | wet

pub table Soil.opposite(self) -> Soil {
  :unknown => :unknown
  :dry     => :wet
  :wet     => :dry
}

pub data Chart { soil: [Soil; grid.max_plots] }

pub spec fn Chart.is_true_of(self, paddy: Field) -> Bool {
  every plot: Plot {
    @soil[plot] == :unknown or (@soil[plot] == :dry) == paddy.dry.has(plot)
  }
}

pub spec fn Chart.has_dry(self, plots: [Plot]) -> Bool {
  every plot in plots { @soil[plot] == :dry }
}

pub spec fn Chart.has_yet_to_settle(self, plots: [Plot]) -> Bool {
  not plots.is_empty() and every plot in plots { @soil[plot] == :unknown }
}

// Returns what's known before any pass. Nothing beyond the field's edge is dry.
pub fn Chart.start(known: Survey) -> Chart {
  claim every plot: Plot { result.soil[plot] == starting_soil(known, plot) }
  claim every paddy: Field {
    if known.fits(paddy) { result.is_true_of(paddy) }
  }

  var chart = Chart { soil: [:unknown; grid.max_plots] }
  for plot in 0..grid.max_plots { chart.soil[plot] = starting_soil(known, plot) }
  chart
}

fn starting_soil(known: Survey, plot: Plot) -> Soil {
  if not grid.is_inside(known.side, plot) { return :wet }
  if known.ditches.has(plot) { :dry } else { :unknown }
}

pub fn Chart.is_complete(self) -> Bool { not @soil.has(:unknown) }

pub fn Chart.count(self, line: Line, soil: Soil) -> Size {
  line.plots.count(plot => @soil[plot] == soil)
}

pub fn Chart.unknown_along(self, line: Line) -> List<Plot> {
  line.plots.filter(plot => @soil[plot] == :unknown)
}

pub fn Chart.fill(edit self, plots: [Plot], soil: Soil) {
  claim every plot: Plot {
    @soil[plot] == if plots.has(plot) { soil } else { (old @soil)[plot] }
  }

  spec blanks = (old @soil).count(it => it == :unknown)
  claim if soil != :unknown and (old self).has_yet_to_settle(plots) {
    @soil.count(it => it == :unknown) < blanks
  }

  for plot in plots { @soil[plot] = soil }
}

pub fn Chart.filled(self, plots: [Plot], soil: Soil) -> Chart {
  var changed = self
  changed.fill(plots, soil)
  changed
}

// How a chart compares with a measured total. It's `short` if more dry plots are needed and there's
// room for them.
pub type Verdict = agrees | short | clashes

pub fn Chart.verdict(self, pass: Pass) -> Verdict {
  spec marked_dry = pass.line.plots.count(plot => @soil[plot] == :dry)
  spec not_wet = pass.line.plots.count(plot => @soil[plot] != :wet)
  claim (result == :agrees) == (marked_dry == pass.total)
  claim (result == :clashes) == (marked_dry > pass.total or not_wet < pass.total)

  // Marks that are right are never said to clash.
  claim every paddy: Field {
    if pass.fits(paddy) and @is_true_of(paddy) { result != :clashes }
  }

  dry = @count(pass.line, :dry)
  if dry == pass.total { return :agrees }
  if dry < pass.total <= dry + @count(pass.line, :unknown) { :short } else { :clashes }
}
