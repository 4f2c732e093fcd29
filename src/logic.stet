// The direct conclusions that a player can draw from one total, or from the ditches.
//
// Nothing here is given the true field. So each claim is about every field that fits the survey.
import ./chart { Chart, Soil }
import ./field { Field }
import ./grid { Plot }
import ./survey { Pass, Survey }

// What a conclusion rests on: one measured total, or the rule that dryness comes from a ditch.
pub type Clue = total(Pass) | ditches

// These plots, which were unknown, have this soil.
pub data Step { plots: List<Plot>, soil: Soil, clue: Clue }

pub spec fn Step.is_true_of(self, paddy: Field) -> Bool {
  @soil != :unknown and every plot in @plots { paddy.dry.has(plot) == (@soil == :dry) }
}

pub type Finding = step(Step) | contradiction(Clue)

pub spec fn Finding.is_true_of(self, paddy: Field) -> Bool {
  match self {
    :step(step) => step.is_true_of(paddy)
    :contradiction(_) => false
  }
}

// Returns what each clue has to say about the chart, leaving out those that say nothing.
pub fn findings(known: Survey, chart: Chart) -> List<Finding> {
  claim every paddy: Field {
    if known.fits(paddy) and chart.is_true_of(paddy) {
      every finding in result { finding.is_true_of(paddy) }
    }
  }

  var found = known.passes.filter_map(pass => from_total(pass, chart))
  if from_ditches(known, chart) is some(finding) { found.push(finding) }
  found
}

fn from_total(pass: Pass, chart: Chart) -> Finding? {
  claim every paddy: Field {
    if pass.fits(paddy) and chart.is_true_of(paddy) and result is some(finding) {
      finding.is_true_of(paddy)
    }
  }

  prove every paddy: Field {
    if chart.is_true_of(paddy) { is_bounded(pass.line.plots, chart, paddy) }
  } by {
    count_is_bounded(pass.line.plots, chart, paddy)
  }

  missing = pass.total - chart.count(pass.line, :dry)
  room = chart.count(pass.line, :unknown)
  if missing < 0 or missing > room { return :contradiction(:total(pass)) }
  if room == 0 or 0 < missing < room { return none }
  soil: Soil = if missing == 0 { :wet } else { :dry }
  :step(Step { plots: chart.unknown_along(pass.line), soil, clue: :total(pass) })
}

// The true count is at least the plots charted dry, and at most those and the unknown ones. It
// reaches either end only if the unknown plots are all wet, or all dry.
spec fn is_bounded(plots: [Plot], chart: Chart, paddy: Field) -> Bool {
  actual = plots.count(plot => paddy.dry.has(plot))
  least = plots.count(plot => chart.soil[plot] == :dry)
  most = least + plots.count(plot => chart.soil[plot] == :unknown)
  least <= actual <= most and every plot in plots {
    if chart.soil[plot] == :unknown {
      if paddy.dry.has(plot) { least < actual } else { actual < most }
    }
  }
}

proof fn count_is_bounded(plots: [Plot], chart: Chart, paddy: Field) {
  claim if chart.is_true_of(paddy) { is_bounded(plots, chart, paddy) }

  if plots.size > 0 { count_is_bounded(plots[..plots.size - 1], chart, paddy) }
}

fn from_ditches(known: Survey, chart: Chart) -> Finding? {
  claim every paddy: Field {
    if known.fits(paddy) and chart.is_true_of(paddy) and result is some(finding) {
      finding.is_true_of(paddy)
    }
  }

  is_reached = reach(known.ditches, chart)
  prove every paddy: Field {
    if known.fits(paddy) and chart.is_true_of(paddy) {
      every plot in paddy.dry { is_reached[plot] }
    }
  } by {
    dry_plots_are_reached(paddy, chart, is_reached, paddy.dry.size)
  }

  var cut_off = List<Plot>()
  for plot in 0..grid.max_plots {
    invariant every other in cut_off { not is_reached[other] }

    if is_reached[plot] { continue }
    if chart.soil[plot] == :dry { return :contradiction(:ditches) }
    if chart.soil[plot] == :unknown { cut_off.push(plot) }
  }

  if cut_off.is_empty() { return none }
  :step(Step { plots: cut_off, soil: :wet, clue: :ditches })
}

// Only plots that are charted wet stand between the reached plots and the rest.
spec fn is_walled_in(is_reached: [Bool; grid.max_plots], chart: Chart) -> Bool {
  every plot: Plot {
    is_reached[plot] or chart.soil[plot] == :wet or not grid.touches(is_reached, plot)
  }
}

// Returns the plots that dryness could spread to, without crossing one that's charted wet.
fn reach(ditches: [Plot], chart: Chart) -> [Bool; grid.max_plots] {
  claim every ditch in ditches { result[ditch] }
  claim is_walled_in(result, chart)

  var is_reached = [false; grid.max_plots]
  for ditch in ditches { is_reached[ditch] = true }

  loop {
    invariant every ditch in ditches { is_reached[ditch] }

    var has_spread = false
    for plot in 0..grid.max_plots {
      invariant every ditch in ditches { is_reached[ditch] }
      invariant has_spread or every other in 0..plot {
        is_reached[other] or chart.soil[other] == :wet or not grid.touches(is_reached, other)
      }

      if not is_reached[plot] and chart.soil[plot] != :wet and grid.touches(is_reached, plot) {
        is_reached[plot] = true
        has_spread = true
      }
    }

    if not has_spread { return is_reached }
  }
}

// This goes by the order in which the plots dried out.
proof fn dry_plots_are_reached(
  paddy: Field,
  chart: Chart,
  is_reached: [Bool; grid.max_plots],
  count: Int,
) {
  require 0 <= count <= paddy.dry.size

  claim if chart.is_true_of(paddy)
      and is_walled_in(is_reached, chart)
      and paddy.ditches.all(ditch => is_reached[ditch]) {
    every index in 0..count { is_reached[paddy.dry[index]] }
  }

  if count > 0 { dry_plots_are_reached(paddy, chart, is_reached, count - 1) }
}
