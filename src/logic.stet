// The direct conclusions that a player can draw from one total, or from the ditches.
//
// Nothing here is given the true field. So each claim is about every field that fits the survey.
import ./chart { Chart, Soil }
import ./field { Field }
import ./grid { Plot }
import ./survey { Pass, Survey }

// What a conclusion rests on: one measured total, or the rule that dryness comes from a ditch.
pub type Clue = total(Pass) | ditches

// Returns whether the player has this clue.
pub spec fn Clue.is_in(self, known: Survey) -> Bool {
  match self {
    :total(pass) => known.passes.has(pass)
    :ditches => true
  }
}

// Returns whether a field agrees with this one clue, whatever the survey's others say.
pub spec fn Clue.allows(self, known: Survey, paddy: Field) -> Bool {
  match self {
    :total(pass) => pass.fits(paddy)
    :ditches => paddy.ditches == known.ditches
  }
}

pub spec fn Clue.is_broken_by(self, known: Survey, chart: Chart) -> Bool {
  @is_in(known) and every paddy: Field { not (@allows(known, paddy) and chart.is_true_of(paddy)) }
}

// These plots, which were unknown, have this soil.
pub data Step { plots: List<Plot>, soil: Soil, clue: Clue }

pub spec fn Step.is_true_of(self, paddy: Field) -> Bool {
  @soil != :unknown and every plot in @plots { paddy.dry.has(plot) == (@soil == :dry) }
}

// Returns whether a step adds to the chart, and needs nothing but the chart and its own clue.
pub spec fn Step.follows(self, known: Survey, chart: Chart) -> Bool {
  @clue.is_in(known)
    and @soil != :unknown
    and chart.has_yet_to_settle(@plots)
    and every paddy: Field {
      if @clue.allows(known, paddy) and chart.is_true_of(paddy) { @is_true_of(paddy) }
    }
}

pub type Finding = step(Step) | contradiction(Clue)

pub spec fn Finding.is_true_of(self, paddy: Field) -> Bool {
  match self {
    :step(step) => step.is_true_of(paddy)
    :contradiction(_) => false
  }
}

pub spec fn Finding.follows(self, known: Survey, chart: Chart) -> Bool {
  match self {
    :step(step) => step.follows(known, chart)
    :contradiction(clue) => clue.is_broken_by(known, chart)
  }
}

// Returns what each clue has to say about the chart, leaving out those that say nothing.
pub fn findings(known: Survey, chart: Chart) -> List<Finding> {
  claim every finding in result { finding.follows(known, chart) }
  claim every paddy: Field {
    if known.fits(paddy) and chart.is_true_of(paddy) {
      every finding in result { finding.is_true_of(paddy) }
    }
  }

  var found = known.passes.filter_map(pass => from_total(pass, chart))
  if from_ditches(known, chart) is some(finding) { found.push(finding) }
  found
}

fn from_total(pass: Pass, chart: Chart) -> Finding? {
  claim if result is some(:step(step)) { chart.has_yet_to_settle(step.plots) }
  claim every paddy: Field {
    if pass.fits(paddy) and chart.is_true_of(paddy) and result is some(finding) {
      finding.is_true_of(paddy)
    }
  }

  missing = pass.total - chart.count(pass.line, :dry)
  room = chart.count(pass.line, :unknown)
  if missing < 0 or missing > room { return :contradiction(:total(pass)) }
  if room == 0 or 0 < missing < room { return none }
  soil: Soil = if missing == 0 { :wet } else { :dry }
  :step(Step { plots: chart.unknown_along(pass.line), soil, clue: :total(pass) })
}

fn from_ditches(known: Survey, chart: Chart) -> Finding? {
  claim if result is some(finding) { finding.follows(known, chart) }

  is_reached = reach(known.ditches, chart)

  // Each dry plot is a ditch's, or is beside one that dried out earlier, so none is beyond the
  // wall.
  prove every paddy: Field {
    if paddy.ditches == known.ditches and chart.is_true_of(paddy) {
      every plot in paddy.dry { is_reached[plot] }
    }
  }

  var cut_off = List<Plot>()
  for plot in 0..grid.max_plots {
    if is_reached[plot] { continue }
    if chart.soil[plot] == :dry { return :contradiction(:ditches) }
    if chart.soil[plot] == :unknown { cut_off.push(plot) }
  }

  if cut_off.is_empty() { return none }
  :step(Step { plots: cut_off, soil: :wet, clue: :ditches })
}

// Only plots that are charted wet stand between the reached plots and the rest.
spec fn is_walled_in(is_reached: [Bool; grid.max_plots], chart: Chart) -> Bool {
  every plot: Plot {
    is_reached[plot] or chart.soil[plot] == :wet or not grid.touches(is_reached, plot)
  }
}

// Returns the plots that dryness could spread to, without crossing one that's charted wet.
fn reach(ditches: [Plot], chart: Chart) -> [Bool; grid.max_plots] {
  claim every ditch in ditches { result[ditch] }
  claim is_walled_in(result, chart)

  var is_reached = [false; grid.max_plots]
  for ditch in ditches { is_reached[ditch] = true }

  loop {
    decreases is_reached.count(it => not it)

    spec unreached = is_reached.count(it => not it)
    var has_spread = false
    for plot in 0..grid.max_plots {
      invariant is_reached.count(it => not it) + Int(has_spread) <= unreached
      invariant has_spread or every other in 0..plot {
        is_reached[other] or chart.soil[other] == :wet or not grid.touches(is_reached, other)
      }

      if not is_reached[plot] and chart.soil[plot] != :wet and grid.touches(is_reached, plot) {
        is_reached[plot] = true
        has_spread = true
      }
    }

    if not has_spread { return is_reached }
  }
}
