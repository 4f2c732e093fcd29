// Works out a field as a person would, in steps that are short enough to explain.
import ./chart { Chart, Soil }
import ./field { Field }
import ./grid { Plot }
import ./logic { Clue, Step }
import ./survey { Survey }

// How many steps a player is expected to follow in their head, after supposing something.
const max_supposed_steps = 2

// Steps that lead from a supposition to a clue that it breaks.
pub data Refutation { steps: List<Step>, broken: Clue }

// Returns whether each step follows from the chart and the steps before it, and the clue is then
// broken.
pub spec fn leads_to(steps: [Step], broken: Clue, known: Survey, chart: Chart) -> Bool {
  first = steps.first() else return broken.is_broken_by(known, chart)
  first.follows(known, chart)
    and leads_to(steps[1..], broken, known, chart.filled(first.plots, first.soil))
}

pub type Reason = direct(Clue) | opposite_fails(Refutation)

// These plots, which were unknown, have this soil.
pub data Deduction { plots: List<Plot>, soil: Soil, reason: Reason }

pub spec fn Deduction.is_true_of(self, paddy: Field) -> Bool {
  @soil != :unknown and every plot in @plots { paddy.dry.has(plot) == (@soil == :dry) }
}

// Returns whether the reason that's given is a valid argument from this chart, and a short one.
pub spec fn Deduction.follows(self, known: Survey, chart: Chart) -> Bool {
  @soil != :unknown and chart.has_yet_to_settle(@plots) and match @reason {
    :direct(clue) => Step { plots: @plots, soil: @soil, clue }.follows(known, chart)
    :opposite_fails(Refutation { steps, broken }) => @plots.size == 1
      and steps.size <= 2
      and leads_to(steps, broken, known, chart.filled(@plots, @soil.opposite()))
  }
}

// Returns the simplest deduction that adds to the chart.
pub fn next_deduction(known: Survey, chart: Chart) -> Deduction? {
  claim if result is some(found) { found.follows(known, chart) }
  claim every paddy: Field {
    if known.fits(paddy) and chart.is_true_of(paddy) and result is some(found) {
      found.is_true_of(paddy)
    }
  }

  for finding in logic.findings(known, chart) {
    if finding is :step(step) {
      return Deduction { plots: step.plots, soil: step.soil, reason: :direct(step.clue) }
    }
  }

  for depth in 0..=max_supposed_steps {
    for plot in 0..grid.max_plots {
      if chart.soil[plot] != :unknown { continue }
      if rule_out(known, chart, plot, :wet, depth) is some(found) { return found }
      if rule_out(known, chart, plot, :dry, depth) is some(found) { return found }
    }
  }

  none
}

fn rule_out(known: Survey, chart: Chart, plot: Plot, supposed: Soil, depth: Size) -> Deduction? {
  require supposed != :unknown
  proved require chart.soil[plot] == :unknown and depth <= max_supposed_steps
  claim if result is some(found) { found.follows(known, chart) }
  claim every paddy: Field {
    if known.fits(paddy) and chart.is_true_of(paddy) and result is some(found) {
      found.is_true_of(paddy)
    }
  }

  refutation = try refute(known, chart.filled([plot], supposed), depth)
  Deduction { plots: [plot], soil: supposed.opposite(), reason: :opposite_fails(refutation) }
}

// Looks for a contradiction within `depth` steps. It tries the steps in every order, so that
// knowing more never makes it find less.
fn refute(known: Survey, chart: Chart, depth: Size) -> Refutation? {
  claim if result is some(found) {
    found.steps.size <= depth and leads_to(found.steps, found.broken, known, chart)
  }

  claim every paddy: Field {
    if known.fits(paddy) and chart.is_true_of(paddy) { result is none }
  }

  findings = logic.findings(known, chart)
  for finding in findings {
    if finding is :contradiction(broken) { return Refutation { steps: [], broken } }
  }

  if depth == 0 { return none }
  for finding in findings {
    :step(step) = finding else continue
    rest = refute(known, chart.filled(step.plots, step.soil), depth - 1) else continue
    return Refutation { steps: [step] + rest.steps, broken: rest.broken }
  }

  none
}

// Returns the chart with everything added that can be deduced.
pub fn settle(known: Survey, chart: Chart) -> Chart {
  claim every paddy: Field {
    if known.fits(paddy) and chart.is_true_of(paddy) { result.is_true_of(paddy) }
  }

  var settled = chart
  while next_deduction(known, settled) is some(found) {
    decreases settled.soil.count(soil => soil == :unknown)

    settled.fill(found.plots, found.soil)
  }

  settled
}
