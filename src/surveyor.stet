// A player who never guesses. It chooses each pass from what the earlier ones have shown.
import ./chart { Chart }
import ./field { Field }
import ./grid { Direction, Line }
import ./solver
import ./survey { Pass, Survey }

// Returns how many unknown plots a pass along this line would cross, or 0 if it's been flown.
pub spec fn worth_of(line: Line, known: Survey, chart: Chart) -> Int {
  if any pass in known.passes { pass.line == line } { return 0 }
  line.plots.count(plot => chart.soil[plot] == :unknown)
}

pub spec fn is_best_line(line: Line, known: Survey, chart: Chart) -> Bool {
  line.is_whole(known.side) and worth_of(line, known, chart) > 0 and every other: Line {
    if other.is_whole(known.side) {
      worth_of(other, known, chart) <= worth_of(line, known, chart)
    }
  }
}

pub spec fn has_no_useful_line(known: Survey, chart: Chart) -> Bool {
  every line: Line {
    if line.is_whole(known.side) { worth_of(line, known, chart) == 0 }
  }
}

// Returns the new line that crosses the most unknown plots, or none if no new line crosses any.
pub fn suggest_line(known: Survey, chart: Chart) -> Line? {
  claim match result {
    some(line) => is_best_line(line, known, chart)
    none => has_no_useful_line(known, chart)
  }

  grid.lines(known.side)
    .filter(line => chart.count(line, :unknown) > 0 and known.pass_along(line) is none)
    .max_by(line => chart.count(line, :unknown))
}

// Returns the passes that the surveyor flies to work out this field, or none if it needs too many.
pub fn determining_survey(paddy: Field, allowance: Size) -> Survey? {
  claim if result is some(found) { found.can_be_bought(allowance) and found.determines(paddy) }

  var known = Survey.of(paddy)
  var chart = solver.settle(known, Chart.start(known))
  while not chart.is_complete() {
    invariant known.can_be_bought(allowance) and known.fits(paddy)

    // The chart holds for any field that fits, so once it's complete there's only one answer.
    invariant every other: Field {
      if known.fits(other) { chart.is_true_of(other) }
    }

    if known.passes.size == allowance { return none }
    line = try suggest_line(known, chart)
    known.passes.push(Pass { line, total: paddy.count_dry(line) })
    chart = solver.settle(known, chart)
  }

  known
}
