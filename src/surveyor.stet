// A player who never guesses. It chooses each pass from what the earlier ones have shown.
import ./chart { Chart }
import ./field { Field }
import ./grid { Direction, Line }
import ./solver
import ./survey { Pass, Survey }

// Returns the new line that crosses the most unknown plots, or none if every plot is charted.
pub fn suggest_line(known: Survey, chart: Chart) -> Line? {
  claim if result is some(line) { line.is_whole(known.side) and known.pass_along(line) is none }

  grid.lines(known.side)
    .filter(line => chart.count(line, :unknown) > 0 and known.pass_along(line) is none)
    .max_by(line => chart.count(line, :unknown))
}

// Returns the passes that the surveyor flies to work out this field, or none if it needs too many.
pub fn determining_survey(paddy: Field, allowance: Size) -> Survey? {
  claim if result is some(found) { found.can_be_bought(allowance) and found.determines(paddy) }

  var known = Survey.of(paddy)
  var chart = solver.settle(known, Chart.start(known))
  while not chart.is_complete() {
    invariant known.can_be_bought(allowance) and known.fits(paddy)
    invariant every other: Field {
      if known.fits(other) { chart.is_true_of(other) }
    }

    if known.passes.size == allowance { return none }
    line = try suggest_line(known, chart)
    known.passes.push(Pass { line, total: paddy.count_dry(line) })
    chart = solver.settle(known, chart)
  }

  known
}
