// Chooses a hint. It's given the passes that were bought and the player's marks, but not the field.
import ./chart { Chart }
import ./field { Field }
import ./grid { Line, Plot, Side }
import ./solver { Deduction }
import ./survey { Survey }
import ./surveyor

// Why there's no pass to suggest.
pub type Obstacle = flat_battery | no_useful_line

pub type Hint =
  | wrong_marks(List<Plot>)
  | deduction(Deduction)
  // Nothing more could be deduced, and this line is worth flying.
  | fly(Line)
  // Nothing more could be deduced, and there's nothing to fly.
  | guess(Obstacle)
  | ready_to_water

pub spec fn Hint.is_true_of(self, marks: Chart, paddy: Field) -> Bool {
  match self {
    :wrong_marks(plots) => not plots.is_empty() and every plot in plots {
      marks.soil[plot] == if paddy.dry.has(plot) { :wet } else { :dry }
    }
    :deduction(found) => found.is_true_of(paddy)
    :ready_to_water => every plot in grid.plots(paddy.side) {
      (marks.soil[plot] == :dry) == paddy.dry.has(plot)
    }
    :fly(_) | :guess(_) => true
  }
}

// Returns the plots that a hint is about.
pub fn Hint.plots(self) -> List<Plot> {
  match self {
    :wrong_marks(plots) => plots
    :deduction(found) => found.plots
    :fly(_) | :guess(_) | :ready_to_water => []
  }
}

// Returns the line that a hint asks the player to look at.
pub fn Hint.line(self) -> Line? {
  match self {
    :fly(line) => line
    :deduction(Deduction { reason: :direct(:total(pass)), .. }) => pass.line
    else => none
  }
}

// Returns whether a chart holds only what's given at the start, and marks that can't be wrong.
pub spec fn is_fair_start(start: Chart, known: Survey, marks: Chart) -> Bool {
  given = Chart.start(known)
  (every plot: Plot {
    start.soil[plot] == given.soil[plot] or start.soil[plot] == marks.soil[plot]
  })
    and every paddy: Field {
      if known.fits(paddy) { start.is_true_of(paddy) }
    }
}

pub spec fn Hint.is_sound(self, known: Survey, marks: Chart, can_fly: Bool) -> Bool {
  // Whatever the marks are, a hint is true of every field that fits the passes bought so far.
  is_true = every paddy: Field {
    if known.fits(paddy) { @is_true_of(marks, paddy) }
  }

  is_true and match self {
    // Its reasoning cites only those passes, and starts from marks that they show to be right.
    :deduction(found) => is_within(found.plots, known.side) and any start: Chart {
      is_fair_start(start, known, marks) and found.follows(known, start)
    }
    :wrong_marks(plots) => is_within(plots, known.side)
    // It suggests only a pass that can be bought, and is right about the battery.
    :fly(line) => can_fly and line.is_whole(known.side) and known.pass_along(line) is none
    :guess(obstacle) => (obstacle == :flat_battery) == not can_fly
    :ready_to_water => true
  }
}

spec fn is_within(plots: [Plot], side: Side) -> Bool {
  every plot in plots { grid.is_inside(side, plot) }
}

pub fn choose(known: Survey, marks: Chart, can_fly: Bool) -> Hint {
  claim terminates
  claim result.is_sound(known, marks, can_fly)

  // No new line crosses more unsettled plots than the one it suggests, or any if it has none.
  spec deduced = solver.settle(known, Chart.start(known))
  claim if result is :fly(line) { surveyor.is_best_line(line, known, deduced) }
  claim if result == :guess(:no_useful_line) { surveyor.has_no_useful_line(known, deduced) }

  // Every mark that's been deduced to be wrong is pointed out, before anything else.
  claim every plot in grid.plots(known.side) {
    if (marks.soil[plot], deduced.soil[plot]) is (:dry, :wet) | (:wet, :dry) {
      result is :wrong_marks(plots) and plots.has(plot)
    }
  }

  settled = solver.settle(known, Chart.start(known))
  plots = grid.plots(known.side)
  wrong = plots.filter(
    plot => settled.soil[plot] != :unknown and marks.soil[plot] == settled.soil[plot].opposite()
  )
  if not wrong.is_empty() { return :wrong_marks(wrong) }

  if settled.is_complete()
      and plots.all(plot => (marks.soil[plot] == :dry) == (settled.soil[plot] == :dry)) {
    return :ready_to_water
  }

  start = confirmed(known, marks, settled)
  if solver.next_deduction(known, start) is some(found) { return :deduction(found) }

  if not can_fly { return :guess(:flat_battery) }
  if surveyor.suggest_line(known, settled) is some(line) {
    :fly(line)
  } else {
    :guess(:no_useful_line)
  }
}

// Returns the marks that follow from the passes. Reasoning goes on from these, so that a hint
// builds on what the player has found, and never on a guess.
fn confirmed(known: Survey, marks: Chart, settled: Chart) -> Chart {
  claim every plot: Plot {
    result.soil[plot] == Chart.start(known).soil[plot]
      or (grid.is_inside(known.side, plot) and result.soil[plot] == marks.soil[plot])
  }

  claim every paddy: Field {
    if known.fits(paddy) and settled.is_true_of(paddy) { result.is_true_of(paddy) }
  }

  var chart = Chart.start(known)
  for plot in grid.plots(known.side) {
    if marks.soil[plot] == settled.soil[plot] { chart.soil[plot] = settled.soil[plot] }
  }

  chart
}
