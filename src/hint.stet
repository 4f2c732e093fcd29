// Chooses a hint. It's given the passes that were bought and the player's marks, but not the field.
import ./chart { Chart }
import ./field { Field }
import ./grid { Line, Plot }
import ./solver { Deduction }
import ./survey { Survey }
import ./surveyor

pub type Hint =
  | wrong_marks(List<Plot>)
  | deduction(Deduction)
  // Nothing more could be deduced, and this line is worth flying.
  | fly(Line)
  // Nothing more could be deduced, and the battery is flat.
  | guess
  | ready_to_water

pub spec fn Hint.is_true_of(self, marks: Chart, paddy: Field) -> Bool {
  match self {
    :wrong_marks(plots) => every plot in plots {
      marks.soil[plot] == if paddy.dry.has(plot) { :wet } else { :dry }
    }
    :deduction(found) => found.is_true_of(paddy)
    :ready_to_water => every plot in grid.plots(paddy.side) {
      (marks.soil[plot] == :dry) == paddy.dry.has(plot)
    }
    :fly(_) | :guess => true
  }
}

// Returns the plots that a hint is about.
pub fn Hint.plots(self) -> List<Plot> {
  match self {
    :wrong_marks(plots) => plots
    :deduction(found) => found.plots
    :fly(_) | :guess | :ready_to_water => []
  }
}

// Returns the line that a hint asks the player to look at.
pub fn Hint.line(self) -> Line? {
  match self {
    :fly(line) => line
    :deduction(Deduction { reason: :direct(:total(pass)), .. }) => pass.line
    else => none
  }
}

pub fn choose(known: Survey, marks: Chart, can_fly: Bool) -> Hint {
  // Whatever the marks are, a hint is true of every field that fits the passes bought so far.
  claim every paddy: Field {
    if known.fits(paddy) { result.is_true_of(marks, paddy) }
  }

  settled = solver.settle(known, Chart.start(known))
  plots = grid.plots(known.side)
  wrong = plots.filter(
    plot => settled.soil[plot] != :unknown and marks.soil[plot] == settled.soil[plot].opposite()
  )
  if not wrong.is_empty() { return :wrong_marks(wrong) }

  if settled.is_complete()
      and plots.all(plot => (marks.soil[plot] == :dry) == (settled.soil[plot] == :dry)) {
    return :ready_to_water
  }

  if solver.next_deduction(known, confirmed(known, marks, settled)) is some(found) {
    return :deduction(found)
  }

  if can_fly and surveyor.suggest_line(known, settled) is some(line) { :fly(line) } else { :guess }
}

// Returns the marks that follow from the passes. Reasoning goes on from these, so that a hint
// builds on what the player has found, and never on a guess.
fn confirmed(known: Survey, marks: Chart, settled: Chart) -> Chart {
  claim every paddy: Field {
    if known.fits(paddy) and settled.is_true_of(paddy) { result.is_true_of(paddy) }
  }

  var chart = Chart.start(known)
  for plot in grid.plots(known.side) {
    if marks.soil[plot] == settled.soil[plot] { chart.soil[plot] = settled.soil[plot] }
  }

  chart
}
