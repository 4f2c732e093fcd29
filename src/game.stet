// One round of play. The true field is private to this module.
import ./chart { Chart, Soil }
import ./field { Field }
import ./grid { Direction, Line, Plot }
import ./survey { Pass, Survey }

pub type Game {
  truth: Field,
  // How many passes may be flown in all.
  pub readonly allowance: Size,
  pub readonly survey: Survey,
  // The player's guesses, and what they were before each change.
  pub readonly marks: Chart,
  earlier_marks: List<Chart> = [],
}
  // Every total that was reported is exact.
  claim @survey.fits(@truth)

  // The battery is never overdrawn, and no line is paid for twice.
  claim @survey.passes.size <= @allowance
  claim every index, pass in @survey.passes {
    every earlier in 0..index { @survey.passes[earlier].line != pass.line }
  }

  // The field never changes after play begins, and nor does the allowance.
  claim every method { @truth == old @truth and @allowance == old @allowance }

pub fn Game.new(truth: Field, allowance: Size) -> Game {
  claim result.truth == truth and result.allowance == allowance and result.survey.passes.is_empty()

  known = Survey.of(truth)
  Game { truth, allowance, survey: known, marks: Chart.start(known) }
}

pub fn Game.charges_left(self) -> Size { @allowance - @survey.passes.size }

pub type Refusal = already_flown | flat_battery

pub fn Game.refusal(self, line: Line) -> Refusal? {
  if @survey.pass_along(line) is not none { return :already_flown }
  if @charges_left() == 0 { return :flat_battery }
  none
}

// Buys the pass that goes through this plot, and returns its total. It fails with a Refusal.
pub fn Game.fly(edit self, origin: Plot, direction: Direction) -> Size {
  spec wanted = Line.through(old @truth.side, origin, direction)
  spec before = old @survey.passes

  // A new line can always be bought while there's charge, and a refusal costs nothing.
  claim succeeds == (before.size < @allowance and every pass in before { pass.line != wanted })
  claim if succeeds {
    @survey.passes == before + [Pass { line: wanted, total: result }]
  } else {
    self == old self
  }

  line = Line.through(@truth.side, origin, direction)
  if @refusal(line) is some(reason) { fail reason }
  total = @truth.count_dry(line)
  @survey.passes.push(Pass { line, total })
  total
}

// Marks these plots, as one change to undo. A blocked ditch's plot stays marked dry.
pub fn Game.mark(edit self, plots: [Plot], soil: Soil) {
  changed = plots.filter(plot => @marks.soil[plot] != soil and not @survey.ditches.has(plot))
  if changed.is_empty() { return }
  @earlier_marks.push(@marks)
  @marks.fill(changed, soil)
}

// Takes back the last change to the marks. A pass can't be taken back.
pub fn Game.undo(edit self) {
  if @earlier_marks.pop() is some(marks) { @marks = marks }
}
