// One round of play. The true field is private to this module, which shows it only after watering.
import ./chart { Chart, Soil }
import ./field { Field }
import ./grid { Direction, Line, Plot }
import ./moves { Flight, Marking, Moves }
import ./survey { Pass, Survey }

pub type Game {
  truth: Field,
  // How many passes may be flown in all.
  pub readonly allowance: Size,
  pub readonly survey: Survey,
  // The player's guesses, and the changes that led to them.
  pub readonly marks: Chart,
  markings: List<Marking> = [],
  pub readonly is_watered: Bool = false,
}
  // Every total that was reported is exact.
  claim @survey.fits(@truth)

  // The battery is never overdrawn, and no line is paid for twice.
  claim @survey.can_be_bought(@allowance)

  // No pass is ever refunded, or has its total changed.
  claim every method { (old @survey.passes).is_prefix_of(@survey.passes) }

  // A blocked ditch's plot is always marked dry, however far back the marks are undone.
  claim @marks.has_dry(@survey.ditches)

  // The changes that can be undone account for every mark.
  claim every plot: Plot { @marks.soil[plot] == soil_after(@markings, @survey, plot) }
  claim moves.are_inside(@markings, @survey.side)

  // The field never changes after play begins, and nor does the allowance.
  claim every method { @truth == old @truth and @allowance == old @allowance }

  // Once the field has been revealed, the answer can't be changed.
  claim every method {
    if old @is_watered { self == old self }
  }

pub fn Game.new(truth: Field, allowance: Size) -> Game {
  claim not result.is_watered
  claim result.truth == truth and result.allowance == allowance and result.survey.passes.is_empty()

  known = Survey.of(truth)
  Game { truth, allowance, survey: known, marks: Chart.start(known) }
}

// Plays a round again from its moves, and measures each total afresh. It fails with a Refusal.
pub fn Game.resume(truth: Field, allowance: Size, made: Moves) -> Game {
  require moves.are_inside(made.markings, truth.side)
  claim if succeeds {
    result.truth == truth and result.allowance == allowance and result.was_left_after(made)
  }

  claim if made.are_possible(truth.side, allowance) { succeeds }

  // Any unwatered round comes back exactly, with its totals, its battery and all that undo can do.
  claim every left: Game {
    if left.truth == truth and left.allowance == allowance and left.was_left_after(made) {
      succeeds and result == left
    }
  }

  var game = Game.new(truth, allowance)
  for done, flight in made.flights {
    invariant game.survey.passes.size == done and every index, pass in game.survey.passes {
      pass.line
          == Line.through(truth.side, made.flights[index].origin, made.flights[index].direction)
        and grid.is_inside(truth.side, made.flights[index].origin)
    }

    _ = game.fly(flight.origin, flight.direction)
  }

  Game { ..game, marks: marks_after(made.markings, game.survey), markings: made.markings }
}

pub spec fn Game.was_left_after(self, made: Moves) -> Bool {
  not @is_watered
    and made.markings == @markings
    and made.flights.size == @survey.passes.size
    and every index, flight in made.flights {
      @survey.passes[index].line == Line.through(@survey.side, flight.origin, flight.direction)
        and grid.is_inside(@survey.side, flight.origin)
    }
}

pub fn Game.moves(self) -> Moves {
  claim @is_watered or @was_left_after(result)
  claim result.are_possible(@survey.side, @allowance)

  flights = @survey.passes.map(pass => Flight {
    origin: pass.line.plots[0],
    direction: pass.line.direction,
  })

  Moves { flights, markings: @markings }
}

// Returns a plot's mark after these changes.
spec fn soil_after(markings: [Marking], known: Survey, plot: Plot) -> Soil {
  if known.ditches.has(plot) { return :dry }
  latest = markings.last_where(marking => marking.plots.has(plot))
  latest?.soil else Chart.start(known).soil[plot]
}

fn marks_after(markings: [Marking], known: Survey) -> Chart {
  claim every plot: Plot { result.soil[plot] == soil_after(markings, known, plot) }

  var marks = Chart.start(known)
  for done, marking in markings {
    invariant every plot: Plot {
      known.ditches.has(plot) or marks.soil[plot] == soil_after(markings[..done], known, plot)
    }

    marks.fill(marking.plots, marking.soil)
  }

  marks.filled(known.ditches, :dry)
}

pub spec fn Game.is_played_on(self, paddy: Field) -> Bool { @truth == paddy }

// Returns whether this round has the same field and battery, and all of the other's passes.
pub spec fn Game.continues(self, earlier: Game) -> Bool {
  @truth == earlier.truth
    and @allowance == earlier.allowance
    and earlier.survey.passes.is_prefix_of(@survey.passes)
}

// Returns whether two rounds are both unwatered, and differ in nothing but their true fields.
pub spec fn Game.looks_like(self, other: Game) -> Bool {
  not @is_watered
    and not other.is_watered
    and @allowance == other.allowance
    and @survey == other.survey
    and @marks == other.marks
    and @markings == other.markings
}

pub fn Game.charges_left(self) -> Size {
  claim result + @survey.passes.size == @allowance

  @allowance - @survey.passes.size
}

pub type Refusal = round_over | already_flown | flat_battery

pub fn Game.refusal(self, line: Line) -> Refusal? {
  // The reason that's given is true.
  claim match result {
    some(:round_over) => @is_watered
    some(:already_flown) => any pass in @survey.passes { pass.line == line }
    some(:flat_battery) => @survey.passes.size == @allowance
    none => true
  }

  if @is_watered { return :round_over }
  if @survey.pass_along(line) is not none { return :already_flown }
  if @charges_left() == 0 { return :flat_battery }
  none
}

// Buys the pass that goes through this plot, and returns its total. It fails with a Refusal.
pub fn Game.fly(edit self, origin: Plot, direction: Direction) -> Size {
  require grid.is_inside(@survey.side, origin)
  spec wanted = Line.through(old @truth.side, origin, direction)
  spec before = old @survey.passes

  // A new line can always be bought while there's charge, and a refusal costs nothing.
  claim succeeds
    == (not old @is_watered
      and before.size < @allowance
      and every pass in before { pass.line != wanted })
  claim if succeeds {
    @survey.passes == before + [Pass { line: wanted, total: result }]
  } else {
    self == old self
  }

  claim @marks == old @marks and @is_watered == old @is_watered

  line = Line.through(@truth.side, origin, direction)
  proof grid.aimed_line_is_whole(@truth.side, origin, direction)
  if @refusal(line) is some(reason) { fail reason }
  total = @truth.count_dry(line)
  @survey.passes.push(Pass { line, total })
  total
}

// Marks these plots, as one change to undo. A blocked ditch's plot stays marked dry.
// allow(slow-guard): it goes through these plots anyway, and a field has at most 64.
pub fn Game.mark(edit self, plots: [Plot], soil: Soil) {
  require plots.all(plot => grid.is_inside(@survey.side, plot))
  claim @survey == old @survey and @is_watered == old @is_watered
  claim every plot: Plot {
    is_changed = plots.has(plot) and not @survey.ditches.has(plot) and not @is_watered
    @marks.soil[plot] == if is_changed { soil } else { (old @marks).soil[plot] }
  }

  changed = plots.filter(plot => @marks.soil[plot] != soil and not @survey.ditches.has(plot))
  if @is_watered or changed.is_empty() { return }
  @marks.fill(changed, soil)
  @markings.push(Marking { plots: changed, soil })
}

// Takes back the last change to the marks. A pass can't be taken back.
pub fn Game.undo(edit self) {
  claim @survey == old @survey and @is_watered == old @is_watered

  if not @is_watered and @markings.pop() is not none { @marks = marks_after(@markings, @survey) }
}

// Throws away the marks, and all that undo could bring back.
pub fn Game.clear_marks(edit self) {
  claim @survey == old @survey and @is_watered == old @is_watered
  claim @is_watered or @markings.is_empty()

  if @is_watered { return }
  @markings.clear()
  @marks = Chart.start(@survey)
}

// Commits to the marks. The farmer waters the plots that are marked dry.
pub fn Game.water(edit self) {
  claim @is_watered and @marks == old @marks and @survey == old @survey

  @is_watered = true
}

pub type Outcome = saved | withered | flooded | healthy

// Returns what became of a plot, or none until the field is watered.
pub fn Game.outcome(self, plot: Plot) -> Outcome? {
  claim (result is none) == not @is_watered
  claim if result is some(seen) {
    (seen is :saved | :flooded) == (@marks.soil[plot] == :dry)
      and (seen is :saved | :withered) == @truth.dry.has(plot)
  }

  if not @is_watered { return none }
  outcome_for(@truth.is_dry(plot), @marks.soil[plot] == :dry)
}

table outcome_for(was_dry: Bool, was_watered: Bool) -> Outcome {
  true  | true  => :saved
  true  | false => :withered
  false | true  => :flooded
  false | false => :healthy
}

pub fn Game.count(self, outcome: Outcome) -> Size {
  grid.plots(@survey.side).count(plot => @outcome(plot) == outcome)
}

pub fn Game.is_won(self) -> Bool {
  spec is_right = every plot in grid.plots(@truth.side) {
    (@marks.soil[plot] == :dry) == @truth.dry.has(plot)
  }

  claim result == (@is_watered and is_right)

  @is_watered and grid.plots(@survey.side).all(plot => @outcome(plot) is some(:saved | :healthy))
}

// Until it's watered, nothing that can be asked of a round depends on its field. A new question
// belongs in this list.
pub proof fn answers_hide_the_field(a: Game, b: Game, line: Line, plot: Plot, outcome: Outcome) {
  require a.looks_like(b)
  claim a.charges_left() == b.charges_left() and a.refusal(line) == b.refusal(line)
  claim a.outcome(plot) == b.outcome(plot) and a.count(outcome) == b.count(outcome)
  claim a.is_won() == b.is_won() and a.moves() == b.moves()
}
