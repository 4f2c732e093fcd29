import random
import ./chart { Soil }
import ./helpers { at, random_survey, survey_of }
import ./puzzle { FieldNumber, Level }

test "with no passes, the only advice is to fly one" {
  known = survey_of("D#. .#. ...", [])
  expect choose(known, Chart.start(known), true) == :fly(Line.through(3, at("A2"), :row))
  expect choose(known, Chart.start(known), false) == :guess(:flat_battery)
}

test "a wrong mark is pointed out only once a pass shows it" {
  before = survey_of("D#. .#. ...", [])
  marks = Chart.start(before).filled([at("A3")], :dry)
  expect choose(before, marks, true) is :fly(_)
  expect choose(survey_of("D#. .#. ...", [("A3", :row)]), marks, true) == :wrong_marks([at("A3")])
}

test "a hint doesn't build on a guess, even a right one" {
  known = survey_of("D#. .#. ...", [("A1", :row)])
  expect choose(known, Chart.start(known).filled([at("B1")], :dry), true) is :fly(_)
}

test "a hint never repeats what's already marked" (seed: Int, soils: [Soil; 25]) {
  (_, known) = random_survey(5, seed)
  var marks = Chart.start(known)
  settled = solver.settle(known, marks)
  for index, plot in grid.plots(5) {
    is_allowed = settled.soil[plot] == :unknown or soils[index] == settled.soil[plot]
    if is_allowed { marks.soil[plot] = soils[index] }
  }

  if choose(known, marks, true) is :deduction(found) {
    expect not found.plots.is_empty() and found.plots.all(plot => marks.soil[plot] == :unknown)
  }
}

test "following the hints wins any field, in par" (level: Level, number: FieldNumber) {
  set_time_limit(120s)
  dealt = puzzle.deal(level, number)
  var game = dealt.start()
  while not game.is_watered {
    match choose(game.survey, game.marks, game.charges_left() > 0) {
      :deduction(found) => game.mark(found.plots, found.soil)
      :fly(line) => _ = game.fly(line.plots[0], line.direction)
      :ready_to_water => game.water()
      :wrong_marks(_) | :guess(_) => panic("the hints led astray")
    }
  }

  expect game.is_won() and game.survey.passes.size == dealt.par()
}

test "after a bad start, the hints lead to a win or a flat battery" (level: Level, seed: Int) {
  set_time_limit(120s)
  var rng = random.new(seed)
  var game = puzzle.deal(level, rng.between(1, 999_999)).start()
  for line in rng.sample(grid.lines(level.side), rng.between(0, level.allowance)) {
    _ = game.fly(line.plots[0], line.direction)
  }

  for plot in grid.plots(level.side) { game.mark([plot], Soil.all[rng.below(3)]) }
  while not game.is_watered {
    shown = choose(game.survey, game.marks, game.charges_left() > 0)
    if shown is :fly(_) | :guess(_) { expect has_marked_all_that_follows(game.survey, game.marks) }

    match shown {
      :wrong_marks(plots) => game.mark(plots, :unknown)
      :deduction(found) => game.mark(found.plots, found.soil)
      :fly(line) => _ = game.fly(line.plots[0], line.direction)
      :ready_to_water => game.water()
      :guess(obstacle) => {
        expect obstacle == :flat_battery and game.charges_left() == 0
        return
      }
    }
  }

  expect game.is_won()
}

fn has_marked_all_that_follows(known: Survey, marks: Chart) -> Bool {
  settled = solver.settle(known, Chart.start(known))
  grid.plots(known.side)
    .all(plot => settled.soil[plot] == :unknown or marks.soil[plot] == settled.soil[plot])
}
