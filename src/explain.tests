import ./chart { Chart, Soil }
import ./game { Game }
import ./helpers { at, fed_plots, random_survey, survey_of }
import ./survey { Survey }

// Returns the hint for a player who has marked these plots wet.
fn hint_for(known: Survey, wet: Str) -> Text {
  hint_text(
    hint.choose(known, Chart.start(known).filled(wet.words().map(name => at(name)), :wet), true)
  )
}

test "a direct hint names its clue" {
  known = survey_of("D.. #.. #..", [("B1", :column), ("A1", :column)])
  expect hint_for(known, "")
    == "Column B has 0 dry plots. So B1, B2 and B3 must be wet. Press h to mark."
  expect hint_for(known, "B1 B2 B3").starts_with(
    "Column A has 3 dry plots, and needs every plot that's left. So A2 and A3 must be dry."
  )
  expect hint_for(known, "A2").starts_with("Your passes rule out what you've marked at A2.")
}

test "a supposition is followed step by step" {
  known = survey_of("D.. #.. ...", [("B1", :column), ("A1", :column)])
  expect hint_for(known, "B1 B2 B3 C1 C2 C3")
    == "Suppose A2 were wet. Column A would make A3 dry. Then a dry plot would be cut off from every "
      + "blocked ditch. So A2 must be dry. Press h to mark."
}

test "a step that needs another comes after it" {
  known = survey_of(".#.. ###. D### ###.", [("A1", :row), ("A1", :column)])
  expect hint_for(known, "")
    == "Suppose A2 were wet. Column A would make A1 and A4 dry. Row 1 would make B1, C1 and D1 wet. "
      + "Then a dry plot would be cut off from every blocked ditch. So A2 must be dry. "
      + "Press h to mark."
}

test "a hint doesn't blame the battery when no pass would help" {
  // The plots around the ditches could be dry the other way round, and every total would be the
  // same.
  paddy = helpers.field_of(".#.. .DD# #DD. ..#.")
  var game = Game.new(paddy, 23)
  for line in grid.lines(4) { _ = game.fly(line.plots[0], line.direction) }
  expect hint_for(game.survey, "A1 D1 A4 D4")
    .starts_with("I can't get any more from your passes, and no other pass would help.")
}

test "advice names its line or its plots, or says that the battery is flat" {
  expect hint_text(:fly(grid.Line.through(4, at("B3"), :rising))).contains("Diagonal A4-D1 crosses")
  expect hint_text(:wrong_marks([at("B1"), at("C2")])).contains("marked at B1 and C2.")
  expect hint_text(:guess(:flat_battery)).contains("and the battery is flat.")
}

test listed {
  [0]             => "A1"
  [0, 1, 2, 3]    => "A1, B1, C1 and D1"
  [0, 1, 2, 3, 4] => "A1, B1, C1 and 2 more"
}

test "a supposition can cut ground off on the way" {
  known = survey_of("D.. #.. ##.", [("B1", :column), ("A3", :row)])
  refutation = Refutation {
    steps: [Step { plots: [at("A3"), at("B3")], soil: :wet, clue: :ditches }],
    broken: :total(known.passes[1]),
  }

  expect consequences(refutation)
    == "A3 and B3 would be cut off, and so wet. Then row 3 couldn't total 2."
}

// The rest of this file checks a hint's words as a careful player would, a sentence at a time. It
// shares no reasoning with the solver.

// Something that's true to say of a chart, as a fact and as a consequence, and what it settles.
data Remark { fact: Text, consequence: Text, plots: List<Plot>, soil: Soil }

// Returns the plots that wet ones separate from every ditch.
fn cut_off(known: Survey, chart: Chart) -> List<Plot> {
  open = grid.plots(known.side).filter(plot => chart.soil[plot] != :wet)
  fed = fed_plots(known.ditches, open)
  open.filter(plot => not fed.has(plot))
}

fn true_remarks(known: Survey, chart: Chart) -> List<Remark> {
  var remarks = List<Remark>()
  for pass in known.passes {
    plots = pass.line.plots.filter(plot => chart.soil[plot] == :unknown)
    dry = pass.line.plots.count(plot => chart.soil[plot] == :dry)
    if plots.is_empty() or (pass.total != dry and pass.total != dry + plots.size) { continue }
    (soil, why) = match pass.total {
      0 => (Soil.wet, "")
      _ if pass.total == dry => (Soil.wet, ", and that total is already met")
      else => (Soil.dry, ", and needs every plot that's left")
    }

    name = capitalized(pass.line.name())
    fact = "{name} has {pass.total.with_noun("dry plot", "dry plots")}{why}"
    consequence = "{name} would make {listed(plots)} {soil.name}"
    remarks.push(Remark { fact, consequence, plots, soil })
  }

  plots = cut_off(known, chart).filter(plot => chart.soil[plot] == :unknown)
  if not plots.is_empty() {
    fact = "Wet plots cut some ground off from every blocked ditch"
    consequence = "{listed(plots)} would be cut off, and so wet"
    remarks.push(Remark { fact, consequence, plots, soil: :wet })
  }

  remarks
}

fn true_breaches(known: Survey, chart: Chart) -> List<Text> {
  var breaches = List<Text>()
  for pass in known.passes {
    least = pass.line.plots.count(plot => chart.soil[plot] == :dry)
    most = pass.line.plots.count(plot => chart.soil[plot] != :wet)
    if not (least <= pass.total <= most) {
      breaches.push("Then {pass.line.name()} couldn't total {pass.total}")
    }
  }

  if cut_off(known, chart).any(plot => chart.soil[plot] == :dry) {
    breaches.push("Then a dry plot would be cut off from every blocked ditch")
  }

  breaches
}

// Returns the marks that an explanation justifies, or none if any sentence in it doesn't follow.
fn marks_after(text: Str, known: Survey, marks: Chart) -> Chart? {
  sentences = (try text.strip_suffix(". Press h to mark.")).split_text(". ")
  conclusion = sentences[sentences.size - 1]
  ["Suppose", name, "were", soil_name] = sentences[0].words().list() else {
    remark = try true_remarks(known, marks).first_where(it => it.fact == sentences[0])
    if conclusion != "So {listed(remark.plots)} must be {remark.soil.name}" { return none }
    return marks.filled(remark.plots, remark.soil)
  }

  supposed = try Soil.from_name(soil_name)
  var chart = marks.filled([at(name)], supposed)
  for sentence in sentences[1..sentences.size - 2] {
    remark = try true_remarks(known, chart).first_where(it => it.consequence == sentence)
    chart.fill(remark.plots, remark.soil)
  }

  other: Soil = if supposed == :dry { :wet } else { :dry }
  if not true_breaches(known, chart).has(sentences[sentences.size - 2]) { return none }
  if conclusion != "So {name} must be {other.name}" { return none }
  marks.filled([at(name)], other)
}

test "each sentence of a hint follows from those before it" (seed: Int) {
  set_time_limit(120s)
  (_, known) = random_survey(6, seed)
  var marks = Chart.start(known)
  while hint.choose(known, marks, true) is :deduction(found) {
    text = hint_text(:deduction(found))
    expect marks_after(text, known, marks) == marks.filled(found.plots, found.soil)
    marks.fill(found.plots, found.soil)
  }
}
