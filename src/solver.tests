import ./helpers { at, random_survey, survey_of }

fn picture(known: Survey) -> Text {
  chart = settle(known, Chart.start(known))
  symbols =
    grid.plots(known.side).map(plot => "?#."[Int(chart.soil[plot])..Int(chart.soil[plot]) + 1])
  symbols.chunks(known.side).map(row => row.join("")).join(" ")
}

test "nothing follows from the ditches alone" {
  expect picture(survey_of("D#. .#. ...", [])) == "#?? ??? ???"
}

test "the only way to a dry plot is dry" {
  known = survey_of("D.. #.. #..", [("B1", :column), ("A3", :falling)])
  expect picture(known) == "#.. #.. #.."
}

test "a plot is wet if the way to it would break a total" {
  // If A3 were the other dry plot in column A, nothing could join it to the ditch.
  known = survey_of("D.. #.. ...", [("B1", :column), ("A1", :column)])
  chart =
    Chart.start(known).filled(["B1", "B2", "B3", "C1", "C2", "C3"].map(name => at(name)), :wet)
  found = next_deduction(known, chart) else panic("nothing was deduced")
  expect found.reason is :opposite_fails(refutation) and refutation.steps.size == 1
  expect picture(known) == "#.. #.. ..."
}

test "two fields that fit the same totals aren't told apart" {
  expect picture(survey_of("D# ..", [("A2", :rising), ("A1", :falling)])) == "#? ?."
}

test "the order of the passes doesn't change what's deduced" (seed: Int) {
  (_, known) = random_survey(5, seed)
  var partial = Survey { ..known, passes: [] }, chart = Chart.start(known)
  for pass in known.passes.reversed() {
    partial.passes.push(pass)
    chart = settle(partial, chart)
  }

  expect chart == settle(known, Chart.start(known))
}
