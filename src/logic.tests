import ./helpers { at, names, survey_of }

// Describes what follows from the survey, once these plots are charted.
fn finding_for(known: Survey, dry: Str = "", wet: Str = "") -> Text {
  var chart = Chart.start(known)
  chart.fill(dry.words().map(name => at(name)), :dry)
  chart.fill(wet.words().map(name => at(name)), :wet)
  findings(known, chart)
    .map(finding => match finding {
      :step(step) => "{names(step.plots)} {step.soil.name}"
      :contradiction(:total(pass)) => "breaks {pass.line.name()}"
      :contradiction(:ditches) => "breaks the ditches"
    })
    .join(", ")
}

test "a total settles a line once it's met, or needs every plot that's left" {
  known = survey_of("D#.. .#.. .... ....", [("A1", :row)])
  expect finding_for(known) == ""
  expect finding_for(known, dry: "B1") == "C1 D1 wet"
  expect finding_for(known, wet: "C1 D1") == "B1 dry"
}

test "too many dry plots break a total, and so do too many wet ones" {
  known = survey_of("D#.. .#.. .... ....", [("A1", :row)])
  expect finding_for(known, dry: "B1 C1") == "breaks row 1"
  expect finding_for(known, wet: "B1 C1 D1") == "breaks row 1"
}

test "a plot that's walled off from every ditch can't be dry" {
  known = survey_of("... ... ..D", [])
  expect finding_for(known, wet: "A2 B1") == "A1 wet"
  expect finding_for(known, dry: "A1", wet: "A2 B1") == "breaks the ditches"
  expect finding_for(known, dry: "A1", wet: "A2 B2") == ""
}
