import ./chart { Chart }
import ./helpers { at, survey_of }
import ./survey { Survey }

// Returns the hint for a player who has marked these plots wet.
fn hint_for(known: Survey, wet: Str) -> Text {
  hint_text(
    hint.choose(known, Chart.start(known).filled(wet.words().map(name => at(name)), :wet), true)
  )
}

test "a direct hint names its clue" {
  known = survey_of("D.. #.. #..", [("B1", :column), ("A1", :column)])
  expect hint_for(known, "")
    == "Column B has 0 dry plots. So B1, B2 and B3 must be wet. Press h to mark."
  expect hint_for(known, "B1 B2 B3").starts_with(
    "Column A has 3 dry plots, and needs every plot that's left. So A2 and A3 must be dry."
  )
  expect hint_for(known, "A2").starts_with("Your passes rule out what you've marked at A2.")
}

test "a supposition is followed step by step" {
  known = survey_of("D.. #.. ...", [("B1", :column), ("A1", :column)])
  expect hint_for(known, "B1 B2 B3 C1 C2 C3")
    == "Suppose A2 were wet. Column A would make A3 dry. Then a dry plot would be cut off from every "
      + "blocked ditch. So A2 must be dry. Press h to mark."
}

test listed {
  [0]             => "A1"
  [0, 1, 2, 3]    => "A1, B1, C1 and D1"
  [0, 1, 2, 3, 4] => "A1, B1, C1 and 2 more"
}

test "a supposition can cut ground off on the way" {
  known = survey_of("D.. #.. ##.", [("B1", :column), ("A3", :row)])
  refutation = Refutation {
    steps: [Step { plots: [at("A3"), at("B3")], soil: :wet, clue: :ditches }],
    broken: :total(known.passes[1]),
  }

  expect consequences(refutation)
    == "A3 and B3 would be cut off, and so wet. Then row 3 couldn't total 2."
}
