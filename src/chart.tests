// Returns the verdict on a row of four plots that starts with these marks.
fn verdict_on(marks: List<Soil>, total: Size) -> Verdict {
  var chart = Chart.start(Survey { side: 4, ditches: [] })
  for plot, soil in marks { chart.soil[plot] = soil }
  chart.verdict(Pass { line: Line.through(4, 0, :row), total })
}

test verdict_on {
  [], 0                 => :agrees
  [], 4                 => :short
  [:dry, :dry], 2       => :agrees
  [:dry, :dry], 1       => :clashes
  [:dry, :wet], 3       => :short
  [:dry, :wet, :wet], 3 => :clashes
}
