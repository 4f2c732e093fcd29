import crc
import ./grid { Plot }
import ./helpers

test "a player can buy the passes that determine a field" (level: Level, number: FieldNumber) {
  set_time_limit(120s)
  dealt = deal(level, number)
  var game = dealt.start()
  for pass in dealt.solution.passes { _ = game.fly(pass.line.plots[0], pass.line.direction) }

  expect game.survey == dealt.solution
  expect 3 <= game.charges_left() <= 5
}

test "a field's number decides it" {
  expect deal(:terrace, 7) == deal(:terrace, 7)
  expect deal(:terrace, 7).truth != deal(:terrace, 8).truth
}

// A save names its fields by number, so changing these would spoil every open round.
test "each number deals the field that it always has" {
  fields = Level.all.flat_map(level => [1, 60, 999_999].map(number => deal(level, number)))
  described = fields.map(dealt => "{dealt.truth.ditches} {dealt.truth.dry} {dealt.par()}")
  expect crc.crc32(0, described.join(" ")) == 777_896_981
}

test "terrace 12 is the field that README.md shows" {
  shown = helpers.field_of("..#D#D ..#### ...### ...##. ...#.. ......")
  dealt = deal(:terrace, 12).truth
  expect dealt.dry.sorted() == shown.dry.sorted() and dealt.ditches.sorted() == shown.ditches
}

test "each level has its ditches, and every count of dry plots in its range" {
  set_time_limit(120s)
  level = each(Level.all)
  var counts = Set<Int>()
  for number in 1..=200 {
    truth = deal(level, number).truth
    expect truth.ditches.size == level.ditches
    counts.add(truth.dry.size)
    if counts.size > level.most_dry - level.least_dry { break }
  }

  expect counts.keys().sorted() == List.filled_by(counts.size, index => level.least_dry + index)
  expect counts.has(level.most_dry)
}

// A plain search over every way to fill a field, written from the brief. It shares nothing with the
// solver, or with the claims' idea of a connected patch. It returns the sets of dry plots that fit.
fn answers(known: Survey, dry: List<Plot>, undecided: [Plot]) -> List<List<Plot>> {
  for pass in known.passes {
    least = pass.line.plots.count(plot => dry.has(plot))
    most = least + pass.line.plots.count(plot => undecided.has(plot))
    if not (least <= pass.total <= most) { return [] }
  }

  [next, ..] = undecided else return if is_fed_by(known.ditches, dry) { [dry] } else { [] }
  if_dry = answers(known, dry + [next], undecided[1..])
  if known.ditches.has(next) { if_dry } else { if_dry + answers(known, dry, undecided[1..]) }
}

fn is_fed_by(ditches: [Plot], dry: [Plot]) -> Bool {
  helpers.fed_plots(ditches, dry).size == dry.size
}

test "a plain search finds the true field, and no other" (is_larger: Bool, number: FieldNumber) {
  set_time_limit(120s)
  dealt = deal(if is_larger { :terrace } else { :nursery }, number)
  expect answers(dealt.solution, [], grid.plots(dealt.level.side)) == [dealt.truth.dry.sorted()]
}

test "the plain search finds every answer when there are several" {
  expect answers(helpers.survey_of("D# ..", []), [], grid.plots(2)).size == 7
}
