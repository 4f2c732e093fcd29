test "a player can buy the passes that determine a field" (level: Level, number: FieldNumber) {
  set_time_limit(120s)
  dealt = deal(level, number)
  var round = dealt.start()
  for pass in dealt.solution.passes { _ = round.fly(pass.line.plots[0], pass.line.direction) }

  expect round.survey == dealt.solution
  expect 3 <= round.charges_left() <= 5
}

test "a field's number decides it" {
  expect deal(:terrace, 7) == deal(:terrace, 7)
  expect deal(:terrace, 7).truth != deal(:terrace, 8).truth
}
