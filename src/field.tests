import ./helpers { at, field_of }

test "a line counts its dry plots, and no others" {
  paddy = field_of("D#.. .#.. .##. ...D")
  expect paddy.count_dry(Line.through(4, at("A3"), :row)) == 2
  expect paddy.count_dry(Line.through(4, at("B4"), :column)) == 3
  expect paddy.count_dry(Line.through(4, at("A1"), :falling)) == 4
  expect paddy.count_dry(Line.through(4, at("A2"), :rising)) == 1
}

test "dryness doesn't spread across a corner, or around the edge" {
  var paddy = Field.new(8)
  paddy.block_ditch(at("H1"))
  expect grid.plots(8).filter(plot => paddy.can_spread_to(plot)) == [at("G1"), at("H2")]
}

test "a field grows to the size that was asked for" (side: Side, seed: Int) {
  var rng = random.new(seed)
  dry_count = rng.between(1, side * side)
  ditch_count = rng.between(1, dry_count)
  paddy = grow(side, ditch_count, dry_count, edit rng)
  expect Set.of(paddy.ditches).size == ditch_count
  expect grid.plots(side).count(plot => paddy.is_dry(plot)) == dry_count
}
