test "no two totals overlap, and each is on the board" {
  side = each(1..=grid.max_side)
  var owners = Map<Point, Line>()
  for plot in grid.plots(side) {
    for direction in Direction.all {
      line = Line.through(side, plot, direction)
      Point { x, y } = total_position(side, line)
      expect 1 <= x < width - 1 and y >= margin_height
      for cell in x - 1..=x + 1 {
        expect owners.get_or_insert(Point { x: cell, y }, line) == line
      }
    }
  }
}
