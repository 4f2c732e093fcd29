// Plays random keys in the game and in a plain model of it, and compares the model with the screen.
// The model is written from README.md and NOTES.md, and calls none of the game's code.
import random
import ./chart { Soil }
import ./field
import ./game { Game }
import ./grid { Direction }
import ./screens { Board, Place, Total, type_keys }

const battery = 7

data Model {
  side: Int,
  ditches: List<Place>,
  dry: List<Place>,
  // The marks after each change, ending with those that are showing.
  history: List<Map<Place, Soil>>,
  flown: List<(Direction, List<Place>)> = [],
  cursor: Place = Place { row: 0, column: 0 },
  direction: Direction = :row,
}

fn Model.mark_at(self, place: Place) -> Soil {
  if @ditches.has(place) { :dry } else { @history[@history.size - 1].get(place) else :unknown }
}

fn Model.line(self, direction: Direction) -> List<Place> {
  screens.places(@side).filter(place => {
    (down, across) = (place.row - @cursor.row, place.column - @cursor.column)
    [down, across, across - down, across + down][Int(direction)] == 0
  })
}

fn Model.mark(edit self, places: [Place], soil: Soil) {
  changed = places.filter(place => not @ditches.has(place) and @mark_at(place) != soil)
  var marks = @history[@history.size - 1]
  for place in changed { marks[place] = soil }
  if not changed.is_empty() { @history.push(marks) }
}

fn Model.can_fly(self) -> Bool {
  @flown.size < battery and not @flown.has((@direction, @line(@direction)))
}

const keys = [
  screens.up,
  screens.down,
  screens.down,
  screens.left,
  screens.right,
  screens.right,
  "\t",
  "-",
  "|",
  "\\",
  "/",
  "\r",
  "\r",
  "\r",
  "x",
  "o",
  " ",
  "X",
  "O",
  "\x7f",
  "\x1b[3~",
  "u",
  "u",
  "z",
]

// Returns each way that terminals send this key, by terminfo's entries for xterm, linux and vt100.
fn encodings(key: Str) -> List<Text> {
  match key {
    "\r" => [key, "\x1bOM"]
    "\x7f" => [key, "\x08"]
    _ if [screens.up, screens.down, screens.left, screens.right].has(key) => [
      key,
      "\x1bO{key[2..]}",
    ]
    else => [key]
  }
}

fn Model.press(edit self, key: Str) {
  mark = @mark_at(@cursor)
  blanks = @line(@direction).filter(place => @mark_at(place) == :unknown)
  match key {
    _ if key == screens.up => @cursor.row = max(@cursor.row - 1, 0)
    _ if key == screens.down => @cursor.row = min(@cursor.row + 1, @side - 1)
    _ if key == screens.left => @cursor.column = max(@cursor.column - 1, 0)
    _ if key == screens.right => @cursor.column = min(@cursor.column + 1, @side - 1)
    "\t" => @direction = Direction.all[(Int(@direction) + 1) % 4]
    "-" => @direction = :row
    "|" => @direction = :column
    "\\" => @direction = :falling
    "/" => @direction = :rising
    "\r" if @can_fly() => @flown.push((@direction, @line(@direction)))
    "x" => @mark([@cursor], if mark == :dry { :unknown } else { :dry })
    "o" => @mark([@cursor], if mark == :wet { :unknown } else { :wet })
    " " => @mark([@cursor], Soil.all[(Int(mark) + 1) % 3])
    "X" => @mark(blanks, :dry)
    "O" => @mark(blanks, :wet)
    "\x7f" | "\x1b[3~" => @mark([@cursor], :unknown)
    "u" if @history.size > 1 => _ = @history.pop()
    else => {}
  }
}

fn Model.count_marked(self, places: [Place], soil: Soil) -> Int {
  places.count(place => @mark_at(place) == soil)
}

fn Model.total(self, direction: Direction, places: List<Place>) -> Total {
  count = places.count(place => @dry.has(place))
  least = @count_marked(places, :dry)
  most = places.size - @count_marked(places, :wet)
  sign: Char = if least == count { '✓' } else if least < count <= most { ' ' } else { '!' }
  Total { direction, places, count, sign }
}

// Returns what the side panel should say of the line through the cursor in this direction.
fn Model.reading(self, direction: Direction) -> Text {
  places = @line(direction)
  if not @flown.has((direction, places)) { return "not flown" }
  total = @total(direction, places)
  "{@count_marked(places, :dry)} of {total.count} dry {total.sign}".trim()
}

fn Model.plot_text(self, place: Place) -> Text {
  symbol = if @ditches.has(place) { "◆" } else { [" ", "x", "~"][Int(@mark_at(place))] }
  if place == @cursor { "[{symbol}]" } else { " {symbol} " }
}

fn Model.expect_play(self, screen: Str) {
  board = Board.on(screen)
  expect Set.of(board.totals())
    == Set.of(@flown.map(((direction, line)) => @total(direction, line)))
  for place in screens.places(@side) {
    is_under_drone = board.plot_text(place) == "o+o" and @line(@direction).has(place)
    expect board.plot_text(place) == @plot_text(place) or is_under_drone
  }

  left = battery - @flown.size
  expect screen.contains("Battery: {left} of {battery} passes left") and screen.count("■") == left

  (top, _) = screens.panel_corner(screen)
  for direction in Direction.all {
    line = screen.lines()[top + 3 + Int(direction)]
    expect line.trim().ends_with(@reading(direction))
    expect line.contains("▸") == (direction == @direction)
  }
}

// Returns a plot's symbol once the field is watered, and the words beside that in the side panel.
fn Model.outcome(self, place: Place) -> (Text, Text) {
  match (@dry.has(place), @mark_at(place) == :dry) {
    (true, true) => ("Ψ", "dry, and saved")
    (true, false) => ("†", "dry, and missed")
    (false, true) => ("≈", "wet, and flooded")
    (false, false) => ("\"", "wet, and left alone")
  }
}

fn Model.expect_reveal(self, screen: Str) {
  board = Board.on(screen)
  places = screens.places(@side)
  for place in places {
    (symbol, meaning) = @outcome(place)
    count = places.count(other => @outcome(other) == @outcome(place))
    expect board.plot_text(place) == if @ditches.has(place) { " ◆ " } else { " {symbol} " }
    expect screen.contains("{symbol}  {"{count}".pad_start(2)} {meaning}")
  }

  is_won = places.all(place => @dry.has(place) == (@mark_at(place) == :dry))
  expect screen.contains("A perfect survey!") == is_won
  expect screen.contains("Battery: {battery - @flown.size} of")
}

fn places_of(plots: [grid.Plot]) -> List<Place> {
  plots.map(plot => Place { row: plot / 8, column: plot % 8 })
}

test "the screen agrees with a plain model after every key" (seed: Int) {
  set_time_limit(120s)
  var rng = random.new(seed)
  side = rng.between(2, 8)
  paddy = field.grow(side, 2, rng.between(2, side * side), edit rng)
  var state = screens.app_playing(Game.new(paddy, battery))
  var model = Model {
    side,
    ditches: places_of(paddy.ditches),
    dry: places_of(paddy.dry),
    history: [Map()],
  }

  for _ in 0..rng.below(120) {
    key = keys[rng.below(keys.size)]
    is_flight = key == "\r" and model.can_fly()
    model.press(key)
    sent = encodings(key)
    screen = type_keys(edit state, sent[rng.below(sent.size)])
    model.expect_play(screen)
    count = model.total(model.direction, model.line(model.direction)).count
    expect screen.contains(" has {count} dry plot") == is_flight
  }

  unmet = model.flown.count(((direction, line)) => model.total(direction, line).sign != '✓')
  question = type_keys(edit state, "w")
  expect question.contains("Water the {model.count_marked(screens.places(side), :dry)} plots")
  expect question.contains(" {unmet} total") == (unmet > 0)
  model.expect_reveal(type_keys(edit state, "y"))
}
