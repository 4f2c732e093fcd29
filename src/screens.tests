// Lets tests type at the game, and read its screen as a player does. The reading goes by the
// letters and numbers that are shown around the field, and shares no geometry with the code that
// draws it.
import colors { ColorSupport }
import extra/term_ui as ui
import extra/tui { Frame, Run }
import ./app { App }
import ./game { Game }
import ./grid { Direction }
import ./helpers { field_of }
import ./logbook { Logbook }
import ./puzzle { FieldId, FieldNumber }
import ./save { Saves }
import ./view

pub const up = "\x1b[A"
pub const down = "\x1b[B"
pub const right = "\x1b[C"
pub const left = "\x1b[D"
pub const escape = "\x1b"

// Stands in for the save, in tests that are about something else.
data NoFile {}

NoFile is Saves {
  fn store(self, _book: Logbook) -> Saves.store { :stored }

  fn place(self) -> Text { "nowhere" }
}

// Returns the interface on a field that a test has made, which it calls nursery 1.
pub fn app_playing(take game: Game, par: Size = 1) -> App {
  App { game, field_id: FieldId { level: :nursery, number: 1 }, par }
}

pub fn small_app() -> App {
  app_playing(Game.new(field_of("D#.. .#.. .##. ...D"), 6), par: 4)
}

pub fn nursery(number: FieldNumber, book: Logbook = Logbook.new()) -> App {
  App.new(puzzle.deal(:nursery, number), book)
}

// Handles what has been sent to the session, which needs no terminal, and draws the screen.
pub fn render(edit state: App, edit session: ui.Session) -> Frame {
  session.render((edit provider) => with ui.View = edit provider, Saves = NoFile {} {
    view.show(edit state)
  })
}

// Types these keys, and returns what's then on the screen.
pub fn frame_after(edit state: App, keys: Str) -> Frame {
  var session = ui.Session.new((80, 24))
  session.send_keys(keys)
  render(edit state, edit session)
}

pub fn type_keys(edit state: App, keys: Str) -> Text { frame_after(edit state, keys).text() }

pub fn screen_after(keys: Str, start: App = small_app()) -> Text {
  var state = copy start
  type_keys(edit state, keys)
}

// Returns the game on this nursery field, once these keys have been typed.
pub fn after(keys: Str, number: FieldNumber, book: Logbook = Logbook.new()) -> App {
  var state = nursery(number, book)
  _ = type_keys(edit state, keys)
  state
}

// Returns the keys that move the cursor to this plot from anywhere.
fn keys_to(name: Str) -> Text {
  up.repeat(7) + left.repeat(7) + down.repeat(name[1] - '1') + right.repeat(name[0] - 'A')
}

// Returns the keys that fly each of these rows and columns, as in "2 C".
pub fn fly(lines: Str) -> Text {
  lines.words()
    .map(line => if line[0].is_digit() {
      keys_to("A{line}") + "-\r"
    } else {
      keys_to("{line}1") + "|\r"
    })
    .join("")
}

// Returns the keys that mark each of these plots dry, as in "C2 D2".
pub fn mark_dry(plots: Str) -> Text { plots.words().map(name => keys_to(name) + "x").join("") }

// Returns a frame's text, in the colors that a terminal with this palette would show.
pub fn runs_shown(frame: Frame, palette: ColorSupport) -> List<Run> {
  var terminal = tui.Pane.new(80, 24, 0)
  _ = terminal.push(frame.runs().map(row => tui.format_runs(row, palette)).join("\r\n"))
  terminal.frame(0).runs().flat_map(row => row)
}

// Returns the line and the column where the side panel begins, which is with the battery.
pub fn panel_corner(screen: Str) -> (Size, Size) {
  lines = screen.lines()
  top = lines.find_where(line => line.contains("Battery")) else panic("no battery in {screen}")
  (top, lines[top].cut_text("Battery").0.size)
}

// Returns the words to the right of the field and above the keys, as one line.
pub fn side_panel(screen: Str) -> Text {
  lines = screen.lines()
  (top, edge) = panel_corner(screen)
  bottom = lines.find_last_where(line => line.contains(" fly ")) else lines.size - 1
  beside = lines[top..bottom].map(
    line => line.pad_end(edge).char_list()[edge..].map(cell => "{cell}").join("")
  )
  beside.join(" ").words().list().join(" ")
}

// Returns the lines that aren't blank, with one space between words.
pub fn rows(screen: Str) -> List<Text> {
  screen.lines().filter(line => not line.is_blank()).map(line => line.words().list().join(" "))
}

pub fn charges_on(shown: Str) -> Int {
  side_panel(shown).words().get(1)?.to_int() else panic("no battery in {shown}")
}

// Returns the rows of the logbook's list, from those of the screen.
pub fn listed(shown: [Text]) -> List<Text> {
  end = shown.find_where(row => row.starts_with("Not saved:")) else shown.size - 1
  copy shown[7..end]
}

// A plot's row and column, counting from 0.
pub data Place { row: Int, column: Int }

// A number at the field's edge, the sign after it, and the plots that it seems to be about.
pub data Total { direction: Direction, places: List<Place>, count: Int, sign: Char }

// The part of the screen that's left of the side panel, from the column letters down.
pub type Board { cells: List<List<Char>>, letter_xs: List<Int>, number_ys: List<Int> }

pub fn Board.on(screen: Str) -> Board {
  lines = screen.lines()
  (top, width) = panel_corner(screen)
  cells =
    lines[top..lines.size - 2].map(line => copy (line + " ".repeat(width)).char_list()[..width])

  letter_xs = "ABCDEFGH".char_list().filter_map(letter => cells[0].find(letter))
  number_ys = "12345678".char_list()
    .filter_map(number => cells.find_where(row => row[1] == ' ' and row[2] == number))

  Board { cells, letter_xs, number_ys }
}

pub fn places(side: Int) -> List<Place> {
  List.filled_by(side * side, index => Place { row: index / side, column: index % side })
}

// Returns the three characters that a plot is drawn with.
pub fn Board.plot_text(self, place: Place) -> Text {
  (x, y) = (@letter_xs[place.column], @number_ys[place.row])
  @cells[y][x - 1..x + 2].map(cell => "{cell}").join("")
}

pub fn Board.totals(self) -> List<Total> {
  var found = List<Total>()
  for y, row in @cells {
    for x, cell in row {
      count = cell.to_digit(10) else continue
      is_row_number = x < @letter_xs[0] and @number_ys.has(y)
      if is_row_number { continue }

      // A total that's short has no sign, so a bank or a track may show in its place.
      sign = if row[x + 1] is '✓' | '!' { row[x + 1] } else { ' ' }
      direction = @direction_of(x, y)
      found.push(Total { direction, places: @places_beside(x, y, direction), count, sign })
    }
  }

  found
}

// A diagonal's total has a slash before it. Any other is level with its row, or under its column.
fn Board.direction_of(self, x: Int, y: Int) -> Direction {
  match @cells[y][x - 1] {
    '\u{2572}' => :falling
    '\u{2571}' => :rising
    else => if @number_ys.has(y) { :row } else { :column }
  }
}

// A diagonal is traced from the joint of the banks that's nearest to its total.
fn Board.places_beside(self, x: Int, y: Int, direction: Direction) -> List<Place> {
  joint_xs = @letter_xs.map(center => center - 2) + @letter_xs.map(center => center + 2)
  joint_x = joint_xs.min_by(joint => (joint - x).abs()) else panic("there are no columns")
  places(@letter_xs.size).filter(place => {
    (plot_x, plot_y) = (@letter_xs[place.column], @number_ys[place.row])
    match direction {
      :row => plot_y == y
      :column => plot_x == x
      :falling => plot_x - joint_x == 2 * (plot_y - y)
      :rising => plot_x - joint_x == 2 * (y - plot_y)
    }
  })
}

// Returns the ditches and marks on the board, in reading order.
pub fn marks_on(shown: Str, side: Int) -> Text {
  board = Board.on(shown)
  symbols = places(side).map(place => board.plot_text(place).char_list()[1])
  symbols.filter(symbol => symbol is '◆' | 'x' | '~').map(symbol => "{symbol}").join("")
}
