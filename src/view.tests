import colors
import random
import extra/tui { Color, Event, Key, Mods }
import ./field { Field }
import ./helpers { field_of }
import ./hint { Hint }
import ./screens {
  down, frame_after, left, nursery, render, right, screen_after, small_app, type_keys, up,
}

// Returns the same field, after a round on it has been closed.
fn small_practice() -> App {
  var closed = small_app()
  _ = type_keys(edit closed, "wy")
  App { ..small_app(), book: closed.book, is_practice: true }
}

test "the arrows move the cursor, which stops at the edges" {
  expect screen_after("{down}{down}{up}").contains("▸ ─ row 2")
  expect screen_after("{up}{left}|").contains("▸ │ column A")
  expect screen_after("{right.repeat(9)}|").contains("▸ │ column D")
}

test "Tab turns the drone, and each direction has a key of its own" {
  expect screen_after("{down}\t\t").contains("▸ \u{2572} diagonal A2-C4")
  expect screen_after("{down}\t\t\t") == screen_after("{down}/")
  expect screen_after("\t\t\t\t") == screen_after("\\-")
}

test "Enter flies the aimed line, until the battery is flat" {
  screen = screen_after("\r")
  expect screen.contains("Row 1 has 2 dry plots.") and screen.contains("5 of 6 passes left")
  expect screen_after("\r\r").contains("You've flown this line already.")
  expect screen_after("\r\t\r\t\r\t\r{down}\r\t\r{down}\r").contains("The battery is flat.")
}

test "a corner plot is a diagonal by itself, and costs a charge" {
  var state = nursery(1)
  panel = screens.side_panel(type_keys(edit state, "{down}{right}".repeat(4) + "/\r"))
  expect panel.contains("Corner E5 has 1 dry plot.") and panel.contains("corner E5 0 of 1 dry")
  expect panel.contains("11 of 12 passes left")
}

test "flown diagonals leave their tracks on the banks" {
  screen = screen_after("\\\r{right}/\r|").lines()[3..8].map(line => line.char_list())
  joints = [0, 2, 4].map(y => "{screen[y][4]}{screen[y][8]}{screen[y][12]}")
  expect joints == ["4┬\u{2571}", "├╳┼", "\u{2571}┼\u{2572}"]
}

test "a total agrees or clashes as marks are typed" {
  expect screen_after("\r").contains("1 of 2 dry")
  expect screen_after("\r{right}x").contains("─ ◆ ─[x]─   ─   ─ 2✓")
  expect screen_after("\r{right}x{right}x").contains("3 of 2 dry !")
  expect screen_after("\rO").contains("─[◆]─ ~ ─ ~ ─ ~ ─ 2!")
}

test "a mark can be cycled, cleared or undone" {
  blank = screen_after(right)
  expect screen_after("{right}  ") == screen_after("{right}o")
  expect screen_after(right + each("   ", "xx", "o\x7f", "Xu")) == blank
}

test "Backspace clears a mark on a terminal that sends it as Ctrl-H" {
  expect screen_after("{right}x\x08") == screen_after(right)
}

test "filling a line leaves its marks alone" {
  expect screen_after("{right}oX").contains("─ ◆ ─[~]─ x ─ x ─")
}

test "watering asks first, and warns of totals that don't agree" {
  expect screen_after("\rw").contains("Water the 2 plots marked dry")
  expect screen_after("\rw").contains("1 total doesn't")
  expect screen_after("w\r") == screen_after("")
}

test "the reveal shows missed and flooded plots, and ends the play" {
  screen = screen_after("{down}xwy")
  expect screen.contains("│ ≈ │ † │ \" │ \" │") and screen.contains("4 dry, and missed")
  expect screen_after("{down}xwy\rxuw") == screen
}

test "a healthy plot can be seen on a terminal with 16 colors" {
  var state = small_app()
  runs = screens.runs_shown(frame_after(edit state, "wy"), :ansi16)
  healthy = runs.first_where(run => run.text == " \" ") else panic("there's no healthy plot")
  expect healthy.style.color != healthy.style.background
}

// Returns the color that this is a shade of, if it's one of the eight bright ones.
fn hue(color: Color) -> Color {
  basic: List<Color> = [:black, :red, :green, :yellow, :blue, :magenta, :cyan, :white]
  if color is :numbered(number) and number < 16 { basic[number % 8] } else { color }
}

test "all that's on the screen stands out from its background, in any palette" {
  palette = each(colors.ColorSupport.all)
  var state = small_practice()

  // This tour has every mark, verdict and outcome, the drone, a hint, each page and each question.
  tour = "\r,{right},x,{right},x,{right},o,{down},|,\r,h,?,?,q,n,n,n,l,l,w,y".split(',')
  var lost = List<Text>()
  for key in tour {
    for run in screens.runs_shown(frame_after(edit state, key), palette) {
      Style { color, background, .. } = run.style
      if background != :usual and hue(color) == hue(background) { lost.push_unique(run.text) }
    }
  }

  expect lost == []
  expect Outcome.all.all(outcome => state.game.count(outcome) > 0)
}

test "the right marks win" {
  expect screen_after("{right}x{down}x{down}x{right}xwy").contains("A perfect survey!")
}

test "the first round in README.md shows its picture, and wins three stars" {
  var state = nursery(2)
  passes = "\r" + "{down}\r".repeat(4) + "|\r" + "{right}\r".repeat(3)
  expect screens.rows(type_keys(edit state, passes + "x{up}{right}x{left}{left}x"))[1..14] == [
    "A B C D E Battery: 3 of 12 passes left",
    "╭───┬───┬─│─┬───┬───╮ ■■■·········",
    "1 │ │ │ │ │ │ 0✓",
    "├───┼───┼─│─┼───┼───┤ ─ row 4 3 of 3 dry ✓",
    "2 │ │ │ │ │ │ 0✓ ▸ │ column C 1 of 2 dry",
    "├───┼───┼─│─┼───┼───┤ \u{2572} diagonal A2-D5 not flown",
    "3 │ │ │ │ │ │ 2 \u{2571} diagonal B5-E2 not flown",
    "├───┼───┼─│─┼───┼───┤",
    "4 │ │ │[x]│ ◆ │ x │ 3✓",
    "├───┼───┼─│─┼───┼───┤",
    "5 │ │ │ │ x │ │ 1✓",
    "╰───┴───┴─│─┴───┴───╯",
    "0✓ 0✓ 2 3",
  ]

  harvest = screens.side_panel(type_keys(edit state, "{up}x{right}xwy"))
  expect harvest.contains("A perfect survey! ★★★ 3 stars")
}

test "quitting asks first if passes would be lost" {
  var state = small_practice()
  expect type_keys(edit state, "\rq").contains("Quit, and leave")
}

fn quits_after(keys: Str, size: (Int, Int) = (80, 24)) -> Bool {
  var state = small_practice(), session = ui.Session.new(size)
  state.fly()
  session.send_keys(keys)
  _ = render(edit state, edit session)
  session.has_quit()
}

test "only y gives up a round, and q needs no answer after watering or in a small window" {
  expect quits_after("qy") and quits_after("wyq") and quits_after("q", (79, 24))
  expect not quits_after("q" + each("", "n", "q", "\r", " "))
}

test "a hint aims the drone, but doesn't fly it" {
  screen = screen_after("hh")
  expect screen.contains("▸ ─ row 2") and screen.contains("6 of 6 passes left")
}

test "a hint points at its plots, stays while the cursor moves, and marks them if asked again" {
  expect screen_after("|\rh{right}").contains("│( )│[ ]│")
  expect screen_after("|\rh{right}").contains("Column A has 1 dry plot")
  expect screen_after("|\rhh{up}") == screen_after("|\rO")
}

test "a hint from one total aims along that line" {
  expect screen_after("|\r-h").contains("▸ │ column A")
}

test "a hint goes once a pass or a mark may have changed it" {
  expect screen_after("h{right}").contains("I can't get any more")
  expect not screen_after("h" + each("\r", "x") + right).contains("I can't get any more")
}

test "hints and passes are counted at the end" {
  expect screen_after("|\rhhhwy").contains("You flew 1 pass, and took 2 hints.")
}

test "only a win is compared with par" {
  expect screen_after("\r{right}x{down}x{down}x{right}xwy")
    .contains("You flew 1 pass, 3 under par, and")
  expect screen_after("\r\t\r\t\r\t\r{right}\rx{down}x{down}x{right}xwy")
    .contains("You flew 5 passes, 1 over par, and")
  expect not screen_after("\rwy").contains("under par")
}

test "every hint on the way to a win fits the screen" (number: puzzle.FieldNumber) {
  set_time_limit(120s)
  var state = App.new(puzzle.deal(:delta, number))
  while not state.game.is_watered {
    expect not type_keys(edit state, "h").contains("…")
    for key in keys_to_follow(state.hint else panic("no hint")) {
      _ = controls.press(edit state, key)
    }
  }

  expect type_keys(edit state, "").contains("A perfect survey!")
}

fn keys_to_follow(shown: Hint) -> List<Key> {
  match shown {
    :fly(_) => [:enter]
    :ready_to_water => [:char('w'), :char('y')]
    :deduction(_) => [:char('h')]
    :wrong_marks(_) | :guess(_) => panic("the hints led astray")
  }
}

test "n deals a fresh field at the chosen level" {
  var state = small_practice()
  expect type_keys(edit state, "\rhn").contains("Give up this field")
  expect type_keys(edit state, "3").contains("valley field")
  expect state == App.new(puzzle.deal(:valley, state.field_id.number), small_practice().book)
  expect type_keys(edit state, "wyn\r").contains("18 of 18 passes left")
}

test "each level can be chosen by its number, and kept by Enter" {
  (key, name, side, passes) =
    each((1, "nursery", 5, 12), (2, "terrace", 6, 14), (3, "valley", 7, 18), (4, "delta", 8, 23))
  expect screen_after("n").contains("{key}  {name.pad_end(8)} {side} by {side}, {passes} passes")
  screen = screen_after("n{key}n\r")
  expect screen.contains("{name} field") and screen.contains("{passes} of {passes} passes left")
}

test "a level that doesn't exist leaves the field alone" {
  expect screen_after("n" + each("0", "5", "x", "\x1b")) == screen_after("")
}

test "the help fits the screen, and any key closes it" {
  screen = screen_after("?")
  expect screen.contains("start a new field, or quit") and not screen.contains("…")
  expect screen_after("?\r") == screen_after("")
}

test "Shift-Tab closes the help, and Esc with a quick y leaves the field unwatered" {
  expect screen_after(each("?\x1b[Z", "w\x1by")) == screen_after("")
}

const named_keys: List<Key> = [
  :enter,
  :tab,
  :backspace,
  :escape,
  :up,
  :down,
  :left,
  :right,
  :home,
  :end,
  :page_up,
  :page_down,
  :insert,
  :delete,
  :function(1),
]

// Returns each key with each set of modifiers, but for those that interrupt, redraw and suspend.
fn keystrokes() -> List<Event> {
  keys = named_keys + List.filled_by(95, index => Key.char(Char(u8(' ' + index))))
  keys
    .flat_map(key => Mods.all.map(mods => Event.key(key, mods)))
    .filter(event => event is not :key(:char('c' | 'l' | 'z'), :ctrl))
}

table answers_to(opener: Str) -> List<Key> {
  "w" or "q" => [:char('y')]
  "l"        => [:up, :down, :enter, :char('d')]
  "n"        => [:char('1'), :char('2'), :char('3'), :char('4'), :enter]
  else       => []
}

test "every key but an answer goes back from the help, the logbook or a question, and does nothing else" {
  set_time_limit(120s)
  opener = each("?", "w", "q", "n", "l")
  var playing = small_practice()
  _ = type_keys(edit playing, "\r{right}x")
  for event in keystrokes() {
    if event is :key(key, :plain) and answers_to(opener).has(key) { continue }
    var state = copy playing, session = ui.Session.new((80, 24))
    session.send_keys(opener)
    session.send_event(event)
    _ = render(edit state, edit session)
    expect state == playing and not session.has_quit()
  }
}

test "redrawing or suspending leaves a question open" {
  expect screen_after("w" + each("\x0c", "\x1a")) == screen_after("w")
}

test "a key with a modifier doesn't fly or mark" {
  expect screen_after(right + each("\x1b\r", "\x1bx", "\x18", "\x1b[Z")) == screen_after(right)
}

test "a small window is asked to grow, and play waits" {
  var state = small_app(), session = ui.Session.new(each((79, 24), (80, 23), (30, 5)))
  session.send_keys("\r")
  frame = render(edit state, edit session)
  expect frame.text().contains("Please make the window") and state == small_app()
}

test "a small window still says that a round isn't saved" {
  var state = App { ..small_app(), save_failure: :full }, session = ui.Session.new((30, 5))
  frame = render(edit state, edit session)
  expect frame.text().contains("Not saved") and frame.text().contains("Please make the window")
}

test "q's question fits under the longest reveal, whatever the reason" {
  var state = nursery(2)
  won = screens.side_panel(type_keys(edit state, screens.mark_dry("C3 D3 C4 E4 D5") + "wy"))
  failure = each(Failure.all)
  state = App { ..state, save_failure: failure, page: :field(:quit) }
  asking = screens.side_panel(type_keys(edit state, ""))
  expect asking.starts_with(won) and asking.ends_with("{failure.reason[1..]}.")
}

test "the drone crosses its line from left to right, and leaves" {
  var state = small_app(), session = ui.Session.new((80, 24)), rows = List<Int?>()
  session.send_keys("{down}{down}/\r")
  for _ in 0..4 {
    frame = render(edit state, edit session)
    rows.push(frame.text().lines().find_where(line => line.contains("o+o")))
    session.advance(time_over_plot)
  }

  expect rows == [8, 6, 4, none] and session.next_timeout() is none
}

test "a hint offers to clear a mark that the passes rule out" {
  expect screen_after("{down}|\rxh").contains("Your passes rule out")
  expect screen_after("{down}|\rxhh") == screen_after("{down}|\rxx")
  expect screen_after("{down}|\rXhh") == screen_after("{down}|\rXu")
}

test "a hint suggests a pass for the last charge" {
  var state = App { ..small_app(), game: Game.new(field_of("D# .."), 1) }
  expect type_keys(edit state, "h").contains("flying it.")
}

test "a hint doesn't suggest a pass that the battery can't pay for" {
  var state = App { ..small_app(), game: Game.new(field_of("D# .."), 0) }
  expect type_keys(edit state, "h").contains("Fill in")
}

test "the hint that says to guess gives both rules, and fits the screen" {
  var state = App.new(puzzle.deal(:terrace, 60))
  _ = type_keys(edit state, "\r{down}".repeat(6) + "|" + "\r{right}".repeat(6) + "h")
  while state.hint is some(shown) and shown is not :guess(_) {
    _ = type_keys(edit state, if shown is :fly(_) { "\rh" } else { "hh" })
  }

  expect screens.side_panel(type_keys(edit state, "")).ends_with(
    "I can't get any more from your passes, and the battery is flat. Fill in the rest, and press w. "
      + "Every total must agree, and every dry plot must join a ditch."
  )
}

test "marking a blocked ditch says why nothing changed" {
  expect screen_after("o").contains("This plot's ditch is blocked")
}

test "the farmer's verdict fits the mistakes" {
  expect screen_after("X{down}X{down}Xwy").contains("The rice will")
  expect screen_after("{right}|Xwy").contains("We saved most")
  expect screen_after("wy").contains("It will be a thin")
}

test "no keys change the field, or let play go on after watering" (choices: List<u8>) {
  keys = [up, down, left, right, "\t", "\r", "x", "o", "X", "O", " ", "u", "h", "?", "wy"]
  var state = small_app(), watered: Game? = none
  for choice in choices.first_items(60) {
    _ = type_keys(edit state, keys[choice % keys.size])
    expect watered is none or watered == state.game
    if state.game.is_watered { watered = state.game }
  }

  state.game.water()
  expect grid.plots(4).filter(plot => state.game.outcome(plot) is some(:saved | :withered))
    == field_of("D#.. .#.. .##. ...D").dry.sorted()
}

// Returns a field with the same ditches that differs in a few plots, so that many totals are the
// same.
fn near_twin(paddy: Field, edit rng: random.Rng) -> Field {
  var twin = Field.new(paddy.side)
  for plot in paddy.dry[..paddy.dry.size - rng.below(3)] {
    if paddy.ditches.has(plot) { twin.block_ditch(plot) } else { twin.spread_to(plot) }
  }

  fringe =
    grid.plots(paddy.side).filter(plot => twin.can_spread_to(plot) and not paddy.is_dry(plot))
  for plot in rng.sample(fringe, rng.between(1, 2)) { twin.spread_to(plot) }
  twin
}

test "two fields with the same totals look the same until they're watered" (seed: Int) {
  set_time_limit(120s)
  var rng = random.new(seed)
  paddy = field.grow(5, 2, rng.between(5, 12), edit rng)
  twin = near_twin(paddy, edit rng)
  if Set.of(twin.dry) == Set.of(paddy.dry) { return }
  start = if rng.chance(0.5) { small_app() } else { small_practice() }
  var a = App { ..start, game: Game.new(paddy, 8) }
  var b = App { ..start, game: Game.new(twin, 8) }

  // Random keys would seldom find the answer, which is when a leak is likeliest.
  if rng.chance(0.5) {
    a.game.mark(paddy.dry, :dry)
    b.game.mark(paddy.dry, :dry)
  }

  keys =
    [up, down, down, left, right, right] + "\t \r \r \r h h h x o X O u ? w q n l".split(' ').list()
  for _ in 0..60 {
    key = keys[rng.below(keys.size)]
    if key == "q" and a.stake() == :nothing { continue }
    if key == "\r" and a.page is :field(some(:new_field)) | :logbook(_, _) { continue }
    if key == "\r" and paddy.count_dry(a.aimed_line()) != twin.count_dry(a.aimed_line()) {
      continue
    }

    expect frame_after(edit a, key).runs() == frame_after(edit b, key).runs() and a.hint == b.hint
    expect a.book == b.book
  }

  expect type_keys(edit a, "-wy") != type_keys(edit b, "-wy")
}

test "the title has the level, the number and par" {
  expect screen_after("").contains("nursery field 1, par 4")
}
