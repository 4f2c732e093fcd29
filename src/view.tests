// A Session runs the view with no terminal.

const up = "\x1b[A"
const down = "\x1b[B"
const right = "\x1b[C"
const left = "\x1b[D"

// Types these keys, and returns the text that's then on the screen.
fn type_keys(edit state: App, keys: Str) -> Text {
  var session = ui.Session.new((80, 24))
  session.send_keys(keys)
  session.render((edit provider) => with ui.View = edit provider { show(edit state) }).text()
}

fn screen_after(keys: Str) -> Text {
  var state = App {}
  type_keys(edit state, keys)
}

test "the arrows move the cursor, which stops at the edges" {
  expect screen_after("{down}{down}{up}").contains("row 2")
  expect screen_after("{up}{left}|").contains("column A")
  expect screen_after("{right.repeat(9)}|").contains("column F")
}

test "Tab turns the drone, and each direction has a key of its own" {
  expect screen_after("{down}\t\t").contains("diagonal A2-E6")
  expect screen_after("{down}\t\t\t") == screen_after("{down}/")
  expect screen_after("\t\t\t\t") == screen_after("\\-")
}
