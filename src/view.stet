// What the screen shows, and what each key does.
import extra/term_ui as ui
import extra/tui { Key, Style }
import ./app { App }
import ./board

// This runs again after every key or timer, so the state may change only inside a handler.
pub fn show(edit state: App) {
  ui.label(" Passes Over the Paddy", style: Style { color: :green, bold: true })
  ui.row(height: :fill, gap: 1, padding: (0, 1), () => {
    ui.canvas(width: :fixed(board.width), (edit frame) => board.draw(edit frame, state))
    ui.text("Aimed along {state.aimed_line().name()}")
  })

  ui.on_event(event => {
    :key(key, :plain) = event else return false
    press(edit state, key)
    true
  })
}

fn press(edit state: App, key: Key) {
  match key {
    :up => state.move(-1, 0)
    :down => state.move(1, 0)
    :left => state.move(0, -1)
    :right => state.move(0, 1)
    :tab => state.turn()
    :char('-') => state.direction = :row
    :char('|') => state.direction = :column
    :char('\\') => state.direction = :falling
    :char('/') => state.direction = :rising
    :char('q') => ui.quit()
    else => {}
  }
}
