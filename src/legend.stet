// The keys that are listed at the bottom of the screen.
import ./app { App }
import ./logbook { Round }
import ./puzzle { Level }

// Returns the keys that work now and what they do.
pub fn rows(state: App) -> List<List<(Text, Text)>> {
  match state.page {
    :field(none) if state.game.is_watered => [[("n", "new field"), ("l", "logbook"), ("q", "quit")]]
    :field(none) => playing_rows()
    :field(some(:new_field)) => [
      [
        ("1-{Level.all.size}", "choose a level"),
        ("Enter", "same level"),
        ("other keys", "go back"),
      ],
    ]
    :field(some(:water | :quit)) | :logbook(_, some(_)) => [
      [("y", "yes"), ("other keys", "go back")],
    ]
    :help => [[("any key", "go back")]]
    :logbook(row, none) => [logbook_row(state.book.listed_at(row))]
  }
}

fn logbook_row(chosen: Frozen<Round>?) -> List<(Text, Text)> {
  round = chosen else return [("Esc", "go back")]
  if round.is_closed() {
    [("Up Down", "choose"), ("Enter", "practice"), ("other keys", "go back")]
  } else {
    [("Up Down", "choose"), ("Enter", "resume"), ("d", "drop"), ("other keys", "go back")]
  }
}

fn playing_rows() -> List<List<(Text, Text)>> {
  [
    [
      ("arrows", "move"),
      ("Tab", "turn"),
      ("Enter", "fly"),
      ("h", "hint"),
      ("w", "water"),
      ("n", "new"),
      ("?", "help"),
      ("q", "quit"),
    ],
    [
      ("x", "dry"),
      ("o", "wet"),
      ("Space", "cycle"),
      ("X O", "fill the line"),
      ("u", "undo"),
      ("l", "logbook"),
    ],
  ]
}
