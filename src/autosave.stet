// When the logbook is saved in play.
import extra/tui { Key }
import ./app { App }
import ./controls { asks_to_drop }
import ./puzzle { FieldId }
import ./save { Saves }

// Presses a key, and saves whatever it has changed before the screen can show that.
pub fn handle(edit state: App, key: Key) {
  spec was = old state

  // The logbook always has the round as it is, and stays one that a save can hold.
  claim if was.is_kept() { state.is_kept() }
  claim if was.fits_levels() { state.fits_levels() }
  claim if was.is_consistent() { state.is_consistent() }

  // Unless the screen is to say "Not saved", the logbook is the one that was last saved.
  claim state.is_unsaved()
    or (not was.is_unsaved() and state.book == was.book and Saves.store never called)
    or (last Saves.store(book) returned :stored and book == state.book)

  // Before q warns that play would be lost, it has just tried to save it.
  claim if state.page is :field(some(:quit)) and state.is_unsaved() {
    Saves.store(state.book) called
  }

  // No key changes a closed round, or any round but the one that's being played or dropped.
  claim every field: FieldId {
    if (field != state.field_id and not asks_to_drop(was, key, field))
        or (was.book.round_on(field) is some(kept) and kept.is_closed()) {
      state.book.round_on(field) == was.book.round_on(field)
    }
  }

  // A drop takes the chosen round off the list, and changes no other, nor their order.
  claim every field: FieldId {
    if asks_to_drop(was, key, field) { state.book.is_after_drop(was.book, field) }
  }

  // A dropped round stays so until its field is being played, with something that it doesn't have.
  claim every field: FieldId {
    if was.is_kept() and was.book.round_on(field) is some(kept) and kept.is_dropped() {
      state.book.round_on(field) == kept
        or (field == state.field_id and not state.is_described_by(kept.value))
    }
  }

  // No key makes the logbook forget a charge that was spent or a hint that was taken.
  claim every field: FieldId {
    if was.is_kept() and was.book.round_on(field) is some(kept) {
      state.book.round_on(field) is some(now)
        and now.passes() >= kept.passes()
        and now.hints >= kept.hints
    }
  }

  before = state.round()
  followup = controls.press(edit state, key)
  if followup is :wants_to_quit {
    // If this works, q goes on as if saving had never failed.
    if state.is_unsaved() { state.save() }
    controls.quit_or_ask(edit state)
  }

  // Practice isn't kept, but a change to it is another chance to save the other rounds.
  if followup is :dropped_round
      or state.keep_round()
      or (state.is_unsaved() and state.round() != before) {
    state.save()
  }
}
