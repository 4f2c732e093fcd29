// What each key does.
part secrecy

import extra/term_ui as ui
import extra/tui { Event, Key }
import ./app { App }
import ./page { FieldQuestion, RoundQuestion }
import ./puzzle { FieldId, FieldNumber, Level }
import ./words

// The keys that play a round, until its field is watered.
fn play(edit state: App, key: Key) {
  spec was = old state
  claim state.book == was.book
    and state.save_failure == was.save_failure
    and state.field_id == was.field_id
    and state.par == was.par
    and state.is_practice == was.is_practice
  claim state.game.continues(was.game) and state.game.is_watered == was.game.is_watered
  claim was.hints_taken <= state.hints_taken <= was.hints_taken + 1
  claim if was.is_consistent() {
    App { ..state, hint: if state.game == was.game { state.hint } else { none } }.is_consistent()
  }

  claim state.game.survey.passes == was.game.survey.passes
    or (key == :enter
      and state.game.survey.passes.map(pass => pass.line)
        == was.game.survey.passes.map(pass => pass.line) + [was.aimed_line()])
  claim if key == :enter and was.game.refusal(was.aimed_line()) is none {
    state.game.charges_left() == was.game.charges_left() - 1
  }

  match key {
    :up => state.move(-1, 0)
    :down => state.move(1, 0)
    :left => state.move(0, -1)
    :right => state.move(0, 1)
    :tab => state.turn()
    :char('-') => state.direction = :row
    :char('|') => state.direction = :column
    :char('\\') => state.direction = :falling
    :char('/') => state.direction = :rising
    :enter => state.fly()
    :char(' ') => state.cycle_mark()
    :char('x') => state.toggle(:dry)
    :char('o') => state.toggle(:wet)
    :char('X') => state.fill_line(:dry)
    :char('O') => state.fill_line(:wet)
    :backspace | :delete => state.mark_cursor(:unknown)
    :char('u') => state.game.undo()
    :char('h') => state.ask_for_hint()
    :char('w') => state.page = :field(:water)
    else => {}
  }
}

// These keys work on the field even once it's watered.
fn command(edit state: App, key: Key) -> Followup {
  match key {
    :char('q') => return :wants_to_quit
    :char('?') => state.page = :help
    :char('n') => state.page = :field(:new_field)
    :char('l') => state.page = :logbook(0, none)
    else => if not state.game.is_watered { play(edit state, key) }
  }

  :nothing
}

// Any key that isn't an answer just closes the question.
fn answer(edit state: App, question: FieldQuestion, key: Key) {
  state.page = :field(none)
  match question {
    :water => if key == :char('y') { state.game.water() }
    :new_field => if chosen_level(key, state.field_id.level) is some(level) {
      go_to(edit state, state.book.unplayed_from(FieldId { level, number: puzzle.random_number() }))
    }
    :quit => if key == :char('y') { ui.quit() }
  }
}

fn chosen_level(key: Key, current: Level) -> Level? {
  claim (result is not none) == (key is :enter | :char('1'..='4'))

  match key {
    :enter => current
    :char(char) => Level.all.get(Int(try char.to_digit(10)) - 1)
    else => none
  }
}

// The choice stops at the ends of the list.
fn browse(edit state: App, row: Size, key: Key) {
  spec was = old state
  claim if key != :enter or was.stake() != :nothing or was.book.listed_at(row) is none {
    state == App { ..was, page: state.page, message: state.message }
  }

  match key {
    :up => if row > 0 { state.page = :logbook(row - 1, none) }
    :down => if state.book.listed_at(row + 1) is not none { state.page = :logbook(row + 1, none) }
    :enter => match state.book.listed_at(row) {
      some(round) if state.stake() != :nothing => state.page = :logbook(row, :go_to(round))
      some(round) => go_to(edit state, round.field)
      none => state.page = :field(none)
    }
    :char('d') => match state.book.listed_at(row) {
      some(round) if round.is_open() => state.page = :logbook(row, :drop_round(round))
      some(_) => state.message = words.cannot_drop
      none => state.page = :field(none)
    }
    else => state.page = :field(none)
  }
}

fn answer_in_logbook(edit state: App, row: Size, question: RoundQuestion, key: Key) -> Followup {
  state.page = :logbook(row, none)
  if key != :char('y') { return :nothing }
  match question {
    :go_to(round) => {
      go_to(edit state, round.field)
      :nothing
    }
    :drop_round(round) => {
      state.drop_round(round.field)

      // The choice is now on the round that was below. If there was none, it moves up.
      if row > 0 and state.book.listed_at(row) is none { state.page = :logbook(row - 1, none) }
      :dropped_round
    }
  }
}

fn go_to(edit state: App, wanted: FieldId) {
  spec was = old state
  claim state.field_id == wanted
    and state.book == was.book
    and state.save_failure == was.save_failure
  claim state.is_consistent() and state.is_kept() and state.hint is none
  claim not state.game.is_watered and state.game.allowance == state.field_id.level.allowance
  claim if was.fits_levels() { state.fits_levels() }
  claim if state.is_practice or was.book.round_on(wanted) is none {
    state.game.charges_left() == state.field_id.level.allowance
  }

  next = App.new(puzzle.deal(wanted.level, wanted.number), state.book)
  state = App { ..next, save_failure: state.save_failure }
}

// Finishes what q began, once there's been a chance to save.
pub fn quit_or_ask(edit state: App) {
  claim state == App { ..old state, page: state.page }

  if state.stake() == :nothing { ui.quit() } else { state.page = :field(:quit) }
}

// Returns the key that an event counts as, or none if it's not for the game.
pub table key_in(event: Event) -> Key? {
  :key(key, :plain)                   => key
  // Some terminals send this for Backspace.
  :key(:char('h'), :ctrl)             => :backspace
  // These interrupt, redraw and suspend, which term_ui does if they're left to it.
  :key(:char('c' | 'l' | 'z'), :ctrl) => none
  // Nothing else is bound to a modifier, so like Esc it only goes back.
  :key(_, _)                          => :escape
  else                                => none
}

// What a key leaves for its caller to finish, since pressing one never saves.
pub type Followup = nothing | dropped_round | wants_to_quit

fn dispatch(edit state: App, key: Key) -> Followup {
  match state.page {
    :field(none) => return command(edit state, key)
    :field(some(question)) => answer(edit state, question, key)
    :help => state.page = :field(none)
    :logbook(row, none) => browse(edit state, row, key)
    :logbook(row, some(question)) => return answer_in_logbook(edit state, row, question, key)
  }

  :nothing
}

// Does what the key means on the page that's showing.
pub fn press(edit state: App, key: Key) -> Followup {
  spec was = old state
  spec is_playing = was.page is :field(none)
  spec is_dealing = asks_for_field(was, key)

  // The cursor stays in the field, and a hint is never left showing once it's out of date.
  claim if was.is_consistent() { state.is_consistent() }

  // Unless another field is asked for, no key changes the field or gives back a charge or a hint.
  claim is_dealing or state.game.continues(was.game)
  claim is_dealing or not was.game.is_watered or state.game == was.game
  claim is_dealing
    or state.hints_taken == was.hints_taken
    or (state.hints_taken == was.hints_taken + 1 and not was.game.is_watered)
  claim is_dealing
    or (state.field_id == was.field_id
      and state.par == was.par
      and state.is_practice == was.is_practice)
  claim state.save_failure == was.save_failure

  // A question in the logbook is about the round that's chosen there.
  claim if state.page is :logbook(row, some(:go_to(asked) | :drop_round(asked))) {
    state.book.listed_at(row) == asked
  }

  // Only a drop that the player has agreed to changes the logbook, and it keeps the round in step.
  claim if was.page is :logbook(_, some(:drop_round(asked)))
      and asks_to_drop(was, key, asked.field) {
    state.book.is_after_drop(was.book, asked.field) and (state.is_kept() or not was.is_kept())
  } else {
    state.book == was.book
  }

  // A field starts unwatered, with its level's whole battery or else as its round was left.
  claim if is_dealing {
    not state.game.is_watered
      and state.is_kept()
      and state.game.allowance == state.field_id.level.allowance
  }

  claim if is_dealing and (state.is_practice or was.book.round_on(state.field_id) is none) {
    state.game.charges_left() == state.field_id.level.allowance
  }

  claim if was.fits_levels() { state.fits_levels() }

  // A new field is one that's neither listed nor dropped, as long as its level has one.
  claim every number: FieldNumber {
    if asks_for_new_field(was, key)
        and was.book.round_on(FieldId { ..state.field_id, number }) is none {
      was.book.round_on(state.field_id) is none
    }
  }

  // Only Enter spends a charge, and what it buys is the aimed line.
  claim is_dealing
    or state.game.survey.passes == was.game.survey.passes
    or (is_playing
      and key == :enter
      and state.game.survey.passes.map(pass => pass.line)
        == was.game.survey.passes.map(pass => pass.line) + [was.aimed_line()])

  claim if is_playing and key == :enter and was.game.refusal(was.aimed_line()) is none {
    state.game.charges_left() == was.game.charges_left() - 1
  }

  // The field is watered only once the player agrees to it, and with the marks as they were.
  claim if state.game.is_watered and not was.game.is_watered {
    was.page is :field(some(:water)) and key == :char('y') and state.game.marks == was.game.marks
  }

  before = copy state.game
  state.message.clear()
  state.flight_path.clear()
  followup = dispatch(edit state, key)

  // A hint stays while the player looks around, and goes once it may be out of date.
  if state.game != before { state.hint = none }
  followup
}

spec fn asks_for_new_field(state: App, key: Key) -> Bool {
  state.page is :field(some(:new_field)) and key is :enter | :char('1'..='4')
}

spec fn asks_for_listed_field(state: App, key: Key) -> Bool {
  match state.page {
    :logbook(row, none) =>
      key == :enter and state.book.listed_at(row) is not none and state.stake() == :nothing
    :logbook(_, some(:go_to(_))) => key == :char('y')
    else => false
  }
}

spec fn asks_for_field(state: App, key: Key) -> Bool {
  asks_for_new_field(state, key) or asks_for_listed_field(state, key)
}

pub spec fn asks_to_drop(state: App, key: Key, field: FieldId) -> Bool {
  state.page is :logbook(_, some(:drop_round(asked)))
    and key == :char('y')
    and asked.field == field
    and state.book.round_on(field) is some(round)
    and round.state is :open(_)
}
