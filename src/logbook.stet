// The rounds that have been kept, and what they add up to.
import ./moves { Moves }
import ./puzzle { FieldId, Level }

// A closed round can't be resumed, so only its result is kept.
pub type State = open(Moves) | won(passes: Size) | lost(passes: Size)

pub data Round { field: FieldId, par: Size, hints: Size, state: State }

pub const max_stars = 3

pub type Stars = Int where 0 <= it <= max_stars

pub fn Round.is_closed(self) -> Bool { @state is not :open(_) }

pub fn Round.is_won(self) -> Bool { @state is :won(_) }

pub fn Round.passes(self) -> Size {
  match @state {
    :open(made) => made.flights.size
    :won(passes) | :lost(passes) => passes
  }
}

pub fn Round.stars(self) -> Stars {
  if not @is_won() { return 0 }
  1 + Int(@passes() <= @par) + Int(@hints == 0)
}

// Returns whether its level allows this round. Checking more would mean dealing its field.
pub fn Round.is_possible(self) -> Bool {
  level = @field.level
  level.can_have_par(@par) and match @state {
    :open(made) => made.are_possible(level.side, level.allowance)
    :won(passes) | :lost(passes) => passes <= level.allowance
  }
}

// The rounds are in the order that they last changed. Watering is a round's last change, so the
// closed ones are in the order of watering. They're Frozen since each key copies the logbook.
pub type Logbook { pub readonly rounds: List<Frozen<Round>> = [] }

pub fn Logbook.new() -> Logbook { Logbook {} }

// Returns none if two of the rounds are on one field.
pub fn Logbook.of(take rounds: List<Frozen<Round>>) -> Logbook? {
  var fields = Set<FieldId>()
  for round in rounds {
    if not fields.add(round.field) { return none }
  }

  Logbook { rounds }
}

pub fn Logbook.round_on(self, field: FieldId) -> Frozen<Round>? {
  @rounds.first_where(round => round.field == field)
}

pub fn Logbook.last_open(self) -> Frozen<Round>? {
  @rounds.last_where(round => not round.is_closed())
}

// Returns the round in this row of the list, which has the last changed first.
pub fn Logbook.listed(self, row: Size) -> Frozen<Round>? { @rounds.get(@rounds.size - 1 - row) }

// Keeps this as its field's round, unless that's closed.
pub fn Logbook.keep(edit self, take round: Round) {
  if @round_on(round.field) is some(kept) and kept.is_closed() { return }
  @rounds.retain(other => other.field != round.field)
  @rounds.push(Frozen.of(round))
}

// Returns the first field of its level, from this one on and round again, that isn't in the
// logbook. If they all are, it returns this one.
pub fn Logbook.unplayed_from(self, first: FieldId) -> FieldId {
  played = Set.of(@rounds.map(round => round.field))
  for number in first.number..=puzzle.max_field_number {
    if not played.has(FieldId { ..first, number }) { return FieldId { ..first, number } }
  }

  for number in 1..first.number {
    if not played.has(FieldId { ..first, number }) { return FieldId { ..first, number } }
  }

  first
}

// A run is of wins in a row.
pub data Tally {
  won: Size = 0,
  closed: Size = 0,
  stars: Size = 0,
  run: Size = 0,
  best_run: Size = 0,
}

pub fn Logbook.tally(self, level: Level) -> Tally {
  var tally = Tally {}
  for round in @rounds {
    if round.field.level != level or not round.is_closed() { continue }
    tally.closed += 1
    tally.won += Int(round.is_won())
    tally.stars += round.stars()
    tally.run = if round.is_won() { tally.run + 1 } else { 0 }
    tally.best_run = max(tally.best_run, tally.run)
  }

  tally
}
