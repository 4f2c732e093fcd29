// The rounds that have been kept, and what they add up to.
import ./moves { Flight, Moves }
import ./puzzle { FieldId, FieldNumber, Level }

// A closed round can't be resumed, so only its result is kept. A dropped round isn't listed and has
// no marks, but its passes and hints are kept, or dropping it would recharge the battery.
pub type State = open(Moves) | won(passes: Size) | lost(passes: Size) | dropped(List<Flight>)

pub data Round { field: FieldId, par: Size, hints: Size, state: State }

pub const max_stars = 3

pub type Stars = Int where 0 <= it <= max_stars

pub fn Round.is_open(self) -> Bool { @state is :open(_) }

pub fn Round.is_closed(self) -> Bool { @state is :won(_) | :lost(_) }

pub fn Round.is_dropped(self) -> Bool { @state is :dropped(_) }

pub fn Round.is_won(self) -> Bool { @state is :won(_) }

pub fn Round.passes(self) -> Size {
  match @state {
    :open(made) => made.flights.size
    :dropped(flights) => flights.size
    :won(passes) | :lost(passes) => passes
  }
}

// Returns whether it has anything that a drop wouldn't take away.
pub fn Round.has_pass_or_hint(self) -> Bool { @passes() > 0 or @hints > 0 }

// Returns the moves that play on its field goes on from, or none if it's closed.
pub fn Round.moves(self) -> Moves? {
  match @state {
    :open(made) => made
    :dropped(flights) => Moves { flights }
    :won(_) | :lost(_) => none
  }
}

// Returns whether it has a mark or a watering, or any pass or hint beyond these.
pub fn Round.has_more_than(self, passes: Size, hints: Size) -> Bool {
  :open(made) = @state else return true
  not made.markings.is_empty() or made.flights.size > passes or @hints > hints
}

pub fn Round.stars(self) -> Stars {
  claim result == match @state {
    :won(passes) if passes <= @par and @hints == 0 => 3
    :won(passes) if passes <= @par or @hints == 0 => 2
    :won(_) => 1
    :lost(_) | :open(_) | :dropped(_) => 0
  }

  if not @is_won() { return 0 }
  1 + Int(@passes() <= @par) + Int(@hints == 0)
}

// Returns whether its level allows this round. Checking more would mean dealing its field.
pub fn Round.is_possible(self) -> Bool {
  level = @field.level
  level.can_have_par(@par) and match @state {
    :open(made) => made.are_possible(level.side, level.allowance)
    :dropped(flights) => Moves { flights }.are_possible(level.side, level.allowance)
    :won(passes) | :lost(passes) => passes <= level.allowance
  }
}

// The rounds are in the order that they last changed. Watering is a round's last change, so the
// closed ones are in the order of watering. They're Frozen since each key copies the logbook.
pub type Logbook { pub readonly rounds: List<Frozen<Round>> = [] }
  // A field has at most one round.
  claim has_no_field_twice(@rounds)

  // A closed round is never changed or removed, and the order of watering stays as it was.
  claim every method {
    closed_among(old @rounds).is_prefix_of(closed_among(@rounds))
  }

pub spec fn has_no_field_twice(rounds: [Frozen<Round>]) -> Bool {
  every index, round in rounds {
    every earlier in 0..index { rounds[earlier].field != round.field }
  }
}

spec fn closed_among(rounds: [Frozen<Round>]) -> [Frozen<Round>] {
  rounds.filter(round => round.state is :won(_) | :lost(_))
}

pub spec fn Logbook.is_possible(self) -> Bool {
  every round in @rounds { round.is_possible() }
}

pub fn Logbook.new() -> Logbook { Logbook {} }

// Returns none if two of the rounds are on one field.
pub fn Logbook.of(take rounds: List<Frozen<Round>>) -> Logbook? {
  claim match result {
    some(book) => book.rounds == old rounds
    none => not has_no_field_twice(old rounds)
  }

  var fields = Set<FieldId>()
  for done, round in rounds {
    invariant every field: FieldId {
      fields.has(field) == any earlier in 0..done { rounds[earlier].field == field }
    }

    if not fields.add(round.field) { return none }
  }

  Logbook { rounds }
}

pub fn Logbook.round_on(self, field: FieldId) -> Frozen<Round>? {
  claim every round in @rounds { (round.field == field) == (result == round) }
  claim if result is some(round) { @rounds.has(round) }

  @rounds.first_where(round => round.field == field)
}

pub fn Logbook.last_open(self) -> Frozen<Round>? {
  claim if result is some(round) { round.state is :open(_) }

  @rounds.last_where(round => round.is_open())
}

// Returns the rounds that the player sees, with the last changed first.
pub fn Logbook.listed(self) -> List<Frozen<Round>> {
  @rounds.filter(round => not round.is_dropped()).reversed()
}

// The game uses these two, since building a long list for each key would slow scrolling.
pub fn Logbook.listed_count(self) -> Size {
  claim result == @listed().size

  @rounds.count(round => not round.is_dropped())
}

pub fn Logbook.listed_at(self, row: Size) -> Frozen<Round>? {
  claim result == @listed().get(row)
  claim if result is some(round) { @rounds.has(round) and not round.is_dropped() }

  var above = 0
  for at, round in reverse @rounds {
    if round.is_dropped() { continue }
    proof row_in_list(@rounds, at)
    if above == row { return round }
    above += 1
  }

  none
}

// A listed round's row is the number of listed rounds that have changed since it did.
proof fn row_in_list(rounds: [Frozen<Round>], at: Size) {
  require at < rounds.size and rounds[at].state is not :dropped(_)

  spec shown = rounds.filter(round => not round.is_dropped())
  spec row = rounds[at + 1..].count(round => not round.is_dropped())
  claim row < shown.size and shown[shown.size - 1 - row] == rounds[at]

  if at + 1 < rounds.size { row_in_list(rounds[..rounds.size - 1], at) }
}

// Keeps this as its field's round, unless that's closed.
pub fn Logbook.keep(edit self, take round: Round) {
  spec was = old self
  spec is_final = was.round_on((old round).field) is some(kept) and kept.is_closed()
  claim if is_final {
    self == was
  } else {
    @rounds == was.rounds.filter(other => other.field != (old round).field) + [Frozen.of(old round)]
  }

  // It never alters another field's round.
  claim every field: FieldId {
    @round_on(field)
      == if field == (old round).field and not is_final {
        Frozen.of(old round)
      } else {
        was.round_on(field)
      }
  }

  if @round_on(round.field) is some(kept) and kept.is_closed() { return }
  proof open_rounds_can_go(@rounds, round.field)
  @rounds.retain(other => other.field != round.field)
  @rounds.push(Frozen.of(round))
}

// Returns whether this is what dropping the field's open round makes of the earlier logbook.
pub spec fn Logbook.is_after_drop(self, earlier: Logbook, field: FieldId) -> Bool {
  opaque
  earlier.round_on(field) is some(kept)
    and kept.state is :open(made)
    and @round_on(field) == Frozen.of(Round { ..kept.value, state: :dropped(made.flights) })
    and @listed() == earlier.listed().filter(round => round.field != field)
    and closed_among(@rounds) == closed_among(earlier.rounds)
    and every other: FieldId {
      other == field or @round_on(other) == earlier.round_on(other)
    }
}

// Takes this field's round off the list and throws its marks away, if it's open.
pub fn Logbook.drop_round(edit self, field: FieldId) {
  spec was = old self
  claim if was.round_on(field) is some(kept) and kept.is_open() {
    @is_after_drop(was, field)
  } else {
    self == was
  }

  claim if was.is_possible() { @is_possible() }

  if @round_on(field) is some(kept) and kept.state is :open(made) {
    proof open_rounds_can_go(@rounds, field)
    proof list_without(@rounds, field)
    @keep(Round { ..kept.value, state: :dropped(made.flights) })
  }
}

proof fn list_without(rounds: [Frozen<Round>], field: FieldId) {
  claim rounds
      .filter(round => round.field != field)
      .filter(round => not round.is_dropped())
      .reversed()
    == rounds
      .filter(round => not round.is_dropped())
      .reversed()
      .filter(round => round.field != field)

  if not rounds.is_empty() { list_without(rounds[..rounds.size - 1], field) }
}

// Removing a field's round that isn't closed leaves the closed ones as they were.
proof fn open_rounds_can_go(rounds: [Frozen<Round>], field: FieldId) {
  require every round in rounds {
    round.field != field or round.state is :open(_) | :dropped(_)
  }

  claim closed_among(rounds.filter(other => other.field != field)) == closed_among(rounds)

  if not rounds.is_empty() { open_rounds_can_go(rounds[..rounds.size - 1], field) }
}

// Returns the first field of its level, from this one on and round again, that has no round, not
// even a dropped one. If they all have, it returns this one.
pub fn Logbook.unplayed_from(self, first: FieldId) -> FieldId {
  claim result.level == first.level
  claim every number: FieldNumber {
    if @round_on(FieldId { ..first, number }) is none { @round_on(result) is none }
  }

  played = Set.of(@rounds.map(round => round.field))
  for number in first.number..=puzzle.max_field_number {
    if not played.has(FieldId { ..first, number }) { return FieldId { ..first, number } }
  }

  for number in 1..first.number {
    if not played.has(FieldId { ..first, number }) { return FieldId { ..first, number } }
  }

  first
}

// A run is of wins in a row.
pub data Tally {
  won: Size = 0,
  closed: Size = 0,
  stars: Size = 0,
  run: Size = 0,
  best_run: Size = 0,
}

// Returns how many wins there have been on this level since its last loss.
spec fn run_after(rounds: [Frozen<Round>], level: Level) -> Int {
  last = rounds.last() else return 0
  before = run_after(rounds[..rounds.size - 1], level)
  if last.field.level != level { return before }
  match last.state {
    :open(_) | :dropped(_) => before
    :won(_) => before + 1
    :lost(_) => 0
  }
}

spec fn Tally.is_true_of(self, rounds: [Frozen<Round>], level: Level) -> Bool {
  @won == rounds.count(round => round.field.level == level and round.state is :won(_))
    and @closed - @won
      == rounds.count(round => round.field.level == level and round.state is :lost(_))
    and @stars == rounds.sum(round => if round.field.level == level { round.stars() } else { 0 })
    and @run == run_after(rounds, level)
    and @best_run == best_run_in(rounds, level)
}

spec fn best_run_in(rounds: [Frozen<Round>], level: Level) -> Int {
  claim result >= run_after(rounds, level)

  if rounds.is_empty() {
    0
  } else {
    max(best_run_in(rounds[..rounds.size - 1], level), run_after(rounds, level))
  }
}

proof fn only_closed_rounds_count(rounds: [Frozen<Round>], level: Level) {
  claim run_after(rounds, level) == run_after(closed_among(rounds), level)
  claim best_run_in(rounds, level) == best_run_in(closed_among(rounds), level)
  claim every tally: Tally {
    tally.is_true_of(rounds, level) == tally.is_true_of(closed_among(rounds), level)
  }

  if not rounds.is_empty() { only_closed_rounds_count(rounds[..rounds.size - 1], level) }
}

pub fn Logbook.tally(self, level: Level) -> Tally {
  claim result.is_true_of(@rounds, level)

  var tally = Tally {}
  for done, round in @rounds {
    invariant tally.is_true_of(@rounds[..done], level)

    if round.field.level != level or not round.is_closed() { continue }
    tally.closed += 1
    tally.won += Int(round.is_won())
    tally.stars += round.stars()
    tally.run = if round.is_won() { tally.run + 1 } else { 0 }
    tally.best_run = max(tally.best_run, tally.run)
  }

  tally
}

// A drop changes no level's counts, stars or runs.
pub proof fn drop_keeps_tally(earlier: Logbook, later: Logbook, field: FieldId, level: Level) {
  require later.is_after_drop(earlier, field)
  claim later.tally(level) == earlier.tally(level)

  only_closed_rounds_count(earlier.rounds, level)
  only_closed_rounds_count(later.rounds, level)
}
