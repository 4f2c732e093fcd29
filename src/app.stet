// The state of the interface, and what the player can do to it.
import ./chart { Soil }
import ./field { Field }
import ./game { Game }
import ./grid { Direction, Line, Plot, Side }
import ./hint { Hint }
import ./logbook { Logbook, Round, State, Stars }
import ./moves { Moves }
import ./page { Page, Stake }
import ./puzzle { FieldId, Puzzle }
import ./save { Failure, Saves }
import ./words

pub data App {
  game: Game,
  field_id: FieldId,
  // How many passes the surveyor needed for this field.
  par: Size,
  book: Logbook = Logbook.new(),
  // Whether this field's round was closed already, so that the player has seen its answer.
  is_practice: Bool = false,
  // Why the latest try to save the logbook failed, if it did.
  save_failure: Failure? = none,
  cursor: Plot = 0,
  direction: Direction = :row,
  message: Text = "",
  page: Page = :field(none),
  hint: Hint? = none,
  hints_taken: Size = 0,
  // The plots that the drone has yet to be drawn over. The total is known already, so play goes on.
  flight_path: List<Plot> = [],
}

// Returns whether the cursor is in the field, and any hint is sound for the round as it is now.
pub spec fn App.is_consistent(self) -> Bool {
  can_fly = @game.survey.passes.size < @game.allowance
  grid.is_inside(@game.survey.side, @cursor)
    and if @hint is some(shown) { shown.is_sound(@game.survey, @game.marks, can_fly) }
}

// Returns whether two states differ in nothing but their hidden fields.
pub spec fn App.looks_like(self, other: App) -> Bool {
  @game.looks_like(other.game) and App { ..self, game: other.game } == other
}

// Returns whether this has all that the player has done, or if the field is watered, the result.
pub spec fn App.is_described_by(self, round: Round) -> Bool {
  passes = @game.survey.passes.size
  round.field == @field_id and round.hints == @hints_taken and match round.state {
    :open(made) => @game.was_left_after(made)
    :dropped(flights) => @game.was_left_after(Moves { flights })
    :won(flown) => @game.is_won() and flown == passes
    :lost(flown) => @game.is_watered and not @game.is_won() and flown == passes
  }
}

// Returns whether the logbook has this round as it is now, unless it's practice or is untouched.
pub spec fn App.is_kept(self) -> Bool {
  opaque
  match @book.round_on(@field_id) {
    some(kept) => if @is_practice { kept.is_closed() } else { @is_described_by(kept.value) }
    none => not @is_practice and @hints_taken == 0 and @game.was_left_after(Moves {})
  }
}

// Returns whether this round and the kept ones suit their levels, as those in a save have to.
pub spec fn App.fits_levels(self) -> Bool {
  opaque
  level = @field_id.level
  @game.survey.side == level.side
    and @game.allowance == level.allowance
    and level.can_have_par(@par)
    and @book.is_possible()
}

// Starts a field, resumes it if its round is open or dropped, or practices it if that's closed.
pub fn App.new(dealt: Puzzle, take book: Logbook = Logbook.new()) -> App {
  claim result.is_consistent()
  claim result.hint is none
  claim result.field_id == dealt.id() and result.par == dealt.par() and result.book == old book
  claim result.game.continues(dealt.start()) and not result.game.is_watered
  claim result.is_kept() and (result.fits_levels() or not (old book).is_possible())

  // Unless its round is open or dropped, it starts afresh.
  spec found = (old book).round_on(dealt.id())
  claim result.is_practice == (found is some(it) and it.is_closed())
  claim if found is none or result.is_practice {
    result.game == dealt.start() and result.hints_taken == 0
  }

  // A round that was left open comes back exactly.
  claim every left: App {
    if left.is_kept()
        and left.book.round_on(left.field_id) == found
        and left.field_id == dealt.id()
        and left.game.continues(dealt.start())
        and not left.is_practice
        and not left.game.is_watered {
      result.game == left.game and result.hints_taken == left.hints_taken
    }
  }

  kept = book.round_on(dealt.id())
  fresh = App {
    game: dealt.start(),
    field_id: dealt.id(),
    par: dealt.par(),
    book,
    message: words.welcome,
  }

  round = kept else return fresh
  made = round.moves() else return App { ..fresh, is_practice: true, message: words.practice }
  game = dealt.resume(made) catch _ { panic("a kept round's moves are possible") }
  App { ..fresh, game, hints_taken: round.hints, message: words.welcome_back(round.value) }
}

// Returns this round as the logbook would keep it.
pub fn App.round(self) -> Round {
  claim @is_described_by(result) and result.par == @par
  claim if @fits_levels() { result.is_possible() }

  passes = @game.survey.passes.size
  state: State = if not @game.is_watered {
    :open(@game.moves())
  } else if @game.is_won() {
    :won(passes)
  } else {
    :lost(passes)
  }

  Round { field: @field_id, par: @par, hints: @hints_taken, state }
}

// So the save tells nothing of an open round's field.
pub proof fn round_hides_the_field(a: App, b: App) {
  require a.looks_like(b)
  claim a.round() == b.round()
}

// Brings the logbook up to date with this round, and returns whether that changed it.
pub fn App.keep_round(edit self) -> Bool {
  round = @round()
  has_changed = match @book.round_on(round.field) {
    some(kept) if kept.is_dropped() => round.has_more_than(kept.passes(), kept.hints)
    some(kept) => not kept.is_closed() and kept.value != round
    none => round.has_more_than(0, 0)
  }

  if has_changed { @book.keep(round) }
  has_changed
}

pub fn App.is_unsaved(self) -> Bool { @save_failure is not none }

pub fn App.save(edit self) {
  claim Saves.store.calls.size == 1
  claim @is_unsaved() != (last Saves.store(book) returned :stored and book == @book)
  claim self == App { ..old self, save_failure: @save_failure }

  @save_failure = match Saves.store(@book) {
    :stored => none
    :failed(failure) => failure
    :timed_out | :canceled | :malformed => :other
  }
}

// Drops this field's round if it's open, with its marks and hint if it's the one being played.
pub fn App.drop_round(edit self, dropped: FieldId) {
  kept = @book.round_on(dropped) else return
  if not kept.is_open() { return }
  @book.drop_round(dropped)
  if dropped == @field_id {
    @game.clear_marks()
    @hint = none
  }
}

pub fn App.stars(self) -> Stars {
  if @is_practice { 0 } else { @round().stars() }
}

pub fn App.stake(self) -> Stake {
  if @save_failure is some(failure) { return :unsaved_play(failure) }
  is_under_way = not @game.is_watered and not @game.survey.passes.is_empty()
  if @is_practice and is_under_way { :practice_passes } else { :nothing }
}

pub fn App.side(self) -> Side { @game.survey.side }

pub fn App.line_toward(self, direction: Direction) -> Line {
  Line.through(@side(), @cursor, direction)
}

pub fn App.aimed_line(self) -> Line { @line_toward(@direction) }

// The cursor stops at the edges.
pub fn App.move(edit self, down: Int, across: Int) {
  row = grid.row_of(@cursor) + down
  column = grid.column_of(@cursor) + across
  if grid.plot_at(@side(), row, column) is some(plot) { @cursor = plot }
}

pub fn App.turn(edit self) {
  @direction = match @direction {
    :row => :column
    :column => :falling
    :falling => :rising
    :rising => :row
  }
}

pub fn App.fly(edit self) {
  total = @game.fly(@cursor, @direction) catch reason {
    @message = words.refusal(reason)
    return
  }

  line = @aimed_line()
  @message = words.report(line, total)
  @flight_path = if line.direction is :rising { line.plots.reversed() } else { line.plots }
}

pub fn App.advance_drone(edit self) {
  if not @flight_path.is_empty() { @flight_path.remove(0) }
}

// Giving a plot the mark that it already has clears it.
pub fn App.toggle(edit self, soil: Soil) {
  @mark_cursor(if @game.marks.soil[@cursor] == soil { :unknown } else { soil })
}

pub fn App.cycle_mark(edit self) {
  @mark_cursor(match @game.marks.soil[@cursor] {
    :unknown => :dry
    :dry => :wet
    :wet => :unknown
  })
}

pub fn App.mark_cursor(edit self, soil: Soil) {
  if @game.survey.ditches.has(@cursor) { @message = words.ditch_is_dry }
  @game.mark([@cursor], soil)
}

// Marks every blank plot on the aimed line.
pub fn App.fill_line(edit self, soil: Soil) {
  @game.mark(@game.marks.unknown_along(@aimed_line()), soil)
}

// Shows a hint, or carries out the one that's showing. It never spends any charge.
pub fn App.ask_for_hint(edit self) {
  spec was = old self

  // A line that's suggested is the one that Enter would then fly, and it wouldn't be refused.
  claim if was.is_consistent() and not @game.is_watered and @hint is some(:fly(line)) {
    @aimed_line() == line and @game.refusal(line) is none
  }

  // A hint changes a mark only to clear a wrong one, or to make it right.
  claim every paddy: Field {
    if was.is_consistent() and was.game.is_played_on(paddy) {
      every plot: Plot {
        (before, after) = (was.game.marks.soil[plot], @game.marks.soil[plot])
        truth: Soil = if paddy.dry.has(plot) { :dry } else { :wet }
        after == before or after == truth or (after == :unknown and before != truth)
      }
    }
  }

  shown = @hint else hint.choose(@game.survey, @game.marks, @game.charges_left() > 0)
  if @hint is none {
    @hint = shown
    @hints_taken += 1
    return @aim_at(shown)
  }

  match shown {
    :deduction(found) => @game.mark(found.plots, found.soil)
    :wrong_marks(plots) => @game.mark(plots, :unknown)
    :fly(_) | :guess(_) | :ready_to_water => @aim_at(shown)
  }
}

fn App.aim_at(edit self, shown: Hint) {
  if shown.line() is some(line) { (@cursor, @direction) = (line.plots[0], line.direction) }
  if shown.plots().first() is some(plot) { @cursor = plot }
}
