// Deals fields that can be worked out within the battery's allowance.
import random
import ./field { Field }
import ./game { Game }
import ./grid { Side }
import ./moves { Moves }
import ./survey { Survey }
import ./surveyor

// A field's count of dry plots is drawn from a range, so that it gives nothing away.
pub table Level | side: Side | ditches: Size | least_dry: Size | most_dry: Size | allowance: Size {
  nursery       | 5          | 1             | 6               | 10             | 12
  terrace       | 6          | 2             | 10              | 14             | 14
  valley        | 7          | 3             | 14              | 19             | 18
  delta         | 8          | 4             | 18              | 24             | 23
}

// The battery has room for a few passes more than the surveyor needs, since a player chooses
// others. A field that would leave more to spare is too easy.
const least_spare_passes = 3
const most_spare_passes = 5

pub fn Level.can_have_par(self, par: Size) -> Bool {
  least_spare_passes <= @allowance - par <= most_spare_passes
}

pub const max_field_number = 999_999

pub type FieldNumber = Int where 1 <= it <= max_field_number

pub data FieldId { level: Level, number: FieldNumber }

pub fn random_number() -> FieldNumber { 1 + Random.below(max_field_number) }

pub type Puzzle {
  pub readonly level: Level,
  pub readonly number: FieldNumber,
  truth: Field,
  solution: Survey,
}
  // Some set of passes that a player can buy leaves only one answer.
  claim @solution.can_be_bought(@level.allowance) and @solution.determines(@truth)

  // The field is the level's size, and its battery has three to five passes more than par.
  claim @truth.side == @level.side and 3 <= @level.allowance - @solution.passes.size <= 5

// The same level and number always give the same field.
pub fn deal(level: Level, number: FieldNumber) -> Puzzle {
  claim result.level == level and result.number == number

  var rng = random.stream(number, Int(level))
  loop {
    dry_count = rng.between(level.least_dry, level.most_dry)
    truth = field.grow(level.side, level.ditches, dry_count, edit rng)
    solution =
      surveyor.determining_survey(truth, level.allowance - least_spare_passes) else continue
    if solution.passes.size >= level.allowance - most_spare_passes {
      return Puzzle { level, number, truth, solution }
    }
  }
}

pub fn Puzzle.id(self) -> FieldId { FieldId { level: @level, number: @number } }

pub fn Puzzle.par(self) -> Size { @solution.passes.size }

pub fn Puzzle.start(self) -> Game {
  claim result.is_played_on(@truth) and result.charges_left() >= @solution.passes.size

  Game.new(@truth, @level.allowance)
}

// It fails with a Refusal if the moves aren't possible on this level.
pub fn Puzzle.resume(self, made: Moves) -> Game { Game.resume(@truth, @level.allowance, made) }

// Buys the solution's passes in a real round. Nothing calls this: it's here for its claim.
pub fn Puzzle.is_decided_in_play(self) -> ProofOnly<Bool> {
  // None is refused, and what the player has then been told leaves only one answer.
  claim succeeds and result

  var game = @start()
  for index, pass in @solution.passes {
    invariant game.allowance == @level.allowance and game.survey.passes == @solution.passes[..index]

    _ = game.fly(pass.line.plots[0], pass.line.direction)
  }

  proof_only(game.survey.determines(@truth))
}
