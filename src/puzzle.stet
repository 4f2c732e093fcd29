// Deals fields that can be worked out within the battery's allowance.
import random
import ./field { Field }
import ./game { Game }
import ./grid { Side }
import ./survey { Survey }
import ./surveyor

// A field's count of dry plots is drawn from a range, so that it gives nothing away.
pub table Level | side: Side | ditches: Size | least_dry: Size | most_dry: Size | allowance: Size {
  nursery       | 5          | 1             | 6               | 10             | 12
  terrace       | 6          | 2             | 10              | 14             | 14
  valley        | 7          | 3             | 14              | 19             | 18
  delta         | 8          | 4             | 18              | 24             | 23
}

// The battery has room for a few passes more than the surveyor needs, since a player chooses
// others. A field that would leave more to spare is too easy.
const least_spare_passes = 3
const most_spare_passes = 5

const max_field_number = 999_999

pub type FieldNumber = Int where 1 <= it <= max_field_number

pub fn random_number() -> FieldNumber { 1 + Random.below(max_field_number) }

pub type Puzzle {
  pub readonly level: Level,
  pub readonly number: FieldNumber,
  truth: Field,
  solution: Survey,
}
  // Some set of passes within the allowance leaves only one answer.
  claim @solution.passes.size <= @level.allowance and @solution.determines(@truth)

// The same level and number always give the same field.
pub fn deal(level: Level, number: FieldNumber) -> Puzzle {
  claim result.level == level and result.number == number

  var rng = random.stream(number, Int(level))
  loop {
    dry_count = rng.between(level.least_dry, level.most_dry)
    truth = field.grow(level.side, level.ditches, dry_count, edit rng)
    solution =
      surveyor.determining_survey(truth, level.allowance - least_spare_passes) else continue
    if solution.passes.size >= level.allowance - most_spare_passes {
      return Puzzle { level, number, truth, solution }
    }
  }
}

pub fn Puzzle.par(self) -> Size { @solution.passes.size }

pub fn Puzzle.start(self) -> Game {
  claim result.is_played_on(@truth) and result.charges_left() >= @solution.passes.size

  Game.new(@truth, @level.allowance)
}
