// What the game says to the player.
import ./game { Game, Outcome, Refusal }
import ./grid { Line }
import ./logbook { Round, Stars }
import ./page { FieldQuestion, RoundQuestion, Stake }
import ./puzzle { Level }

pub const welcome = "Dryness spreads side to side from each blocked ditch ◆. Fly passes to count "
  + "the dry plots, mark them with x, and press w to water them.\n\nPress ? for the rules."

pub fn welcome_back(kept: Round) -> Text {
  if not kept.is_dropped() {
    return "Here's your round, as you left it.\n\nPress ? for the rules."
  }

  if not kept.has_pass_or_hint() { return welcome }
  "You dropped this round, but its passes and hints still count.\n\nPress ? for the rules."
}

pub const practice =
  "You've seen this field's answer, so this is practice. It earns no stars, and isn't kept."

pub const cannot_drop = "Only open rounds can be dropped."

pub const ditch_is_dry = "This plot's ditch is blocked, so it's certainly dry."

pub fn capitalized(text: Str) -> Text { text[..1].upper_ascii() + text[1..] }

pub fn dry_plots(count: Int) -> Text { count.with_noun("dry plot", "dry plots") }

pub fn report(line: Line, total: Int) -> Text {
  "{capitalized(line.name())} has {dry_plots(total)}."
}

pub table refusal(reason: Refusal) -> Str {
  :round_over    => "The field has been watered."
  :already_flown => "You've flown this line already."
  :flat_battery  => "The battery is flat."
}

const saving_failed = "Saving has failed."

pub fn field_question(question: FieldQuestion, game: Game, stake: Stake) -> Text {
  match question {
    :water => water_question(game)
    :new_field => new_field_question(stake)
    :quit => quit_question(stake)
  }
}

pub fn round_question(question: RoundQuestion, stake: Stake) -> Text {
  match question {
    :go_to(_) => go_to_question(stake)
    :drop_round(round) => drop_question(round.value)
  }
}

fn water_question(game: Game) -> Text {
  marked = grid.plots(game.survey.side).count(plot => game.marks.soil[plot] == :dry)
  unmet = game.survey.passes.count(pass => game.marks.verdict(pass) != :agrees)
  question = "Water the {marked.with_noun("plot", "plots")} marked dry, and end the round?"
  if unmet == 0 { return question }
  "{question} {unmet.with_noun("total doesn't", "totals don't")} agree with your marks."
}

fn new_field_question(stake: Stake) -> Text {
  var text = match stake {
    :unsaved_play(_) => "{saving_failed} Go to a new field anyway?\n"
    :practice_passes => "Give up this field for a new one?\n"
    :nothing => "Which field next?\n"
  }

  for index, level in Level.all {
    text.add(
      "\n{index + 1}  {level.name.pad_end(8)} {level.side} by {level.side}, {level.allowance} passes"
    )
  }

  text
}

// This and the next are asked only if something is at stake.
fn quit_question(stake: Stake) -> Text {
  :unsaved_play(failure) = stake else return "Quit, and leave this field unwatered?"
  "{saving_failed} Quit, and lose what isn't saved?\n{capitalized(failure.reason)}."
}

fn go_to_question(stake: Stake) -> Text {
  if stake is not :unsaved_play(_) { return "Give up this field for the chosen one?" }
  "{saving_failed} Go to the chosen field anyway?"
}

fn drop_question(round: Round) -> Text {
  question = "Drop {round.field.level.name} field {round.field.number} from the logbook?"
  if not round.has_pass_or_hint() { return question }
  "{question} Its passes and hints will still count."
}

pub table outcome(seen: Outcome) -> Str {
  :saved    => "dry, and saved"
  :withered => "dry, and missed"
  :flooded  => "wet, and flooded"
  :healthy  => "wet, and left alone"
}

pub fn star_row(stars: Stars) -> Text { "★".repeat(stars) + "☆".repeat(logbook.max_stars - stars) }

pub fn stars_earned(stars: Stars, is_practice: Bool) -> Text {
  count = if stars == 0 { "no stars" } else { stars.with_noun("star", "stars") }
  "{star_row(stars)} {count}{if is_practice { " in practice" } else { "" }}"
}

// Beating par means nothing with the wrong answer, so only a win is compared with it.
pub fn score(game: Game, par: Size, hints: Size) -> Text {
  passes = game.survey.passes.size
  flown = "You flew {passes.with_noun("pass", "passes")}"
  help = if hints == 0 { "no hints" } else { hints.with_noun("hint", "hints") }
  if not game.is_won() { return "{flown}, and took {help}." }
  margin = match (passes - par).sign() {
    0 => "right on par"
    1 => "{passes - par} over par"
    else => "{par - passes} under par"
  }

  "{flown}, {margin}, and took {help}."
}

pub fn farmer_says(game: Game) -> Str {
  if game.is_won() {
    return "Every thirsty plot, and not a drop wasted. Come for dinner at harvest!"
  }

  if game.count(:withered) == 0 {
    return "The rice will live, but that was a lot of water to carry."
  }

  if game.count(:withered) < game.count(:saved) {
    return "We saved most of it. A pity about the rest."
  }

  "It will be a thin harvest this year."
}
