// Puts a hint's reasoning into words.
import ./grid { Plot }
import ./hint { Hint, Obstacle }
import ./logic { Clue, Step }
import ./solver { Deduction, Refutation }
import ./words { capitalized }

// A longer list is cut short, since the side panel is small.
const max_names = 4

pub fn hint_text(shown: Hint) -> Text {
  match shown {
    :deduction(found) =>
      "{reasoning(found)} So {listed(found.plots)} must be {found.soil.name}. Press h to mark."
    :wrong_marks(plots) =>
      "Your passes rule out what you've marked at {listed(plots)}. Press h to clear."
    :fly(line) => "I can't get any more from your passes. {capitalized(line.name())} crosses the "
      + "most unsettled plots, so try flying it."
    :guess(obstacle) =>
      "I can't get any more from your passes, and {excuse(obstacle)}. Fill in the "
        + "rest, and press w. Every total must agree, and every dry plot must join a ditch."
    :ready_to_water => "Your passes leave only one answer, and you've marked it. Press w to water."
  }
}

table excuse(obstacle: Obstacle) -> Str {
  :flat_battery   => "the battery is flat"
  :no_useful_line => "no other pass would help"
}

fn reasoning(found: Deduction) -> Text {
  match found.reason {
    :direct(:ditches) => "Wet plots cut some ground off from every blocked ditch."
    :direct(:total(pass)) => {
      total = "{capitalized(pass.line.name())} has {words.dry_plots(pass.total)}"
      if pass.total == 0 { return "{total}." }
      if found.soil is :wet { return "{total}, and that total is already met." }
      "{total}, and needs every plot that's left."
    }
    :opposite_fails(refutation) =>
      "Suppose {listed(found.plots)} were {found.soil.opposite().name}. {consequences(refutation)}"
  }
}

fn consequences(refutation: Refutation) -> Text {
  steps = refutation.steps.map(step => capitalized(consequence(step)) + " ").join("")
  "{steps}Then {breach(refutation.broken)}."
}

fn consequence(step: Step) -> Text {
  match step.clue {
    :total(pass) => "{pass.line.name()} would make {listed(step.plots)} {step.soil.name}."
    :ditches => "{listed(step.plots)} would be cut off, and so wet."
  }
}

fn breach(broken: Clue) -> Text {
  match broken {
    :total(pass) => "{pass.line.name()} couldn't total {pass.total}"
    :ditches => "a dry plot would be cut off from every blocked ditch"
  }
}

fn listed(plots: [Plot]) -> Text {
  var names = plots.map(plot => grid.plot_name(plot))
  if names.size > max_names {
    names.truncate(max_names - 1)
    names.push("{plots.size - names.size} more")
  }

  last = names.pop() else panic("a hint is about at least one plot")
  if names.is_empty() { last } else { "{names.join(", ")} and {last}" }
}
