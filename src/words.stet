// What the game says to the player.
import ./game { Refusal }
import ./grid { Line }

pub const ditch_is_dry = "This plot's ditch is blocked, so it's certainly dry."

fn capitalized(text: Str) -> Text { text[..1].upper_ascii() + text[1..] }

pub fn report(line: Line, total: Int) -> Text {
  "{capitalized(line.name())} has {total.with_noun("dry plot", "dry plots")}."
}

pub table refusal(reason: Refusal) -> Str {
  :already_flown => "You've flown this line already."
  :flat_battery  => "The battery is flat."
}
