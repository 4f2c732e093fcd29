// The pages that the screen can show, and the questions that each can ask.
import ./logbook { Round }
import ./save { Failure }

// A question has to be answered before anything else is done on its page.
pub type Page = field(FieldQuestion?) | help | logbook(chosen_row: Size, RoundQuestion?)

pub type FieldQuestion = water | new_field | quit

pub type RoundQuestion = go_to(Frozen<Round>) | drop_round(Frozen<Round>)

// What the player stands to lose by leaving a round, and has to be warned of first.
pub type Stake = nothing | practice_passes | unsaved_play(Failure)
