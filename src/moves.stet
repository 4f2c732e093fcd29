// What a player has done in a round. It holds no totals and nothing of the field, so it can be
// saved without giving the answer away, and no edit to it can make a total false.
import ./chart { Soil }
import ./grid { Direction, Plot, Side }

// A pass, as a plot on its line and the way that it was flown.
pub data Flight { origin: Plot, direction: Direction }

// One change to the marks, which is what undo takes back.
pub data Marking { plots: List<Plot>, soil: Soil }

pub data Moves { flights: List<Flight> = [], markings: List<Marking> = [] }

// Returns whether a field of this size has all of these lines and plots, and a battery of this size
// would pay for the flights.
pub fn Moves.are_possible(self, side: Side, allowance: Size) -> Bool {
  @flights.size <= allowance
    and @flights.all(flight => grid.is_inside(side, flight.origin))
    and not has_repeat(@flights)
    and are_inside(@markings, side)
}

pub fn are_inside(markings: [Marking], side: Side) -> Bool {
  markings.all(marking => marking.plots.all(plot => grid.is_inside(side, plot)))
}

fn has_repeat(flights: [Flight]) -> Bool {
  any index, flight in flights {
    flights[..index].any(
      earlier => earlier.direction == flight.direction
        and flight.direction.lane(earlier.origin) == flight.direction.lane(flight.origin)
    )
  }
}
