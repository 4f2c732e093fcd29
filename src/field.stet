// The true state of a field, and how dryness spreads through it.
import random { Rng }
import ./grid { Line, Plot, Side }

pub type Field {
  pub readonly side: Side,
  // The plots whose ditches are blocked.
  pub readonly ditches: List<Plot> = [],
  // The dry plots, in the order that they dried out.
  pub readonly dry: List<Plot> = [],
}
  claim every plot in @dry { grid.is_inside(@side, plot) }
  claim every ditch in @ditches { @dry.has(ditch) }

  // Dryness starts at a blocked ditch, or comes from a neighbor that dried out earlier. So every
  // patch is connected to a ditch.
  claim every index, plot in @dry {
    @ditches.has(plot) or any earlier in 0..index { grid.are_adjacent(@dry[earlier], plot) }
  }

pub fn Field.new(side: Side) -> Field { Field { side } }

pub fn Field.is_dry(self, plot: Plot) -> Bool { @dry.has(plot) }

pub fn Field.count_dry(self, line: Line) -> Size { line.plots.count(plot => @is_dry(plot)) }

pub fn Field.block_ditch(edit self, plot: Plot) {
  require grid.is_inside(@side, plot) and not @is_dry(plot)

  @ditches.push(plot)
  @dry.push(plot)
}

pub fn Field.can_spread_to(self, plot: Plot) -> Bool {
  grid.is_inside(@side, plot)
    and not @is_dry(plot)
    and @dry.any(other => grid.are_adjacent(other, plot))
}

pub fn Field.spread_to(edit self, plot: Plot) {
  require @can_spread_to(plot)

  @dry.push(plot)
}

// Returns a field that has this many ditches, and this many dry plots in all.
pub fn grow(side: Side, ditch_count: Size, dry_count: Size, edit rng: Rng) -> Field {
  require 1 <= ditch_count <= dry_count <= side * side

  var grown = Field.new(side)
  plots = grid.plots(side)
  for ditch in rng.sample(plots, ditch_count) {
    grown.block_ditch(ditch)  // allow(slow-guard): a field has at most 64 plots
  }

  for _ in ditch_count..dry_count {
    fringe = plots.filter(plot => grown.can_spread_to(plot))
    next = rng.choice(fringe) else panic("a field with a wet plot has a fringe")
    grown.spread_to(next)  // allow(slow-guard): a field has at most 64 plots
  }

  grown
}
