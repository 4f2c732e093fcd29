// All that a player has been told about a field. It holds nothing else, so code that's given only a
// Survey can't peek.
import ./field { Field }
import ./grid { Line, Plot, Side }

pub data Pass { line: Line, total: Size }

pub spec fn Pass.fits(self, paddy: Field) -> Bool {
  @total == @line.plots.count(plot => paddy.dry.has(plot))
}

pub data Survey { side: Side, ditches: List<Plot>, passes: List<Pass> = [] }

// Returns what can be seen of a field before any pass is flown.
pub fn Survey.of(paddy: Field) -> Survey { Survey { side: paddy.side, ditches: paddy.ditches } }

pub fn Survey.pass_along(self, line: Line) -> read Pass? {
  @passes.first_where(pass => pass.line == line)
}

// Returns whether a player could buy just these passes, since each is a whole line of the field and
// none is a repeat.
pub spec fn Survey.can_be_bought(self, allowance: Size) -> Bool {
  @passes.size <= allowance and every index, pass in @passes {
    pass.line.is_whole(@side) and every earlier in 0..index { @passes[earlier].line != pass.line }
  }
}

// Returns whether this could be the field that was surveyed.
pub spec fn Survey.fits(self, paddy: Field) -> Bool {
  paddy.side == @side and paddy.ditches == @ditches and every pass in @passes { pass.fits(paddy) }
}

// Returns whether these passes leave only one answer, which is this field's.
pub spec fn Survey.determines(self, paddy: Field) -> Bool {
  @fits(paddy) and every other: Field {
    if @fits(other) {
      every plot: Plot { other.dry.has(plot) == paddy.dry.has(plot) }
    }
  }
}
