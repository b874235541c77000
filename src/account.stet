// One plot's page in the ledger.
import ./source { Draw, Origin, Source, Use, drawn }
import ./town { PlotIndex }
import ./units { Area, Id, SquareMeters }

pub data Account {
  // The plot's land, unless it's a part, and then each transfer that it received. When the plot is
  // divided these stay here, as a remainder that its parts draw on.
  sources: List<Source> = [],

  parent: PlotIndex? = none,  // The plot that this one was cut from.
  parts: List<PlotIndex> = [],

  // The plot's entitlement or share, plus what it received, less what it gave.
  holding: Area,

  // How much more a part may draw from its parent. It's negative if its buildings need more than
  // its share, which leaves less for the other parts.
  share_left: SquareMeters = 0,

  uncovered: Area = 0,  // Floor area that stands on the plot, and that no source supports.
}

pub fn Account.of_land(plot: Id, entitlement: Area) -> Account {
  Account { sources: [Source(Origin { land: plot }, entitlement)], holding: entitlement }
}

pub fn Account.unused(self) -> Area {
  claim result.units == @spare()

  @sources.sum(source => source.unused)
}

// The unused area in hundredths, for claims, whose sums can't overflow.
pub spec fn Account.spare(self) -> Int {
  claim result >= 0

  @sources.sum(source => source.unused.units)
}

pub spec fn Account.holds(self, origin: Origin) -> Bool {
  any source in @sources { source.origin == origin }
}

// Books as much of `wanted` as the account's own sources have, from the oldest source first.
pub fn Account.book(edit self, use: Use, wanted: Area) -> List<Draw> {
  claim drawn(result) == min(wanted.units, (old self).spare())
  claim @spare() == (old self).spare() - drawn(result)
  claim every draw in result { (old self).holds(draw.origin) }
  claim identical(self, Account { ..old self, sources: @sources })

  var draws = List<Draw>(), missing = wanted
  for at in 0..@sources.size {
    invariant missing.units == wanted.units - drawn(draws)
    invariant @spare() == (old self).spare() - drawn(draws)

    area = @sources[at].book(use, missing)
    if area > 0 { draws.push(Draw { area, origin: @sources[at].origin }) }
    missing -= area
  }

  draws
}

// Frees as much of `wanted` as existing buildings use here, from the newest source first, and
// returns how much that was.
pub fn Account.release(edit self, wanted: Area) -> Area {
  claim @spare() == (old self).spare() + result.units
  claim identical(self, Account { ..old self, sources: @sources })

  var released: Area = 0
  for at in reverse 0..@sources.size { released += @sources[at].release(wanted - released) }

  released
}
