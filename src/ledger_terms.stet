// The terms in which the ledger's claims are stated. Only proofs use them.
part of ledger

// A building that lacks support has no unused area within its reach. Nor has a part any unused area
// of its own while its buildings take more than its share from the other parts.
pub spec fn Ledger.puts_buildings_first(self) -> Bool {
  every plot, account in @accounts {
    (account.uncovered == 0 or in_reach(@accounts, plot) == 0) and account.keeps_to_share()
  }
}

// The same, except that buildings within the plot's original may have unused area in their reach.
spec fn Ledger.puts_buildings_first_outside(self, plot: Int) -> Bool {
  every index, account in @accounts {
    account.keeps_to_share()
      and (account.uncovered == 0
        or in_reach(@accounts, index) == 0
        or @accounts.get(plot)?.original == account.original)
  }
}

// Whether each account is that of the town's plot with the same index.
pub spec fn Ledger.follows(self, town: Town) -> Bool {
  @accounts.size <= town.plots.size and every index, account in @accounts {
    account.parent == town.plots[index].parent and account.original == town.original(index)
  }
}

// The floor area that the town's sources have booked for one use, in hundredths.
pub spec fn Ledger.booked(self, use: Use) -> Int { @accounts.sum(account => account.booked(use)) }

// The town's unused area in hundredths, less the floor area that stands without support.
pub spec fn Ledger.balance(self) -> Int {
  @accounts.sum(account => account.spare() - account.uncovered.units)
}

// The same, for one original plot and all the parts that were cut from it.
pub spec fn Ledger.balance_of(self, original: Int) -> Int {
  @accounts.sum(account => if account.original == original {
    account.spare() - account.uncovered.units
  } else {
    0
  })
}

// The unused area of the sources with one origin, in hundredths.
pub spec fn Ledger.spare_from(self, origin: Origin) -> Int {
  claim result >= 0

  @accounts.sum(account => account.spare_from(origin))
}

// The same, with the area that supports existing buildings.
pub spec fn Ledger.uncommitted_from(self, origin: Origin) -> Int {
  claim result >= 0

  @accounts.sum(account => account.uncommitted_from(origin))
}

// The size of those sources, used or not.
pub spec fn Ledger.size_from(self, origin: Origin) -> Int {
  @accounts.sum(account => account.size_from(origin))
}

// Whether one plot has gained this much room, as has the balance of its original, and no other has
// gained or lost any.
pub spec fn Ledger.has_gained(self, before: Ledger, plot: Int, gain: Int) -> Bool {
  0 <= plot < before.accounts.size
    and @accounts.size == before.accounts.size
    and (every index, account in before.accounts {
      not account.parts.is_empty()
        or @accounts[index].room() == account.room() + if index == plot { gain } else { 0 }
    })
    and (every original: PlotIndex {
      @balance_of(original)
        == before.balance_of(original)
          + if original == before.accounts[plot].original { gain } else { 0 }
    })
}

// The most that a plot may draw, in hundredths: its own unused area, and as much of its parent's as
// its share still allows.
pub spec fn may_draw(accounts: [Account], plot: Int) -> Int {
  claim result >= 0
  decreases max(plot, 0)

  account = accounts.get(plot) else return 0
  if account.parent is some(parent) and parent < plot {
    account.spare() + min(may_draw(accounts, parent), max(account.share_left.units, 0))
  } else {
    account.spare()
  }
}

// The same, with no regard for shares.
pub spec fn in_reach(accounts: [Account], plot: Int) -> Int {
  claim result >= may_draw(accounts, plot)
  decreases max(plot, 0)

  account = accounts.get(plot) else return 0
  if account.parent is some(parent) and parent < plot {
    account.spare() + in_reach(accounts, parent)
  } else {
    account.spare()
  }
}

// The most that a plot may give away, in hundredths: what is unused of the land that it lies on, as
// far as its share at each division allows.
pub spec fn may_give(accounts: [Account], plot: Int) -> Int {
  claim 0 <= result <= may_draw(accounts, plot)
  decreases max(plot, 0)

  account = accounts.get(plot) else return 0
  if account.parent is some(parent) and parent < plot {
    min(may_give(accounts, parent), max(account.share_left.units, 0))
  } else {
    land = account.sources.first() else return 0
    land.unused.units
  }
}

// Whether a clearance leaves the plot what it may draw now, and adds no more than is demolished.
// Whatever of it isn't freed has to be unused area within the plot's reach.
pub spec fn Clearance.is_sound(self, accounts: [Account], plot: Int, demolished: Area) -> Bool {
  may_draw(accounts, plot) <= @available.units - @freed.units <= in_reach(accounts, plot)
    and @available.units <= may_draw(accounts, plot) + demolished.units
    and @freed <= demolished
    and @freed.units <= @steps.sum(step => step.own.units)
}

// Whether a source belongs to the plot, or to a plot that it was cut from.
pub spec fn is_own(accounts: [Account], plot: Int, origin: Origin) -> Bool {
  decreases max(plot, 0)

  account = accounts.get(plot) else return false
  account.holds(origin)
    or (account.parent is some(parent) and parent < plot and is_own(accounts, parent, origin))
}

// Whether the plots have the same divisions and the same sources, however those are used.
pub spec fn has_same_plots(accounts: [Account], others: [Account]) -> Bool {
  accounts.size == others.size and every index, account in accounts {
    account.is_placed_as(others[index])
      and account.holding == others[index].holding
      and account.has_sources_of(others[index])
  }
}

// Whether `other` may draw no more than before, and at most `area` less. It may only lose any if it
// has the same original as `plot`.
pub spec fn has_lost_at_most(
  before: [Account],
  after: [Account],
  plot: Int,
  area: Int,
  other: Int,
) -> Bool {
  0
    <= may_draw(before, other) - may_draw(after, other)
    <= if before.get(other)?.original == before.get(plot)?.original { area } else { 0 }
}

// What a plot gains when area moves between two plots, in hundredths.
pub spec fn flow(area: Area, from: Int, to: Int, plot: Int) -> Int {
  (if plot == to { area.units } else { 0 }) - if plot == from { area.units } else { 0 }
}

// The origin of what a transfer takes from this plot.
pub spec fn Ledger.origin_of_gift(self, from: Int, id: Id) -> Origin? {
  original = try @accounts.get((try @accounts.get(from)).original)
  Origin { land: (try original.sources.first()).origin.land, transfer: id }
}

// Whether one plot has a new source, and the town's other sources are the same.
pub spec fn has_one_more_source(
  before: Ledger,
  after: Ledger,
  plot: Int,
  origin: Origin,
  size: Area,
) -> Bool {
  0 <= plot < before.accounts.size
    and after.accounts.size == before.accounts.size
    and every index, account in before.accounts {
      after.accounts[index].is_placed_as(account)
        and if index == plot {
          after.accounts[index].has_sources_and(account, origin, size)
        } else {
          after.accounts[index].has_sources_of(account)
        }
    }
}
