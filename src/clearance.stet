// What a demolition would leave for its own plot, while the buildings still stand. This gives the
// answer that `demolish` and `available` would, but reads only the plot's lineage. To try the
// demolition on a copy would cost each application the size of its whole estate.
part of ledger

pub data Clearance {
  available: Area,  // The most that the plot could then draw.
  freed: Area = 0,  // How much of that the buildings use now.

  // What would be freed at the plot, at the plot that it was cut from, and so on, once the other
  // parts' buildings are covered.
  steps: List<Freed> = [],
}

// For each plot, the floor area without support on it and on its parts.
pub fn Ledger.unsupported(self) -> List<Area> {
  var areas = @accounts.map(account => account.uncovered)
  for index, account in reverse @accounts {
    if account.parent is some(parent) { areas[parent] += areas[index] }
  }

  areas
}

pub fn Ledger.clearance(self, plot: PlotIndex, demolished: Area, unsupported: [Area]) -> Clearance {
  if demolished == 0 { return Clearance { available: @available(plot) } }

  lineage = @lineage(plot)
  steps = @freed_along(lineage, demolished, unsupported)
  var available: Area = 0, freed: Area = 0
  for at, ancestor in reverse lineage {
    account = @accounts[ancestor]
    share = max(account.share_left + steps[at].returned, 0)
    freed = min(freed, share) + steps[at].own
    available = min(available, share) + steps[at].own + account.unused()
  }

  Clearance { available, freed, steps }
}

fn Ledger.freed_along(
  self,
  lineage: [PlotIndex],
  demolished: Area,
  unsupported: [Area],
) -> List<Freed> {
  var steps: List<Freed> = [@accounts[lineage[0]].freed_by(demolished)]
  var returned = steps[0].returned, waiting: Area = 0
  for at in 1..lineage.size {
    // A divided plot gets back its own sources, except for what makes good its own excess.
    account = @accounts[lineage[at]]
    released = min(account.for_buildings(), max(returned + min(account.share_left, 0), 0))
    returned -= released

    // Its other parts' buildings take what they lack from there, or else from further up.
    waiting += unsupported[lineage[at]] - unsupported[lineage[at - 1]]
    covering = min(waiting, released)
    waiting -= covering
    steps.push(Freed { own: released - covering, returned: max(returned - waiting, 0) })
  }

  steps
}

// Books some of the area that a demolition would free for an application instead of for the
// buildings, in the order in which a grant draws. The rest stays with the buildings.
pub fn Ledger.hand_over(
  edit self,
  plot: PlotIndex,
  application: Id,
  area: Area,
  clearance: Clearance,
) -> List<Draw> {
  if area == 0 { return [] }

  var draws = List<Draw>(), missing = area
  for at, ancestor in @lineage(plot) {
    booked = @accounts[ancestor].hand_over(application, clearance.steps[at].own, missing)
    missing -= total(booked)
    draws.append(booked)
  }

  @accounts[plot].covered -= area
  draws
}
