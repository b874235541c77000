// What a demolition would leave for its own plot, while the buildings still stand. This gives the
// answer that `demolish` and `available` would, but reads only the plot's lineage. To try the
// demolition on a copy would cost each application the size of its whole estate.
part of ledger

pub data Clearance {
  available: Area,  // The most that the plot could then draw.
  freed: Area = 0,  // How much of that the buildings use now.

  // What would be freed at the plot, at the plot that it was cut from, and so on, once the other
  // parts' buildings are covered.
  steps: List<Freed> = [],
}

// For each plot, the floor area without support on it and on its parts.
pub fn Ledger.unsupported(self) -> List<Area> {
  var areas = @accounts.map(account => account.uncovered)
  for index, account in reverse @accounts {
    if account.parent is some(parent) { areas[parent] += areas[index] }
  }

  areas
}

pub fn Ledger.clearance(self, plot: PlotIndex, demolished: Area, unsupported: [Area]) -> Clearance {
  claim result.is_sound(@accounts, plot, demolished)

  if demolished == 0 { return Clearance { available: @available(plot) } }

  lineage = @lineage(plot)
  steps = @freed_along(lineage, demolished, unsupported)
  var available: Area = 0, freed: Area = 0
  for at, ancestor in reverse lineage {
    invariant freed.units <= steps[at..].sum(step => step.own.units)
    invariant if at == lineage.size {
      available == 0 and freed == 0
    } else {
      may = may_draw(@accounts, lineage[at])
      cleared = steps[at].own.units + steps[at].returned.units
      may <= available.units - freed.units <= in_reach(@accounts, lineage[at])
        and available.units <= may + cleared
        and freed.units <= cleared
    }

    account = @accounts[ancestor]
    share = max(account.share_left + steps[at].returned, 0)
    freed = min(freed, share) + steps[at].own
    available = min(available, share) + steps[at].own + account.unused()
  }

  Clearance { available, freed, steps }
}

fn Ledger.freed_along(
  self,
  lineage: [PlotIndex],
  demolished: Area,
  unsupported: [Area],
) -> List<Freed> {
  // No plot frees or returns more than has come to it.
  claim result.size == lineage.size
    and result[0].own.units + result[0].returned.units <= demolished.units
  claim every at in 1..result.size {
    result[at].own.units + result[at].returned.units <= result[at - 1].returned.units
  }

  var steps: List<Freed> = [@accounts[lineage[0]].freed_by(demolished)]
  var returned = steps[0].returned, waiting: Area = 0
  for at in 1..lineage.size {
    invariant steps.size == at
      and steps[at - 1].returned.units == max(returned.units - waiting.units, 0)

    // A divided plot gets back its own sources, except for what makes good its own excess.
    account = @accounts[lineage[at]]
    released = min(account.for_buildings(), max(returned + min(account.share_left, 0), 0))
    returned -= released

    // Its other parts' buildings take what they lack from there, or else from further up.
    waiting += Area(unsupported[lineage[at]] - unsupported[lineage[at - 1]])
    covering = min(waiting, released)
    waiting -= covering
    steps.push(Freed { own: released - covering, returned: max(returned - waiting, 0) })
  }

  steps
}

// Books some of the area that a demolition would free for an application instead of for the
// buildings, in the order in which a grant draws. The rest stays with the buildings.
pub fn Ledger.hand_over(
  edit self,
  plot: PlotIndex,
  application: Id,
  area: Area,
  clearance: Clearance,
) -> List<Draw> {
  proved require area.units <= clearance.steps.sum(step => step.own.units)
  claim drawn(result) == area.units
  claim every draw in result { draw.freed and is_own(old @accounts, plot, draw.origin) }
  claim every origin: Origin {
    drawn_from(result, origin) == (old self).uncommitted_from(origin) - @uncommitted_from(origin)
  }

  // Nothing becomes unused, so no plot may draw more or less than before.
  claim @balance() == (old self).balance() and has_same_plots(@accounts, old @accounts)
  claim every index in 0..@accounts.size {
    may_draw(@accounts, index) == may_draw(old @accounts, index)
      and in_reach(@accounts, index) == in_reach(old @accounts, index)
  }

  if area == 0 { return [] }

  lineage = @lineage(plot)
  var draws = List<Draw>(), missing = area
  for at, step in clearance.steps {
    invariant missing.units == area.units - drawn(draws)
    invariant missing.units <= clearance.steps[at..].sum(step => step.own.units)
    invariant every origin: Origin {
      drawn_from(draws, origin) == (old self).uncommitted_from(origin) - @uncommitted_from(origin)
    }

    invariant every draw in draws { draw.freed and is_own(old @accounts, plot, draw.origin) }
    invariant if at < lineage.size {
      every origin: Origin {
        if is_own(old @accounts, lineage[at], origin) { is_own(old @accounts, plot, origin) }
      }
    }

    booked = @accounts[lineage[at]].hand_over(application, step.own, missing)
    missing -= total(booked)
    draws.append(booked)
  }

  @accounts[plot].covered -= area
  proof same_room_has_the_same_reach(@accounts, old @accounts)

  draws
}
