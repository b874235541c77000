// The building rights that applications may draw on, once the history has been replayed.
//
// The ledger keeps what a part received for that part alone, even while another part is overbuilt.
// A whole plot would have had to cover its excess with that area. So the parts of a plot are also
// held to its headroom, which is what it would have left if it had never been divided.
part proofs/rights

import ./history { History }
import ./ledger { Clearance, Ledger, has_same_plots, is_own, may_draw }
import ./rules { gained_by_all }
import ./source { Draw, Origin, drawn, drawn_from, freed_in }
import ./town { PlotIndex, Town, add_within, is_within, is_within_same_original }
import ./units { Area, Id, SquareMeters }

pub type Rights {
  pub readonly ledger: Ledger,

  // One of each for every plot, counting its parts. Headroom is negative if a plot is overbuilt.
  pub readonly headroom: List<SquareMeters>,
  unsupported: List<Area>,
}

// What a plot may be granted in place of buildings with the `replaced` floor area, which may be 0.
pub data Offer { plot: PlotIndex, replaced: Area, available: Area, clearance: Clearance }

// The least headroom of the plot and of every plot that it was cut from, in hundredths.
pub spec fn least_headroom(town: Town, headroom: [SquareMeters], plot: Int) -> Int {
  decreases max(plot, 0)

  own = headroom.get(plot) else return 0
  if town.plots.get(plot)?.parent is some(parent) {
    min(own.units, least_headroom(town, headroom, parent))
  } else {
    own.units
  }
}

// The most that the plot may be granted while its buildings stay, in hundredths.
pub spec fn Rights.may_have(self, town: Town, plot: Int) -> Int {
  min(may_draw(@ledger.accounts, plot), max(least_headroom(town, @headroom, plot), 0))
}

pub spec fn Rights.follows(self, town: Town) -> Bool {
  @ledger.follows(town) and @headroom.size == town.plots.size
}

// Whether these are the rights that the history leaves.
pub spec fn Rights.are_left_by(self, past: History, town: Town) -> Bool {
  identical(@ledger, past.ledger)
    and @headroom.size == past.totals.size
    and every plot, totals in past.totals {
      holding = totals.entitlement.units + gained_by_all(town, past.transfers, plot)
      @headroom[plot].units == holding - totals.standing.units + totals.shared.units
    }
}

pub fn Rights.left_by(past: History, town: Town) -> Rights {
  claim result.are_left_by(past, town)

  var left = past.totals.map(totals => SquareMeters(totals.entitlement) - totals.needed())
  for at, transfer in past.transfers {
    invariant left.size == past.totals.size and every plot, totals in past.totals {
      left[plot].units
        == totals.entitlement.units
          - totals.standing.units
          + totals.shared.units
          + gained_by_all(town, past.transfers[..at], plot)
    }

    add_within(edit left, town, town.index_of(transfer.from), -SquareMeters(transfer.moved))
    add_within(edit left, town, town.index_of(transfer.to), transfer.moved)
  }

  Rights { ledger: past.ledger, headroom: left, unsupported: past.ledger.unsupported() }
}

// The most that headroom lets the plot and its parts be granted together, if this much of their
// floor area is replaced.
pub fn Rights.ceiling(self, town: Town, plot: PlotIndex, replaced: Area = 0) -> Area {
  claim result.units == max(least_headroom(town, @headroom, plot) + replaced.units, 0)

  var area = @headroom[plot], last = plot
  while town.plots[last].parent is some(parent) {
    invariant last < @headroom.size and area <= @headroom[last]
    invariant least_headroom(town, @headroom, plot)
      == min(area.units, least_headroom(town, @headroom, last))

    area = min(area, @headroom[parent])
    last = parent
  }

  max(area + replaced, 0)
}

// The most floor area that a new building on the plot could have.
pub fn Rights.available(self, town: Town, plot: PlotIndex) -> Area {
  claim result.units == @may_have(town, plot)

  min(@ledger.available(plot), @ceiling(town, plot))
}

// The same, if some of the plot's floor area were demolished.
pub fn Rights.offer(self, town: Town, plot: PlotIndex, replaced: Area) -> Offer {
  claim result.plot == plot and result.replaced == replaced and @allows(town, result)

  // With the replaced buildings gone, it fits into each headroom that it would use.
  claim result.available == 0 or every other, room in @headroom {
    if is_within(town.plots, plot, other) { result.available.units - replaced.units <= room.units }
  } by {
    least_headroom_is_least(town, @headroom, plot)
  }

  clearance = @ledger.clearance(plot, replaced, @unsupported)
  available = min(clearance.available, @ceiling(town, plot, replaced))
  Offer { plot, replaced, available, clearance }
}

pub spec fn Rights.allows(self, town: Town, offer: Offer) -> Bool {
  ceiling = max(least_headroom(town, @headroom, offer.plot) + offer.replaced.units, 0)
  offer.plot < @ledger.accounts.size
    and offer.clearance.is_sound(@ledger.accounts, offer.plot, offer.replaced)
    and offer.available.units == min(offer.clearance.available.units, ceiling)
}

// A consent may never be used, so a grant leaves room for the old buildings and for the new one,
// whichever is larger.
pub fn Rights.grant(
  edit self,
  town: Town,
  offer: Offer,
  application: Id,
  area: Area,
) -> List<Draw> {
  proved require @follows(town) and @allows(town, offer) and area <= offer.available

  // What it adds comes out of the headroom of the plot, and of every plot that it was cut from.
  spec plot = offer.plot
  spec added = max(area.units - offer.replaced.units, 0)
  claim @headroom.size == (old @headroom).size and every other, before in old @headroom {
    @headroom[other].units
      == before.units - if is_within(town.plots, plot, other) { added } else { 0 }
  }

  // The ledger books it on the plot's own sources, which the draws name.
  claim drawn(result) == area.units
  claim has_same_plots(@ledger.accounts, (old @ledger).accounts)
  claim every draw in result { is_own((old @ledger).accounts, plot, draw.origin) }
  claim every origin: Origin {
    drawn_from(result, origin)
      == (old @ledger).uncommitted_from(origin) - @ledger.uncommitted_from(origin)
  }

  // No more comes from buildings than is replaced, and the rest was unused.
  claim freed_in(result) <= offer.replaced.units
  claim @ledger.balance() == (old @ledger).balance() - area.units + freed_in(result)

  // If it replaces nothing, it never takes a part beyond its share.
  claim offer.replaced > 0 or every index, account in (old @ledger).accounts {
    @ledger.accounts[index].share_left >= min(account.share_left, 0)
  }

  // The plot may have less by what's added, and no more than is left of the offer. Other parts of
  // its original lose at most the grant, and no others lose any.
  claim @may_have(town, plot) <= (old self).may_have(town, plot) - added
  claim @may_have(town, plot) <= offer.available.units - area.units
  claim every other in 0..@ledger.accounts.size {
    0
      <= (old self).may_have(town, other) - @may_have(town, other)
      <= if town.original(other) == town.original(plot) { area.units } else { 0 }
  }

  growth = max(area - offer.replaced, 0)
  add_within(edit @headroom, town, offer.plot, -SquareMeters(growth))
  proof headroom_is_used(town, old @headroom, @headroom, plot, added)

  freed = min(area, offer.clearance.freed)
  var draws = @ledger.hand_over(offer.plot, application, freed, offer.clearance)
  draws.append(@ledger.grant(offer.plot, application, area - freed))
  draws
}
