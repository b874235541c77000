// The building rights that applications may draw on, once the history has been replayed.
//
// The ledger keeps what a part received for that part alone, even while another part is overbuilt.
// A whole plot would have had to cover its excess with that area. So the parts of a plot are also
// held to its headroom, which is what it would have left if it had never been divided.
part proofs/rights

import ./history { History }
import ./ledger { Ledger, has_same_plots, is_own, may_draw }
import ./rules { gained_by_all }
import ./source { Draw, Origin, drawn, drawn_from }
import ./town { PlotIndex, Town, is_within }
import ./units { Area, Id, SquareMeters }

pub type Rights {
  pub readonly ledger: Ledger,
  pub readonly headroom: List<Area>,  // One for each plot.
}

// The least headroom of the plot and of every plot that it was cut from, in hundredths.
pub spec fn least_headroom(town: Town, headroom: [Area], plot: Int) -> Int {
  claim result >= 0
  decreases max(plot, 0)

  own = headroom.get(plot) else return 0
  if town.plots.get(plot)?.parent is some(parent) {
    min(own.units, least_headroom(town, headroom, parent))
  } else {
    own.units
  }
}

// The most that the plot may be granted, in hundredths.
pub spec fn Rights.may_have(self, town: Town, plot: Int) -> Int {
  min(may_draw(@ledger.accounts, plot), least_headroom(town, @headroom, plot))
}

pub spec fn Rights.follows(self, town: Town) -> Bool {
  @ledger.follows(town) and @headroom.size == town.plots.size
}

// Whether these are the rights that the history leaves.
pub spec fn Rights.are_left_by(self, past: History, town: Town) -> Bool {
  identical(@ledger, past.ledger)
    and @headroom.size == past.totals.size
    and every plot, totals in past.totals {
      holding = totals.entitlement.units + gained_by_all(town, past.transfers, plot)
      @headroom[plot].units == max(holding - totals.built.units, 0)
    }
}

pub fn Rights.left_by(past: History, town: Town) -> Rights {
  claim result.are_left_by(past, town)

  var left = past.totals.map(totals => SquareMeters(totals.entitlement) - totals.built)
  for at, transfer in past.transfers {
    invariant left.size == past.totals.size and every plot, totals in past.totals {
      left[plot].units
        == totals.entitlement.units
          - totals.built.units
          + gained_by_all(town, past.transfers[..at], plot)
    }

    add_within(edit left, town, town.index_of(transfer.from), -SquareMeters(transfer.moved))
    add_within(edit left, town, town.index_of(transfer.to), transfer.moved)
  }

  Rights { ledger: past.ledger, headroom: left.map(area => Area(max(area, 0))) }
}

// Adds to the figure of a plot, and of every plot that it was cut from.
fn add_within(edit figures: List<SquareMeters>, town: Town, plot: PlotIndex, area: SquareMeters) {
  claim figures.size == (old figures).size and every other, figure in old figures {
    figures[other].units
      == figure.units + if is_within(town.plots, plot, other) { area.units } else { 0 }
  }

  lineage = town.lineage(plot)
  for at, ancestor in lineage {
    invariant figures.size == (old figures).size and every other, figure in old figures {
      figures[other].units == figure.units + if lineage[..at].has(other) { area.units } else { 0 }
    }

    figures[ancestor] += area
  }
}

// The most that headroom lets the plot and its parts be granted together.
pub fn Rights.ceiling(self, town: Town, plot: PlotIndex) -> Area {
  claim result.units == least_headroom(town, @headroom, plot)

  var area = @headroom[plot], last = plot
  while town.plots[last].parent is some(parent) {
    invariant last < @headroom.size and area <= @headroom[last]
    invariant least_headroom(town, @headroom, plot)
      == min(area.units, least_headroom(town, @headroom, last))

    area = min(area, @headroom[parent])
    last = parent
  }

  area
}

// The most floor area that a new building on the plot could have.
pub fn Rights.available(self, town: Town, plot: PlotIndex) -> Area {
  claim result.units == @may_have(town, plot)

  min(@ledger.available(plot), @ceiling(town, plot))
}

pub fn Rights.grant(
  edit self,
  town: Town,
  plot: PlotIndex,
  application: Id,
  area: Area,
) -> List<Draw> {
  proved require @follows(town) and area.units <= @may_have(town, plot)

  // It comes out of the headroom of the plot, and of every plot that it was cut from.
  claim @headroom.size == (old @headroom).size and every other, before in old @headroom {
    @headroom[other].units
      == before.units - if is_within(town.plots, plot, other) { area.units } else { 0 }
  }

  // The ledger books it on the plot's own sources, which the draws name.
  claim drawn(result) == area.units and @ledger.balance() == (old @ledger).balance() - area.units
  claim has_same_plots(@ledger.accounts, (old @ledger).accounts)
  claim every draw in result { is_own((old @ledger).accounts, plot, draw.origin) }
  claim every origin: Origin {
    drawn_from(result, origin) == (old @ledger).spare_from(origin) - @ledger.spare_from(origin)
  }

  // The plot may have that much less. Other parts of its original lose at most that, and no others
  // lose any.
  claim @may_have(town, plot) == (old self).may_have(town, plot) - area.units
  claim every other in 0..@ledger.accounts.size {
    0
      <= (old self).may_have(town, other) - @may_have(town, other)
      <= if town.original(other) == town.original(plot) { area.units } else { 0 }
  }

  lineage = town.lineage(plot)
  for at, ancestor in lineage {
    invariant @headroom.size == (old @headroom).size and every other, before in old @headroom {
      @headroom[other].units == before.units - if lineage[..at].has(other) { area.units } else { 0 }
    }

    @headroom[ancestor] -= area
  }

  proof headroom_is_used(town, old @headroom, @headroom, plot, area.units)

  @ledger.grant(plot, application, area)
}
