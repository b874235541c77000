// The ledger knows where every square meter of floor area is. It only does the bookkeeping: other
// modules decide what may happen, and in which order.
//
// Dividing a plot doesn't touch its sources. Each part gets a share, which is a ceiling on what it
// may draw from them, so the parts together can never get more than the whole had left.
import ./account { Account }
import ./source { Draw, Origin, Source, Use, total }
import ./town { PlotIndex }
import ./units { Area, Id }

pub type Ledger { pub readonly accounts: List<Account> }

pub fn Ledger.new() -> Ledger { Ledger { accounts: [] } }

// Opens the account of a plot that wasn't cut from another.
pub fn Ledger.open(edit self, plot: Id, entitlement: Area) {
  @accounts.push(Account.of_land(plot, entitlement))
}

// The plot, the plot that it was cut from, and so on.
fn Ledger.lineage(self, plot: PlotIndex) -> List<PlotIndex> {
  var plots: List<PlotIndex> = [plot], last = plot
  while @accounts[last].parent is some(parent) {
    plots.push(parent)
    last = parent
  }

  plots
}

// The original plot that this one comes from, and every part that was cut from that.
fn Ledger.family(self, plot: PlotIndex) -> List<PlotIndex> {
  lineage = @lineage(plot)
  var plots: List<PlotIndex> = [lineage[lineage.size - 1]], next = 0
  while next < plots.size {
    plots.extend(@accounts[plots[next]].parts)
    next += 1
  }

  plots
}

// The most floor area that a new building on the plot could have. For a plot that has been divided,
// that's the most that all of its parts could draw from it.
pub fn Ledger.available(self, plot: PlotIndex) -> Area {
  var area: Area = 0
  for ancestor in reverse @lineage(plot) {
    account = @accounts[ancestor]
    area = min(area, max(account.share_left, 0)) + account.unused()
  }

  area
}

// The most that the plot could give to a neighbor. Area that was received can't be passed on.
pub fn Ledger.transferable(self, plot: PlotIndex) -> Area {
  lineage = @lineage(plot)
  var area = @accounts[lineage[lineage.size - 1]].sources[0].unused
  for part in lineage[..lineage.size - 1] { area = min(area, max(@accounts[part].share_left, 0)) }
  area
}

// The floor area of the plot's buildings beyond what the plot may carry.
pub fn Ledger.overbuilt(self, plot: PlotIndex) -> Area {
  @accounts[plot].uncovered + max(-@accounts[plot].share_left, 0)
}

// Records a building that already stands, whether or not there is area for it.
pub fn Ledger.build(edit self, plot: PlotIndex, floor_area: Area) {
  @accounts[plot].uncovered += floor_area
  @cover(plot)
}

pub fn Ledger.transfer(edit self, id: Id, from: PlotIndex, to: PlotIndex, area: Area) {
  require area <= @transferable(from)

  lineage = @lineage(from)
  for part in lineage[..lineage.size - 1] { @accounts[part].share_left -= area }
  edit land = @accounts[lineage[lineage.size - 1]].sources[0]
  received = Source(Origin { land: land.origin.land, transfer: id }, land.book(:transfer(id), area))
  @accounts[from].holding -= area

  @accounts[to].sources.push(received)
  @accounts[to].holding += area
  @cover(to)
  if @accounts[to].share_left < 0 {
    @repay(to)
    for relative in @family(to) {
      if @accounts[relative].uncovered > 0 { @cover(relative) }
    }
  }
}

// `share` is a part's share of the plot's holding, and `built` is the floor area that stands on it.
pub data NewPart { share: Area, built: Area }

// Opens an account for each part.
pub fn Ledger.divide(edit self, plot: PlotIndex, parts: [NewPart]) {
  require parts.sum(part => part.share) == @accounts[plot].holding

  // The area that supports the plot's buildings goes to each part up to its share, and only then
  // to the parts that are overbuilt.
  covered = parts.sum(part => part.built) - @accounts[plot].uncovered
  var for_shares = min(covered, parts.sum(part => min(part.built, part.share)))
  var for_excess = covered - for_shares
  for part in parts {
    within_share = min(min(part.built, part.share), for_shares)
    beyond_share = min(max(part.built - part.share, 0), for_excess)
    for_shares -= within_share
    for_excess -= beyond_share

    @accounts[plot].parts.push(@accounts.size)
    @accounts.push(Account {
      parent: plot,
      holding: part.share,
      share_left: part.share - within_share - beyond_share,
      uncovered: part.built - within_share - beyond_share,
    })
  }

  @accounts[plot].uncovered = 0
}

pub fn Ledger.grant(edit self, plot: PlotIndex, application: Id, area: Area) -> List<Draw> {
  require area <= @available(plot)

  @draw(plot, :application(application), area)
}

// Buildings that already stand have the first call on any area that their plot can reach, even
// beyond its share. Otherwise another part could build on the area that they need.
fn Ledger.cover(edit self, plot: PlotIndex) {
  in_reach = @lineage(plot).sum(ancestor => @accounts[ancestor].unused())
  area = min(@accounts[plot].uncovered, in_reach)
  _ = @draw(plot, :buildings, area)
  @accounts[plot].uncovered -= area
}

// Moves an overbuilt part's excess onto its own sources, which gives the other parts back what it
// had taken from them. Its parent may be overbuilt too, and then does the same with what it gets.
fn Ledger.repay(edit self, plot: PlotIndex) {
  var repaid: Area = 0
  for ancestor in @lineage(plot) {
    edit account = @accounts[ancestor]
    repaid -= account.release(repaid)
    excess = max(-account.share_left - repaid, 0)
    repaid += total(account.book(:buildings, excess))
    account.share_left += repaid
  }
}

// Books the plot's own sources before its parent's, which leaves the most for the other parts.
fn Ledger.draw(edit self, plot: PlotIndex, use: Use, area: Area) -> List<Draw> {
  var draws = List<Draw>(), missing = area
  for ancestor in @lineage(plot) {
    booked = @accounts[ancestor].book(use, missing)
    missing -= total(booked)
    draws.append(booked)
    @accounts[ancestor].share_left -= missing
  }

  draws
}
