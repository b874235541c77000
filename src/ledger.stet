// The ledger knows where every square meter of floor area is. It only does the bookkeeping: other
// modules decide what may happen, and in which order.
//
// Dividing a plot doesn't touch its sources. Each part gets a share, which is a ceiling on what it
// may draw from them, so the parts together can never get more than the whole had left.
import ./account { Account }
import ./source { Draw, Origin, Source, Use, drawn, total }
import ./town { PlotIndex }
import ./units { Area, Id }

pub type Ledger { pub readonly accounts: List<Account> }
  // A part comes after the plot that it was cut from.
  claim every index, account in @accounts {
    if account.parent is some(parent) { parent < index }
  }

// The town's unused area in hundredths, less the floor area that stands without support.
pub spec fn Ledger.balance(self) -> Int {
  @accounts.sum(account => account.spare() - account.uncovered.units)
}

// The most that a plot may draw, in hundredths: its own unused area, and as much of its parent's as
// its share still allows.
pub spec fn may_draw(accounts: [Account], plot: Int) -> Int {
  claim result >= 0
  decreases max(plot, 0)

  account = accounts.get(plot) else return 0
  if account.parent is some(parent) and parent < plot {
    account.spare() + min(may_draw(accounts, parent), max(account.share_left.units, 0))
  } else {
    account.spare()
  }
}

// The same, with no regard for shares.
spec fn in_reach(accounts: [Account], plot: Int) -> Int {
  claim result >= may_draw(accounts, plot)
  decreases max(plot, 0)

  account = accounts.get(plot) else return 0
  if account.parent is some(parent) and parent < plot {
    account.spare() + in_reach(accounts, parent)
  } else {
    account.spare()
  }
}

// Whether a source belongs to the plot, or to a plot that it was cut from.
pub spec fn is_own(accounts: [Account], plot: Int, origin: Origin) -> Bool {
  decreases max(plot, 0)

  account = accounts.get(plot) else return false
  account.holds(origin)
    or (account.parent is some(parent) and parent < plot and is_own(accounts, parent, origin))
}

pub fn Ledger.new() -> Ledger { Ledger { accounts: [] } }

// Opens the account of a plot that wasn't cut from another.
pub fn Ledger.open(edit self, plot: Id, entitlement: Area) {
  claim @balance() == (old self).balance() + entitlement.units

  @accounts.push(Account.of_land(plot, entitlement))
}

// The plot, the plot that it was cut from, and so on.
fn Ledger.lineage(self, plot: PlotIndex) -> List<PlotIndex> {
  claim result.size >= 1 and result[0] == plot
  claim every ancestor in result { ancestor < @accounts.size }
  claim every at in 1..result.size { @accounts[result[at - 1]].parent == result[at] }
  claim @accounts[result[result.size - 1]].parent is none

  var plots: List<PlotIndex> = [plot], last = plot
  while @accounts[last].parent is some(parent) {
    invariant plots.size >= 1 and plots[0] == plot and plots[plots.size - 1] == last
    invariant every at in 0..plots.size - 1 { plots[at] < @accounts.size }

    plots.push(parent)
    last = parent
  }

  plots
}

// The original plot that this one comes from, and every part that was cut from that.
fn Ledger.family(self, plot: PlotIndex) -> List<PlotIndex> {
  lineage = @lineage(plot)
  var plots: List<PlotIndex> = [lineage[lineage.size - 1]], next = 0
  while next < plots.size {
    plots.extend(@accounts[plots[next]].parts)
    next += 1
  }

  plots
}

// The most floor area that a new building on the plot could have. For a plot that has been divided,
// that's the most that all of its parts could draw from it.
pub fn Ledger.available(self, plot: PlotIndex) -> Area {
  claim result.units == may_draw(@accounts, plot)

  lineage = @lineage(plot)
  var area: Area = 0
  for at, ancestor in reverse lineage {
    invariant area.units == if at < lineage.size { may_draw(@accounts, lineage[at]) } else { 0 }

    account = @accounts[ancestor]
    area = min(area, max(account.share_left, 0)) + account.unused()
  }

  area
}

// The unused area of the plot and of every plot that it was cut from.
fn Ledger.reachable(self, plot: PlotIndex) -> Area {
  claim result.units == in_reach(@accounts, plot)

  lineage = @lineage(plot)
  var area: Area = 0
  for at, ancestor in reverse lineage {
    invariant area.units == if at < lineage.size { in_reach(@accounts, lineage[at]) } else { 0 }

    area += @accounts[ancestor].unused()
  }

  area
}

// The most that the plot could give to a neighbor. Area that was received can't be passed on.
pub fn Ledger.transferable(self, plot: PlotIndex) -> Area {
  lineage = @lineage(plot)
  var area = @accounts[lineage[lineage.size - 1]].sources[0].unused
  for part in lineage[..lineage.size - 1] { area = min(area, max(@accounts[part].share_left, 0)) }
  area
}

// The floor area of the plot's buildings beyond what the plot may carry.
pub fn Ledger.overbuilt(self, plot: PlotIndex) -> Area {
  @accounts[plot].uncovered + max(-@accounts[plot].share_left, 0)
}

// Records a building that already stands, whether or not there is area for it.
pub fn Ledger.build(edit self, plot: PlotIndex, floor_area: Area) {
  claim @balance() == (old self).balance() - floor_area.units

  @accounts[plot].uncovered += floor_area
  @cover(plot)
}

pub fn Ledger.transfer(edit self, id: Id, from: PlotIndex, to: PlotIndex, area: Area) {
  require area <= @transferable(from)
  claim @balance() == (old self).balance()

  lineage = @lineage(from)
  for part in lineage[..lineage.size - 1] {
    invariant @balance() == (old self).balance()

    @accounts[part].share_left -= area
  }

  edit land = @accounts[lineage[lineage.size - 1]].sources[0]
  received = Source(Origin { land: land.origin.land, transfer: id }, land.book(:transfer(id), area))
  @accounts[from].holding -= area

  @accounts[to].sources.push(received)
  @accounts[to].holding += area
  @cover(to)
  if @accounts[to].share_left < 0 {
    @repay(to)
    for relative in @family(to) {
      invariant @balance() == (old self).balance()

      if @accounts[relative].uncovered > 0 { @cover(relative) }
    }
  }
}

// `share` is a part's share of the plot's holding, and `built` is the floor area that stands on it.
pub data NewPart { share: Area, built: Area }

// Opens an account for each part.
pub fn Ledger.divide(edit self, plot: PlotIndex, parts: [NewPart]) {
  require parts.sum(part => part.share) == @accounts[plot].holding

  // No source changes, no part gets one, and no unsupported building is forgotten.
  claim @accounts.size == (old @accounts).size + parts.size
  claim every index, account in old @accounts {
    identical(@accounts[index].sources, account.sources)
  }

  claim every index in (old @accounts).size..@accounts.size {
    @accounts[index].sources.is_empty() and @accounts[index].parent == plot
  }

  claim @balance() == (old self).balance()

  // The area that supports the plot's buildings goes to each part up to its share, and only then
  // to the parts that are overbuilt.
  covered: Area = parts.sum(part => part.built) - @accounts[plot].uncovered
  var for_shares = min(covered, parts.sum(part => min(part.built, part.share)))
  var for_excess = covered - for_shares
  for at, part in parts {
    invariant @accounts.size == (old @accounts).size + at
    invariant every index, account in old @accounts {
      identical(@accounts[index].sources, account.sources)
    }

    invariant every index in (old @accounts).size..@accounts.size {
      @accounts[index].sources.is_empty() and @accounts[index].parent == plot
    }

    invariant @accounts[plot].uncovered == (old @accounts)[plot].uncovered
    invariant 0
      <= for_shares.units
      <= parts[at..].sum(part => min(part.built.units, part.share.units))
    invariant 0
      <= for_excess.units
      <= parts[at..].sum(part => max(part.built.units - part.share.units, 0))
    invariant @balance()
      == (old self).balance()
        - parts[..at].sum(part => part.built.units)
        + covered.units
        - for_shares.units
        - for_excess.units

    within_share = min(min(part.built, part.share), for_shares)
    beyond_share = min(max(part.built - part.share, 0), for_excess)
    for_shares -= within_share
    for_excess -= beyond_share

    @accounts[plot].parts.push(@accounts.size)
    @accounts.push(Account {
      parent: plot,
      holding: part.share,
      share_left: part.share - within_share - beyond_share,
      uncovered: part.built - within_share - beyond_share,
    })
  }

  @accounts[plot].uncovered = 0
}

pub fn Ledger.grant(edit self, plot: PlotIndex, application: Id, area: Area) -> List<Draw> {
  require area <= @available(plot)
  claim drawn(result) == area.units and @balance() == (old self).balance() - area.units
  claim every draw in result { is_own(old @accounts, plot, draw.origin) }

  // A grant never takes a part beyond its share.
  claim @accounts.size == (old @accounts).size
  claim every index, account in old @accounts {
    @accounts[index].share_left >= min(account.share_left, 0)
  }

  @draw(plot, :application(application), area)
}

// Buildings that already stand have the first call on any area that their plot can reach, even
// beyond its share. Otherwise another part could build on the area that they need.
fn Ledger.cover(edit self, plot: PlotIndex) {
  claim @balance() == (old self).balance()

  area = min(@accounts[plot].uncovered, @reachable(plot))
  _ = @draw(plot, :buildings, area)
  @accounts[plot].uncovered -= area
}

// Moves an overbuilt part's excess onto its own sources, which gives the other parts back what it
// had taken from them. Its parent may be overbuilt too, and then does the same with what it gets.
fn Ledger.repay(edit self, plot: PlotIndex) {
  claim @balance() == (old self).balance()

  var repaid: Area = 0
  for ancestor in @lineage(plot) {
    invariant @balance() == (old self).balance() - repaid.units

    edit account = @accounts[ancestor]
    repaid -= account.release(repaid)
    excess = max(-account.share_left - repaid, 0)
    repaid += total(account.book(:buildings, excess))
    account.share_left += repaid
  }

  if repaid > 0 {
    panic("a part's excess is booked on the plots that it was cut from")
  }
}

// Books the plot's own sources before its parent's, which leaves the most for the other parts.
fn Ledger.draw(edit self, plot: PlotIndex, use: Use, area: Area) -> List<Draw> {
  proved require area.units <= in_reach(@accounts, plot)
  claim drawn(result) == area.units and @balance() == (old self).balance() - area.units
  claim every draw in result { is_own(old @accounts, plot, draw.origin) }
  claim @accounts.size == (old @accounts).size
  claim if area.units <= may_draw(old @accounts, plot) {
    every index, account in old @accounts {
      @accounts[index].share_left >= min(account.share_left, 0)
    }
  }

  lineage = @lineage(plot)
  spec is_within_shares = area.units <= may_draw(@accounts, plot)
  var draws = List<Draw>(), missing = area
  for at, ancestor in lineage {
    invariant drawn(draws) == area.units - missing.units
    invariant @balance() == (old self).balance() - drawn(draws)
    invariant if at == lineage.size {
      missing == 0
    } else {
      missing.units <= in_reach(old @accounts, lineage[at])
        and (not is_within_shares or missing.units <= may_draw(old @accounts, lineage[at]))
    }

    invariant if at < lineage.size {
      every index in 0..=lineage[at] { identical(@accounts[index], (old @accounts)[index]) }
    }

    invariant if at < lineage.size {
      every origin: Origin {
        if is_own(old @accounts, lineage[at], origin) { is_own(old @accounts, plot, origin) }
      }
    }

    booked = @accounts[ancestor].book(use, missing)
    missing -= total(booked)
    draws.append(booked)
    @accounts[ancestor].share_left -= missing
  }

  draws
}
