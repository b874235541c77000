// The ledger knows where every square meter of floor area is. It only does the bookkeeping: other
// modules decide what may happen, and in which order.
//
// Dividing a plot doesn't touch its sources. Each part gets a share, which is a ceiling on what it
// may draw from them, so the parts together can never get more than the whole had left.
part clearance, ledger_terms, proofs/ledger

import ./account { Account, Freed }
import ./source { Draw, Origin, Source, Use, drawn, drawn_from, total }
import ./town { PlotIndex, Town }
import ./units { Area, Id }

pub type Ledger { pub readonly accounts: List<Account> }
  // A part comes after the plot that it was cut from, which lists it.
  claim every index, account in @accounts {
    if account.parent is some(parent) { parent < index and @accounts[parent].parts.has(index) }
  }
  claim every index, account in @accounts {
    account.original <= index
      and account.original
        == if account.parent is some(parent) { @accounts[parent].original } else { index }
  }
  // An original plot has its land as a source, and no share of any other.
  claim every account in @accounts {
    account.parent is not none or (account.sources.size > 0 and account.share_left == 0)
  }
  claim every account in @accounts { @accounts[account.original].parent is none }
  claim every pub method {
    if (old self).puts_buildings_first() { @puts_buildings_first() }
  }

pub fn Ledger.new() -> Ledger { Ledger { accounts: [] } }

// Opens the account of a plot that wasn't cut from another.
pub fn Ledger.open(edit self, plot: Id, entitlement: Area) {
  claim @balance() == (old self).balance() + entitlement.units
  claim @accounts.size == (old @accounts).size + 1
  claim identical(
    @accounts,
    old @accounts + [Account.of_land((old @accounts).size, plot, entitlement)],
  )

  @accounts.push(Account.of_land(@accounts.size, plot, entitlement))
}

// The plot, the plot that it was cut from, and so on.
fn Ledger.lineage(self, plot: PlotIndex) -> List<PlotIndex> {
  claim result.size >= 1 and result[0] == plot
  claim every ancestor in result { ancestor < @accounts.size }
  claim every at in 1..result.size { @accounts[result[at - 1]].parent == result[at] }
  claim @accounts[result[result.size - 1]].parent is none
  claim is_lineage(@accounts, result)
  claim every ancestor in result { @accounts[ancestor].original == @accounts[plot].original }

  var plots: List<PlotIndex> = [plot], last = plot
  while @accounts[last].parent is some(parent) {
    invariant plots.size >= 1 and plots[0] == plot and plots[plots.size - 1] == last
    invariant every at in 0..plots.size - 1 { plots[at] < @accounts.size }

    plots.push(parent)
    last = parent
  }

  plots
}

// The original plot that this one comes from, and every part that was cut from that.
fn Ledger.family(self, plot: PlotIndex) -> List<PlotIndex> {
  claim every index, account in @accounts {
    if account.original == @accounts[plot].original { result.has(index) }
  }

  var plots: List<PlotIndex> = [@accounts[plot].original], next = 0
  while next < plots.size {
    invariant 0 <= next <= plots.size and plots.has(@accounts[plot].original)
    invariant every at in 0..next {
      plots[at] < @accounts.size and every part in @accounts[plots[at]].parts { plots.has(part) }
    }

    plots.extend(@accounts[plots[next]].parts)
    next += 1
  }

  prove every index, account in @accounts {
    if account.parent is some(parent) and plots.has(parent) { plots.has(index) }
  }

  prove every index in 0..@accounts.size {
    if @accounts[index].original == @accounts[plot].original { plots.has(index) }
  }

  plots
}

// The most floor area that the plot could draw from its sources and its share. For a plot that has
// been divided, that's the most that all of its parts could draw from it.
pub fn Ledger.available(self, plot: PlotIndex) -> Area {
  claim result.units == may_draw(@accounts, plot)

  lineage = @lineage(plot)
  var area: Area = 0
  for at, ancestor in reverse lineage {
    invariant area.units == if at < lineage.size { may_draw(@accounts, lineage[at]) } else { 0 }

    account = @accounts[ancestor]
    area = min(area, max(account.share_left, 0)) + account.unused()
  }

  area
}

// The unused area of the plot and of every plot that it was cut from.
fn Ledger.reachable(self, plot: PlotIndex) -> Area {
  claim result.units == in_reach(@accounts, plot)

  lineage = @lineage(plot)
  var area: Area = 0
  for at, ancestor in reverse lineage {
    invariant area.units == if at < lineage.size { in_reach(@accounts, lineage[at]) } else { 0 }

    area += @accounts[ancestor].unused()
  }

  area
}

// The most that the plot could give to a neighbor. Area that was received can't be passed on.
pub fn Ledger.transferable(self, plot: PlotIndex) -> Area {
  claim result.units == may_give(@accounts, plot)

  lineage = @lineage(plot)
  var area = @accounts[lineage[lineage.size - 1]].sources[0].unused
  for at, part in reverse lineage[..lineage.size - 1] {
    invariant area.units == may_give(@accounts, lineage[at])

    area = min(area, max(@accounts[part].share_left, 0))
  }

  area
}

// Records a building that already stands, whether or not there is area for it.
pub fn Ledger.build(edit self, plot: PlotIndex, floor_area: Area) {
  claim @balance() == (old self).balance() - floor_area.units
  claim @has_gained(old self, plot, -floor_area.units)
  claim has_same_plots(@accounts, old @accounts)

  // It's booked on all the area within its reach, and only the rest of it goes without support.
  spec needed = (old @accounts)[plot].uncovered.units + floor_area.units
  spec supported = min(needed, in_reach(old @accounts, plot))
  claim @booked(:buildings) == (old self).booked(:buildings) + supported
  claim @accounts[plot].uncovered.units == needed - supported

  @accounts[plot].uncovered += floor_area
  prove every index in 0..@accounts.size {
    in_reach(@accounts, index) == in_reach(old @accounts, index)
  }

  @cover(plot)
}

// Records that a building on an undivided plot is gone.
pub fn Ledger.demolish(edit self, plot: PlotIndex, floor_area: Area) {
  require @accounts[plot].parts.is_empty()
  claim @balance() == (old self).balance() + floor_area.units
  claim @has_gained(old self, plot, floor_area.units)
  claim has_same_plots(@accounts, old @accounts)

  // Floor area that has no support goes first.
  claim @accounts[plot].uncovered <= max((old @accounts)[plot].uncovered - floor_area, 0)

  // Every part can reach the original plot's unused area, so while there is any, none is waiting.
  may_be_awaited = @accounts[@accounts[plot].original].unused() == 0

  edit account = @accounts[plot]
  Freed { own, returned } = account.freed_by(floor_area)
  account.uncovered -= floor_area - own - returned
  if own + returned == 0 {
    proof reach_is_kept(old @accounts, @accounts, _ => false)
    return
  }

  account.covered -= own + returned
  _ = account.release(own)

  @repay(plot, returned)
  spec before = old @accounts
  spec original = before[plot].original
  proof reach_is_kept(before, @accounts, other => before.get(other)?.original == original)
  proof original_is_in_reach(old self)

  if may_be_awaited { @cover_family(plot) }
}

pub fn Ledger.transfer(edit self, id: Id, from: PlotIndex, to: PlotIndex, area: Area) {
  require from < @accounts.size and @accounts[to].parts.is_empty()
  proved require area.units <= may_give(@accounts, from)
  claim @balance() == (old self).balance()

  // The area leaves the giver and reaches the receiver, and nobody else gains or loses any.
  claim @accounts.size == (old @accounts).size
  claim every index, account in old @accounts {
    @accounts[index].is_placed_as(account)
      and @accounts[index].holding.units == account.holding.units + flow(area, from, to, index)
      and (not account.parts.is_empty()
        or @accounts[index].room() == account.room() + flow(area, from, to, index))
  }

  claim every original: PlotIndex {
    @balance_of(original)
      == (old self).balance_of(original)
        + flow(area, (old @accounts)[from].original, (old @accounts)[to].original, original)
  }

  // It arrives as one new source, which names the transfer and the giver's land.
  spec gift = (old self).origin_of_gift(from, id)
  claim gift is some(origin) and has_one_more_source(old self, self, to, origin, area)
  claim every origin: Origin {
    @size_from(origin) == (old self).size_from(origin) + if gift == origin { area.units } else { 0 }
  }

  received = @give(id, from, area)
  spec arriving = received.origin
  @receive(to, received)
  proof one_source_is_added(old self, self, to, arriving, area)
}

// Takes area out of the giver's land, and out of its share at each division.
fn Ledger.give(edit self, id: Id, from: PlotIndex, area: Area) -> Source {
  proved require area.units <= may_give(@accounts, from)
  claim @balance() == (old self).balance() - area.units
  claim result.size == area and result.unused == area
  claim @has_gained(old self, from, -area.units)
  claim every index, account in old @accounts {
    @accounts[index].is_placed_as(account)
      and @accounts[index].has_sources_of(account)
      and @accounts[index].holding.units
        == account.holding.units - if index == from { area.units } else { 0 }
  }

  // All of it is booked on the land, for this transfer.
  spec original = (old @accounts)[from].original
  spec land_before = (old @accounts)[original].sources[0]
  claim result.origin == Origin { land: land_before.origin.land, transfer: id }
  claim @accounts[original].sources[0].booked(:transfer(id))
    == land_before.booked(:transfer(id)) + area.units
  claim if (old self).puts_buildings_first() { @puts_buildings_first() }

  lineage = @lineage(from)
  prove every at in 0..lineage.size { area.units <= may_give(@accounts, lineage[at]) }
  for at, part in lineage[..lineage.size - 1] {
    invariant @balance() == (old self).balance()
    invariant every index, account in old @accounts {
      identical(@accounts[index], Account { ..account, share_left: @accounts[index].share_left })
        and (@accounts[index].share_left == account.share_left or @accounts[index].share_left >= 0)
    }

    invariant every index in 0..=lineage[at] { identical(@accounts[index], (old @accounts)[index]) }

    invariant every other: PlotIndex { @balance_of(other) == (old self).balance_of(other) }
    invariant every index, account in old @accounts {
      not account.parts.is_empty()
        or @accounts[index].room()
          == account.room() - if index == from and at > 0 { area.units } else { 0 }
    }

    @accounts[part].share_left -= area
  }

  edit land = @accounts[lineage[lineage.size - 1]].sources[0]
  received = Source(Origin { land: land.origin.land, transfer: id }, land.book(:transfer(id), area))
  @accounts[from].holding -= area
  proof reach_never_grows(old @accounts, @accounts)

  received
}

// What a plot receives goes to its own buildings first, and then to the parts that it took from.
fn Ledger.receive(edit self, to: PlotIndex, take received: Source) {
  proved require to < @accounts.size and @accounts[to].parts.is_empty()
  claim @balance() == (old self).balance() + received.unused.units
  claim @has_gained(old self, to, received.unused.units)
  claim every index, account in old @accounts {
    @accounts[index].is_placed_as(account)
      and if index == to {
        @accounts[to].has_sources_and(account, received.origin, received.size)
          and @accounts[to].holding == account.holding + received.size
      } else {
        @accounts[index].has_sources_of(account) and @accounts[index].holding == account.holding
      }
  }

  claim if (old self).puts_buildings_first() { @puts_buildings_first() }

  @accounts[to].holding += received.size
  @accounts[to].sources.push(received)
  spec credited = self
  proof reach_is_kept(old @accounts, @accounts, other => other == to)

  @cover(to)
  if @accounts[to].share_left < 0 {
    spec before = @accounts
    spec original = @accounts[to].original
    @repay(to, 0)
    proof reach_is_kept(before, @accounts, other => before.get(other)?.original == original)

    @cover_family(to)
  }
}

// `share` is a part's share of the plot's holding, and `built` is the floor area that stands on it.
pub data NewPart { share: Area, built: Area }

// Opens an account for each part.
pub fn Ledger.divide(edit self, plot: PlotIndex, parts: [NewPart]) {
  require parts.sum(part => part.share) == @accounts[plot].holding

  // No source changes, no part gets one, and no unsupported building is forgotten.
  claim @accounts.size == (old @accounts).size + parts.size
  claim every index, account in old @accounts {
    identical(@accounts[index].sources, account.sources)
  }

  claim every index in (old @accounts).size..@accounts.size {
    @accounts[index].sources.is_empty() and @accounts[index].parent == plot
  }

  claim @balance() == (old self).balance()
  claim every original: PlotIndex { @balance_of(original) == (old self).balance_of(original) }

  claim every origin: Origin { @size_from(origin) == (old self).size_from(origin) }

  // Each part holds its share, and has room for as much of that as its buildings leave.
  claim every at, part in parts {
    account = @accounts[(old @accounts).size + at]
    account.holding == part.share
      and account.room() == part.share.units - part.built.units
      and account.parts.is_empty()
  }

  // The plot is no longer whole, and no other plot changes.
  claim parts.is_empty() or not @accounts[plot].parts.is_empty()
  claim every index, account in old @accounts {
    if index == plot {
      @accounts[plot].parent == account.parent and @accounts[plot].original == account.original
    } else {
      identical(@accounts[index], account)
    }
  }

  // The area that supports the plot's buildings goes to each part up to its share, and only then
  // to the parts that are overbuilt.
  covered: Area = parts.sum(part => part.built) - @accounts[plot].uncovered
  var for_shares = min(covered, parts.sum(part => min(part.built, part.share)))
  var for_excess = covered - for_shares
  for at, part in parts {
    invariant @accounts.size == (old @accounts).size + at
    invariant every index, account in old @accounts {
      identical(@accounts[index].sources, account.sources)
    }

    invariant every index in (old @accounts).size..@accounts.size {
      @accounts[index].sources.is_empty() and @accounts[index].parent == plot
    }

    invariant every index, account in old @accounts {
      identical(@accounts[index], Account { ..account, parts: @accounts[index].parts })
    }

    invariant if (old @accounts)[plot].uncovered == 0 {
      for_shares.units == parts[at..].sum(part => min(part.built.units, part.share.units))
        and for_excess.units == parts[at..].sum(part => max(part.built.units - part.share.units, 0))
        and every index in (old @accounts).size..@accounts.size { @accounts[index].uncovered == 0 }
    }

    invariant 0
      <= for_shares.units
      <= parts[at..].sum(part => min(part.built.units, part.share.units))
    invariant 0
      <= for_excess.units
      <= parts[at..].sum(part => max(part.built.units - part.share.units, 0))
    invariant @balance()
      == (old self).balance()
        - parts[..at].sum(part => part.built.units)
        + covered.units
        - for_shares.units
        - for_excess.units

    invariant every original: PlotIndex {
      @balance_of(original) - (old self).balance_of(original)
        == if original == (old @accounts)[plot].original {
          @balance() - (old self).balance()
        } else {
          0
        }
    }

    invariant every done in 0..at {
      account = @accounts[(old @accounts).size + done]
      account.holding == parts[done].share
        and account.room() == parts[done].share.units - parts[done].built.units
        and account.parts.is_empty()
    }

    invariant every index, account in old @accounts {
      index == plot or @accounts[index].parts == account.parts
    }

    invariant at == 0 or not @accounts[plot].parts.is_empty()

    invariant every origin: Origin { @size_from(origin) == (old self).size_from(origin) }

    within_share = min(min(part.built, part.share), for_shares)
    beyond_share = min(max(part.built - part.share, 0), for_excess)
    for_shares -= within_share
    for_excess -= beyond_share

    @accounts[plot].parts.push(@accounts.size)
    @accounts.push(Account {
      parent: plot,
      original: @accounts[plot].original,
      holding: part.share,
      share_left: part.share - within_share - beyond_share,
      covered: within_share + beyond_share,
      uncovered: part.built - within_share - beyond_share,
    })
  }

  @accounts[plot].uncovered = 0
  proof reach_is_kept(old @accounts, @accounts, _ => false)
}

pub fn Ledger.grant(edit self, plot: PlotIndex, application: Id, area: Area) -> List<Draw> {
  proved require area.units <= in_reach(@accounts, plot)
  claim drawn(result) == area.units and @balance() == (old self).balance() - area.units
  claim every draw in result { not draw.freed and is_own(old @accounts, plot, draw.origin) }

  // A grant never takes a part beyond its share, unless it counts on a demolition.
  claim @accounts.size == (old @accounts).size
  claim if area.units <= may_draw(old @accounts, plot) {
    every index, account in old @accounts {
      @accounts[index].share_left >= min(account.share_left, 0)
    }
  }

  // It comes out of the sources that it names, and out of this plot's room alone.
  claim every origin: Origin {
    drawn_from(result, origin) == (old self).spare_from(origin) - @spare_from(origin)
  }

  claim every origin: Origin {
    drawn_from(result, origin) == (old self).uncommitted_from(origin) - @uncommitted_from(origin)
  }

  claim @has_gained(old self, plot, -area.units) and has_same_plots(@accounts, old @accounts)
  claim every index, account in old @accounts { @accounts[index].uncovered == account.uncovered }

  // The plot may draw that much less. Other parts of its original lose at most that, and no others
  // lose any.
  claim may_draw(@accounts, plot) == max(may_draw(old @accounts, plot) - area.units, 0)
  claim every index in 0..@accounts.size {
    has_lost_at_most(old @accounts, @accounts, plot, area.units, index)
  }

  @draw(plot, :application(application), area)
}

// Buildings that already stand have the first call on any area that their plot can reach, even
// beyond its share. Otherwise another part could build on the area that they need.
fn Ledger.cover(edit self, plot: PlotIndex) {
  claim @balance() == (old self).balance() and @has_gained(old self, plot, 0)
  claim is_drawn_down(@accounts, old @accounts)

  spec supported = min((old @accounts)[plot].uncovered.units, in_reach(old @accounts, plot))
  claim @booked(:buildings) == (old self).booked(:buildings) + supported
  claim every index, account in old @accounts {
    @accounts[index].uncovered.units
      == account.uncovered.units - if index == plot { supported } else { 0 }
  }

  claim @accounts[plot].uncovered == 0 or in_reach(@accounts, plot) == 0

  area = min(@accounts[plot].uncovered, @reachable(plot))
  _ = @draw(plot, :buildings, area)
  spec before = @accounts
  @accounts[plot].uncovered -= area
  @accounts[plot].covered += area
  proof reach_is_kept(before, @accounts, _ => false)
}

// Area that has gone back covers the buildings of all the parts of the plot's original.
fn Ledger.cover_family(edit self, plot: PlotIndex) {
  claim @balance() == (old self).balance() and @has_gained(old self, plot, 0)
  claim has_same_plots(@accounts, old @accounts)
  claim every index, account in old @accounts { @accounts[index].uncovered <= account.uncovered }
  claim if (old self).puts_buildings_first_outside(plot) { @puts_buildings_first() }

  family = @family(plot)
  for at, relative in family {
    invariant @has_gained(old self, plot, 0) and has_same_plots(@accounts, old @accounts)
    invariant if (old self).puts_buildings_first_outside(plot) {
      every index, account in @accounts {
        account.keeps_to_share()
          and (account.uncovered == 0 or in_reach(@accounts, index) == 0 or family[at..].has(index))
      }
    }

    if @accounts[relative].uncovered > 0 { @cover(relative) }
  }
}

// Gives the other parts back what a part's buildings had taken from them: the area that's
// `returned`, and any excess that can be moved onto the part's own sources. Its parent may be
// overbuilt too, and then does the same with what it gets.
fn Ledger.repay(edit self, plot: PlotIndex, returned: Area) {
  claim @balance() == (old self).balance() + returned.units
  claim @has_gained(old self, plot, returned.units)
  claim has_same_plots(@accounts, old @accounts)
  claim every index, account in old @accounts { @accounts[index].uncovered == account.uncovered }
  claim every index, account in old @accounts {
    if index == plot or account.keeps_to_share() { @accounts[index].keeps_to_share() }
  }

  claim every index, account in old @accounts {
    if account.original != @accounts[plot].original { identical(@accounts[index], account) }
  }

  var repaid = returned
  lineage = @lineage(plot)
  for at, ancestor in lineage {
    invariant every index, account in @accounts {
      account.parent is not none
        or account.share_left
          == if at == lineage.size and index == lineage[at - 1] { repaid } else { 0 }
    }

    invariant at > 0 or repaid == returned
    invariant every index, account in old @accounts {
      not account.parts.is_empty()
        or @accounts[index].room()
          == account.room() + if index == plot and at > 0 { returned.units } else { 0 }
    }

    invariant every original: PlotIndex {
      @balance_of(original)
        == (old self).balance_of(original)
          + if original == (old @accounts)[plot].original {
            returned.units - repaid.units
          } else {
            0
          }
    }

    invariant @balance() == (old self).balance() + returned.units - repaid.units

    invariant every index, account in old @accounts {
      if (index == plot and at > 0) or account.keeps_to_share() {
        @accounts[index].keeps_to_share()
      }
    }

    edit account = @accounts[ancestor]
    if at > 0 { repaid -= account.release(repaid) }
    excess = max(-account.share_left - repaid, 0)
    repaid += total(account.book(:buildings, excess))
    account.share_left += repaid
  }

  if repaid > 0 {
    panic("what a part's buildings took is booked on the plots that it was cut from")
  }
}

// Books the plot's own sources before its parent's, which leaves the most for the other parts.
fn Ledger.draw(edit self, plot: PlotIndex, use: Use, area: Area) -> List<Draw> {
  proved require area.units <= in_reach(@accounts, plot)
  claim drawn(result) == area.units and @balance() == (old self).balance() - area.units
  claim every draw in result { not draw.freed and is_own(old @accounts, plot, draw.origin) }
  claim @accounts.size == (old @accounts).size
  claim if area.units <= may_draw(old @accounts, plot) {
    every index, account in old @accounts {
      @accounts[index].share_left >= min(account.share_left, 0)
    }
  }

  claim is_drawn_down(@accounts, old @accounts) and @has_gained(old self, plot, -area.units)
  claim every index, account in old @accounts { @accounts[index].uncovered == account.uncovered }
  claim in_reach(@accounts, plot) == in_reach(old @accounts, plot) - area.units
  claim @booked(use) == (old self).booked(use) + area.units
  claim every origin: Origin {
    drawn_from(result, origin) == (old self).spare_from(origin) - @spare_from(origin)
  }

  claim use is :buildings or every origin: Origin {
    drawn_from(result, origin) == (old self).uncommitted_from(origin) - @uncommitted_from(origin)
  }

  claim may_draw(@accounts, plot) == max(may_draw(old @accounts, plot) - area.units, 0)
  claim every index in 0..@accounts.size {
    has_lost_at_most(old @accounts, @accounts, plot, area.units, index)
  }

  lineage = @lineage(plot)
  spec var asked: List<Int> = [area.units]
  spec is_within_shares = area.units <= may_draw(@accounts, plot)
  var draws = List<Draw>(), missing = area
  for at, ancestor in lineage {
    invariant drawn(draws) == area.units - missing.units
    invariant @balance() == (old self).balance() - drawn(draws)
    invariant if at == lineage.size {
      missing == 0
    } else {
      missing.units <= in_reach(old @accounts, lineage[at])
        and (not is_within_shares or missing.units <= may_draw(old @accounts, lineage[at]))
    }

    invariant if at < lineage.size {
      every index in 0..=lineage[at] { identical(@accounts[index], (old @accounts)[index]) }
    }

    invariant if at < lineage.size {
      every origin: Origin {
        if is_own(old @accounts, lineage[at], origin) { is_own(old @accounts, plot, origin) }
      }
    }

    invariant every index, account in old @accounts {
      @accounts[index].uncovered == account.uncovered
        and @accounts[index].spare() <= account.spare()
        and @accounts[index].share_left <= account.share_left
        and (@accounts[index].share_left == account.share_left or @accounts[index].spare() == 0)
    }

    invariant @booked(use) == (old self).booked(use) + drawn(draws)
    invariant every index, account in old @accounts {
      not account.parts.is_empty()
        or @accounts[index].room()
          == account.room() - if index == plot and at > 0 { area.units } else { 0 }
    }

    invariant every original: PlotIndex {
      @balance_of(original)
        == (old self).balance_of(original)
          - if original == (old @accounts)[plot].original { drawn(draws) } else { 0 }
    }

    invariant at > 0 or missing == area

    invariant asked.size == at + 1 and asked[0] == area.units and asked[at] == missing.units
    invariant if at < lineage.size {
      every step in 0..at { lineage[step] > lineage[at] }
    }

    // Each account so far gave what it had, and asked its parent for the rest.
    invariant every step in 0..at {
      has_given(
        (old @accounts)[lineage[step]],
        @accounts[lineage[step]],
        asked[step],
        asked[step + 1],
      )
    }

    booked = @accounts[ancestor].book(use, missing)
    missing -= total(booked)
    draws.append(booked)
    @accounts[ancestor].share_left -= missing
    spec asked += [missing.units]
  }

  proof draw_is_complete(old self, @accounts, lineage, asked)
  proof reach_never_grows(old @accounts, @accounts)

  draws
}
