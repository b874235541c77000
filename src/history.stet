// Replays what the register records, in the order in which it happened.
part history_terms, proofs/history

import time { Date }
import ./kept { Kept, Unshared, separation_of }
import ./ledger { Ledger, NewPart, has_same_plots, may_give, same_plots_have_the_same_sizes }
import ./limits { Allowed, Quota, is_split }
import ./register { Building, Division, Register, Transfer, Zone }
import ./rules {
  Side, standing_on, entitlement_of, floor_area_on, holding_within, is_lawful, is_outcome_of,
  is_rightful, keeps_limits, limit_of, moved_by, moved_within, shared_on, stands_on, supply_of,
}
import ./settlement { Obstacle, TransferOutcome }
import ./source { Origin }
import ./town { PlotIndex, Town, is_within, is_within_original }
import ./units { Area, Id, SquareMeters, is_share_by_land, split_by_land }

pub data Totals {
  entitlement: Area = 0,
  standing: Area = 0,  // The floor area on the plot and on its parts, replaced or not.
  shared: Area = 0,    // How much of that is supported by area that's booked for other buildings.
  given: Area = 0,
  received: Area = 0,
}

// The area that the buildings need.
pub fn Totals.needed(self) -> Area { @standing - @shared }

// What a step adds to a plot's totals. Either may be negative.
data Change { standing: SquareMeters = 0, shared: SquareMeters = 0 }

pub type History {
  pub readonly ledger: Ledger,
  pub readonly totals: List<Totals>,  // One for each plot.
  pub readonly transfers: List<TransferOutcome> = [],
  quotas: List<Quota> = [],  // One for each account in the ledger.

  // The kept replacements on the day that the replay has reached. See kept.stet for why the
  // town has its own.
  kept: Kept = Kept(),

  // For a day, the old buildings that a division then separates from a successor, each with that.
  separations: Map<Date, List<(Id, Id)>> = Map(),
}
  claim @ledger.puts_buildings_first()
  claim @quotas.size == @ledger.accounts.size

type Event = demolition(Building) | building(Building) | division(Division) | transfer(Transfer)

pub fn replay(register: Register, town: Town) -> History {
  proved require town.has_plots(register)
  proved require every division in register.divisions { town.has_division(division) }
  claim result.ledger.follows(town) and result.ledger.puts_buildings_first()

  // Each transfer is judged once, by date.
  claim result.transfers.size == register.transfers.size
  claim every outcome in result.transfers {
    any transfer in register.transfers { is_outcome_of(outcome, transfer) }
  }

  claim every transfer in register.transfers {
    any outcome in result.transfers { is_outcome_of(outcome, transfer) }
  }

  claim every later, outcome in result.transfers {
    every earlier in 0..later { result.transfers[earlier].date <= outcome.date }
  }

  claim every outcome in result.transfers { is_lawful(town, outcome, register.as_of) }

  // However a plot is divided, its transfers stay within the limits of its zone.
  claim every original in 0..register.plots.size { keeps_limits(town, result.transfers, original) }

  // Each plot has room for what it holds, less every building that stands on it.
  claim result.adds_up(town) and result.has_divided_by(town, register.as_of)
  claim result.explains_sources(town)
  claim register.plots.size <= result.ledger.accounts.size
  claim every plot, totals in result.totals {
    totals.standing.units == standing_on(town, register, plot)
      and totals.shared.units == shared_on(town, register, plot)
  }

  var history = History { ledger: Ledger(), totals: List.filled(town.plots.size, Totals {}) }
  for index, plot in town.plots {
    invariant history.ledger.follows(town)
      and history.ledger.accounts.size == min(index, register.plots.size)

    invariant history.transfers.is_empty()
    invariant history.counts_limits(town, history.quotas.size)
    invariant history.adds_up(town) and history.has_divided_by(town, register.as_of)
    invariant every totals in history.totals { totals.standing == 0 and totals.shared == 0 }
    invariant history.explains_sources(town)

    if plot.parent is none { history.open(town, index) }
  }

  events = timeline(register)
  for at, event in events {
    invariant history.counts_limits(town, register.plots.size)
    invariant history.adds_up(town) and history.has_divided_by(town, register.as_of)
    invariant register.plots.size <= history.ledger.accounts.size
    invariant every plot, totals in history.totals {
      totals.standing.units == standing_in(town, events[..at], plot)
    }

    invariant history.explains_sources(town)
    invariant history.transfers.size == events[..at].count(done => done is :transfer(_))
    invariant every outcome in history.transfers {
      any transfer in register.transfers { is_outcome_of(outcome, transfer) }
    }

    invariant every done in events[..at] {
      if done is :transfer(transfer) {
        any outcome in history.transfers { is_outcome_of(outcome, transfer) }
      }
    }

    invariant every outcome in history.transfers { is_lawful(town, outcome, register.as_of) }
    invariant every later, outcome in history.transfers {
      every earlier in 0..later { history.transfers[earlier].date <= outcome.date }
    }

    invariant every outcome in history.transfers {
      every next in at..events.size {
        if events[next] is :transfer(transfer) { outcome.date <= transfer.date }
      }
    }

    match event {
      :demolition(building) => history.demolish(town, building)
      :building(building) => history.build(town, building, register.as_of)
      :division(division) => if division.date <= register.as_of {
        history.separate(town, division.date)
        history.divide(town, division)
      }
      :transfer(transfer) => history.transfer(town, transfer, register.as_of)
    }
  }

  prove every plot in 0..town.plots.size {
    standing_in(town, events, plot) == standing_on(town, register, plot)
  } by {
    timeline_has_the_buildings(town, register, events, plot)
  }

  // The ledger was booked by the replay's kept replacements, but the claims are about the town's.
  // That the two share the same area in the end isn't proved, so it's checked here.
  shared = town.sum_by_plot(register.buildings, building => town.kept.shared_area(building))
  for plot, totals in history.totals {
    invariant every done in 0..plot { history.totals[done].shared == shared[done] }

    if totals.shared != shared[plot] { panic("the replay ends with the town's kept replacements") }
  }

  history
}

// Undated buildings come first. The sort is stable, so on one day the order is demolitions,
// buildings, divisions and transfers, and each kind stays in the register's order. The town numbers
// its parts in that same order, so a plot's index there is also its account's.
fn timeline(register: Register) -> List<Event> {
  claim is_permutation(result, events_in(register))
  claim result.count(event => event is :transfer(_)) == register.transfers.size
  claim every transfer in register.transfers { result.has(:transfer(transfer)) }
  claim every event in result {
    match event {
      :demolition(building) | :building(building) => register.buildings.has(building)
      :division(division) => register.divisions.has(division)
      :transfer(transfer) => register.transfers.has(transfer)
    }
  }

  claim every later, event in result {
    every earlier in 0..later { may_precede(result[earlier], event) }
  }

  gone = register.buildings.filter(building => building.is_gone_by(register.as_of))
  var events = gone.map(building => Event.demolition(building))
  events.append(register.buildings.map(building => Event.building(building)))
  events.append(register.divisions.map(division => Event.division(division)))

  // Without this step, counting the transfers takes a long search.
  prove events.count(event => event is :transfer(_)) == 0

  events.append(register.transfers.map(transfer => Event.transfer(transfer)))

  prove events.count(event => event is :transfer(_)) == register.transfers.size
  prove every later, event in events {
    every earlier in 0..later { rank_of(events[earlier]) <= rank_of(event) }
  }

  events.sort_by(event => (event.date() is not none, event.date() else register.as_of))
  events
}

fn Event.date(self) -> Date? {
  match self {
    :demolition(building) => building.demolished
    :building(building) => building.date
    :division(division) => division.date
    :transfer(transfer) => transfer.date
  }
}

fn History.open(edit self, town: Town, index: PlotIndex) {
  proved require @ledger.follows(town)
    and index == @ledger.accounts.size
    and town.plots.get(index) is some(root)
    and root.parent is none
  proved require @transfers.is_empty() and @counts_limits(town, index)
  proved require @adds_up(town)
    and every totals in @totals { totals.standing == 0 and totals.shared == 0 }
  claim @ledger.follows(town) and @ledger.accounts.size == index + 1 and @transfers.is_empty()
  claim @counts_limits(town, index + 1)
  claim if (old self).explains_sources(town) { @explains_sources(town) }
  claim @adds_up(town) and every totals in @totals { totals.standing == 0 and totals.shared == 0 }
  claim every plot, account in @ledger.accounts {
    plot == index or identical(account, (old @ledger).accounts[plot])
  }

  claim @ledger.accounts[index].parts.is_empty()

  prove @ledger.balance_of(index) == 0
  proof land_is_new(town, self, index)

  plot = town.plots[index]
  @ledger.open(plot.id, plot.entitlement())
  @quotas.push(Quota.of(plot))
  @totals[index].entitlement = plot.entitlement()

  prove every side: Side {
    @quotas[index].left(side)?.units == limit_of(town, index, side)
  }

  proof quota_is_opened(town, old @quotas, @quotas[index])
}

// A building that replaces others is only booked with what it adds to them.
fn History.build(edit self, town: Town, building: Building, as_of: Date) {
  proved require @adds_up(town)
  claim @differs_only_in_buildings(old self, town)
  claim every plot, totals in old @totals {
    @totals[plot].standing.units == totals.standing.units + floor_area_on(town, building, plot)
  }

  // A demolition that's dated after the settlement has no effect.
  day = min(building.date else as_of, as_of)
  losses = @kept.keep(town, building, day)
  @unshare(town, losses)
  for id in building.replaces {
    if separation_of(town, building, town.building(id)) is :on(date) {
      @separations.get_or_insert(date, []).push((id, building.id))
    }
  }

  shared = @kept.shared_area(building)
  plot = town.index_of(building.plot)
  change_totals(edit @totals, town, plot, Change { standing: building.floor_area, shared })
  @ledger.build(site_of(town, @ledger, plot), building.floor_area - shared)
  proof same_plots_have_the_same_sizes(@ledger, old @ledger)
}

// Old buildings that this day's divisions separate from their successors count again. They're
// booked before the plot is divided, as they would be if they had never been named.
fn History.separate(edit self, town: Town, day: Date) {
  proved require @adds_up(town)
  claim @differs_only_in_buildings(old self, town)
  claim every plot, totals in old @totals { @totals[plot].standing == totals.standing }

  var losses = List<Unshared>()
  for (id, successor) in @separations.swap_remove(day) else [] {
    if @kept.successors.get(id) == successor { losses.append(@kept.separate(id, town.buildings)) }
  }

  @unshare(town, losses)
}

// Books the area that buildings no longer share with their old ones.
fn History.unshare(edit self, town: Town, losses: [Unshared]) {
  proved require @adds_up(town)
  claim @differs_only_in_buildings(old self, town)
  claim every plot, totals in old @totals { @totals[plot].standing == totals.standing }

  for loss in losses {
    if loss.area == 0 { continue }
    plot = town.index_of(loss.plot)
    change_totals(edit @totals, town, plot, Change { shared: -SquareMeters(loss.area) })
    @ledger.build(site_of(town, @ledger, plot), loss.area)
  }

  proof same_plots_have_the_same_sizes(@ledger, old @ledger)
}

// It frees only area that no other building shares. The ledger sees one net change, so that the
// area of a building that stays is never up for others to take.
fn History.demolish(edit self, town: Town, building: Building) {
  proved require @adds_up(town)
  claim @differs_only_in_buildings(old self, town)
  claim every plot, totals in old @totals {
    @totals[plot].standing.units == totals.standing.units - floor_area_on(town, building, plot)
  }

  plot = town.index_of(building.plot)
  site = site_of(town, @ledger, plot)
  change_totals(edit @totals, town, plot, Change { standing: -SquareMeters(building.floor_area) })
  losses = @kept.remove(building, town.buildings)
  freed = SquareMeters(building.floor_area) - end_sharing(edit @totals, town, @ledger, site, losses)

  // More may be needed, if it stood between old buildings and a newer one.
  if freed < 0 { @ledger.build(site, -freed) } else { @ledger.demolish(site, freed) }
  proof same_plots_have_the_same_sizes(@ledger, old @ledger)
}

// Takes the losses on one site off the totals, and returns their sum for the caller to book.
fn end_sharing(
  edit totals: List<Totals>,
  town: Town,
  ledger: Ledger,
  site: PlotIndex,
  losses: [Unshared],
) -> Area {
  proved require ledger.follows(town) and totals.size == town.plots.size
  claim has_lost_sharing(totals, old totals, ledger, site, result)

  var lost: Area = 0
  for loss in losses {
    if loss.area == 0 { continue }
    plot = town.index_of(loss.plot)
    if site_of(town, ledger, plot) != site { panic("buildings that share area stand on one plot") }
    change_totals(edit totals, town, plot, Change { shared: -SquareMeters(loss.area) })
    lost += loss.area
  }

  lost
}

// Changes the totals of a plot, and of every plot that it was cut from.
fn change_totals(edit totals: List<Totals>, town: Town, plot: PlotIndex, change: Change) {
  claim totals.size == (old totals).size and every index, before in old totals {
    if is_within(town.plots, plot, index) {
      totals[index].is_changed_by(before, change)
    } else {
      totals[index] == before
    }
  }

  lineage = town.lineage(plot)
  for at, ancestor in lineage {
    invariant totals.size == (old totals).size and every index, before in old totals {
      if lineage[..at].has(index) {
        totals[index].is_changed_by(before, change)
      } else {
        totals[index] == before
      }
    }

    totals[ancestor].standing += change.standing
    totals[ancestor].shared += change.shared
  }
}

// A building may name a part that doesn't exist yet. It then stands on the undivided plot.
fn site_of(town: Town, ledger: Ledger, named: PlotIndex) -> PlotIndex {
  proved require ledger.follows(town)
  claim result < ledger.accounts.size and every plot, account in ledger.accounts {
    (not account.parts.is_empty() or is_within(town.plots, named, plot) == (plot == result))
      and (account.parent is not none
        or is_within(town.plots, named, plot) == (ledger.accounts[result].original == plot))
  }

  lineage = town.lineage(named)
  site = lineage.first_where(plot => plot < ledger.accounts.size)
    else panic("every lineage ends in a plot that was open from the start")
  prove every at, plot in lineage {
    plot == site
      or plot >= ledger.accounts.size
      or (at > 0 and lineage[at - 1] <= site and not ledger.accounts[plot].parts.is_empty())
  }

  prove every plot, account in ledger.accounts {
    if account.parent is none {
      lineage.has(plot) == (ledger.accounts[site].original == plot)
    }
  } by {
    is_within_original(town, named, plot)
  }

  site
}

fn History.divide(edit self, town: Town, division: Division) {
  proved require @adds_up(town) and town.has_division(division)
  claim @adds_up(town)
    and @ledger.accounts.size == (old @ledger).accounts.size + division.parts.size
  claim if (old self).explains_sources(town) { @explains_sources(town) }
  claim every plot, totals in old @totals { @totals[plot].standing == totals.standing }
  claim every day: Date {
    if division.date <= day and (old self).has_divided_by(town, day) { @has_divided_by(town, day) }
  }

  // The parts share the plot's holding, and what is left of its limits, by their land.
  spec whole = town.position(division.plot)
  spec first = (old @ledger).accounts.size
  spec their_lands = division.parts.map(part => Area(part.land))
  claim (old @ledger).accounts.get(whole) is some(account) and every at in 0..division.parts.size {
    @totals.get(first + at) is some(totals)
      and is_share_by_land(totals.entitlement, account.holding, their_lands, at)
  }

  claim (old @quotas).get(whole) is some(quota)
    and (old @quotas).size <= @quotas.size
    and is_split(
      quota.to_give,
      @quotas[(old @quotas).size..].map(share => share.to_give),
      their_lands,
    )
    and is_split(
      quota.to_receive,
      @quotas[(old @quotas).size..].map(share => share.to_receive),
      their_lands,
    )

  claim every originals: Size {
    if (old self).counts_limits(town, originals) { @counts_limits(town, originals) }
  }

  plot = town.index_of(division.plot)
  lands: List<Area> = division.parts.map(part => Area(part.land))
  shares = split_by_land(@ledger.accounts[plot].holding, lands)
  var parts = List<NewPart>()
  for at, part in division.parts {
    invariant identical(@ledger, old @ledger) and parts.size == at
    invariant every done in 0..at {
      town.position(division.parts[done].id) == @ledger.accounts.size + done
    }

    invariant @totals.size == (old @totals).size and first + at <= @totals.size
    invariant every index, totals in old @totals {
      @totals[index] == Totals {
        ..totals,
        entitlement: if first <= index < first + at {
          shares[index - first]
        } else {
          totals.entitlement
        },
      }
    }

    invariant every done in 0..at {
      parts[done] == NewPart { share: shares[done], built: @totals[first + done].needed() }
    }

    index = town.index_of(part.id)
    if index != @ledger.accounts.size + at {
      panic("the town numbers its parts in the timeline's order")
    }

    edit totals = @totals[index]
    totals.entitlement = shares[at]
    parts.push(NewPart { share: shares[at], built: totals.needed() })
  }

  prove every index in @ledger.accounts.size..@ledger.accounts.size + parts.size {
    town.position(division.parts[index - @ledger.accounts.size].id) == index
      and town.plots[index].parent == plot
  }

  @ledger.divide(plot, parts)

  // The parts take over all that is left of the plot's limits.
  quotas = @quotas[plot].split(lands)
  @quotas[plot].exhaust()
  spec emptied = @quotas
  @quotas.extend(quotas)

  prove @quotas == emptied + quotas and quotas.size == division.parts.size
  prove every index in first..@ledger.accounts.size { town.original(index) == town.original(plot) }
  prove every index in first..@quotas.size {
    every side: Side {
      (@quotas[index].left(side) is none) == ((old @quotas)[plot].left(side) is none)
    }
  }

  proof quotas_are_handed_over(town, old @quotas, emptied, quotas, plot)
}

fn History.transfer(edit self, town: Town, transfer: Transfer, as_of: Date) {
  proved require @adds_up(town)
  claim @adds_up(town) and @ledger.accounts.size == (old @ledger).accounts.size
  claim if (old self).explains_sources(town) { @explains_sources(town) }
  claim every plot, totals in old @totals { @totals[plot].standing == totals.standing }
  claim every plot, account in (old @ledger).accounts {
    @ledger.accounts[plot].is_placed_as(account)
  }

  claim @transfers.last() is some(outcome)
    and @transfers == old @transfers + [outcome]
    and is_outcome_of(outcome, transfer)
    and is_lawful(town, outcome, as_of)

  // It moves no more than the giver has unused, and is cut for that reason only to just that much.
  spec unused = may_give((old @ledger).accounts, town.position(transfer.from))
  claim @transfers.last() is some(outcome)
    and outcome.moved.units <= unused
    and (outcome.obstacle is not some(:too_little_unused) or outcome.moved.units == unused)

  // It's cut to a limit only if that uses up the plot's quota.
  claim @transfers.last() is some(outcome) and match outcome.obstacle {
    some(:giving_limit) => @quotas.get(town.position(transfer.from))?.to_give == 0
    some(:receiving_limit) => @quotas.get(town.position(transfer.to))?.to_receive == 0
    else => true
  }

  claim every originals: Size {
    if (old self).counts_limits(town, originals) { @counts_limits(town, originals) }
  }

  from = town.index_of(transfer.from)
  to = town.index_of(transfer.to)
  Allowed { area: moved, obstacle } = if voided_by(town, transfer, as_of) is some(reason) {
    Allowed { area: 0, obstacle: reason }
  } else {
    limits.allowed(transfer.floor_area, @ledger.transferable(from), @quotas[from], @quotas[to])
  }

  if moved > 0 {
    @ledger.transfer(transfer.id, from, to, moved)
    @quotas[from].give(moved)
    @quotas[to].receive(moved)
    proof quotas_are_used(town, old @quotas, @quotas, from, to, moved.units)

    @totals[from].given += moved
    @totals[to].received += moved
  }

  @transfers.push(TransferOutcome {
    id: transfer.id,
    date: transfer.date,
    from: transfer.from,
    to: transfer.to,
    recorded: transfer.floor_area,
    moved,
    obstacle,
  })
}

// Why the transfer can move nothing, however much area is unused.
fn voided_by(town: Town, transfer: Transfer, as_of: Date) -> Obstacle? {
  from = town.index_of(transfer.from)
  to = town.index_of(transfer.to)
  if transfer.date > as_of { return :not_yet_in_effect }
  for plot in [from, to] {
    if not town.plots[plot].is_created_by(transfer.date) { return :plot_not_yet_created }
    if town.plots[plot].is_divided_by(transfer.date) { return :plot_divided }
  }

  if not town.adjoins(from, to) { return :not_adjoining }
  if are_kept_apart(town.plots[from].zone, town.plots[to].zone) { return :other_zone }
  none
}

fn are_kept_apart(one: Zone, other: Zone) -> Bool {
  one.id != other.id and (one.same_zone_only or other.same_zone_only)
}
