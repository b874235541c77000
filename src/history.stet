// Replays what the register records, in the order in which it happened.
import time { Date }
import ./ledger { Ledger, NewPart }
import ./limits { Allowed, Quota }
import ./register { Building, Division, Register, Transfer, Zone }
import ./settlement { Obstacle, TransferOutcome }
import ./town { Plot, PlotIndex, Town }
import ./units { Area, split_by_land }

// `built` includes the buildings on a plot's parts.
pub data Totals { entitlement: Area = 0, built: Area = 0, given: Area = 0, received: Area = 0 }

pub type History {
  pub readonly ledger: Ledger,
  pub readonly totals: List<Totals>,  // One for each plot.
  pub readonly transfers: List<TransferOutcome> = [],
  quotas: List<Quota> = [],  // One for each account in the ledger.
}

type Event = building(Building) | division(Division) | transfer(Transfer)

pub fn replay(register: Register, town: Town) -> History {
  proved require town.has_plots(register)
  proved require every division in register.divisions { town.has_division(division) }
  claim result.ledger.follows(town)

  var history = History { ledger: Ledger(), totals: List.filled(town.plots.size, Totals {}) }
  for index, plot in town.plots {
    invariant history.ledger.follows(town)
      and history.ledger.accounts.size == min(index, register.plots.size)

    if plot.parent is none { history.open(index, plot) }
  }

  for event in timeline(register) {
    invariant history.ledger.follows(town)

    match event {
      :building(building) => history.build(town, building)
      :division(division) => if division.date <= register.as_of { history.divide(town, division) }
      :transfer(transfer) => history.transfer(town, transfer, register.as_of)
    }
  }

  history
}

// Undated buildings come first. The sort is stable, so on one day the order is buildings, divisions
// and transfers, and each kind stays in the register's order. The town numbers its parts in that
// same order, so a plot's index there is also its account's.
fn timeline(register: Register) -> List<Event> {
  claim every event in result {
    if event is :division(division) { register.divisions.has(division) }
  }

  var undated = List<Event>(), dated = List<(Date, Event)>()
  for building in register.buildings {
    if building.date is some(date) {
      dated.push((date, :building(building)))
    } else {
      undated.push(:building(building))
    }
  }

  for division in register.divisions { dated.push((division.date, :division(division))) }
  for transfer in register.transfers { dated.push((transfer.date, :transfer(transfer))) }

  dated.sort_by(((date, _)) => date)
  undated + dated.map(((_, event)) => event)
}

fn History.open(edit self, index: PlotIndex, plot: Plot) {
  @ledger.open(plot.id, plot.entitlement())
  @quotas.push(Quota.of(plot))
  @totals[index].entitlement = plot.entitlement()
}

// The building may name a part that doesn't exist yet. It then stands on the undivided plot.
fn History.build(edit self, town: Town, building: Building) {
  lineage = town.lineage(town.index_of(building.plot))
  for plot in lineage { @totals[plot].built += building.floor_area }

  site = lineage.first_where(plot => plot < @ledger.accounts.size)
    else panic("every lineage ends in a plot that was open from the start")
  @ledger.build(site, building.floor_area)
}

fn History.divide(edit self, town: Town, division: Division) {
  proved require @ledger.follows(town) and town.has_division(division)
  claim @ledger.follows(town)

  plot = town.index_of(division.plot)
  lands: List<Area> = division.parts.map(part => Area(part.land))
  shares = split_by_land(@ledger.accounts[plot].holding, lands)
  var parts = List<NewPart>()
  for at, part in division.parts {
    invariant identical(@ledger, old @ledger) and parts.size == at
    invariant every done in 0..at {
      town.position(division.parts[done].id) == @ledger.accounts.size + done
    }

    index = town.index_of(part.id)
    if index != @ledger.accounts.size + at {
      panic("the town numbers its parts in the timeline's order")
    }

    edit totals = @totals[index]
    totals.entitlement = shares[at]
    parts.push(NewPart { share: shares[at], built: totals.built })
  }

  prove every index in @ledger.accounts.size..@ledger.accounts.size + parts.size {
    town.position(division.parts[index - @ledger.accounts.size].id) == index
      and town.plots[index].parent == plot
  }

  @ledger.divide(plot, parts)
  @quotas.append(@quotas[plot].split(lands))
}

fn History.transfer(edit self, town: Town, transfer: Transfer, as_of: Date) {
  from = town.index_of(transfer.from)
  to = town.index_of(transfer.to)
  Allowed { area: moved, obstacle } = if voided_by(town, transfer, as_of) is some(reason) {
    Allowed { area: 0, obstacle: reason }
  } else {
    limits.allowed(transfer.floor_area, @ledger.transferable(from), @quotas[from], @quotas[to])
  }

  if moved > 0 {
    @ledger.transfer(transfer.id, from, to, moved)
    @quotas[from].give(moved)
    @quotas[to].receive(moved)
    @totals[from].given += moved
    @totals[to].received += moved
  }

  @transfers.push(TransferOutcome {
    id: transfer.id,
    date: transfer.date,
    from: transfer.from,
    to: transfer.to,
    recorded: transfer.floor_area,
    moved,
    obstacle,
  })
}

// Why the transfer can move nothing, however much area is unused.
fn voided_by(town: Town, transfer: Transfer, as_of: Date) -> Obstacle? {
  from = town.index_of(transfer.from)
  to = town.index_of(transfer.to)
  if transfer.date > as_of { return :not_yet_in_effect }
  for plot in [from, to] {
    if not town.plots[plot].is_created_by(transfer.date) { return :plot_not_yet_created }
    if town.plots[plot].is_divided_by(transfer.date) { return :plot_divided }
  }

  if not town.adjoins(from, to) { return :not_adjoining }
  if are_kept_apart(town.plots[from].zone, town.plots[to].zone) { return :other_zone }
  none
}

fn are_kept_apart(one: Zone, other: Zone) -> Bool {
  one.id != other.id and (one.same_zone_only or other.same_zone_only)
}
