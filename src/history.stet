// Replays what the register records, in the order in which it happened.
import time { Date }
import ./ledger { Ledger }
import ./limits { Allowed, Quota }
import ./register { Building, Register, Transfer, Zone }
import ./settlement { Obstacle, TransferOutcome }
import ./town { Town }
import ./units { Area }

pub data Totals { built: Area = 0, given: Area = 0, received: Area = 0 }

pub type History {
  pub readonly ledger: Ledger,
  pub readonly totals: List<Totals>,  // One for each plot.
  pub readonly transfers: List<TransferOutcome> = [],
  quotas: List<Quota>,  // One for each plot.
}

type Event = building(Building) | transfer(Transfer)

pub fn replay(register: Register, town: Town) -> History {
  var ledger = Ledger()
  for plot in town.plots { ledger.open(plot.id, plot.entitlement()) }

  var history = History {
    ledger,
    totals: List.filled(town.plots.size, Totals {}),
    quotas: town.plots.map(plot => Quota.of(plot)),
  }

  for event in timeline(register) {
    match event {
      :building(building) => history.build(town, building)
      :transfer(transfer) => history.transfer(town, transfer, register.as_of)
    }
  }

  history
}

// Undated buildings come first. The sort is stable, so on one day buildings come before transfers,
// and each kind stays in the register's order.
fn timeline(register: Register) -> List<Event> {
  var undated = List<Event>(), dated = List<(Date, Event)>()
  for building in register.buildings {
    if building.date is some(date) {
      dated.push((date, :building(building)))
    } else {
      undated.push(:building(building))
    }
  }

  for transfer in register.transfers { dated.push((transfer.date, :transfer(transfer))) }

  dated.sort_by(((date, _)) => date)
  undated + dated.map(((_, event)) => event)
}

fn History.build(edit self, town: Town, building: Building) {
  plot = town.index_of(building.plot)
  @ledger.build(plot, building.floor_area)
  @totals[plot].built += building.floor_area
}

fn History.transfer(edit self, town: Town, transfer: Transfer, as_of: Date) {
  from = town.index_of(transfer.from)
  to = town.index_of(transfer.to)
  Allowed { area: moved, obstacle } = if voided_by(town, transfer, as_of) is some(reason) {
    Allowed { area: 0, obstacle: reason }
  } else {
    limits.allowed(transfer.floor_area, @ledger.transferable(from), @quotas[from], @quotas[to])
  }

  if moved > 0 { @ledger.transfer(transfer.id, from, to, moved) }
  @quotas[from].give(moved)
  @quotas[to].receive(moved)
  @totals[from].given += moved
  @totals[to].received += moved
  @transfers.push(TransferOutcome {
    id: transfer.id,
    date: transfer.date,
    from: transfer.from,
    to: transfer.to,
    recorded: transfer.floor_area,
    moved,
    obstacle,
  })
}

// Why the transfer can move nothing, however much area is unused.
fn voided_by(town: Town, transfer: Transfer, as_of: Date) -> Obstacle? {
  from = town.index_of(transfer.from)
  to = town.index_of(transfer.to)
  if transfer.date > as_of { return :not_yet_in_effect }
  if not town.adjoins(from, to) { return :not_adjoining }
  if are_kept_apart(town.plots[from].zone, town.plots[to].zone) { return :other_zone }
  none
}

fn are_kept_apart(one: Zone, other: Zone) -> Bool {
  one.id != other.id and (one.same_zone_only or other.same_zone_only)
}
