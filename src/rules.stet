// The terms in which the claims about a settlement are stated. Only proofs use them, and they share
// no helper with the code that they judge. Areas are in hundredths.
import time { Date }
import ./kept { stands_beside }
import ./register { Application, Building, Register, Transfer }
import ./settlement { Decision, PlotStatement, Settlement, SourceStatement, TransferOutcome }
import ./source { Origin, drawn_from, freed_in }
import ./town { Town, is_within }
import ./units { Id }

// Whether the decision is the right one for the application, given the area that was available.
// `is_second` says whether an earlier grant or a kept one replaces one of its buildings.
pub spec fn answers(
  decision: Decision,
  application: Application,
  town: Town,
  as_of: Date,
  is_second: Bool,
) -> Bool {
  plot = town.named(application.plot) else return false
  is_in_time = application.filed <= as_of and plot.exists_on(as_of)
  named = to_be_replaced(town, application, as_of)
  is_elsewhere = any id in named { not is_on_plot(town, id, town.position(application.plot)) }
  is_too_soon = any id in named { has_old_buildings(town, id, as_of) }
  is_admissible = is_in_time and not is_elsewhere and not is_second and not is_too_soon
  least = application.minimum else application.floor_area
  decision.application == application.id
    and decision.plot == application.plot
    and decision.requested == application.floor_area
    and is_admissible == is_on_merits(decision)
    and (decision.refusal is some(:building_elsewhere)) == (is_in_time and is_elsewhere)
    and (decision.refusal is some(:already_replaced))
      == (is_in_time and not is_elsewhere and is_second)
    and (decision.refusal is some(:old_buildings_stand))
      == (is_in_time and not is_elsewhere and not is_second and is_too_soon)
    and if is_admissible and decision.available >= least {
      decision.refusal is none
        and decision.granted == min(application.floor_area, decision.available)
        and replaced_by(decision) == named
    } else {
      decision.refusal is not none
        and decision.granted == 0
        and decision.sources.is_empty()
        and decision.replaces is none
    }
}

// Whether it was decided by the area available, and not by a date or a building.
pub spec fn is_on_merits(decision: Decision) -> Bool {
  decision.refusal is none | some(:too_little_area)
}

// The buildings that an application names, without those that are gone.
pub spec fn to_be_replaced(town: Town, application: Application, as_of: Date) -> [Id] {
  application.replaces.filter(id => is_standing(town, id, as_of))
}

pub spec fn is_standing(town: Town, id: Id, day: Date) -> Bool {
  town.buildings.get(id) is some(building) and stands_on(building, day)
}

pub spec fn is_on_plot(town: Town, id: Id, plot: Int) -> Bool {
  town.buildings.get(id) is some(building)
    and is_within(town.plots, town.position(building.plot), plot)
}

// Whether it's a kept building, and one of those that it replaces still stands.
pub spec fn has_old_buildings(town: Town, id: Id, day: Date) -> Bool {
  town.buildings.get(id) is some(building)
    and any named in building.replaces { stands_beside(town, named, building, day) }
}

pub spec fn replaced_by(decision: Decision) -> [Id] {
  if decision.replaces is some(ids) { ids } else { [] }
}

pub spec fn is_replaced_in(decisions: [Decision], id: Id) -> Bool {
  any decision in decisions { replaced_by(decision).has(id) }
}

// Whether an earlier decision, or a kept grant, replaces a building that the application would.
pub spec fn comes_second(
  town: Town,
  application: Application,
  earlier: [Decision],
  as_of: Date,
) -> Bool {
  any id in to_be_replaced(town, application, as_of) {
    is_replaced_in(earlier, id) or town.kept.successors.has(id)
  }
}

// The floor area of the buildings. On an overbuilt plot, demolishing them frees less than that.
pub spec fn floor_area_of(town: Town, buildings: [Id]) -> Int {
  claim result >= 0

  buildings.sum(id => if town.buildings.get(id) is some(building) {
    building.floor_area.units
  } else {
    0
  })
}

// How much more floor area stands once the project is carried out. It may be negative.
pub spec fn growth_by(town: Town, decision: Decision) -> Int {
  decision.granted.units - floor_area_of(town, replaced_by(decision))
}

// What the grants on one plot add to the buildings that they replace, if any.
pub spec fn added_on(town: Town, decisions: [Decision], plot: Int) -> Int {
  claim result >= 0

  decisions.sum(decision => if town.position(decision.plot) == plot {
    max(growth_by(town, decision), 0)
  } else {
    0
  })
}

// Whether the decision takes no more from buildings than those that it replaces have. They stand on
// its plot, it counts each once, and no earlier decision or kept grant replaces them. Nor do any
// old buildings of theirs stand.
pub spec fn replaces_alone(town: Town, decisions: [Decision], turn: Int, as_of: Date) -> Bool {
  decision = decisions.get(turn) else return false
  buildings = replaced_by(decision)
  freed_in(decision.sources) <= floor_area_of(town, buildings)
    and buildings.all_distinct(id => id)
    and every id in buildings {
      is_standing(town, id, as_of)
        and is_on_plot(town, id, town.position(decision.plot))
        and not is_replaced_in(decisions[..turn], id)
        and not town.kept.successors.has(id)
        and not has_old_buildings(town, id, as_of)
    }
}

// What was granted on one plot.
pub spec fn granted_on(town: Town, decisions: [Decision], plot: Int) -> Int {
  claim result >= 0

  decisions.sum(decision => if town.position(decision.plot) == plot {
    decision.granted.units
  } else {
    0
  })
}

// The same, on an original plot and all its parts.
pub spec fn granted_within(town: Town, decisions: [Decision], original: Int) -> Int {
  claim result >= 0

  decisions.sum(decision => if town.original(town.position(decision.plot)) == original {
    decision.granted.units
  } else {
    0
  })
}

// What was granted from the sources with one origin.
pub spec fn granted_from(decisions: [Decision], origin: Origin) -> Int {
  decisions.sum(decision => drawn_from(decision.sources, origin))
}

// Whether the outcome states the transfer as it was recorded.
pub spec fn is_outcome_of(outcome: TransferOutcome, transfer: Transfer) -> Bool {
  outcome.id == transfer.id
    and outcome.date == transfer.date
    and outcome.from == transfer.from
    and outcome.to == transfer.to
    and outcome.recorded == transfer.floor_area
}

// A valid transfer is in effect, and joins two neighbors that exist on its date, in zones that let
// area cross.
pub spec fn is_valid(town: Town, outcome: TransferOutcome, as_of: Date) -> Bool {
  from = town.named(outcome.from) else return false
  to = town.named(outcome.to) else return false
  outcome.date <= as_of
    and from.exists_on(outcome.date)
    and to.exists_on(outcome.date)
    and town.has_border(town.position(outcome.from), town.position(outcome.to))
    and (from.zone.id == to.zone.id or not (from.zone.same_zone_only or to.zone.same_zone_only))
}

// Only a valid transfer moves area, and none moves more than is recorded. One that moves less names
// a limit if it's valid, and otherwise says that it isn't.
pub spec fn is_lawful(town: Town, outcome: TransferOutcome, as_of: Date) -> Bool {
  match outcome.obstacle {
    none => is_valid(town, outcome, as_of) and outcome.moved == outcome.recorded
    some(:too_little_unused | :giving_limit | :receiving_limit) =>
      is_valid(town, outcome, as_of) and outcome.moved < outcome.recorded
    else => not is_valid(town, outcome, as_of) and outcome.moved == 0
  }
}

// What the zone allows on a plot's land, rounded down.
pub spec fn entitlement_of(town: Town, plot: Int) -> Int {
  claim result >= 0

  whole = town.plots.get(plot) else return 0
  whole.land.units * whole.zone.ratio.units / 10_000
}

pub type Side = giving | receiving

// The most that the zone lets a plot give or receive in all, rounded down.
pub spec fn limit_of(town: Town, plot: Int, side: Side) -> Int? {
  zone = (try town.plots.get(plot)).zone
  percent = try if side is :giving { zone.max_given_percent } else { zone.max_received_percent }
  entitlement_of(town, plot) * percent.units / 10_000
}

pub spec fn party_to(town: Town, outcome: TransferOutcome, side: Side) -> Int {
  town.position(if side is :giving { outcome.from } else { outcome.to })
}

// What one plot gave or received.
pub spec fn moved_by(town: Town, transfers: [TransferOutcome], plot: Int, side: Side) -> Int {
  transfers.sum(outcome => if party_to(town, outcome, side) == plot {
    outcome.moved.units
  } else {
    0
  })
}

// What an original plot and all its parts gave or received.
pub spec fn moved_within(
  town: Town,
  transfers: [TransferOutcome],
  original: Int,
  side: Side,
) -> Int {
  transfers.sum(outcome => if town.original(party_to(town, outcome, side)) == original {
    outcome.moved.units
  } else {
    0
  })
}

// Whether an original plot and all its parts together stay within both of its limits.
pub spec fn keeps_limits(town: Town, transfers: [TransferOutcome], original: Int) -> Bool {
  every side: Side {
    if limit_of(town, original, side) is some(limit) {
      moved_within(town, transfers, original, side) <= limit
    }
  }
}

// Whether a building still counts on that day. One that's only approved does.
pub spec fn stands_on(building: Building, day: Date) -> Bool {
  demolished = building.demolished else return true
  day < demolished
}

// The floor area that stands on a plot, or on its parts, on the day of the settlement.
pub spec fn standing_on(town: Town, register: Register, plot: Int) -> Int {
  register.buildings.sum(building => if stands_on(building, register.as_of) {
    floor_area_on(town, building, plot)
  } else {
    0
  })
}

// How much of that counts: all but the lapsing consents, and the buildings that others count in
// place of.
pub spec fn built_on(town: Town, register: Register, plot: Int) -> Int {
  standing_on(town, register, plot) - left_out_on(town, register, plot)
}

pub spec fn is_left_out(town: Town, id: Id) -> Bool {
  town.kept.is_lapsing(id)
    or (town.kept.successors.get(id) is some(successor) and not town.kept.is_lapsing(successor))
}

pub spec fn left_out_on(town: Town, register: Register, plot: Int) -> Int {
  register.buildings.sum(building => if is_left_out(town, building.id) {
    floor_area_on(town, building, plot)
  } else {
    0
  })
}

// The area that has to be there for them. A kept replacement needs only what it adds.
pub spec fn needed_on(town: Town, register: Register, plot: Int) -> Int {
  standing_on(town, register, plot) - shared_on(town, register, plot)
}

pub spec fn shared_on(town: Town, register: Register, plot: Int) -> Int {
  register.buildings.sum(building => if is_within(town.plots, town.position(building.plot), plot) {
    town.kept.shared_units(building)
  } else {
    0
  })
}

pub spec fn floor_area_on(town: Town, building: Building, plot: Int) -> Int {
  if is_within(town.plots, town.position(building.plot), plot) {
    building.floor_area.units
  } else {
    0
  }
}

// What an original plot and all its parts may carry together, however it's divided.
pub spec fn holding_within(town: Town, transfers: [TransferOutcome], original: Int) -> Int {
  entitlement_of(town, original)
    + moved_within(town, transfers, original, :receiving)
    - moved_within(town, transfers, original, :giving)
}

// Whether a source is the holder's own land, or else all that one transfer brought it from the
// giver's.
pub spec fn is_rightful(
  town: Town,
  transfers: [TransferOutcome],
  holder: Int,
  origin: Origin,
  size: Int,
) -> Bool {
  land = town.position(origin.land)
  id = origin.transfer
    else return land == holder
      and town.original(holder) == holder
      and size == entitlement_of(town, holder)
  any outcome in transfers {
    outcome.id == id
      and outcome.moved.units == size > 0
      and town.position(outcome.to) == holder
      and land == town.original(town.position(outcome.from))
  }
}

// Whether the origin is the land that the plot lies on, or a transfer that moved area to the plot
// or to one that it was cut from.
pub spec fn may_draw_on(
  town: Town,
  transfers: [TransferOutcome],
  plot: Int,
  origin: Origin,
) -> Bool {
  land = town.position(origin.land)
  id = origin.transfer else return land == town.original(plot)
  any outcome in transfers {
    outcome.id == id
      and outcome.moved > 0
      and is_within(town.plots, plot, town.position(outcome.to))
      and land == town.original(town.position(outcome.from))
  }
}

// All the area that there is with one origin.
pub spec fn supply_of(town: Town, transfers: [TransferOutcome], origin: Origin) -> Int {
  claim result >= 0

  id = origin.transfer else return entitlement_of(town, town.position(origin.land))
  transfers.sum(outcome => if outcome.id == id { outcome.moved.units } else { 0 })
}

// Whether the outcomes are those of the register's transfers, by date, and each is lawful. Area
// only crosses a border that the register gives.
pub spec fn judges_transfers(register: Register, town: Town, settled: Settlement) -> Bool {
  outcomes = settled.transfers
  outcomes.size == register.transfers.size
    and (every transfer in register.transfers {
      any outcome in outcomes { is_outcome_of(outcome, transfer) }
    })
    and every at, outcome in outcomes {
      (any transfer in register.transfers { is_outcome_of(outcome, transfer) })
        and (every earlier in 0..at { outcomes[earlier].date <= outcome.date })
        and is_lawful(town, outcome, register.as_of)
        and (outcome.moved == 0
          or town.is_border_in(
            register.adjoining,
            town.position(outcome.from),
            town.position(outcome.to),
          ))
    }
}

pub spec fn is_accounted_for(
  town: Town,
  transfers: [TransferOutcome],
  source: SourceStatement,
) -> Bool {
  is_rightful(town, transfers, town.position(source.held_by), source.origin, source.size.units)
    and source.unused.units + source.uses.sum(booking => booking.area.units) == source.size.units
}

// Whether a plot's figures agree with the register, the transfers and the decisions.
pub spec fn has_true_figures(
  register: Register,
  town: Town,
  settled: Settlement,
  statement: PlotStatement,
) -> Bool {
  plot = town.position(statement.id)
  town.plots.get(plot) is some(listed)
    and listed.exists_on(register.as_of)
    and (statement.part_of is none) == (listed.parent is none)
    and (listed.parent is not none or statement.entitlement.units == entitlement_of(town, plot))
    and statement.built.units == built_on(town, register, plot)
    and statement.given.units == moved_by(town, settled.transfers, plot, :giving)
    and statement.received.units == moved_by(town, settled.transfers, plot, :receiving)
    and statement.granted.units == granted_on(town, settled.decisions, plot)
}

// A plot retains no more than its buildings leave of what it holds, and its grants add no more
// than it retains. Only a part can retain less, as other parts may be overbuilt. The buildings need
// more than is `built` where old ones are larger than their replacement. A plot is overbuilt by
// just what it has built beyond its own holding.
pub spec fn is_within_holding(
  register: Register,
  town: Town,
  decisions: [Decision],
  plot: PlotStatement,
) -> Bool {
  added = added_on(town, decisions, town.position(plot.id))
  holding = plot.entitlement.units + plot.received.units - plot.given.units
  room = holding - needed_on(town, register, town.position(plot.id))
  excess = plot.built.units - holding
  added + plot.remaining.units <= plot.retained.units <= max(room, 0)
    and room <= -excess
    and plot.overbuilt.units == max(excess, 0)
    and (plot.overbuilt == 0 or plot.retained == 0)
    and (plot.part_of is not none or plot.retained.units == max(room, 0))
}

// The decision at this turn had all that its plot retained, less at most the earlier grants within
// the same original plot. In the end the plot has no more than the decision left.
pub spec fn loses_only_to_earlier(
  town: Town,
  decisions: [Decision],
  turn: Int,
  plot: PlotStatement,
) -> Bool {
  decision = decisions.get(turn) else return false
  earlier = granted_within(town, decisions[..turn], town.original(town.position(plot.id)))
  plot.retained.units - earlier <= decision.available.units
    and plot.remaining.units <= decision.available.units - decision.granted.units
}

// What the grants add on a plot, or on its parts. The plot may itself be a part.
pub spec fn added_on_all(town: Town, decisions: [Decision], plot: Int) -> Int {
  claim result >= 0

  decisions.sum(decision => if is_within(town.plots, town.position(decision.plot), plot) {
    max(growth_by(town, decision), 0)
  } else {
    0
  })
}

pub spec fn is_grant_within(town: Town, decision: Decision, plot: Int) -> Bool {
  decision.granted > 0 and is_within(town.plots, town.position(decision.plot), plot)
}

// If any of the projects that are carried out is within the plot, all that are fit into its room,
// with their own demolitions and no others.
pub spec fn fit_into(
  town: Town,
  decisions: [Decision],
  carried_out: Set<Id>,
  plot: Int,
  room: Int,
) -> Bool {
  growth_on(town, decisions, carried_out, plot) <= room or every decision in decisions {
    not (carried_out.has(decision.application) and is_grant_within(town, decision, plot))
  }
}

pub spec fn growth_on(town: Town, decisions: [Decision], carried_out: Set<Id>, plot: Int) -> Int {
  decisions.sum(
    decision => if carried_out.has(decision.application) and is_grant_within(town, decision, plot) {
      growth_by(town, decision)
    } else {
      0
    }
  )
}

// What a plot and its parts received, less what they gave.
pub spec fn gained_by_all(town: Town, transfers: [TransferOutcome], plot: Int) -> Int {
  transfers.sum(outcome => gained_by(town, outcome, plot))
}

pub spec fn gained_by(town: Town, outcome: TransferOutcome, plot: Int) -> Int {
  (if is_within(town.plots, town.position(outcome.to), plot) { outcome.moved.units } else { 0 })
    - if is_within(town.plots, town.position(outcome.from), plot) { outcome.moved.units } else { 0 }
}

// Whichever projects are carried out on a plot or its parts, they need no more than it would have
// left if it were still whole, with the same buildings and transfers.
pub spec fn gains_nothing_by_division(
  register: Register,
  town: Town,
  settled: Settlement,
  plot: Int,
  entitlement: Int,
) -> Bool {
  holding = entitlement + gained_by_all(town, settled.transfers, plot)
  room = holding - needed_on(town, register, plot)
  every carried_out: Set<Id> { fit_into(town, settled.decisions, carried_out, plot, room) }
}
