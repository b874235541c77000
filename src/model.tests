// A slow, plain model of what a random town's buildings need, and sums over its settlement. It
// reads only the register and the settlement, and uses none of the library's helpers, so that one
// slip can't change both.
import random { Rng }
import time { Date }
import ./register { Building, Plot, Register, Zone }
import ./samples { day_after, year }
import ./settlement { Decision, Settlement, SourceStatement }
import ./source { Origin }
import ./units { Id, SquareMeters }

// In a random town, a part's id begins with the id of the plot that it was cut from.
pub fn is_within(part: Id, plot: Id) -> Bool { part == plot or part.starts_with("{plot}.") }

// Whether what stands on these two plots was on separate ones before that day began.
pub fn are_apart(register: Register, one: Id, other: Id, day: Date) -> Bool {
  if is_within(one, other) or is_within(other, one) { return false }
  register.divisions.all(
    division => division.date < day
      or not (is_within(one, division.plot) and is_within(other, division.plot))
  )
}

// Whether the building has stopped replacing the other one by that day, at a division.
pub fn is_separated_from(
  register: Register,
  building: Building,
  other: Building,
  day: Date,
) -> Bool {
  are_apart(register, building.plot, other.plot, day_after(day))
}

pub fn original_of(register: Register, part: Id) -> Plot {
  register.plots.first_where(plot => is_within(part, plot.id)) else panic("no such plot")
}

pub fn zone_of(register: Register, part: Id) -> Zone {
  register.zones.first_where(zone => zone.id == original_of(register, part).zone)
    else panic("no such zone")
}

pub fn entitlement_of(register: Register, plot: Plot) -> SquareMeters {
  SquareMeters.units(plot.land.units * zone_of(register, plot.id).ratio.units / 10_000)
}

pub fn exists_on(register: Register, plot: Id, day: Date) -> Bool {
  register.divisions.all(division => {
    if division.date <= day {
      division.plot != plot
    } else {
      not division.parts.any(part => part.id == plot)
    }
  })
}

// A building with no date is older than every record of a random town.
pub fn date_of(building: Building) -> Date { building.date else year(1900) }

pub fn stands_on(building: Building, day: Date) -> Bool {
  (building.demolished else year(9999)) > day
}

pub fn stands(register: Register, building: Building) -> Bool {
  stands_on(building, register.as_of)
}

// The standing buildings that count in this one's place, each until the next one's date.
pub fn successors_of(register: Register, replaced: Building) -> List<Building> {
  naming = register.buildings.filter(building => {
    building.replaces.has(replaced.id)
      and stands(register, building)
      and stands(register, replaced)
      and not are_apart(register, building.plot, replaced.plot, date_of(building))
      and not is_separated_from(register, building, replaced, register.as_of)
  })

  var successors = List<Building>()
  for building in naming.sorted_by(building => date_of(building)) {
    if successors.last() is some(last) {
      if is_separated_from(register, last, replaced, date_of(building)) {
        _ = successors.pop()
      } else if stands_on(last, date_of(building)) {
        continue
      }
    }

    successors.push(building)
  }

  successors
}

// The standing buildings that this one counts in place of, at least for a while.
pub fn old_ones(register: Register, building: Building) -> List<Building> {
  register.buildings.filter(
    other => building.replaces.has(other.id) and successors_of(register, other).has(building)
  )
}

// Whether it's the first of two in turn, and only lapses after the settlement.
pub fn gives_way(register: Register, building: Building) -> Bool {
  old_ones(register, building).any(other => successors_of(register, other).last() != building)
}

// What would stand if every consent that gives way had lapsed, and the rest were used.
fn counted_on(register: Register, plot: Id) -> List<Building> {
  register.buildings.filter(building => {
    is_within(building.plot, plot)
      and stands(register, building)
      and not gives_way(register, building)
      and successors_of(register, building).all(successor => gives_way(register, successor))
  })
}

pub fn built_on(register: Register, plot: Id) -> SquareMeters {
  counted_on(register, plot).sum(building => building.floor_area)
}

fn need_of_old(register: Register, building: Building) -> SquareMeters {
  var need: SquareMeters = 0
  for other in old_ones(register, building) {
    if not gives_way(register, other) { need += need_of(register, other) }
  }

  need
}

// There has to be area for the building, or else for those that count again if it lapses.
pub fn need_of(register: Register, building: Building) -> SquareMeters {
  max(building.floor_area, need_of_old(register, building))
}

pub fn added_by(register: Register, building: Building) -> SquareMeters {
  need_of(register, building) - need_of_old(register, building)
}

pub fn needed_once_lapsed(register: Register, plot: Id) -> SquareMeters {
  counted_on(register, plot).sum(building => need_of(register, building))
}

// The most that any of these could add together, if no two of them replace the same building.
fn most_added(register: Register, projects: [Building]) -> SquareMeters {
  first = projects.first() else return 0
  taken = old_ones(register, first)
  others = projects[1..].filter(other => not old_ones(register, other).any(each => taken.has(each)))
  max(most_added(register, projects[1..]), added_by(register, first) + most_added(register, others))
}

// The same as `built_on`, unless a kept replacement is smaller than its old buildings, or than one
// that gives way to it.
pub fn needed_on(register: Register, plot: Id) -> SquareMeters {
  kept = register.buildings.filter(
    building => is_within(building.plot, plot) and not old_ones(register, building).is_empty()
  )

  staying = kept.filter(building => not gives_way(register, building))
  if staying == kept { return needed_once_lapsed(register, plot) }
  needed_once_lapsed(register, plot)
    + most_added(register, kept)
    - staying.sum(building => added_by(register, building))
}

// What would really stand if some of the register's replacements were carried out, and then some of
// the grants, each with its own demolitions.
pub fn any_outcome(edit rng: Rng, register: Register, grants: [Building]) -> List<Building> {
  listed = register.buildings.filter(building => stands(register, building))
  var outcome = List<Building>()
  for building in listed.sorted_by(building => date_of(building)) {
    named = listed.filter(other => building.replaces.has(other.id))
    if named.is_empty() or (named.all(each => outcome.has(each)) and rng.below(2) == 0) {
      carry_out(edit outcome, building)
    }
  }

  for building in grants {
    if rng.below(4) > 0 { carry_out(edit outcome, building) }
  }

  outcome
}

fn carry_out(edit standing: List<Building>, project: Building) {
  standing.retain(building => not project.replaces.has(building.id))
  standing.push(project)
}

pub fn granted_on(settled: Settlement, plot: Id) -> SquareMeters {
  settled.decisions
    .filter(decision => is_within(decision.plot, plot))
    .sum(decision => decision.granted)
}

pub fn given_by(settled: Settlement, plot: Id) -> SquareMeters {
  settled.transfers
    .filter(transfer => is_within(transfer.from, plot))
    .sum(transfer => transfer.moved)
}

pub fn received_by(settled: Settlement, plot: Id) -> SquareMeters {
  settled.transfers.filter(transfer => is_within(transfer.to, plot)).sum(transfer => transfer.moved)
}

pub fn holding_of(settled: Settlement, plot: Id) -> SquareMeters {
  settled.plots
    .filter(part => is_within(part.id, plot))
    .sum(part => part.entitlement + part.received - part.given)
}

// What the plot would have left after the grants if it had never been divided.
pub fn left_if_whole(register: Register, settled: Settlement, plot: Id) -> SquareMeters {
  settled.plots
    .filter(part => is_within(part.id, plot))
    .sum(
      part => part.entitlement
        + part.received
        - part.given
        - needed_on(register, part.id)
        - part.granted
    )
}

pub fn granted_from(settled: Settlement, origin: Origin) -> SquareMeters {
  draws = settled.decisions.flat_map(decision => decision.sources)
  draws.filter(draw => draw.origin == origin).sum(draw => draw.area)
}

pub fn for_buildings(source: SourceStatement) -> SquareMeters {
  source.uses.filter(booking => booking.use is :buildings).sum(booking => booking.area)
}

pub fn replaced_by(register: Register, decision: Decision) -> List<Building> {
  register.buildings.filter(building => (decision.replaces else []).has(building.id))
}

pub fn freed_for(decision: Decision) -> SquareMeters {
  decision.sources.filter(draw => draw.freed).sum(draw => draw.area)
}
