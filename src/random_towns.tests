// Small, crowded towns, in which divisions, buildings and transfers often meet on the same plots
// and on the same days.
import random { Rng }
import time { Date }
import ./floor_area { settle }
import ./model { are_apart, date_of, is_separated_from, is_within, stands_on }
import ./register {
  Application, Building, Division, Part, Plot, Register, StatedArea, Transfer, Zone,
}
import ./samples { year }
import ./units { Id, SquareMeters }

fn area_up_to(edit rng: Rng, square_meters: Int) -> StatedArea {
  SquareMeters.units(1 + rng.below(square_meters * 100))
}

fn any_of(edit rng: Rng, ids: [Id]) -> Id { ids[rng.below(ids.size)] }

// A year from 2020 to 2028, which is after the settlement.
fn any_year(edit rng: Rng) -> Int { 2020 + rng.below(9) }

fn any_zone(edit rng: Rng, id: Id) -> Zone {
  var zone = Zone { id, ratio: if rng.below(2) == 0 { 0.5 } else { 0.6667 } }
  if rng.below(3) == 0 { zone.max_given_percent = 30 }
  if rng.below(3) == 0 { zone.max_received_percent = 25.5 }
  zone.same_zone_only = rng.below(5) == 0
  zone
}

// Divides some plots, and returns the ones that are left whole.
fn add_divisions(edit rng: Rng, edit register: Register) -> List<Part> {
  var whole = register.plots.map(plot => Part { id: plot.id, land: plot.land }), when = 2020
  for _ in 0..rng.below(6) {
    at = rng.below(whole.size)
    if whole[at].land < 10 { continue }
    plot = whole.remove(at)
    var parts = List<Part>(), left = plot.land.units
    for number in 0..1 + rng.below(2) {
      land = 1 + rng.below(left * 2 / 3)
      parts.push(Part { id: "{plot.id}.{number}", land: SquareMeters.units(land) })
      left -= land
    }

    parts.push(Part { id: "{plot.id}.rest", land: SquareMeters.units(left) })
    when += rng.below(3)
    whole.extend(parts)
    register.divisions.push(Division { plot: plot.id, date: year(when), parts })
  }

  whole
}

pub fn random_town(seed: u64) -> Register {
  var rng = random.new(seed)
  var register = Register {
    as_of: year(2027),
    zones: [any_zone(edit rng, "W2"), any_zone(edit rng, "W3")],
    plots: [],
  }

  for id in ["P", "Q", "R"] {
    zone = if rng.below(4) == 0 { "W3" } else { "W2" }
    register.plots.push(Plot { id, zone, land: 500 + area_up_to(edit rng, 1000) })
  }

  last_plots = add_divisions(edit rng, edit register).map(part => part.id)
  all_plots = last_plots + register.divisions.map(division => division.plot)
  for at, one in last_plots {
    for other in last_plots[..at] {
      if rng.below(4) > 0 { register.adjoining.push((one, other)) }
    }
  }

  for number in 0..rng.below(7) {
    register.buildings.push(Building {
      id: "B{number}",
      plot: any_of(edit rng, last_plots),
      floor_area: area_up_to(edit rng, 350),
      date: if rng.below(2) == 0 { year(any_year(edit rng)) } else { none },
    })
  }

  for number in 0..rng.below(25) {
    register.transfers.push(Transfer {
      id: "T{number}",
      date: year(any_year(edit rng)),
      from: any_of(edit rng, all_plots),
      to: any_of(edit rng, all_plots),
      floor_area: area_up_to(edit rng, 150),
    })
  }

  for number in 0..rng.below(12) {
    register.applications.push(Application {
      id: "A{number}",
      plot: any_of(edit rng, all_plots),
      filed: year(any_year(edit rng)),
      priority: rng.below(3),
      floor_area: 1 + area_up_to(edit rng, 300),
      minimum: if rng.below(2) == 0 { 1 } else { none },
    })
  }

  register
}

fn hundredths_up_to(edit rng: Rng, most: Int) -> StatedArea {
  SquareMeters.units(1 + rng.below(most))
}

// Cuts one of the whole plots in two, if it's large enough.
fn cut_in_two(edit rng: Rng, edit whole: List<Part>, when: Int) -> Division? {
  at = rng.below(whole.size)
  if whole[at].land < 0.02 { return none }
  plot = whole.remove(at)
  land = hundredths_up_to(edit rng, plot.land.units - 1)
  parts: List<Part> = [
    Part { id: "{plot.id}.0", land },
    Part { id: "{plot.id}.1", land: plot.land - land },
  ]
  whole.extend(parts)
  Division { plot: plot.id, date: year(when), parts }
}

// A town whose plots are divided again and again, and in which nearly every transfer is valid. Its
// areas are a few hundredths, so rounding matters and sums often meet a limit exactly. Its
// divisions are listed out of order, and some borders are given for plots that were divided later.
pub fn tangled_town(seed: u64) -> Register {
  var rng = random.new(seed)
  var register = Register { as_of: year(2027), zones: [any_zone(edit rng, "W2")], plots: [] }
  for id in ["P", "Q", "R"] {
    register.plots.push(Plot { id, zone: "W2", land: 0.2 + hundredths_up_to(edit rng, 100) })
  }

  var whole = register.plots.map(plot => Part { id: plot.id, land: plot.land })
  for when in 2012..2029 {
    if rng.below(3) > 0 and cut_in_two(edit rng, edit whole, when) is some(division) {
      register.divisions.insert(rng.below(register.divisions.size + 1), division)
    }

    ids = whole.map(part => part.id)
    for number in 0..rng.below(4) {
      (from, to) = (any_of(edit rng, ids), any_of(edit rng, ids))
      if from != to and rng.below(8) > 0 { register.adjoining.push((from, to)) }
      floor_area = hundredths_up_to(edit rng, 10)
      register.transfers.push(Transfer {
        id: "T{when}.{number}",
        date: year(when),
        from,
        to,
        floor_area,
      })
    }
  }

  last_plots = whole.map(part => part.id)
  for number in 0..rng.below(10) {
    register.buildings.push(Building {
      id: "B{number}",
      plot: any_of(edit rng, last_plots),
      floor_area: hundredths_up_to(edit rng, 25),
      date: if rng.below(3) > 0 { year(2012 + rng.below(17)) } else { none },
    })
  }

  for number in 0..rng.below(12) {
    register.applications.push(Application {
      id: "A{number}",
      plot: any_of(edit rng, last_plots),
      filed: year(any_year(edit rng)),
      priority: rng.below(3),
      floor_area: hundredths_up_to(edit rng, 8),
      minimum: if rng.below(2) == 0 { 0.01 } else { none },
    })
  }

  register
}

// The same town with more buildings, most of which are demolished at some time. Some stand on plots
// that are divided later.
pub fn with_demolitions(take town: Register, seed: u64) -> Register {
  var rng = random.new(~seed), register = town
  var plots = register.plots.map(plot => Part { id: plot.id, land: plot.land })
  plots.append(register.divisions.flat_map(division => division.parts))
  for number in 0..rng.below(14) {
    plot = plots[rng.below(plots.size)]
    built = 2011 + rng.below(18)
    gone = year(built + 1 + rng.below(12))
    divided = register.divisions.first_where(division => division.plot == plot.id)?.date
    if divided is some(day) and day < gone { continue }
    register.buildings.insert(rng.below(register.buildings.size + 1), Building {
      id: "D{number}",
      plot: plot.id,
      floor_area: hundredths_up_to(edit rng, 1 + plot.land.units / 2),
      date: if rng.below(2) == 0 { year(built) } else { none },
      demolished: gone,
    })
  }

  register
}

// Whether a building on this plot could replace the other from that day on, in a sound register.
fn is_replaceable(register: Register, other: Building, plot: Id, day: Date) -> Bool {
  date_of(other) < day
    and (other.is_gone_by(day)
      or (not are_apart(register, plot, other.plot, day)
        and register.buildings.all(
          building => not building.replaces.has(other.id)
            or building.is_gone_by(day)
            or is_separated_from(register, building, other, day)
        )))
}

// The same town, with replacement grants kept as buildings. They're larger or smaller than the old
// ones, may replace each other, and some lapse or are separated from an old one by a later
// division.
pub fn with_kept_replacements(take town: Register, seed: u64) -> Register {
  var rng = random.new(seed + 2_000_000), register = town
  if register.buildings.is_empty() { return register }
  var plots = register.plots.map(plot => plot.id)
  plots.append(register.divisions.flat_map(division => division.parts.map(part => part.id)))
  for when in 2013..2030 {
    first = register.buildings[rng.below(register.buildings.size)]
    plot = if rng.below(3) > 0 { first.plot } else { any_of(edit rng, plots) }
    if not is_replaceable(register, first, plot, year(when)) { continue }
    var replaces: List<Id> = [first.id]
    for other in register.buildings {
      if rng.below(3) == 0 and is_replaceable(register, other, plot, year(when)) {
        replaces.push_unique(other.id)
      }
    }

    var demolished: Date? = if rng.below(2) == 0 { year(when + 1 + rng.below(8)) } else { none }
    if register.divisions.first_where(division => division.plot == plot)?.date is some(day) {
      if day <= year(when) { continue }
      demolished = min(demolished else day, day)
    }

    floor_area = hundredths_up_to(edit rng, 2 * first.floor_area.units)
    register.buildings.insert(rng.below(register.buildings.size + 1), Building {
      id: "K{when}",
      plot,
      floor_area,
      date: year(when),
      demolished,
      replaces,
    })
  }

  register
}

// The same town, with applications to replace buildings. Most name buildings on their own plot.
pub fn with_replacements(take town: Register, seed: u64) -> Register {
  var rng = random.new(seed + 1_000_000), register = town
  if register.buildings.is_empty() { return register }
  for number in 0..rng.below(7) {
    first = register.buildings[rng.below(register.buildings.size)]
    var replaces: List<Id> = [first.id]
    for other in register.buildings {
      if rng.below(if other.plot == first.plot { 3 } else { 60 }) == 0 {
        replaces.push_unique(other.id)
      }
    }

    register.applications.push(Application {
      id: "R{number}",
      plot: first.plot,
      filed: year(2026),
      priority: rng.below(3),
      floor_area: hundredths_up_to(edit rng, 2 * first.floor_area.units),
      minimum: if rng.below(4) > 0 { 0.01 } else { none },
      replaces,
    })
  }

  register
}

// Every plot asks for all that it can get, in an order that the priorities shuffle.
pub fn with_greedy_applications(register: Register) -> Register {
  var applications = List<Application>()
  for at, plot in settle(register).plots {
    applications.push(Application {
      id: plot.id,
      plot: plot.id,
      filed: year(2020),
      priority: at * 7 % 5,
      floor_area: 1_000_000,
      minimum: 0.01,
    })
  }

  Register { ..register, applications }
}

// Each application names the plot that its site belongs to on the day of the settlement, and is
// filed by then. It may also replace a building on any part of that.
pub fn with_all_in_time(take town: Register) -> Register {
  var register = town
  plots = settle(Register { ..register, applications: [] }).plots
  for at, edit application in register.applications {
    application.filed = register.as_of
    application.plot =
      plots.first_where(plot => is_within(application.plot, plot.id))?.id else continue
    if application.replaces.is_empty() or at % 2 == 0 { continue }
    if register.buildings.last_where(building => is_within(building.plot, application.plot))
        is some(other) {
      application.replaces.push_unique(other.id)
    }
  }

  register
}

// The town after its last record, so that a later settlement sees only what a test adds.
pub fn as_of_2030(take town: Register) -> Register {
  var register = Register { ..town, as_of: year(2030) }
  for edit building in register.buildings {
    if stands_on(building, year(2030)) { building.demolished = none }
  }

  register
}

// Settled so early that many of its consents are still to come, and to lapse.
pub fn town_with_turns(seed: u64) -> Register {
  town = with_demolitions(if seed % 2 == 0 { tangled_town(seed) } else { random_town(seed) }, seed)
  Register {
    ..with_kept_replacements(town, seed),
    as_of: year(2013 + Int(seed % 9)),
    applications: [],
  }
}

pub const town_count = 2000

// A test that calls one of these runs once for every kind of town.
pub fn any_town_from(seed: u64) -> Register {
  town = if each(false, true) { tangled_town(seed) } else { random_town(seed) }
  match each(0..3) {
    0 => town
    1 => with_demolitions(town, seed)
    else => with_kept_replacements(with_demolitions(town, seed), seed)
  }
}

pub fn any_town() -> Register { any_town_from(u64(each(0..town_count))) }

pub fn any_town_with_replacements() -> Register {
  seed = u64(each(0..town_count))
  with_replacements(any_town_from(seed), seed)
}
