// Checks the rules in NOTES.md on random towns, against the model in model.tests. A settlement
// doesn't show which part's buildings lack support, so the tests that need that ask the library's
// ledger, by `samples.unsupported`.
import random
import ./instructions { buildings_granted, with_grants_kept }
import ./model {
  added_by, any_outcome, built_on, date_of, entitlement_of, exists_on, for_buildings, freed_for,
  given_by, gives_way, granted_from, granted_on, holding_of, is_separated_from, is_within,
  left_if_whole, needed_on, needed_once_lapsed, original_of, received_by, replaced_by, stands,
  zone_of,
}
import ./random_towns {
  any_town, any_town_from, any_town_with_replacements, as_of_2030, random_town, tangled_town,
  town_count, town_with_turns, with_all_in_time, with_greedy_applications, with_replacements,
}
import ./register { Building }
import ./samples { day_after, statement, year }
import ./units { Id, SquareMeters }

test "no square meter supports two buildings" {
  register = any_town()
  settled = settle(register)
  expect settled.sources.size
    == register.plots.size + settled.transfers.count(transfer => transfer.moved > 0)

  for source in settled.sources {
    granted = granted_from(settled, source.origin)
    accounted_for = for_buildings(source) + granted + source.unused
    if source.origin.transfer is some(id) {
      transfer =
        settled.transfers.first_where(transfer => transfer.id == id) else panic("no such transfer")
      expect accounted_for == transfer.moved
      expect source.held_by == transfer.to and is_within(transfer.from, source.origin.land)
    } else {
      plot = original_of(register, source.origin.land)
      expect accounted_for + given_by(settled, plot.id) == entitlement_of(register, plot)
    }
  }

  // None of a plot's land is granted or left over while a building on it lacks support.
  for plot in register.plots {
    sources = settled.sources.filter(source => is_within(source.held_by, plot.id))
    supported = sources.sum(source => for_buildings(source))
    expect supported <= needed_on(register, plot.id)
    if sources[0].unused + granted_from(settled, sources[0].origin) > 0 {
      expect supported == needed_on(register, plot.id)
    }
  }
}

test "a grant never leaves its plot with more floor area than it holds" {
  register = any_town()
  for plot in settle(register).plots {
    holding = plot.entitlement + plot.received - plot.given
    expect plot.built == built_on(register, plot.id)
      and plot.overbuilt == max(plot.built - holding, 0)
    if plot.retained > 0 {
      expect plot.overbuilt == 0 and needed_on(register, plot.id) + plot.retained <= holding
    }

    expect plot.granted + plot.remaining <= plot.retained
  }
}

test "the parts of a plot together get exactly what it had unused" {
  var register = any_town()
  register.transfers.retain(
    transfer => register.divisions.all(division => transfer.date < division.date)
  )
  settled = settle(with_greedy_applications(register))
  for plot in register.plots {
    holding =
      entitlement_of(register, plot) + received_by(settled, plot.id) - given_by(settled, plot.id)
    expect granted_on(settled, plot.id) == max(holding - needed_on(register, plot.id), 0)
  }
}

test "no grant leaves a divided plot with more floor area than it could carry whole" {
  register = any_town()
  settled = settle(with_greedy_applications(register))
  for division in register.divisions {
    expect granted_on(settled, division.plot) == 0
      or left_if_whole(register, settled, division.plot) >= 0
  }
}

test "an application draws only on its own plot and on transfers to it" {
  register = if each(false, true) { any_town_with_replacements() } else { any_town() }
  settled = settle(register)
  for decision in settled.decisions {
    expect decision.sources.sum(draw => draw.area) == decision.granted
    if decision.granted > 0 { expect exists_on(register, decision.plot, register.as_of) }
    for draw in decision.sources {
      if draw.origin.transfer is some(id) {
        expect register.transfers.any(
          transfer => transfer.id == id and is_within(decision.plot, transfer.to)
        )
      } else {
        expect is_within(decision.plot, draw.origin.land)
      }
    }
  }
}

test "a transfer moves area only between neighbors, and within the supplied limits" {
  register = any_town()
  settled = settle(register)
  for transfer in settled.transfers {
    (from, to) = (transfer.from, transfer.to)
    (giving, receiving) = (zone_of(register, from), zone_of(register, to))
    is_valid = transfer.date <= register.as_of
      and exists_on(register, from, transfer.date)
      and exists_on(register, to, transfer.date)
      and from != to
      and register.adjoining.any(
        ((a, b)) => (is_within(a, from) and is_within(b, to))
          or (is_within(b, from) and is_within(a, to))
      )
      and (giving.id == receiving.id or not (giving.same_zone_only or receiving.same_zone_only))

    expect is_valid
      == (transfer.obstacle is none | some(:too_little_unused | :giving_limit | :receiving_limit))
    expect transfer.moved <= if is_valid { transfer.recorded } else { 0 }
    expect (transfer.moved == transfer.recorded) == (transfer.obstacle is none)
  }

  for plot in register.plots {
    zone = zone_of(register, plot.id)
    entitlement = entitlement_of(register, plot).units
    if zone.max_given_percent is some(percent) {
      expect given_by(settled, plot.id).units * 10_000 <= entitlement * percent.units
    }

    if zone.max_received_percent is some(percent) {
      expect received_by(settled, plot.id).units * 10_000 <= entitlement * percent.units
    }
  }
}

test "a demolition or a kept replacement never changes what an earlier transfer moved" {
  register = any_town()
  day = year(each(2018, 2024))
  var kept = copy register
  kept.buildings.retain(building => building.replaces.is_empty() or (building.date else day) < day)
  for edit building in kept.buildings {
    is_divided = register.divisions.any(division => division.plot == building.plot)
    if building.demolished is some(gone) and gone >= day and not is_divided {
      building.demolished = none
    }
  }

  expect settle(kept).transfers.filter(transfer => transfer.date < day)
    == settle(register).transfers.filter(transfer => transfer.date < day)
}

test "an application never loses area to one with a lower priority" {
  register = if each(false, true) { any_town_with_replacements() } else { any_town() }
  settled = settle(register)
  for lowest in 0..2 {
    higher = register.applications.filter(application => application.priority <= lowest)
    expect settle(Register { ..register, applications: higher }).decisions
      == settled.decisions[..higher.size]
  }
}

test "an application is never refused or cut while its plot has the area" {
  register = any_town()
  settled = settle(register)
  for application in register.applications {
    if application.filed > register.as_of
        or not exists_on(register, application.plot, register.as_of) {
      continue
    }

    decision = settled.decisions.first_where(decision => decision.application == application.id)
      else panic("no decision")
    remaining = statement(settled, application.plot).remaining
    least = application.minimum else application.floor_area
    if decision.granted == 0 {
      expect remaining < least
    } else {
      expect least <= decision.granted <= application.floor_area
      expect decision.granted == application.floor_area or remaining == 0
    }
  }
}

test "once the grants are built, the next settlement starts where this one ended" {
  var register = any_town()
  register.as_of = year(2040)  // After every record.
  settled = settle(register)
  later = with_grants_kept(register, settled)
  expect settle(later).plots.map(plot => (plot.retained, plot.overbuilt))
    == settled.plots.map(plot => (plot.remaining, plot.overbuilt))
  expect samples.unsupported(later) == samples.unsupported(register)
}

test "unused area is only held back where a part received it, and a divided plot has no room for it" {
  register = any_town()
  settled = settle(with_greedy_applications(register))
  for source in settled.sources.filter(source => source.unused > 0) {
    expect register.divisions.any(
      division => source.held_by.starts_with("{division.plot}.")
        and left_if_whole(register, settled, division.plot) <= 0
    )
  }
}

test "where no part is overbuilt, each retains all that it holds and hasn't built on" {
  register = any_town()
  settled = settle(register)
  for original in register.plots {
    parts = settled.plots.filter(plot => is_within(plot.id, original.id))
    rooms = parts.map(
      part => part.entitlement + part.received - part.given - needed_on(register, part.id)
    )

    // Old buildings that are being replaced may be too large as well.
    if parts.any(part => part.overbuilt > 0) or rooms.any(room => room < 0) { continue }
    for at, part in parts { expect part.retained == rooms[at] }
  }
}

// The most that the parts of the plot could be granted together.
fn most_for(register: Register, plot: Id) -> SquareMeters {
  var greedy = with_greedy_applications(register)
  greedy.applications.retain(application => is_within(application.plot, plot))
  granted_on(settle(greedy), plot)
}

test "a remainder is listed as contested just where the parts' retained areas overlap" {
  register = any_town()
  settled = settle(register)
  for plot in register.plots {
    retained = settled.plots.filter(part => is_within(part.id, plot.id)).sum(part => part.retained)
    expect (retained > most_for(register, plot.id))
      == settled.contested.any(remainder => is_within(remainder.plot, plot.id))
  }
}

fn demolish(edit register: Register, ids: [Id], day: Date) {
  for edit building in register.buildings {
    if ids.has(building.id) and (building.demolished else day) >= day { building.demolished = day }
  }
}

test "whichever projects are carried out, each new building has support and fits the whole plot" {
  register = as_of_2030(any_town_with_replacements())
  granted = settle(register).decisions.filter(decision => decision.granted > 0)

  // All of them, or some by chance.
  var rng = random.new(u64(register.buildings.size + register.transfers.size))
  for round in 0..3 {
    carried_out = granted.filter(_ => round == 0 or rng.below(2) == 0)
    var later = Register { ..register, as_of: year(2040), applications: [] }
    for decision in carried_out { demolish(edit later, decision.replaces else [], year(2031)) }
    cleared = settle(later)
    for building in buildings_granted(carried_out) {
      later.buildings.push(Building { ..building, date: year(2032), replaces: [] })
    }

    built = settle(later)
    expect built.sources.sum(source => for_buildings(source))
      == cleared.sources.sum(source => for_buildings(source))
        + carried_out.sum(decision => decision.granted)
    for decision in carried_out {
      expect statement(built, decision.plot).overbuilt == 0
      for division in register.divisions.filter(each => is_within(decision.plot, each.plot)) {
        expect left_if_whole(later, built, division.plot) >= 0
      }
    }
  }
}

test "area that supports a standing building goes only to the one grant that replaces it" {
  register = any_town_with_replacements()
  settled = settle(register)
  for building in register.buildings {
    expect settled.decisions.count(decision => replaced_by(register, decision).has(building)) <= 1
  }

  for decision in settled.decisions {
    replaced = replaced_by(register, decision)
    expect replaced.all(each => stands(register, each) and is_within(each.plot, decision.plot))
    expect freed_for(decision) <= replaced.sum(building => building.floor_area)
  }

  // Each source's buildings lose just what's shown as freed, and the rest was unused.
  draws = settled.decisions.flat_map(decision => decision.sources)
  for at, before in settle(Register { ..register, applications: [] }).sources {
    freed = draws.filter(draw => draw.freed and draw.origin == before.origin).sum(draw => draw.area)
    expect for_buildings(settled.sources[at]) == for_buildings(before) - freed
    expect settled.sources[at].unused
      == before.unused + freed - granted_from(settled, before.origin)
  }
}

test "a replacement that's served first has what its plot would retain after the demolitions" {
  register = as_of_2030(any_town_with_replacements())
  for application in register.applications.filter(each => not each.replaces.is_empty()) {
    decision = settle(Register { ..register, applications: [application] }).decisions[0]
    if decision.refusal is not (none | some(:too_little_area)) { continue }
    var later = Register { ..register, as_of: year(2040) }
    demolish(edit later, application.replaces, year(2031))
    expect decision.available == statement(settle(later), application.plot).retained
  }
}

test "replacements change no figure from before the grants, and a refusal changes nothing" {
  register = any_town_with_replacements()
  settled = settle(register)
  idle = settle(Register { ..register, applications: [] })
  expect settled.contested == idle.contested and settled.transfers == idle.transfers
  expect settled.plots.map(plot => (plot.built, plot.overbuilt, plot.retained))
    == idle.plots.map(plot => (plot.built, plot.overbuilt, plot.retained))

  granted = settled.decisions.filter(decision => decision.refusal is none)
  applications =
    register.applications.filter(each => granted.any(grant => grant.application == each.id))
  expect settle(Register { ..register, applications })
    == Settlement { ..settled, decisions: granted }
}

test "the next settlement counts each kept grant once, and is as before if they all lapse" {
  register = as_of_2030(any_town_with_replacements())
  settled = settle(register)
  var later = Register {
    ..with_grants_kept(register, settled),
    as_of: year(2040),
    applications: [],
  }

  lacking = samples.unsupported(register)
  expect samples.unsupported(later).all((plot, area) => area <= (lacking.get(plot) else 0))
  for at, plot in settle(later).plots {
    before = settled.plots[at]
    grants = settled.decisions.filter(decision => decision.plot == plot.id)
    replaced = grants.flat_map(decision => replaced_by(register, decision))
    expect plot.built == before.built + before.granted - replaced.sum(each => each.floor_area)
    expect plot.overbuilt <= before.overbuilt
    expect plot.retained >= before.remaining
    if plot.part_of is none { expect plot.retained == before.remaining }
  }

  demolish(edit later, settled.decisions.map(decision => decision.application), year(2032))
  expect samples.unsupported(later).all((plot, area) => area <= (lacking.get(plot) else 0))
  for at, plot in settle(later).plots {
    before = settled.plots[at]
    expect plot.built == before.built and plot.overbuilt <= before.overbuilt

    // A part builds on its own sources first, but gives back the remainder first, so others may
    // gain.
    if plot.part_of is none {
      expect plot.overbuilt == before.overbuilt and plot.retained == before.retained
    }
  }
}

test "once grants are kept as README.md says, further ones fit, whichever are carried out" {
  seed = u64(each(0..town_count))
  town = with_replacements(any_town_from(seed), seed)

  // Settled early, there are buildings, demolitions and divisions still to come.
  register = if each(false, true) {
    with_all_in_time(Register { ..town, as_of: year(2013 + Int(seed % 15)) })
  } else {
    as_of_2030(town)
  }

  first = settle(register)

  // On the same day, the next or much later, there's more to replace, and every plot wants the
  // rest.
  var rng = random.new(seed), later = with_grants_kept(register, first)
  later.as_of = [register.as_of, day_after(register.as_of), year(2035)][rng.below(3)]
  later = with_all_in_time(with_replacements(with_greedy_applications(later), seed + 1))
  for edit application in later.applications { application.id = "later {application.id}" }
  second = settle(later)

  plots = second.plots.map(plot => plot.id)
    + later.divisions.filter(each => each.date <= later.as_of).map(each => each.plot)
  grants = buildings_granted(first.decisions + second.decisions)
  for _ in 0..4 {
    outcome = any_outcome(edit rng, Register { ..register, as_of: later.as_of }, grants)
    for plot in plots {
      standing = outcome.filter(building => is_within(building.plot, plot))
      if standing.any(building => building.id.starts_with("later ")) {
        expect standing.sum(building => building.floor_area) <= holding_of(second, plot)
      }
    }
  }
}

test "a plot keeps room for any of its consents in turn, and at most for what each one adds" {
  seed = u64(each(0..2 * town_count))
  register = town_with_turns(seed)
  settled = settle(register)
  lacking = samples.unsupported(register)
  for plot in settled.plots { expect plot.built == built_on(register, plot.id) }

  var rng = random.new(seed)
  outcomes = List.filled_by(8, _ => any_outcome(edit rng, register, []))
  for plot in register.plots {
    sources = settled.sources.filter(source => is_within(source.held_by, plot.id))
    var room = sources.sum(source => for_buildings(source))
    for part, area in lacking {
      if is_within(part, plot.id) { room += area }
    }

    here = register.buildings.filter(building => is_within(building.plot, plot.id))
    lapsing = here.filter(building => gives_way(register, building))
    held_back = room - needed_once_lapsed(register, plot.id)
    expect 0 <= held_back <= lapsing.sum(building => added_by(register, building))
    for outcome in outcomes {
      expect outcome.filter(building => here.has(building)).sum(building => building.floor_area)
        <= room
    }
  }
}

test "once a division has separated two buildings, it's as if the old one had never been named" {
  seed = u64(each(0..town_count))
  register = Register { ..with_replacements(any_town_from(seed), seed), transfers: [] }
  var unnamed = copy register
  for edit building in unnamed.buildings {
    separated = register.buildings.filter(
      other => is_separated_from(register, building, other, register.as_of)
    )
    building.replaces.retain(id => not separated.any(other => other.id == id))
  }

  expect settle(register) == settle(unnamed)
}

test "a kept replacement settles as a new building of just what it adds would" {
  seed = u64(each(0..town_count))
  register = if each(false, true) { tangled_town(seed) } else { random_town(seed) }
  var rng = random.new(seed), kept = copy register, extended = copy register
  for at, house in register.buildings {
    when = 2013 + rng.below(16)
    if date_of(house) >= year(when) { continue }
    wing = Building { ..house, id: "K{at}", date: year(when) }
    flats = Building {
      ..wing,
      floor_area: house.floor_area + wing.floor_area,
      replaces: [house.id],
    }

    // Either the consent lapses, or the house is demolished.
    end = year(when + 1 + rng.below(8))
    lapses: Date? = if rng.below(2) == 0 { end } else { none }
    if lapses is none { kept.buildings[at].demolished = end }
    kept.buildings.push(Building { ..flats, demolished: lapses })
    extended.buildings.push(Building { ..wing, demolished: lapses })
  }

  expect settle(kept) == settle(extended)
}
