// Serves applications one at a time, by priority.
import time { Date }
import ./kept { old_buildings }
import ./ledger { has_same_plots, is_own, same_plots_own_the_same }
import ./register { Application }
import ./rights { Rights }
import ./rules {
  added_on, added_on_all, answers, comes_second, floor_area_of, granted_from, granted_within,
  growth_by, has_old_buildings, is_grant_within, is_on_merits, is_on_plot, is_replaced_in,
  is_standing, replaced_by, to_be_replaced,
}
import ./settlement { Decision, Refusal }
import ./source { Origin, drawn, freed_in }
import ./town { Plot, PlotIndex, Town }
import ./units { Area, Id }

// Whether the decision at this turn had all that its plot could draw before any was served, less at
// most the earlier grants on parts of the same original plot. No more than it left remains `after`.
pub spec fn had_its_turn(
  town: Town,
  before: Rights,
  after: Rights,
  decisions: [Decision],
  turn: Int,
) -> Bool {
  decision = decisions.get(turn) else return false
  plot = town.position(decision.plot)
  not is_on_merits(decision)
    or (before.may_have(town, plot) - granted_within(town, decisions[..turn], town.original(plot))
        <= decision.available.units
      and after.may_have(town, plot) <= decision.available.units - decision.granted.units)
}

// Whether the project at this turn, with its own demolitions, fits into the headroom that's left if
// the earlier ones all turn out for the worst.
pub spec fn had_room(town: Town, before: Rights, decisions: [Decision], turn: Int) -> Bool {
  decision = decisions.get(turn) else return false
  every plot, room in before.headroom {
    if is_grant_within(town, decision, plot) {
      added_on_all(town, decisions[..turn], plot) + growth_by(town, decision) <= room.units
    }
  }
}

// Whether a grant's sources add up to it, with no more from buildings than it replaces.
pub spec fn is_sourced(town: Town, decision: Decision) -> Bool {
  drawn(decision.sources) == decision.granted.units
    and freed_in(decision.sources) <= floor_area_of(town, replaced_by(decision))
}

// Whether the decisions' grants, and nothing else, lead from the rights before to those after.
pub spec fn is_granted(town: Town, before: Rights, after: Rights, decisions: [Decision]) -> Bool {
  has_same_plots(after.ledger.accounts, before.ledger.accounts)
    and (every plot, account in before.ledger.accounts {
      added_on(town, decisions, plot)
        <= before.may_have(town, plot) - after.may_have(town, plot)
        <= granted_within(town, decisions, account.original)
    })
    and after.headroom.size == before.headroom.size
    and (every plot, area in before.headroom {
      after.headroom[plot].units == area.units - added_on_all(town, decisions, plot)
    })
    and (every origin: Origin {
      after.ledger.uncommitted_from(origin)
        == before.ledger.uncommitted_from(origin) - granted_from(decisions, origin)
    })
    and (every decision in decisions {
      every draw in decision.sources {
        is_own(before.ledger.accounts, town.position(decision.plot), draw.origin)
      }
    })
}

pub fn serve(
  edit rights: Rights,
  town: Town,
  applications: [Application],
  as_of: Date,
) -> List<Decision> {
  proved require rights.follows(town)

  // Every square meter that's granted is matched by a source, and was unused unless it's freed.
  claim result.size == applications.size
  claim rights.ledger.balance()
    == (old rights).ledger.balance()
      - result.sum(decision => decision.granted.units - freed_in(decision.sources))
  claim every decision in result { is_sourced(town, decision) }

  // The decisions answer the applications in the order of serving.
  claim every turn, application in in_serving_order(applications) {
    answers(
      result[turn],
      application,
      town,
      as_of,
      comes_second(town, application, result[..turn], as_of),
    )
  }

  // An application loses area only to those before it, and none that it's denied is left in the
  // end.
  claim every turn in 0..result.size { had_its_turn(town, old rights, rights, result, turn) }

  claim every turn in 0..result.size { had_room(town, old rights, result, turn) }
  claim is_granted(town, old rights, rights, result)

  var decisions = List<Decision>(), replaced = Set<Id>()
  queue = in_serving_order(applications)
  for at, application in queue {
    invariant decisions.size == at
    invariant every id: Id { replaced.has(id) == is_replaced_in(decisions, id) }
    invariant every turn in 0..at {
      is_second = comes_second(town, queue[turn], decisions[..turn], as_of)
      answers(decisions[turn], queue[turn], town, as_of, is_second)
    }

    invariant every turn in 0..at { had_room(town, old rights, decisions, turn) }
    invariant is_granted(town, old rights, rights, decisions)
    invariant every turn in 0..at { had_its_turn(town, old rights, rights, decisions, turn) }

    spec before = rights
    decision = decide(edit rights, town, application, replaced, as_of)
    prove every draw in decision.sources {
      is_own((old rights).ledger.accounts, town.position(decision.plot), draw.origin)
    } by {
      same_plots_own_the_same(
        before.ledger.accounts,
        (old rights).ledger.accounts,
        town.position(decision.plot),
        draw.origin,
      )
    }

    if decision.replaces is some(buildings) { replaced.extend(buildings) }
    decisions.push(decision)
  }

  decisions
}

// The sort is stable, so applications that tie stay in the register's order.
pub fn in_serving_order(applications: [Application]) -> List<Application> {
  claim is_permutation(result, applications)
  claim every later in 0..result.size {
    every earlier in 0..later {
      result[earlier].priority < result[later].priority
        or (result[earlier].priority == result[later].priority
          and result[earlier].filed <= result[later].filed)
    }
  }

  claim every later in 0..result.size {
    every earlier in 0..later {
      if result[earlier].priority == result[later].priority
          and result[earlier].filed == result[later].filed {
        appears_before(applications, result[earlier], result[later])
      }
    }
  }

  applications.sorted_by(application => (application.priority, application.filed))
}

// `replaced` has the buildings that earlier grants replace.
fn decide(
  edit rights: Rights,
  town: Town,
  application: Application,
  replaced: Set<Id>,
  as_of: Date,
) -> Decision {
  proved require rights.follows(town)
  claim rights.ledger.balance()
    == (old rights).ledger.balance() - result.granted.units + freed_in(result.sources)
  claim is_sourced(town, result)
  claim if result.refusal is not none { identical(rights, old rights) }

  // It has all that its plot may have, and at most the named buildings' floor area more.
  spec plot_had = (old rights).may_have(town, town.position(application.plot))
  spec named = to_be_replaced(town, application, as_of)
  claim if result.refusal is none | some(:too_little_area) {
    plot_had <= result.available.units <= plot_had + floor_area_of(town, named)
      and rights.may_have(town, town.position(application.plot))
        <= result.available.units - result.granted.units
  }

  claim answers(result, application, town, as_of, any id in named {
    replaced.has(id) or town.kept.successors.has(id)
  })

  claim had_room(town, old rights, [result], 0)
  claim is_granted(town, old rights, rights, [result])

  decision = Decision {
    application: application.id,
    plot: application.plot,
    requested: application.floor_area,
  }

  plot = town.index_of(application.plot)
  if inadmissible(application, town.plots[plot], as_of) is some(refusal) {
    return Decision { ..decision, refusal }
  }

  buildings = still_standing(town, application, as_of)
  if first_elsewhere(town, buildings, plot) is some(id) {
    return Decision { ..decision, refusal: :building_elsewhere, refused_for: id }
  }

  if buildings.first_where(id => replaced.has(id) or town.kept.is_replaced(id)) is some(id) {
    return Decision { ..decision, refusal: :already_replaced, refused_for: id }
  }

  if first_with_old_buildings(town, buildings, as_of) is some(id) {
    return Decision { ..decision, refusal: :old_buildings_stand, refused_for: id }
  }

  offer = rights.offer(town, plot, total_floor_area(town, buildings))
  available = offer.available
  granted = grantable(application, available)
    else return Decision { ..decision, available, refusal: :too_little_area }

  Decision {
    ..decision,
    available,
    granted,
    replaces: if buildings.is_empty() { none } else { buildings },
    sources: rights.grant(town, offer, application.id, granted),
  }
}

fn still_standing(town: Town, application: Application, as_of: Date) -> List<Id> {
  claim result == to_be_replaced(town, application, as_of)

  var standing = List<Id>()
  for at, id in application.replaces {
    invariant standing == application.replaces[..at].filter(done => is_standing(town, done, as_of))

    if not town.building(id).is_gone_by(as_of) { standing.push(id) }
  }

  standing
}

// A building may name a part that's only cut from the plot after the settlement.
fn first_elsewhere(town: Town, buildings: [Id], plot: PlotIndex) -> Id? {
  claim (result is none) == every id in buildings { is_on_plot(town, id, plot) }

  for id in buildings {
    if not town.lineage(town.index_of(town.building(id).plot)).has(plot) { return id }
  }

  none
}

// A kept building's consent may never be used, so it has no area to pass on while its old ones
// stand.
fn first_with_old_buildings(town: Town, buildings: [Id], as_of: Date) -> Id? {
  claim (result is none) == every id in buildings { not has_old_buildings(town, id, as_of) }

  for id in buildings {
    if not old_buildings(town, town.building(id), as_of).is_empty() { return id }
  }

  none
}

fn total_floor_area(town: Town, buildings: [Id]) -> Area {
  claim result.units == floor_area_of(town, buildings)

  var area: Area = 0
  for id in buildings { area += town.building(id).floor_area }

  area
}

fn inadmissible(application: Application, plot: Plot, as_of: Date) -> Refusal? {
  if application.filed > as_of { return :not_yet_filed }
  if not plot.is_created_by(as_of) { return :plot_not_yet_created }
  if plot.is_divided_by(as_of) { return :plot_divided }
  none
}

fn grantable(application: Application, available: Area) -> Area? {
  least = application.minimum else application.floor_area
  if available >= least { min(available, application.floor_area) } else { none }
}
