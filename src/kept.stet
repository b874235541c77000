// Kept replacement grants: which new buildings count in place of which old ones, on one day.
//
// A consent may lapse, so the old buildings keep their area for as long as they stand. The new one,
// their *successor*, shares that area, and only needs what it adds. It stops counting in an old
// one's place if either is demolished, and in two other ways:
// - Consents may replace a building *in turn*. If the first only lapses after the settlement, it's
//   *lapsing*: the next one takes its place at once, and may borrow the room that's reserved for
//   it.
// - A division may *separate* the two, by putting them on different parts. The old one then counts
//   again.
//
// A settlement builds two `Kept`s. `Kept.of` builds the town's, from just the buildings that stand
// on the day of the settlement. The claims are proved of that one, and the figures and refusals
// read it. The replay needs to know what was shared on each earlier day too, so it takes a second
// one through every building, demolition and division. Nothing is proved of where that one ends, so
// `replay` checks that the two agree.
part kept_terms, old_buildings, proofs/kept

import time { Date }
import ./register { Building, Register }
import ./reserves { Reserves }
import ./rules { has_old_buildings, stands_on }
import ./town { Entry, Plot, Problem, Town, in_order, is_within }
import ./units { Area, Id }

pub type Kept {
  // For an old building, the new one that counts in its place.
  pub readonly successors: Map<Id, Id> = Map(),

  // For a new building, the area that its old ones need.
  pub readonly inherited: Map<Id, Area> = Map(),

  // For a lapsing consent, the area that it shared when the next took its place. It no longer
  // counts as built, but goes on sharing this much, and the rest of its area stays booked as a
  // reserve.
  pub readonly shared_while_lapsing: Map<Id, Area> = Map(),

  // For a consent that follows a lapsing one, what it borrows from the reserves.
  pub readonly borrowed: Map<Id, Area> = Map(),
  reserves: Reserves = Reserves(),
}

pub fn Kept.new() -> Kept { Kept {} }

// Checks what the register's buildings name, and keeps those that stand on the day of the
// settlement.
pub fn Kept.of(town: Town, register: Register) -> Kept fails Problem {
  proved require register.buildings.all_distinct(building => building.id)
  proved require every id, building in town.buildings {
    building.id == id and register.buildings.has(building)
  }

  proved require every building in register.buildings {
    town.buildings.get(building.id) == building
  }

  claim if succeeds { result.is_right_for(town, register) }

  by_date = kept_by_date(register)
  check_kept(town, by_date)
  kept = kept_on(town, by_date, register.as_of)
  proof kept_buildings_share(kept, town, register.as_of)

  kept
}

// The buildings that replace others, oldest first.
fn kept_by_date(register: Register) -> List<Building> {
  claim is_permutation(
    result,
    register.buildings.filter(building => not building.replaces.is_empty()),
  )
  claim every later, building in result {
    every earlier in 0..later {
      (result[earlier].date else register.as_of) <= (building.date else register.as_of)
    }
  }

  register.buildings
    .filter(building => not building.replaces.is_empty())
    .sorted_by(building => building.date else register.as_of)
}

fn kept_on(town: Town, by_date: [Building], day: Date) -> Kept {
  proved require every id, building in town.buildings {
    building.id == id and building.replaces.all_distinct(each => each)
  }

  proved require every building in by_date { town.buildings.get(building.id) == building }
  proved require every later, building in by_date {
    every earlier in 0..=later { not by_date[earlier].replaces.has(building.id) }
  }

  claim result.has_all_of(town, by_date, day)

  var kept = Kept()
  for at, building in by_date {
    invariant kept.has_all_of(town, by_date[..at], day)
    invariant every later in at..by_date.size { not kept.successors.has(by_date[later].id) }

    if not building.is_gone_by(day) { _ = kept.keep(town, building, day) }
  }

  kept
}

// A building on this plot shares that much less with its old buildings.
pub data Unshared { plot: Id, area: Area }

pub fn Kept.is_replaced(self, id: Id) -> Bool { @successors.has(id) }

// Whether a standing building is left out of `built`.
pub fn Kept.is_left_out(self, id: Id) -> Bool {
  @shared_while_lapsing.has(id)
    or (@successors.get(id) is some(successor) and not @shared_while_lapsing.has(successor))
}

// How much of a building's floor area is supported by area that's booked for others.
pub fn Kept.shared_area(self, building: Building) -> Area {
  claim result.units == @shared_units(building)

  if @shared_while_lapsing.get(building.id) is some(shared) {
    return min(building.floor_area, shared)
  }

  inherited = min(building.floor_area, @inherited.get(building.id) else 0)
  inherited + min(building.floor_area - inherited, @borrowed.get(building.id) else 0)
}

// The area that a building and its old buildings need together, for one that counts in its place.
fn Kept.needed_area(self, building: Building) -> Area {
  if @shared_while_lapsing.has(building.id) { return 0 }
  max(building.floor_area, @inherited.get(building.id) else 0)
}

// From now on, the building counts in place of its old ones. That may leave others less to share.
pub fn Kept.keep(edit self, town: Town, building: Building, day: Date) -> List<Unshared> {
  claim every id: Id {
    @successors.has(id)
      == ((old @successors).has(id)
        or (building.replaces.has(id) and stands_beside(town, id, building, day)))
  }

  spec was_sound = (old self).is_sound(town, day)
    and town.buildings.get(building.id) == building
    and stands_on(building, day)
    and not building.replaces.has(building.id)
    and not (old @successors).has(building.id)
  claim if was_sound { @is_sound(town, day) }

  var losses = List<Unshared>()
  standing = old_buildings(town, building, day)
  for id in standing {
    invariant if was_sound { @is_sound(town, day) }
    invariant every other: Id {
      standing.has(other) or @successors.has(other) == (old @successors).has(other)
    }

    losses.append(@take_from_earlier(town, building, id, day))
  }

  @add(building, standing, town.buildings)
  prove if was_sound { @is_sound(town, day) } by {
    prove every id in standing { replaces_on(town, building.id, id, day) }
    prove @adds_up(town.buildings)
    prove every id, successor in @successors { replaces_on(town, successor, id, day) }
    prove every id: Id {
      if @has_reserve(id) { has_lapsing_successor(town, id, day) }
    }

    prove every second, _ in @borrowed { may_borrow(town, second, day) }
  }

  losses
}

// Takes an old building from the one that counts in its place, if that has lapsed or been
// separated from it by the new one's date.
fn Kept.take_from_earlier(
  edit self,
  town: Town,
  building: Building,
  id: Id,
  day: Date,
) -> List<Unshared> {
  claim every other: Id {
    other == id or @successors.has(other) == (old @successors).has(other)
  }

  spec was_sound = (old self).is_sound(town, day)
    and town.buildings.get(building.id) == building
    and replaces_on(town, building.id, id, day)
  claim if was_sound { @is_sound(town, day) }

  first = town.building(@successors.get(id) else return [])
  date = building.date else day
  if separation_of(town, first, town.building(id)).is_by(date) {
    return @separate(id, town.buildings)
  }

  if not first.is_gone_by(date) { return [] }

  prove if was_sound { is_followed(town, first.id, day) } by {
    prove replaces_on(town, first.id, id, day)
      and first.replaces.has(id)
      and not stands_on(first, date)
  }

  var losses = @mark_lapsing(first, town.buildings)
  prove if was_sound { @is_sound(town, day) }

  losses.append(@release(id, town.buildings))
  losses
}

// The consent lapses after the settlement, and another follows it. Its room stays booked.
fn Kept.mark_lapsing(edit self, first: Building, buildings: Map<Id, Building>) -> List<Unshared> {
  claim if (old self).adds_up(buildings) and buildings.get(first.id) == first {
    @adds_up(buildings)
  }

  claim identical(@successors, old @successors) and identical(@borrowed, old @borrowed)
  claim every id, _ in @shared_while_lapsing {
    (old @shared_while_lapsing).has(id) or id == first.id
  }

  claim every id: Id {
    if @has_reserve(id) {
      (old self).has_reserve(id) or @successors.get(id) == first.id
    }
  }

  if @shared_while_lapsing.has(first.id) { return [] }
  (shared, needed) = (@shared_area(first), @needed_area(first))
  @reserves.hold(first.id, first.floor_area - shared, @old_of(first))
  @shared_while_lapsing[first.id] = shared
  proof one_old_building_changes(old self, self, buildings, first.id)

  @reduce(@successors.get(first.id), needed, buildings)
}

// From now on, the building counts in place of the `standing` ones, unless another already does.
fn Kept.add(edit self, building: Building, standing: [Id], buildings: Map<Id, Building>) {
  claim every id: Id {
    @successors.get(id)
      == if standing.has(id) and not (old @successors).has(id) {
        some(building.id)
      } else {
        (old @successors).get(id)
      }
  }

  // It takes over all the area that they need.
  spec was_sound = (old self).adds_up(buildings)
    and buildings.get(building.id) == building
    and not (old @successors).has(building.id)
    and every id in standing { id != building.id and building.replaces.has(id) }
  claim if was_sound { @adds_up(buildings) }

  // It borrows only room that's kept for one of them.
  claim identical(@shared_while_lapsing, old @shared_while_lapsing)
    and every id: Id { @has_reserve(id) == (old self).has_reserve(id) }
  claim every id, _ in @borrowed {
    (old @borrowed).has(id)
      or (id == building.id
        and any named in building.replaces { @successors.get(named) == id and @has_reserve(named) })
  }

  for at, id in standing {
    invariant every other: Id {
      @successors.get(other)
        == if standing[..at].has(other) and not (old @successors).has(other) {
          some(building.id)
        } else {
          (old @successors).get(other)
        }
    }

    invariant if was_sound { @adds_up(buildings) }

    if @is_replaced(id) { continue }
    spec before = self
    needed = @needed_area(listed(buildings, id))
    @inherited.get_or_insert(building.id, 0) += needed
    @successors[id] = building.id
    proof one_old_building_changes(before, self, buildings, id)
  }

  borrowed = @reserves.lend(building.floor_area - @shared_area(building), @old_of(building))
  if borrowed > 0 { @borrowed[building.id] = borrowed }
}

// The building is gone, so its old buildings count again, and it shares nothing any more.
pub fn Kept.remove(edit self, gone: Building, buildings: Map<Id, Building>) -> List<Unshared> {
  var losses: List<Unshared> = [Unshared { plot: gone.plot, area: @shared_area(gone) }]
  losses.append(@release(gone.id, buildings))
  _ = @inherited.swap_remove(gone.id)
  for id in @old_of(gone) { _ = @successors.swap_remove(id) }

  losses
}

// A division separates this building from the one that counts in its place. That one can then be
// carried out beside the next to replace it, so they share no room.
pub fn Kept.separate(edit self, id: Id, buildings: Map<Id, Building>) -> List<Unshared> {
  claim @has_released(old self, buildings, id)

  @reserves.close(id)
  @release(id, buildings)
}

// No building counts in this one's place any more.
fn Kept.release(edit self, id: Id, buildings: Map<Id, Building>) -> List<Unshared> {
  claim @has_released(old self, buildings, id)

  successor = @successors.swap_remove(id)
  proof one_old_building_changes(old self, self, buildings, id)

  @reduce(successor, @needed_area(listed(buildings, id)), buildings)
}

// A successor inherits less, and may then share less. So may its own successor, and so on.
fn Kept.reduce(
  edit self,
  successor: Id?,
  area: Area,
  buildings: Map<Id, Building>,
) -> List<Unshared> {
  claim identical(self, Kept { ..old self, inherited: @inherited })
  spec was_sound = (old self).adds_up_but_for(buildings, successor, area.units)
  claim if was_sound { @adds_up(buildings) }

  var losses = List<Unshared>(), lost = area, next = successor
  while lost > 0 and next is some(id) {
    invariant if was_sound { @adds_up_but_for(buildings, next, lost.units) }

    spec before = self
    building = listed(buildings, id)
    (shared, needed) = (@shared_area(building), @needed_area(building))
    @inherited.get_or_insert(id, 0) -= lost
    losses.push(Unshared { plot: building.plot, area: shared - @shared_area(building) })
    lost = needed - @needed_area(building)
    proof one_old_building_changes(before, self, buildings, id)

    next = @successors.get(id)
  }

  losses
}

// The buildings that this one counts in place of.
fn Kept.old_of(self, building: Building) -> List<Id> {
  building.replaces.filter(id => @successors.get(id) == building.id)
}

fn listed(buildings: Map<Id, Building>, id: Id) -> read Building {
  buildings.get(id) else panic("Town.of has checked every building that the register names")
}
