// Kept replacement grants: which new buildings count in place of which old ones, on one day.
//
// A consent may lapse, so the old buildings keep their area for as long as they stand. The new one
// shares that area, and only needs what it adds.
part proofs/kept

import ./register { Building }
import ./reserves { Reserves }
import ./units { Area, Id }

pub type Kept {
  // For an old building, the new one that counts in its place.
  pub readonly successors: Map<Id, Id> = Map(),

  // For a new building, the area that its old ones need.
  pub readonly inherited: Map<Id, Area> = Map(),

  // Where consents replace a building in turn, the first may only lapse after the settlement. It no
  // longer counts as built, but goes on sharing this much, and the rest of its area stays booked.
  // Later ones borrow from that.
  pub readonly lapsing: Map<Id, Area> = Map(),
  pub readonly borrowed: Map<Id, Area> = Map(),
  reserves: Reserves = Reserves(),
}

pub fn Kept.new() -> Kept { Kept {} }

// A building on this plot shares that much less with its old buildings.
pub data Unshared { plot: Id, area: Area }

// What a building's old buildings need, in hundredths.
pub spec fn Kept.inherited_by(self, id: Id) -> Int {
  claim result >= 0

  if @inherited.get(id) is some(area) { area.units } else { 0 }
}

// The same, or its own floor area if that's more. A lapsing consent has none to pass on.
pub spec fn Kept.needed_for(self, buildings: Map<Id, Building>, id: Id) -> Int {
  if @lapsing.has(id) { return 0 }
  building = buildings.get(id) else return 0
  max(building.floor_area.units, @inherited_by(building.id))
}

// The same, if this building counts in its place.
pub spec fn Kept.taken_over(self, buildings: Map<Id, Building>, building: Building, id: Id) -> Int {
  if @successors.get(id) == building.id { @needed_for(buildings, id) } else { 0 }
}

// How much of a building's floor area is supported by area that's booked for others.
pub spec fn Kept.shared_with(self, building: Building) -> Int {
  borrowed = @borrowed.get(building.id) else 0
  offered = @lapsing.get(building.id)?.units else (@inherited_by(building.id) + borrowed.units)
  min(building.floor_area.units, offered)
}

pub spec fn Kept.need_of_old(self, buildings: Map<Id, Building>, building: Building) -> Int {
  building.replaces.sum(id => @taken_over(buildings, building, id))
}

// Whether the buildings are listed soundly, and each counts only in place of those that it names.
pub spec fn Kept.is_about(self, buildings: Map<Id, Building>) -> Bool {
  (every id, building in buildings {
    building.id == id and building.replaces.all_distinct(each => each)
  })
    and every id, successor in @successors {
      buildings.get(successor) is some(building) and building.replaces.has(id)
    }
}

// Whether each building also inherits just what its old ones need.
pub spec fn Kept.adds_up(self, buildings: Map<Id, Building>) -> Bool {
  @is_about(buildings)
    and every id, building in buildings { @inherited_by(id) == @need_of_old(buildings, building) }
}

// Whether the building has no successor any more, and the others are as they were.
pub spec fn Kept.has_released(self, before: Kept, buildings: Map<Id, Building>, id: Id) -> Bool {
  (if before.adds_up(buildings) { @adds_up(buildings) })
    and identical(@lapsing, before.lapsing)
    and identical(@borrowed, before.borrowed)
    and every other: Id {
      @successors.get(other) == (if other == id { none } else { before.successors.get(other) })
        and if @has_reserve(other) { before.has_reserve(other) }
    }
}

// Whether room may be lent to a consent that replaces this building.
pub spec fn Kept.has_reserve(self, id: Id) -> Bool { @reserves.is_open(id) }

pub fn Kept.is_replaced(self, id: Id) -> Bool { @successors.has(id) }

// Whether a standing building is left out of `built`.
pub fn Kept.is_left_out(self, id: Id) -> Bool {
  @lapsing.has(id) or (@successors.get(id) is some(successor) and not @lapsing.has(successor))
}

// How much of a building's floor area is supported by area that's booked for others.
pub fn Kept.shared_by(self, building: Building) -> Area {
  claim result.units == @shared_with(building)

  if @lapsing.get(building.id) is some(shared) { return min(building.floor_area, shared) }
  inherited = min(building.floor_area, @inherited.get(building.id) else 0)
  inherited + min(building.floor_area - inherited, @borrowed.get(building.id) else 0)
}

// The area that a building and its old buildings need together, for one that counts in its place.
fn Kept.need_of(self, building: Building) -> Area {
  if @lapsing.has(building.id) { return 0 }
  max(building.floor_area, @inherited.get(building.id) else 0)
}

// From now on, the building counts in place of the `standing` ones, unless another already does.
pub fn Kept.add(edit self, building: Building, standing: [Id], buildings: Map<Id, Building>) {
  claim every id: Id {
    @successors.get(id)
      == if standing.has(id) and not (old @successors).has(id) {
        some(building.id)
      } else {
        (old @successors).get(id)
      }
  }

  // It takes over all the area that they need.
  spec is_sound = (old self).adds_up(buildings)
    and buildings.get(building.id) == building
    and not (old @successors).has(building.id)
    and every id in standing { id != building.id and building.replaces.has(id) }
  claim if is_sound { @adds_up(buildings) }

  // It borrows only room that's kept for one of them.
  claim identical(@lapsing, old @lapsing)
    and every id: Id { @has_reserve(id) == (old self).has_reserve(id) }
  claim every id, _ in @borrowed {
    (old @borrowed).has(id)
      or (id == building.id
        and any named in building.replaces { @successors.get(named) == id and @has_reserve(named) })
  }

  for at, id in standing {
    invariant every other: Id {
      @successors.get(other)
        == if standing[..at].has(other) and not (old @successors).has(other) {
          some(building.id)
        } else {
          (old @successors).get(other)
        }
    }

    invariant if is_sound { @adds_up(buildings) }

    if @is_replaced(id) { continue }
    spec before = self
    need = @need_of(listed(buildings, id))
    @inherited.get_or_insert(building.id, 0) += need
    @successors[id] = building.id
    proof one_old_building_changes(before, self, buildings, id)
  }

  borrowed = @reserves.lend(building.floor_area - @shared_by(building), @old_of(building))
  if borrowed > 0 { @borrowed[building.id] = borrowed }
}

// The building is gone, so its old buildings count again, and it shares nothing any more.
pub fn Kept.remove(edit self, gone: Building, buildings: Map<Id, Building>) -> List<Unshared> {
  var losses: List<Unshared> = [Unshared { plot: gone.plot, area: @shared_by(gone) }]
  losses.append(@release(gone.id, buildings))
  _ = @inherited.swap_remove(gone.id)
  for id in @old_of(gone) { _ = @successors.swap_remove(id) }

  losses
}

// The consent lapses after the settlement, and another follows it. Its room stays booked.
pub fn Kept.give_way(edit self, first: Building, buildings: Map<Id, Building>) -> List<Unshared> {
  claim if (old self).adds_up(buildings) and buildings.get(first.id) == first {
    @adds_up(buildings)
  }

  claim identical(@successors, old @successors) and identical(@borrowed, old @borrowed)
  claim every id, _ in @lapsing { (old @lapsing).has(id) or id == first.id }
  claim every id: Id {
    if @has_reserve(id) {
      (old self).has_reserve(id) or @successors.get(id) == first.id
    }
  }

  if @lapsing.has(first.id) { return [] }
  (shared, need) = (@shared_by(first), @need_of(first))
  @reserves.hold(first.id, first.floor_area - shared, @old_of(first))
  @lapsing[first.id] = shared
  proof one_old_building_changes(old self, self, buildings, first.id)

  @reduce(@successors.get(first.id), need, buildings)
}

// A division parts this building from the one that counts in its place. That one can then be
// carried out beside the next to replace it, so they share no room.
pub fn Kept.part(edit self, id: Id, buildings: Map<Id, Building>) -> List<Unshared> {
  claim @has_released(old self, buildings, id)

  @reserves.close(id)
  @release(id, buildings)
}

// No building counts in this one's place any more.
pub fn Kept.release(edit self, id: Id, buildings: Map<Id, Building>) -> List<Unshared> {
  claim @has_released(old self, buildings, id)

  successor = @successors.swap_remove(id)
  proof one_old_building_changes(old self, self, buildings, id)

  @reduce(successor, @need_of(listed(buildings, id)), buildings)
}

// A new building inherits less, and may then share less. So may one that counts in place of that.
fn Kept.reduce(edit self, heir: Id?, area: Area, buildings: Map<Id, Building>) -> List<Unshared> {
  claim identical(self, Kept { ..old self, inherited: @inherited })
  spec is_sound = (old self).adds_up_but_for(buildings, heir, area.units)
  claim if is_sound { @adds_up(buildings) }

  var losses = List<Unshared>(), lost = area, next = heir
  while lost > 0 and next is some(id) {
    invariant if is_sound { @adds_up_but_for(buildings, next, lost.units) }

    spec before = self
    successor = listed(buildings, id)
    (shared, need) = (@shared_by(successor), @need_of(successor))
    @inherited.get_or_insert(id, 0) -= lost
    losses.push(Unshared { plot: successor.plot, area: shared - @shared_by(successor) })
    lost = need - @need_of(successor)
    proof one_old_building_changes(before, self, buildings, id)

    next = @successors.get(id)
  }

  losses
}

// The buildings that this one counts in place of.
fn Kept.old_of(self, building: Building) -> List<Id> {
  building.replaces.filter(id => @successors.get(id) == building.id)
}

fn listed(buildings: Map<Id, Building>, id: Id) -> read Building {
  buildings.get(id) else panic("Town.of has checked every building that the register names")
}
