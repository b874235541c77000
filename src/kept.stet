// Kept replacement grants: which new buildings count in place of which old ones, on one day.
//
// A consent may lapse, so the old buildings keep their area for as long as they stand. The new one
// shares that area, and only needs what it adds.
import ./register { Building }
import ./reserves { Reserves }
import ./units { Area, Id }

pub type Kept {
  // For an old building, the new one that counts in its place.
  pub readonly successors: Map<Id, Id> = Map(),

  // For a new building, the area that its old ones need.
  pub readonly inherited: Map<Id, Area> = Map(),

  // Where consents replace a building in turn, the first may only lapse after the settlement. It no
  // longer counts as built, but holds back this much. The second borrows from that.
  pub readonly lapsing: Map<Id, Area> = Map(),
  pub readonly borrowed: Map<Id, Area> = Map(),
  reserves: Reserves = Reserves(),
}

pub fn Kept.new() -> Kept { Kept {} }

// A building on this plot shares that much less with its old buildings.
pub data Unshared { plot: Id, area: Area }

// What a building's old buildings need, in hundredths.
pub spec fn Kept.inherited_by(self, id: Id) -> Int {
  claim result >= 0

  if @inherited.get(id) is some(area) { area.units } else { 0 }
}

// The same, or its own floor area if that's more. A lapsing consent has none to pass on.
pub spec fn Kept.needed_for(self, buildings: Map<Id, Building>, id: Id) -> Int {
  if @lapsing.has(id) { return 0 }
  building = buildings.get(id) else return 0
  max(building.floor_area.units, @inherited_by(building.id))
}

// The same, if this building counts in its place.
pub spec fn Kept.taken_over(self, buildings: Map<Id, Building>, building: Building, id: Id) -> Int {
  if @successors.get(id) == building.id { @needed_for(buildings, id) } else { 0 }
}

pub spec fn Kept.has_area_of_old(self, buildings: Map<Id, Building>, building: Building) -> Bool {
  @inherited_by(building.id) == building.replaces.sum(id => @taken_over(buildings, building, id))
}

pub fn Kept.is_replaced(self, id: Id) -> Bool { @successors.has(id) }

// Whether a standing building is left out of `built`.
pub fn Kept.is_left_out(self, id: Id) -> Bool {
  @lapsing.has(id) or (@successors.get(id) is some(successor) and not @lapsing.has(successor))
}

// How much of a building's floor area is supported by area that's booked for others.
pub fn Kept.shared_by(self, building: Building) -> Area {
  if @lapsing.get(building.id) is some(held) { return building.floor_area - held }
  min(
    building.floor_area,
    (@inherited.get(building.id) else 0) + (@borrowed.get(building.id) else 0),
  )
}

// The area that a building and its old buildings need together, for one that counts in its place.
fn Kept.need_of(self, building: Building) -> Area {
  if @lapsing.has(building.id) { return 0 }
  max(building.floor_area, @inherited.get(building.id) else 0)
}

// From now on, the building counts in place of the `standing` ones, unless another already does.
pub fn Kept.add(edit self, building: Building, standing: [Id], buildings: Map<Id, Building>) {
  claim every id: Id {
    @successors.get(id)
      == if standing.has(id) and not (old @successors).has(id) {
        some(building.id)
      } else {
        (old @successors).get(id)
      }
  }

  // It takes over all the area that they need.
  spec is_sound = standing.all_distinct(id => id)
    and not standing.has(building.id)
    and every id, each in buildings { each.id == id }
  claim every id: Id {
    id == building.id or @inherited_by(id) == (old self).inherited_by(id)
  }

  claim not is_sound
    or @inherited_by(building.id)
      == (old self).inherited_by(building.id) + standing.sum(id => if (old @successors).has(id) {
        0
      } else {
        (old self).needed_for(buildings, id)
      })

  for at, id in standing {
    invariant every other: Id {
      @successors.get(other)
        == if standing[..at].has(other) and not (old @successors).has(other) {
          some(building.id)
        } else {
          (old @successors).get(other)
        }
    }

    invariant every other: Id {
      other == building.id or @inherited_by(other) == (old self).inherited_by(other)
    }

    invariant not is_sound
      or @inherited_by(building.id)
        == (old self).inherited_by(building.id)
          + standing[..at].sum(done => if (old @successors).has(done) {
            0
          } else {
            (old self).needed_for(buildings, done)
          })

    if @is_replaced(id) { continue }
    need = @need_of(listed(buildings, id))
    @inherited.get_or_insert(building.id, 0) += need
    @successors[id] = building.id
  }

  borrowed = @reserves.lend(building.floor_area - @shared_by(building), @old_of(building))
  if borrowed > 0 { @borrowed[building.id] = borrowed }
}

// The building is gone, so its old buildings count again, and it shares nothing any more.
pub fn Kept.remove(edit self, gone: Building, buildings: Map<Id, Building>) -> List<Unshared> {
  var losses: List<Unshared> = [Unshared { plot: gone.plot, area: @shared_by(gone) }]
  losses.append(@release(gone.id, buildings))
  _ = @inherited.swap_remove(gone.id)
  for id in @old_of(gone) { _ = @successors.swap_remove(id) }

  losses
}

// The consent lapses after the settlement, and another follows it. Its room stays booked.
pub fn Kept.give_way(edit self, first: Building, buildings: Map<Id, Building>) -> List<Unshared> {
  if @lapsing.has(first.id) { return [] }
  (need, room) = (@need_of(first), Area(first.floor_area - @shared_by(first)))
  @reserves.hold(first.id, room, @old_of(first))
  @lapsing[first.id] = room
  @reduce(@successors.get(first.id), need, buildings)
}

// A division parts this building from the one that counts in its place. That one can then be
// carried out beside the next to replace it, so they share no room.
pub fn Kept.part(edit self, id: Id, buildings: Map<Id, Building>) -> List<Unshared> {
  @reserves.close(id)
  @release(id, buildings)
}

// No building counts in this one's place any more.
pub fn Kept.release(edit self, id: Id, buildings: Map<Id, Building>) -> List<Unshared> {
  successor = @successors.swap_remove(id)
  @reduce(successor, @need_of(listed(buildings, id)), buildings)
}

// A new building inherits less, and may then share less. So may one that counts in place of that.
fn Kept.reduce(
  edit self,
  take heir: Id?,
  area: Area,
  buildings: Map<Id, Building>,
) -> List<Unshared> {
  var losses = List<Unshared>(), lost = area, next = heir
  while lost > 0 and next is some(id) {
    successor = listed(buildings, id)
    (shared, need) = (@shared_by(successor), @need_of(successor))
    @inherited.get_or_insert(id, 0) -= lost
    losses.push(Unshared { plot: successor.plot, area: shared - @shared_by(successor) })
    lost = need - @need_of(successor)
    next = @successors.get(id)
  }

  losses
}

// The buildings that this one counts in place of.
fn Kept.old_of(self, building: Building) -> List<Id> {
  building.replaces.filter(id => @successors.get(id) == building.id)
}

fn listed(buildings: Map<Id, Building>, id: Id) -> read Building {
  buildings.get(id) else panic("Town.of has checked every building that the register names")
}
