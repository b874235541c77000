// Kept replacement grants: which new buildings count in place of which old ones, on one day.
//
// A consent may lapse, so the old buildings keep their area for as long as they stand. The new one
// shares that area, and only needs what it adds.
import ./register { Building }
import ./units { Area, Id }

pub type Kept {
  // For an old building, the new one that counts in its place.
  pub readonly successors: Map<Id, Id> = Map(),

  // For a new building, the area that its old ones need.
  pub readonly inherited: Map<Id, Area> = Map(),
}

pub fn Kept.new() -> Kept { Kept {} }

// A building on this plot shares that much less with its old buildings.
pub data Unshared { plot: Id, area: Area }

pub fn Kept.is_replaced(self, id: Id) -> Bool { @successors.has(id) }

// How much of a building's floor area is supported by the area of its old buildings.
pub fn Kept.shared_by(self, building: Building) -> Area {
  min(building.floor_area, @inherited.get(building.id) else 0)
}

// What a building needs beyond that, which is all that demolishing it would free.
pub fn Kept.added_by(self, building: Building) -> Area {
  building.floor_area - @shared_by(building)
}

// The area that a building and its old buildings need together.
fn Kept.need_of(self, building: Building) -> Area {
  max(building.floor_area, @inherited.get(building.id) else 0)
}

// From now on, the building counts in place of these, unless another already does.
pub fn Kept.add(edit self, building: Building, standing: [Building]) {
  for replaced in standing {
    if @is_replaced(replaced.id) { continue }
    need = @need_of(replaced)
    @inherited.get_or_insert(building.id, 0) += need
    @successors[replaced.id] = building.id
  }
}

// The building is gone, so its old buildings count again. It shares nothing any more, and one that
// counts in its place may share less, as may one that counts in place of that.
pub fn Kept.remove(edit self, gone: Building, buildings: Map<Id, Building>) -> List<Unshared> {
  var losses: List<Unshared> = [Unshared { plot: gone.plot, area: @shared_by(gone) }]
  var lost = @need_of(gone), next = @successors.swap_remove(gone.id)
  _ = @inherited.swap_remove(gone.id)
  for id in gone.replaces {
    if @successors.get(id) == gone.id { _ = @successors.swap_remove(id) }
  }

  while lost > 0 and next is some(id) {
    successor = buildings.get(id) else panic("only a listed building is added")
    (shared, need) = (@shared_by(successor), @need_of(successor))
    @inherited.get_or_insert(id, 0) -= lost
    losses.push(Unshared { plot: successor.plot, area: shared - @shared_by(successor) })
    lost = need - @need_of(successor)
    next = @successors.get(id)
  }

  losses
}
