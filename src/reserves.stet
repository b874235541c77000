// The room that a plot keeps for consents which only lapse after the settlement, where others
// follow them. Two consents that replace the same building can't both be carried out, so the later
// one may use the room that's kept for the earlier.
import ./units { Area, Id }

pub type Reserves {
  unlent: Map<Id, Area> = Map(),  // For a lapsing consent, the room that no later one has used yet.
  by_old_building: Map<Id, Reserve> = Map(),
}

data Reserve {
  lenders: List<Id> = [],  // The lapsing consents for the building that may still have room.

  // Room that one consent has lent another. From then on it's only for those that replace this
  // building, since any other could be carried out beside one of the two.
  lent: Area = 0,
}

pub fn Reserves.new() -> Reserves { Reserves {} }

pub spec fn Reserves.is_open(self, old_building: Id) -> Bool { @by_old_building.has(old_building) }

// Reserves a lapsing consent's room for the later ones that replace any of its old buildings.
pub fn Reserves.hold(edit self, lender: Id, room: Area, old_buildings: [Id]) {
  claim every id: Id {
    @is_open(id) == ((old self).is_open(id) or old_buildings.has(id))
  }

  @unlent[lender] = room
  for id in old_buildings {
    @by_old_building.get_or_insert(id, Reserve {}).lenders.push(lender)
  }
}

// No more room is lent to the consents that replace this building.
pub fn Reserves.close(edit self, old_building: Id) {
  _ = @by_old_building.swap_remove(old_building)
}

// As much of `wanted` as there is for the next consent to replace these buildings.
pub fn Reserves.lend(edit self, wanted: Area, old_buildings: [Id]) -> Area {
  claim result <= wanted and (result == 0 or any id in old_buildings { @is_open(id) })
  claim every id: Id { @is_open(id) == (old self).is_open(id) }

  var found: Area = min(wanted, old_buildings.sum(id => @by_old_building.get(id)?.lent else 0))
  for id in old_buildings {
    edit reserve = @by_old_building.get(id) else continue
    while found < wanted and reserve.lenders.last() is some(lender) {
      edit unlent = @unlent.get(lender) else panic("every lapsing consent has its room listed")
      area = min(unlent, wanted - found)
      unlent -= area
      reserve.lent += area
      found += area
      if unlent == 0 { _ = reserve.lenders.pop() }
    }
  }

  found
}
