// How the area that new buildings inherit changes with one old building.
part of kept

// Whether each new building inherits just what its old ones need, but for an `excess` of the
// heir's.
spec fn Kept.adds_up_but_for(self, buildings: Map<Id, Building>, heir: Id?, excess: Int) -> Bool {
  @is_about(buildings) and every id, building in buildings {
    @inherited_by(id) == @need_of_old(buildings, building) + if heir == id { excess } else { 0 }
  }
}

spec fn differs_only_at(before: Kept, after: Kept, buildings: Map<Id, Building>, id: Id) -> Bool {
  every other: Id {
    other == id
      or (after.successors.get(other) == before.successors.get(other)
        and (not after.successors.has(other)
          or after.needed_for(buildings, other) == before.needed_for(buildings, other)))
  }
}

proof fn one_term_changes(
  before: Kept,
  after: Kept,
  buildings: Map<Id, Building>,
  building: Building,
  ids: [Id],
  id: Id,
) {
  require differs_only_at(before, after, buildings, id) and ids.all_distinct(each => each)
  claim ids.sum(each => after.taken_over(buildings, building, each))
      - ids.sum(each => before.taken_over(buildings, building, each))
    == if ids.has(id) {
      after.taken_over(buildings, building, id) - before.taken_over(buildings, building, id)
    } else {
      0
    }

  decreases ids.size

  if ids.size > 0 {
    one_term_changes(before, after, buildings, building, ids[..ids.size - 1], id)
  }
}

proof fn one_old_building_changes(before: Kept, after: Kept, buildings: Map<Id, Building>, id: Id) {
  claim if before.is_about(buildings)
      and after.is_about(buildings)
      and differs_only_at(before, after, buildings, id) {
    every _, building in buildings {
      after.need_of_old(buildings, building) - before.need_of_old(buildings, building)
        == after.taken_over(buildings, building, id) - before.taken_over(buildings, building, id)
    }
  }

  if before.is_about(buildings)
      and after.is_about(buildings)
      and differs_only_at(before, after, buildings, id) {
    prove every _, building in buildings {
      after.need_of_old(buildings, building) - before.need_of_old(buildings, building)
        == after.taken_over(buildings, building, id) - before.taken_over(buildings, building, id)
    } by {
      one_term_changes(before, after, buildings, building, building.replaces, id)
    }
  }
}
