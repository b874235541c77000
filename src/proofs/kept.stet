// Lemmas about the area that new buildings inherit from old ones, and share with them.
part of kept

// Whether each new building inherits just what its old ones need, except that one `successor`
// inherits an `excess`.
spec fn Kept.adds_up_but_for(
  self,
  buildings: Map<Id, Building>,
  successor: Id?,
  excess: Int,
) -> Bool {
  @is_about(buildings) and every id, building in buildings {
    @inherited_units(id)
      == @old_buildings_units(buildings, building) + if successor == id { excess } else { 0 }
  }
}

spec fn differs_only_at(before: Kept, after: Kept, buildings: Map<Id, Building>, id: Id) -> Bool {
  every other: Id {
    other == id
      or (after.successors.get(other) == before.successors.get(other)
        and (not after.successors.has(other)
          or after.needed_units(buildings, other) == before.needed_units(buildings, other)))
  }
}

proof fn one_term_changes(
  before: Kept,
  after: Kept,
  buildings: Map<Id, Building>,
  building: Building,
  ids: [Id],
  id: Id,
) {
  require differs_only_at(before, after, buildings, id) and ids.all_distinct(each => each)
  claim ids.sum(each => after.taken_over_units(buildings, building, each))
      - ids.sum(each => before.taken_over_units(buildings, building, each))
    == if ids.has(id) {
      after.taken_over_units(buildings, building, id)
        - before.taken_over_units(buildings, building, id)
    } else {
      0
    }

  decreases ids.size

  if ids.size > 0 {
    one_term_changes(before, after, buildings, building, ids[..ids.size - 1], id)
  }
}

proof fn one_old_building_changes(before: Kept, after: Kept, buildings: Map<Id, Building>, id: Id) {
  claim if before.is_about(buildings)
      and after.is_about(buildings)
      and differs_only_at(before, after, buildings, id) {
    every _, building in buildings {
      after.old_buildings_units(buildings, building)
          - before.old_buildings_units(buildings, building)
        == after.taken_over_units(buildings, building, id)
          - before.taken_over_units(buildings, building, id)
    }
  }

  if before.is_about(buildings)
      and after.is_about(buildings)
      and differs_only_at(before, after, buildings, id) {
    prove every _, building in buildings {
      after.old_buildings_units(buildings, building)
          - before.old_buildings_units(buildings, building)
        == after.taken_over_units(buildings, building, id)
          - before.taken_over_units(buildings, building, id)
    } by {
      one_term_changes(before, after, buildings, building, building.replaces, id)
    }
  }
}

proof fn kept_buildings_share(kept: Kept, town: Town, day: Date) {
  require kept.is_sound(town, day)
  claim every id, successor in kept.successors {
    town.buildings.get(id) is some(replaced)
      and town.buildings.get(successor) is some(building)
      and (kept.is_lapsing(id)
        or kept.is_lapsing(successor)
        or kept.shared_units(building) >= min(replaced.floor_area, building.floor_area).units)
  } by {
    prove replaces_on(town, successor, id, day)
    prove town.buildings.get(successor) is some(building)
      and kept.inherited_units(successor) >= kept.taken_over_units(town.buildings, building, id)
  }

  claim every id, building in town.buildings {
    has_old_buildings(town, id, day) or kept.shared_units(building) == 0
  } by {
    if not has_old_buildings(town, id, day) {
      prove every named in building.replaces { not replaces_on(town, id, named, day) }
      prove not kept.is_lapsing(id) and not kept.borrowed.has(id)
      prove every named in building.replaces {
        kept.taken_over_units(town.buildings, building, named) == 0
      }

      prove kept.inherited_units(id) == 0
    }
  }
}

// The terms read only a town's plots and buildings, so they still hold once it's given its `kept`.
pub proof fn other_town_keeps_the_same(kept: Kept, before: Town, after: Town, register: Register) {
  require identical(after.plots, before.plots) and identical(after.buildings, before.buildings)
  require every id: Id { after.position(id) == before.position(id) }
  require kept.is_right_for(before, register)
  claim kept.is_right_for(after, register)

  day = register.as_of
  prove every id: Id {
    every other: Building {
      stands_beside(after, id, other, day) == stands_beside(before, id, other, day)
    }
  }

  prove every id: Id {
    every successor: Id {
      replaces_on(after, successor, id, day) == replaces_on(before, successor, id, day)
    }
  }

  prove every id: Id {
    if is_followed(before, id, day) { is_followed(after, id, day) }
  }

  prove every id: Id {
    if has_lapsing_successor(before, id, day) { has_lapsing_successor(after, id, day) }
  }
}
