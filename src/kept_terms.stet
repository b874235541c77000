// The terms in which the claims about kept replacements are stated. Only proofs use them. Those
// that end in `_units` are in hundredths, and the code's own measures end in `_area`.
part of kept

// Whether these are the register's kept replacements on the day of the settlement.
pub spec fn Kept.is_right_for(self, town: Town, register: Register) -> Bool {
  @has_all_of(town, register.buildings, register.as_of)
    and @counts_each_once(town)
    and @shares_only_with_old(town, register.buildings, register.as_of)
}

// Whether it's sound, and every building that one of these names on its plot is replaced.
spec fn Kept.has_all_of(self, town: Town, buildings: [Building], day: Date) -> Bool {
  @is_sound(town, day) and every building in buildings {
    every id in building.replaces {
      if stands_on(building, day) and stands_beside(town, id, building, day) { @successors.has(id) }
    }
  }
}

// A plot never pays for an old building and for the new one too. What a lapsing consent holds back
// is only tested.
spec fn Kept.counts_each_once(self, town: Town) -> Bool {
  every id, successor in @successors {
    town.buildings.get(id) is some(replaced)
      and town.buildings.get(successor) is some(building)
      and (@is_lapsing(id)
        or @is_lapsing(successor)
        or @shared_units(building) >= min(replaced.floor_area, building.floor_area).units)
  }
}

// A building whose old ones are gone has all its area to itself.
spec fn Kept.shares_only_with_old(self, town: Town, buildings: [Building], day: Date) -> Bool {
  every building in buildings {
    has_old_buildings(town, building.id, day) or @shared_units(building) == 0
  }
}

// A building is replaced only by a standing one that names it, on its plot. The new one takes over
// all the area that its old buildings need, and no other does. Only consents in turn lapse early or
// borrow.
spec fn Kept.is_sound(self, town: Town, day: Date) -> Bool {
  @adds_up(town.buildings)
    and (every id, successor in @successors { replaces_on(town, successor, id, day) })
    and (every first, _ in @shared_while_lapsing { is_followed(town, first, day) })
    and (every id: Id {
      if @has_reserve(id) { has_lapsing_successor(town, id, day) }
    })
    and (every second, _ in @borrowed { may_borrow(town, second, day) })
}

// Whether the named building stands on the other's plot. No division has separated them by that
// day, and none does before the other's date.
pub spec fn stands_beside(town: Town, id: Id, other: Building, day: Date) -> Bool {
  named = town.buildings.get(id) else return false
  common = common_plot(town.plots, town.position(named.plot), town.position(other.plot))
  whole = town.plots.get(common) else return false
  stands_on(named, day)
    and (common == town.position(named.plot)
      or common == town.position(other.plot)
      or (whole.divided is some(date) and day < date and (other.date else day) <= date))
}

// The smallest plot that both lie within, or -1.
spec fn common_plot(plots: [Plot], one: Int, other: Int) -> Int {
  claim result < 0 or (is_within(plots, one, result) and is_within(plots, other, result))
  decreases max(one, 0) + max(other, 0)

  if one == other { return one }
  later = max(one, other)
  if plots.get(later)?.parent is some(parent) and parent < later {
    common_plot(plots, min(one, other), parent)
  } else {
    -1
  }
}

// Whether the named building is in the register, and older than the other.
spec fn is_listed_and_older(town: Town, id: Id, other: Building) -> Bool {
  named = town.buildings.get(id) else return false
  other.date is some(later) and if named.date is some(date) { date < later } else { true }
}

// Whether a standing building names an old one that stands on its plot.
spec fn replaces_on(town: Town, successor: Id, id: Id, day: Date) -> Bool {
  opaque

  building = town.buildings.get(successor) else return false
  stands_on(building, day) and building.replaces.has(id) and stands_beside(town, id, building, day)
}

// Whether the building lapses after that day, and by the date of another for the same old one.
spec fn is_followed(town: Town, first: Id, day: Date) -> Bool {
  opaque

  building = town.buildings.get(first) else return false
  any id in building.replaces {
    replaces_on(town, first, id, day) and any second, other in town.buildings {
      replaces_on(town, second, id, day) and not stands_on(building, other.date else day)
    }
  }
}

// Whether a consent that another follows replaces this building.
spec fn has_lapsing_successor(town: Town, id: Id, day: Date) -> Bool {
  any first, _ in town.buildings {
    replaces_on(town, first, id, day) and is_followed(town, first, day)
  }
}

// Whether it replaces one of the same buildings as a consent that another follows.
spec fn may_borrow(town: Town, second: Id, day: Date) -> Bool {
  building = town.buildings.get(second) else return false
  any id in building.replaces {
    replaces_on(town, second, id, day) and has_lapsing_successor(town, id, day)
  }
}

// Whether the consent only lapses after the settlement, but the next has taken its place.
pub spec fn Kept.is_lapsing(self, id: Id) -> Bool { @shared_while_lapsing.has(id) }

// What `inherited` records that a building's old buildings need.
spec fn Kept.inherited_units(self, id: Id) -> Int {
  claim result >= 0

  if @inherited.get(id) is some(area) { area.units } else { 0 }
}

// What a successor has to take over for a building: its floor area, or what its own old buildings
// need if that's more. A lapsing consent has none to pass on.
spec fn Kept.needed_units(self, buildings: Map<Id, Building>, id: Id) -> Int {
  if @is_lapsing(id) { return 0 }
  building = buildings.get(id) else return 0
  max(building.floor_area.units, @inherited_units(building.id))
}

// What the building takes over for one that it names, which is nothing unless it's its successor.
spec fn Kept.taken_over_units(
  self,
  buildings: Map<Id, Building>,
  building: Building,
  id: Id,
) -> Int {
  if @successors.get(id) == building.id { @needed_units(buildings, id) } else { 0 }
}

// How much of a building's floor area is supported by the area of the old buildings that it counts
// in place of, or by room that it borrows from a lapsing consent.
pub spec fn Kept.shared_units(self, building: Building) -> Int {
  claim 0 <= result <= building.floor_area.units

  borrowed = @borrowed.get(building.id) else 0
  offered = @shared_while_lapsing.get(building.id)?.units
    else (@inherited_units(building.id) + borrowed.units)
  min(building.floor_area.units, offered)
}

// What a building's old buildings need, added up afresh.
spec fn Kept.old_buildings_units(self, buildings: Map<Id, Building>, building: Building) -> Int {
  building.replaces.sum(id => @taken_over_units(buildings, building, id))
}

// Whether the buildings are listed soundly, and each counts only in place of those that it names.
spec fn Kept.is_about(self, buildings: Map<Id, Building>) -> Bool {
  (every id, building in buildings {
    building.id == id and building.replaces.all_distinct(each => each)
  })
    and every id, successor in @successors {
      buildings.get(successor) is some(building) and building.replaces.has(id)
    }
}

// Whether each building also inherits just what its old ones need.
spec fn Kept.adds_up(self, buildings: Map<Id, Building>) -> Bool {
  @is_about(buildings) and every id, building in buildings {
    @inherited_units(id) == @old_buildings_units(buildings, building)
  }
}

// Whether the building has no successor any more, and the others are as they were.
spec fn Kept.has_released(self, before: Kept, buildings: Map<Id, Building>, id: Id) -> Bool {
  (if before.adds_up(buildings) { @adds_up(buildings) })
    and identical(@shared_while_lapsing, before.shared_while_lapsing)
    and identical(@borrowed, before.borrowed)
    and every other: Id {
      @successors.get(other) == (if other == id { none } else { before.successors.get(other) })
        and if @has_reserve(other) { before.has_reserve(other) }
    }
}

// Whether room may be lent to a consent that replaces this building.
spec fn Kept.has_reserve(self, id: Id) -> Bool { @reserves.is_open(id) }
