// Lemmas about plots and their divisions.
part of town

proof fn is_within_parent(plots: [Plot], part: Int, plot: Int) {
  about is_within(plots, part, plot)
  claim if is_within(plots, part, plot)
      and plots.get(plot)?.parent is some(parent)
      and parent < plot {
    is_within(plots, part, parent)
  }

  decreases max(part, 0)
}

proof fn division_is_kept(before: Town, after: Town, division: Division) {
  require before.has_division(division) and before.plots.size <= after.plots.size
  require every index, plot in before.plots {
    after.plots[index] == Plot { ..plot, divided: plot.divided else after.plots[index].divided }
  }

  claim after.has_division(division)
}

pub proof fn is_within_original(town: Town, part: Int, original: Int) {
  require town.plots.get(original) is some(plot) and plot.parent is none
  claim is_within(town.plots, part, original) == (town.original(part) == original)
  decreases max(part, 0)

  if town.plots.get(part)?.parent is some(parent) { is_within_original(town, parent, original) }
}

proof fn only_kept_differs(before: Town, after: Town, buildings: [Building], day: Date) {
  require identical(after, Town { ..before, kept: after.kept })
  require before.is_kept_as(after.kept, buildings, day)
  claim every id: Id { after.position(id) == before.position(id) }
  claim after.is_kept_as(after.kept, buildings, day)

  prove every id: Id {
    every other: Building {
      after.stands_beside(id, other, day) == before.stands_beside(id, other, day)
    }
  }

  prove every id: Id {
    every successor: Id {
      after.replaces_on(successor, id, day) == before.replaces_on(successor, id, day)
    }
  }

  prove every id: Id {
    if before.is_followed(id, day) { after.is_followed(id, day) }
  }

  prove every id: Id {
    if before.has_lapsing_successor(id, day) { after.has_lapsing_successor(id, day) }
  }
}

proof fn kept_buildings_share(town: Town, day: Date) {
  require town.may_keep(town.kept, day)
  claim every id, successor in town.kept.successors {
    town.buildings.get(id) is some(replaced)
      and town.buildings.get(successor) is some(building)
      and (town.kept.lapsing.has(id)
        or town.kept.lapsing.has(successor)
        or shared_with_old(town, building) >= min(replaced.floor_area, building.floor_area).units)
  } by {
    prove town.replaces_on(successor, id, day)
    prove town.buildings.get(successor) is some(building)
      and town.kept.inherited_by(successor) >= town.kept.taken_over(town.buildings, building, id)
  }

  claim every id, building in town.buildings {
    has_old_buildings(town, id, day) or shared_with_old(town, building) == 0
  } by {
    if not has_old_buildings(town, id, day) {
      prove every named in building.replaces { not town.replaces_on(id, named, day) }
      prove not town.kept.lapsing.has(id) and not town.kept.borrowed.has(id)
      prove every named in building.replaces {
        town.kept.taken_over(town.buildings, building, named) == 0
      }

      prove town.kept.inherited_by(id) == 0
    }
  }
}
