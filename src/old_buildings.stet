// Which old buildings a kept one may name, and which of them stand on its plot on a given day.
part of kept

// This goes by the buildings' own dates, so the day of the settlement makes no difference.
fn check_kept(town: Town, by_date: [Building]) {
  claim if succeeds {
    every building in by_date {
      building.replaces.all_distinct(id => id)
        and every id in building.replaces { is_listed_and_older(town, id, building) }
    }
  }

  var successors = Map<Id, Id>()
  for building in by_date {
    town.check_replaced(Entry { kind: :building, id: building.id }, building.replaces)
    for id in building.replaces {
      replaced = town.building(id)
      if not replaced.is_older_than(building) { fail Problem.not_older(building.id, id) }
      day = building.date else panic("nothing is older than a building with no date")
      if replaced.is_gone_by(day) { continue }
      if separation_of(town, building, replaced).is_before(day) {
        fail Problem.on_another_plot(building.id, id)
      }

      if successors.get(id) is some(first)
          and not town.building(first).is_gone_by(day)
          and not separation_of(town, town.building(first), replaced).is_by(day) {
        fail Problem.replaced_twice(id, first, building.id)
      }

      successors[id] = building.id
    }
  }
}

// The buildings that this one names, if they stand on its plot on that day.
pub fn old_buildings(town: Town, building: Building, day: Date) -> List<Id> {
  claim result == building.replaces.filter(id => stands_beside(town, id, building, day))

  var standing = List<Id>()
  for id in building.replaces {
    named = town.building(id)
    if named.is_gone_by(day) { continue }
    separation = separation_of(town, building, named)
    if not separation.is_by(day) and not separation.is_before(building.date else day) {
      standing.push(id)
    }
  }

  standing
}

pub type Separation = from_the_start | on(Date) | not_at_all

fn Separation.is_before(self, day: Date) -> Bool {
  self is :from_the_start or (self is :on(date) and date < day)
}

fn Separation.is_by(self, day: Date) -> Bool { @is_before(day) or self == :on(day) }

// When two buildings come to stand on different plots. A part and a plot that it was cut from are
// never different plots here.
pub fn separation_of(town: Town, one: Building, other: Building) -> Separation {
  spec here = town.position(one.plot)
  spec there = town.position(other.plot)
  spec common = common_plot(town.plots, there, here)
  claim match result {
    :from_the_start => common < 0
    :on(date) => common != here and common != there and town.plots.get(common)?.divided == date
    :not_at_all => 0 <= common < town.plots.size and (common == here or common == there)
  }

  named = in_order(town.index_of(one.plot), town.index_of(other.plot))
  var sides = named
  while sides.0 != sides.1 {
    invariant sides.0 <= sides.1
      and sides.0 <= named.0
      and common_plot(town.plots, sides.0, sides.1) == common

    sides = in_order(sides.0, town.plots[sides.1].parent else return :from_the_start)
  }

  if sides.0 == named.0 { return :not_at_all }
  :on(town.plots[sides.0].divided else panic("a plot with parts is divided"))
}
