// The plots of a register, once its entries are known to fit together.
part proofs/town

import time { Date }
import ./kept { Kept, Unshared }
import ./register { Application, Building, Division, Register, StatedArea, Zone }
import ./rules { has_old_buildings, shared_with_old, stands_on }
import ./units { Area, Id, SquareMeters }

pub type Kind = zone | plot | division | border | building | transfer | application
pub data Entry { kind: Kind, id: Id }

// A mistake in a register. Nothing is settled, since any decision might depend on it.
pub type Problem =
  | listed_twice(Entry)
  | unknown(named_by: Entry, missing: Entry)
  | named_twice(named_by: Entry, repeated: Entry)
  | adjoins_itself(Id)
  | divided_too_early(Id)
  | land_differs(plot: Id, whole: Area, parts: Area)
  | on_divided_plot(building: Id, plot: Id)
  | not_older(building: Id, replaced: Id)
  | on_another_plot(building: Id, replaced: Id)
  | replaced_twice(replaced: Id, first: Id, second: Id)

pub Entry is Shown {
  fn text(self) -> Text { "{@kind.name} {@id}" }
}

pub Problem is Shown {
  fn text(self) -> Text {
    match self {
      :listed_twice(entry) => "{entry} is listed twice"
      :unknown(named_by, missing) => "{named_by} names {missing}, which isn't listed"
      :named_twice(named_by, repeated) => "{named_by} names {repeated} twice"
      :adjoins_itself(plot) => "plot {plot} can't adjoin itself"
      :divided_too_early(plot) => "plot {plot} is divided, but no such plot exists by then"
      :land_differs(plot, whole, parts) =>
        "plot {plot} has {whole} m² of land, but its parts have {parts} m²"
      :on_divided_plot(building, plot) =>
        "building {building} has to name the part of plot {plot} that it stands on"
      :not_older(building, replaced) =>
        "building {building} replaces building {replaced}, which isn't older"
      :on_another_plot(building, replaced) =>
        "building {building} replaces building {replaced}, which stands on another plot"
      :replaced_twice(replaced, first, second) =>
        "building {replaced} would be replaced by buildings {first} and {second} at once"
    }
  }
}

// A plot's position in `Town.plots`, where plots are in the order in which they came to exist.
pub type PlotIndex = Size

pub data Plot {
  id: Id,
  zone: Zone,
  land: StatedArea,
  parent: PlotIndex? = none,  // The plot that this one was cut from.
  created: Date? = none,
  divided: Date? = none,
}

// A division takes effect at the start of its day.
pub fn Plot.is_created_by(self, day: Date) -> Bool { (@created else day) <= day }
pub fn Plot.is_divided_by(self, day: Date) -> Bool { @divided is some(date) and date <= day }

// Whether the plot is whole on that day. For claims, so it doesn't use the two tests above.
pub spec fn Plot.exists_on(self, day: Date) -> Bool {
  not (@created is some(created) and day < created)
    and not (@divided is some(divided) and divided <= day)
}

// The floor area that the zone allows on this much land, rounded down.
pub fn Plot.entitlement(self) -> Area {
  claim result.units * 10_000 <= @land.units * @zone.ratio.units < (result.units + 1) * 10_000

  @land.mul(@zone.ratio, :down) else panic("the register's bounds keep this in range")
}

pub type Parting = from_the_start | on(Date) | not_at_all

fn Parting.is_before(self, day: Date) -> Bool {
  self is :from_the_start or (self is :on(date) and date < day)
}

fn Parting.is_by(self, day: Date) -> Bool { @is_before(day) or self == :on(day) }

pub type Town {
  pub readonly plots: List<Plot> = [],
  pub readonly buildings: Map<Id, Building> = Map(),
  pub readonly kept: Kept = Kept(),  // As on the day of the settlement.
  indexes: Map<Id, PlotIndex> = Map(),
  borders: Set<(PlotIndex, PlotIndex)> = Set(),
}
  // An id names one plot.
  claim every index, plot in @plots { @indexes.get(plot.id) == index }
  claim every id, index in @indexes { index < @plots.size and @plots[index].id == id }
  // A part comes after the plot that it was cut from.
  claim every index, plot in @plots {
    if plot.parent is some(parent) { parent < index }
  }

// The index of the plot with this id, or -1.
pub spec fn Town.position(self, id: Id) -> Int {
  claim -1 <= result < @plots.size

  if @indexes.get(id) is some(index) { index } else { -1 }
}

pub spec fn Town.named(self, id: Id) -> Plot? { @plots.get(@position(id)) }

// The plot that this one was before any division.
pub spec fn Town.original(self, plot: Int) -> Int {
  claim result <= plot
  decreases max(plot, 0)

  if @plots.get(plot)?.parent is some(parent) { @original(parent) } else { plot }
}

// Whether `part` is the plot itself, or was cut from it by any number of divisions.
pub spec fn is_within(plots: [Plot], part: Int, plot: Int) -> Bool {
  decreases max(part, 0)

  part == plot
    or (plots.get(part)?.parent is some(parent)
      and parent < part
      and is_within(plots, parent, plot))
}

// Whether the register gives a border between the two plots, or between parts of them.
pub spec fn Town.is_border_in(self, adjoining: [(Id, Id)], one: Int, other: Int) -> Bool {
  one != other and any pair in adjoining {
    (is_within(@plots, @position(pair.0), one) and is_within(@plots, @position(pair.1), other))
      or (is_within(@plots, @position(pair.1), one) and is_within(@plots, @position(pair.0), other))
  }
}

pub spec fn Town.has_border(self, one: Int, other: Int) -> Bool {
  any sides in @borders { sides.0 == min(one, other) and sides.1 == max(one, other) }
}

// The town begins with the register's plots, each with its land and its zone. The rest are parts.
pub spec fn Town.has_plots(self, register: Register) -> Bool {
  register.plots.size <= @plots.size and every index, plot in @plots {
    if register.plots.get(index) is some(listed) {
      plot.id == listed.id
        and plot.land == listed.land
        and plot.zone.id == listed.zone
        and register.zones.has(plot.zone)
        and plot.parent is none
        and plot.created is none
    } else {
      plot.parent is not none
    }
  }
}

// On the division's date its plot ends, and its parts begin, with all its land and in its zone.
pub spec fn Town.has_division(self, division: Division) -> Bool {
  whole = @named(division.plot) else return false
  whole.land.units == division.parts.sum(part => part.land.units)
    and whole.divided == division.date
    and every part in division.parts {
      @named(part.id) is some(plot)
        and plot.parent is some(parent)
        and parent == @position(division.plot)
        and plot.created == division.date
        and plot.land == part.land
        and plot.zone == whole.zone
    }
}

// No plot ends or begins except by one of the divisions.
pub spec fn Town.has_only(self, divisions: [Division]) -> Bool {
  every plot in @plots {
    (plot.divided is none or any division in divisions { division.plot == plot.id })
      and (plot.parent is none or any division in divisions {
        any part in division.parts { part.id == plot.id }
      })
  }
}

// The smallest plot that both lie within, or -1.
pub spec fn common_plot(plots: [Plot], one: Int, other: Int) -> Int {
  claim result < 0 or (is_within(plots, one, result) and is_within(plots, other, result))
  decreases max(one, 0) + max(other, 0)

  if one == other { return one }
  later = max(one, other)
  if plots.get(later)?.parent is some(parent) and parent < later {
    common_plot(plots, min(one, other), parent)
  } else {
    -1
  }
}

// Whether the named building stands on the other's plot. No division has parted them by that day,
// and none does before the other's date.
pub spec fn Town.stands_beside(self, id: Id, other: Building, day: Date) -> Bool {
  named = @buildings.get(id) else return false
  common = common_plot(@plots, @position(named.plot), @position(other.plot))
  whole = @plots.get(common) else return false
  stands_on(named, day)
    and (common == @position(named.plot)
      or common == @position(other.plot)
      or (whole.divided is some(date) and day < date and (other.date else day) <= date))
}

// Whether a standing building names an old one that stands on its plot.
pub spec fn Town.replaces_on(self, successor: Id, id: Id, day: Date) -> Bool {
  opaque

  building = @buildings.get(successor) else return false
  stands_on(building, day) and building.replaces.has(id) and @stands_beside(id, building, day)
}

// Whether the building lapses after that day, and by the date of another for the same old one.
pub spec fn Town.is_followed(self, first: Id, day: Date) -> Bool {
  opaque

  building = @buildings.get(first) else return false
  any id in building.replaces {
    @replaces_on(first, id, day) and any second, other in @buildings {
      @replaces_on(second, id, day) and not stands_on(building, other.date else day)
    }
  }
}

// Whether such a building replaces this one.
pub spec fn Town.has_lapsing_successor(self, id: Id, day: Date) -> Bool {
  any first, _ in @buildings { @replaces_on(first, id, day) and @is_followed(first, day) }
}

// A building is replaced only by a standing one that names it, on its plot. The new one takes over
// all the area that its old buildings need, and no other does. Only consents in turn lapse early or
// borrow.
pub spec fn Town.may_keep(self, kept: Kept, day: Date) -> Bool {
  kept.adds_up(@buildings)
    and (every id, successor in kept.successors { @replaces_on(successor, id, day) })
    and (every first, _ in kept.lapsing { @is_followed(first, day) })
    and (every id: Id {
      if kept.has_reserve(id) { @has_lapsing_successor(id, day) }
    })
    and (every second, _ in kept.borrowed { @may_borrow(second, day) })
}

pub spec fn Town.may_borrow(self, second: Id, day: Date) -> Bool {
  building = @buildings.get(second) else return false
  any id in building.replaces {
    @replaces_on(second, id, day) and @has_lapsing_successor(id, day)
  }
}

// The same, and every building that one of these names on its plot is replaced.
pub spec fn Town.is_kept_as(self, kept: Kept, buildings: [Building], day: Date) -> Bool {
  @may_keep(kept, day) and every building in buildings {
    every id in building.replaces {
      if stands_on(building, day) and @stands_beside(id, building, day) { kept.successors.has(id) }
    }
  }
}

pub fn Town.of(register: Register) -> Town fails Problem {
  claim if succeeds {
    result.has_plots(register) and result.has_only(register.divisions)
  }

  claim if succeeds {
    every division in register.divisions { result.has_division(division) }
  }

  // An id names one transfer, or one application.
  claim if succeeds {
    register.transfers.all_distinct(transfer => transfer.id)
      and register.applications.all_distinct(application => application.id)
  }

  // The town's buildings are the register's, and no application names one twice.
  claim if succeeds {
    every building in register.buildings { result.buildings.get(building.id) == building }
  }

  claim if succeeds {
    every id, building in result.buildings {
      building.id == id and register.buildings.has(building)
    }
  }

  claim if succeeds {
    every application in register.applications { application.replaces.all_distinct(id => id) }
  }

  // A kept replacement counts in place of the buildings that it names, and has their area.
  claim if succeeds {
    result.is_kept_as(result.kept, register.buildings, register.as_of)
  }

  // So its plot never pays for an old building and for the new one too. What a lapsing consent
  // holds back is only tested.
  claim if succeeds {
    every id, successor in result.kept.successors {
      result.buildings.get(id) is some(replaced)
        and result.buildings.get(successor) is some(building)
        and (result.kept.lapsing.has(id)
          or result.kept.lapsing.has(successor)
          or shared_with_old(result, building)
            >= min(replaced.floor_area, building.floor_area).units)
    }
  }

  // A building whose old ones are gone has all its area to itself.
  claim if succeeds {
    every building in register.buildings {
      has_old_buildings(result, building.id, register.as_of)
        or shared_with_old(result, building) == 0
    }
  }

  // No border is made up.
  claim if succeeds {
    every one: PlotIndex {
      every other: PlotIndex {
        if result.has_border(one, other) { result.is_border_in(register.adjoining, one, other) }
      }
    }
  }

  check_unique(:zone, register.zones.map(zone => zone.id))
  check_unique(:building, register.buildings.map(building => building.id))
  check_unique(:transfer, register.transfers.map(transfer => transfer.id))
  check_unique(:application, register.applications.map(application => application.id))

  var town = Town { buildings: Map.of(register.buildings, building => (building.id, building)) }
  zones = Map.of(register.zones, zone => (zone.id, zone))
  for at, plot in register.plots {
    invariant town.plots.size == at and town.borders.is_empty()
    invariant every index, added in town.plots {
      listed = register.plots[index]
      added.id == listed.id
        and added.land == listed.land
        and added.zone.id == listed.zone
        and register.zones.has(added.zone)
        and added.parent is none
        and added.created is none
        and added.divided is none
    }

    zone = zones.get(plot.zone) else fail Problem.unknown(
      Entry { kind: :plot, id: plot.id },
      Entry { kind: :zone, id: plot.zone },
    )

    town.add(Plot { id: plot.id, zone, land: plot.land })
  }

  divisions = register.divisions.sorted_by(division => division.date)
  for at, division in divisions {
    invariant every done in divisions[..at] { town.has_division(done) }

    spec before = town
    town.divide(division)
    prove every done in divisions[..at] { town.has_division(done) } by {
      division_is_kept(before, town, done)
    }
  }

  for (one, other) in register.adjoining { town.add_border(one, other) }

  for building in register.buildings {
    plot = town.find(building.plot, Entry { kind: :building, id: building.id })
    if town.plots[plot].divided is some(day) and not building.is_gone_by(day) {
      fail Problem.on_divided_plot(building.id, building.plot)
    }
  }

  for transfer in register.transfers {
    _ = town.find(transfer.from, Entry { kind: :transfer, id: transfer.id })
    _ = town.find(transfer.to, Entry { kind: :transfer, id: transfer.id })
  }

  for application in register.applications {
    _ = town.find(application.plot, Entry { kind: :application, id: application.id })
    town.check_replaced(Entry { kind: :application, id: application.id }, application.replaces)
  }

  prove town.has_only(register.divisions)
  prove every division in register.divisions { town.has_division(division) }
  prove every one: PlotIndex {
    every other: PlotIndex {
      if town.has_border(one, other) { town.is_border_in(register.adjoining, one, other) }
    }
  }

  spec checked = town
  town.add_kept(register)
  proof only_kept_differs(checked, town, register.buildings, register.as_of)
  proof kept_buildings_share(town, register.as_of)

  town
}

pub fn Town.index_of(self, id: Id) -> PlotIndex {
  claim result == @position(id)

  @indexes.get(id) else panic("Town.of has checked every plot that the register names")
}

pub fn Town.building(self, id: Id) -> read Building {
  claim @buildings.get(id) == result

  @buildings.get(id) else panic("Town.of has checked every building that the register names")
}

// The plot, the plot that it was cut from, and so on.
pub fn Town.lineage(self, plot: PlotIndex) -> List<PlotIndex> {
  claim every other: PlotIndex { result.has(other) == is_within(@plots, plot, other) }
  claim every at in 1..result.size { @plots.get(result[at - 1])?.parent == result[at] }
  claim every later, ancestor in result {
    every earlier in 0..later { ancestor < result[earlier] }
  }

  claim every ancestor in result { @original(ancestor) == @original(plot) }

  var plots: List<PlotIndex> = [plot], last = plot
  while @plots[last].parent is some(parent) {
    invariant plots.size >= 1 and plots[plots.size - 1] == last
    invariant every other: PlotIndex {
      is_within(@plots, plot, other) == (plots.has(other) or is_within(@plots, last, other))
    }

    plots.push(parent)
    last = parent
  }

  plots
}

// Adds to the figure of a plot, and of every plot that it was cut from.
pub fn add_within(
  edit figures: List<SquareMeters>,
  town: Town,
  plot: PlotIndex,
  area: SquareMeters,
) {
  claim figures.size == (old figures).size and every other, figure in old figures {
    figures[other].units
      == figure.units + if is_within(town.plots, plot, other) { area.units } else { 0 }
  }

  lineage = town.lineage(plot)
  for at, ancestor in lineage {
    invariant figures.size == (old figures).size and every other, figure in old figures {
      figures[other].units == figure.units + if lineage[..at].has(other) { area.units } else { 0 }
    }

    figures[ancestor] += area
  }
}

// For each plot, the total for the buildings on it and on its parts.
pub fn Town.sum_by_plot(
  self,
  buildings: [Building],
  area_of: fn(Building) -> Area,
) -> List<SquareMeters> {
  claim result.size == @plots.size and every plot, sum in result {
    sum.units == buildings.sum(building => if is_within(@plots, @position(building.plot), plot) {
      area_of(building).units
    } else {
      0
    })
  }

  var sums = List<SquareMeters>.filled(@plots.size, 0)
  for building in buildings {
    area = area_of(building)
    if area > 0 { add_within(edit sums, self, @index_of(building.plot), area) }
  }

  sums
}

pub fn Town.adjoins(self, one: PlotIndex, other: PlotIndex) -> Bool {
  claim result == @has_border(one, other)

  @borders.has(in_order(one, other))
}

fn Town.add(edit self, take plot: Plot) {
  proved require if plot.parent is some(parent) { parent < @plots.size }
  claim if succeeds { @plots == old @plots + [plot] }
  claim identical(@borders, old @borders)

  if @indexes.has(plot.id) {
    fail Problem.listed_twice(Entry { kind: :plot, id: plot.id })
  }

  @indexes[plot.id] = @plots.size
  @plots.push(plot)
}

fn Town.divide(edit self, division: Division) {
  claim identical(@borders, old @borders)
  claim if succeeds {
    @has_division(division)
      and (old self).named(division.plot) is some(undivided)
      and undivided.divided is none
  }

  claim if succeeds {
    @plots.size == (old @plots).size + division.parts.size and every index, plot in @plots {
      if (old @plots).get(index) is some(before) {
        plot == Plot {
          ..before,
          divided: if before.id == division.plot { division.date } else { before.divided },
        }
      } else {
        plot.id == division.parts[index - (old @plots).size].id
          and plot.parent is not none
          and plot.divided is none
      }
    }
  }

  parent = @indexes.get(division.plot) else fail Problem.divided_too_early(division.plot)
  whole = @plots[parent]
  if whole.divided is not none {
    fail Problem.listed_twice(Entry { kind: :division, id: whole.id })
  }

  land = division.parts.sum(part => part.land)
  if land != whole.land { fail Problem.land_differs(whole.id, whole.land, land) }

  @plots[parent].divided = division.date
  spec ended = @plots
  for at, part in division.parts {
    invariant @plots.size == ended.size + at
      and every index in 0..ended.size { @plots[index] == ended[index] }
    invariant every done in 0..at {
      @plots[ended.size + done] == Plot {
        id: division.parts[done].id,
        zone: whole.zone,
        land: division.parts[done].land,
        parent,
        created: division.date,
      }
    }

    @add(Plot { id: part.id, zone: whole.zone, land: part.land, parent, created: division.date })
  }
}

// A part's border was also a border of the plot that it was cut from, so this follows the two sides
// back in time, undoing the later division first.
fn Town.add_border(edit self, one: Id, other: Id) {
  claim identical(@plots, old @plots) and identical(@indexes, old @indexes)
  claim every sides in @borders {
    (old @borders).has(sides) or (old self).is_border_in([(one, other)], sides.0, sides.1)
  }

  pair = Entry { kind: :border, id: "{one}/{other}" }
  var sides = in_order(@find(one, pair), @find(other, pair))
  if one == other { fail Problem.adjoins_itself(one) }

  while sides.0 != sides.1 and not @borders.has(sides) {
    invariant sides.0 == sides.1 or (old self).is_border_in([(one, other)], sides.0, sides.1)

    @borders.add(sides)
    (older, newer) = sides
    sides = in_order(older, @plots[newer].parent else break)
  }
}

fn in_order(one: PlotIndex, other: PlotIndex) -> (PlotIndex, PlotIndex) {
  (min(one, other), max(one, other))
}

fn Town.find(self, id: Id, named_by: Entry) -> PlotIndex {
  @indexes.get(id) else fail Problem.unknown(named_by, Entry { kind: :plot, id })
}

fn Town.check_replaced(self, named_by: Entry, replaces: [Id]) {
  claim if succeeds { replaces.all_distinct(id => id) }

  if replaces.first_where(id => not @buildings.has(id)) is some(id) {
    fail Problem.unknown(named_by, Entry { kind: :building, id })
  }

  if first_repeated(replaces) is some(id) {
    fail Problem.named_twice(named_by, Entry { kind: :building, id })
  }
}

fn Town.add_kept(edit self, register: Register) {
  proved require register.buildings.all_distinct(building => building.id)
  proved require every id, building in @buildings {
    building.id == id and register.buildings.has(building)
  }

  proved require every building in register.buildings { @buildings.get(building.id) == building }
  claim identical(self, Town { ..old self, kept: @kept })
  claim if succeeds {
    (old self).is_kept_as(@kept, register.buildings, register.as_of)
  }

  by_date = kept_by_date(register)
  @check_kept(by_date)
  @kept = @kept_on(by_date, register.as_of)
}

// The buildings that replace others, oldest first.
fn kept_by_date(register: Register) -> List<Building> {
  claim is_permutation(
    result,
    register.buildings.filter(building => not building.replaces.is_empty()),
  )
  claim every later, building in result {
    every earlier in 0..later {
      (result[earlier].date else register.as_of) <= (building.date else register.as_of)
    }
  }

  register.buildings
    .filter(building => not building.replaces.is_empty())
    .sorted_by(building => building.date else register.as_of)
}

spec fn Town.is_listed_and_older(self, id: Id, other: Building) -> Bool {
  named = @buildings.get(id) else return false
  other.date is some(later) and if named.date is some(date) { date < later } else { true }
}

// This goes by the buildings' own dates, so the day of the settlement makes no difference.
fn Town.check_kept(self, by_date: [Building]) {
  claim if succeeds {
    every building in by_date {
      building.replaces.all_distinct(id => id)
        and every id in building.replaces { @is_listed_and_older(id, building) }
    }
  }

  var successors = Map<Id, Id>()
  for building in by_date {
    @check_replaced(Entry { kind: :building, id: building.id }, building.replaces)
    for id in building.replaces {
      replaced = @building(id)
      if not replaced.is_older_than(building) { fail Problem.not_older(building.id, id) }
      day = building.date else panic("nothing is older than a building with no date")
      if replaced.is_gone_by(day) { continue }
      if @parting_of(building, replaced).is_before(day) {
        fail Problem.on_another_plot(building.id, id)
      }

      if successors.get(id) is some(first)
          and not @building(first).is_gone_by(day)
          and not @parting_of(@building(first), replaced).is_by(day) {
        fail Problem.replaced_twice(id, first, building.id)
      }

      successors[id] = building.id
    }
  }
}

fn Town.kept_on(self, by_date: [Building], day: Date) -> Kept {
  proved require every id, building in @buildings {
    building.id == id and building.replaces.all_distinct(each => each)
  }

  proved require every building in by_date { @buildings.get(building.id) == building }
  proved require every later, building in by_date {
    every earlier in 0..=later { not by_date[earlier].replaces.has(building.id) }
  }

  claim @is_kept_as(result, by_date, day)

  var kept = Kept()
  for at, building in by_date {
    invariant @is_kept_as(kept, by_date[..at], day)
    invariant every later in at..by_date.size { not kept.successors.has(by_date[later].id) }

    if not building.is_gone_by(day) { _ = @keep(edit kept, building, day) }
  }

  kept
}

// From now on, the building counts in place of its old ones. That may leave others less to share.
pub fn Town.keep(self, edit kept: Kept, building: Building, day: Date) -> List<Unshared> {
  claim every id: Id {
    kept.successors.has(id)
      == ((old kept).successors.has(id)
        or (building.replaces.has(id) and @stands_beside(id, building, day)))
  }

  spec is_sound = @may_keep(old kept, day)
    and @buildings.get(building.id) == building
    and stands_on(building, day)
    and not building.replaces.has(building.id)
    and not (old kept).successors.has(building.id)
  claim if is_sound { @may_keep(kept, day) }

  var losses = List<Unshared>()
  standing = @old_buildings(building, day)
  for id in standing {
    invariant if is_sound { @may_keep(kept, day) }
    invariant every other: Id {
      standing.has(other) or kept.successors.has(other) == (old kept).successors.has(other)
    }

    losses.append(@make_way(edit kept, building, id, day))
  }

  kept.add(building, standing, @buildings)
  prove if is_sound { @may_keep(kept, day) } by {
    prove every id in standing { @replaces_on(building.id, id, day) }
    prove kept.adds_up(@buildings)
    prove every id, successor in kept.successors { @replaces_on(successor, id, day) }
    prove every id: Id {
      if kept.has_reserve(id) { @has_lapsing_successor(id, day) }
    }

    prove every second, _ in kept.borrowed { @may_borrow(second, day) }
  }

  losses
}

// Takes an old building from the one that counts in its place, if that has lapsed or been parted
// from it by the new one's date.
fn Town.make_way(self, edit kept: Kept, building: Building, id: Id, day: Date) -> List<Unshared> {
  claim every other: Id {
    other == id or kept.successors.has(other) == (old kept).successors.has(other)
  }

  spec is_sound = @may_keep(old kept, day)
    and @buildings.get(building.id) == building
    and @replaces_on(building.id, id, day)
  claim if is_sound { @may_keep(kept, day) }

  first = @building(kept.successors.get(id) else return [])
  date = building.date else day
  if @parting_of(first, @building(id)).is_by(date) { return kept.part(id, @buildings) }
  if not first.is_gone_by(date) { return [] }

  prove if is_sound { @is_followed(first.id, day) } by {
    prove @replaces_on(first.id, id, day) and first.replaces.has(id) and not stands_on(first, date)
  }

  var losses = kept.give_way(first, @buildings)
  prove if is_sound { @may_keep(kept, day) }

  losses.append(kept.release(id, @buildings))
  losses
}

// The buildings that this one names, if they stand on its plot on that day.
pub fn Town.old_buildings(self, building: Building, day: Date) -> List<Id> {
  claim result == building.replaces.filter(id => @stands_beside(id, building, day))

  var standing = List<Id>()
  for id in building.replaces {
    named = @building(id)
    if named.is_gone_by(day) { continue }
    parting = @parting_of(building, named)
    if not parting.is_by(day) and not parting.is_before(building.date else day) {
      standing.push(id)
    }
  }

  standing
}

// When two buildings come to stand on different plots. A part and a plot that it was cut from are
// never different plots here.
pub fn Town.parting_of(self, one: Building, other: Building) -> Parting {
  spec here = @position(one.plot)
  spec there = @position(other.plot)
  spec common = common_plot(@plots, there, here)
  claim match result {
    :from_the_start => common < 0
    :on(date) => common != here and common != there and @plots.get(common)?.divided == date
    :not_at_all => 0 <= common < @plots.size and (common == here or common == there)
  }

  named = in_order(@index_of(one.plot), @index_of(other.plot))
  var sides = named
  while sides.0 != sides.1 {
    invariant sides.0 <= sides.1
      and sides.0 <= named.0
      and common_plot(@plots, sides.0, sides.1) == common

    sides = in_order(sides.0, @plots[sides.1].parent else return :from_the_start)
  }

  if sides.0 == named.0 { return :not_at_all }
  :on(@plots[sides.0].divided else panic("a plot with parts is divided"))
}

fn check_unique(kind: Kind, ids: [Id]) {
  claim succeeds == ids.all_distinct(id => id)

  if first_repeated(ids) is some(id) { fail Problem.listed_twice(Entry { kind, id }) }
}

fn first_repeated(ids: [Id]) -> Id? {
  claim (result is none) == ids.all_distinct(id => id)

  var seen = Set<Id>()
  for at, id in ids {
    invariant every other: Id {
      seen.has(other) == any earlier in 0..at { ids[earlier] == other }
    }

    if seen.has(id) { return id }
    seen.add(id)
  }

  none
}
