// The plots and buildings of a register, once its entries are known to fit together.
part proofs/town

import time { Date }
import ./kept { Kept, other_town_keeps_the_same }
import ./register { Application, Building, Division, Register, StatedArea, Zone }
import ./units { Area, Id, SquareMeters }

pub type Kind = zone | plot | division | border | building | transfer | application
pub data Entry { kind: Kind, id: Id }

// A mistake in a register. Nothing is settled, since any decision might depend on it.
pub type Problem =
  | listed_twice(Entry)
  | unknown(named_by: Entry, missing: Entry)
  | named_twice(named_by: Entry, repeated: Entry)
  | adjoins_itself(Id)
  | divided_too_early(Id)
  | land_differs(plot: Id, whole: Area, parts: Area)
  | on_divided_plot(building: Id, plot: Id)
  | not_older(building: Id, replaced: Id)
  | on_another_plot(building: Id, replaced: Id)
  | replaced_twice(replaced: Id, first: Id, second: Id)

pub Entry is Shown {
  fn text(self) -> Text { "{@kind.name} {@id}" }
}

pub Problem is Shown {
  fn text(self) -> Text {
    match self {
      :listed_twice(entry) => "{entry} is listed twice"
      :unknown(named_by, missing) => "{named_by} names {missing}, which isn't listed"
      :named_twice(named_by, repeated) => "{named_by} names {repeated} twice"
      :adjoins_itself(plot) => "plot {plot} can't adjoin itself"
      :divided_too_early(plot) => "plot {plot} is divided, but no such plot exists by then"
      :land_differs(plot, whole, parts) =>
        "plot {plot} has {whole} m² of land, but its parts have {parts} m²"
      :on_divided_plot(building, plot) =>
        "building {building} has to name the part of plot {plot} that it stands on"
      :not_older(building, replaced) =>
        "building {building} replaces building {replaced}, which isn't older"
      :on_another_plot(building, replaced) =>
        "building {building} replaces building {replaced}, which stands on another plot"
      :replaced_twice(replaced, first, second) =>
        "building {replaced} would be replaced by buildings {first} and {second} at once"
    }
  }
}

// A plot's position in `Town.plots`, where plots are in the order in which they came to exist.
pub type PlotIndex = Size

pub data Plot {
  id: Id,
  zone: Zone,
  land: StatedArea,
  parent: PlotIndex? = none,  // The plot that this one was cut from.
  created: Date? = none,
  divided: Date? = none,
}

// A division takes effect at the start of its day.
pub fn Plot.is_created_by(self, day: Date) -> Bool { (@created else day) <= day }
pub fn Plot.is_divided_by(self, day: Date) -> Bool { @divided is some(date) and date <= day }

// Whether the plot is whole on that day. For claims, so it doesn't use the two tests above.
pub spec fn Plot.exists_on(self, day: Date) -> Bool {
  not (@created is some(created) and day < created)
    and not (@divided is some(divided) and divided <= day)
}

// The floor area that the zone allows on this much land, rounded down.
pub fn Plot.entitlement(self) -> Area {
  claim result.units * 10_000 <= @land.units * @zone.ratio.units < (result.units + 1) * 10_000

  @land.mul(@zone.ratio, :down) else panic("the register's bounds keep this in range")
}

pub type Town {
  pub readonly plots: List<Plot> = [],
  pub readonly buildings: Map<Id, Building> = Map(),
  pub readonly kept: Kept = Kept(),  // The kept replacements on the day of the settlement.
  indexes: Map<Id, PlotIndex> = Map(),
  borders: Set<(PlotIndex, PlotIndex)> = Set(),
}
  // An id names one plot.
  claim every index, plot in @plots { @indexes.get(plot.id) == index }
  claim every id, index in @indexes { index < @plots.size and @plots[index].id == id }
  // A part comes after the plot that it was cut from.
  claim every index, plot in @plots {
    if plot.parent is some(parent) { parent < index }
  }

// The index of the plot with this id, or -1.
pub spec fn Town.position(self, id: Id) -> Int {
  claim -1 <= result < @plots.size

  if @indexes.get(id) is some(index) { index } else { -1 }
}

pub spec fn Town.named(self, id: Id) -> Plot? { @plots.get(@position(id)) }

// The plot that this one was before any division.
pub spec fn Town.original(self, plot: Int) -> Int {
  claim result <= plot
  decreases max(plot, 0)

  if @plots.get(plot)?.parent is some(parent) { @original(parent) } else { plot }
}

// Whether `part` is the plot itself, or was cut from it by any number of divisions.
pub spec fn is_within(plots: [Plot], part: Int, plot: Int) -> Bool {
  decreases max(part, 0)

  part == plot
    or (plots.get(part)?.parent is some(parent)
      and parent < part
      and is_within(plots, parent, plot))
}

// Whether the register gives a border between the two plots, or between parts of them.
pub spec fn Town.is_border_in(self, adjoining: [(Id, Id)], one: Int, other: Int) -> Bool {
  one != other and any pair in adjoining {
    (is_within(@plots, @position(pair.0), one) and is_within(@plots, @position(pair.1), other))
      or (is_within(@plots, @position(pair.1), one) and is_within(@plots, @position(pair.0), other))
  }
}

pub spec fn Town.has_border(self, one: Int, other: Int) -> Bool {
  any sides in @borders { sides.0 == min(one, other) and sides.1 == max(one, other) }
}

// The town begins with the register's plots, each with its land and its zone. The rest are parts.
pub spec fn Town.has_plots(self, register: Register) -> Bool {
  register.plots.size <= @plots.size and every index, plot in @plots {
    if register.plots.get(index) is some(listed) {
      plot.id == listed.id
        and plot.land == listed.land
        and plot.zone.id == listed.zone
        and register.zones.has(plot.zone)
        and plot.parent is none
        and plot.created is none
    } else {
      plot.parent is not none
    }
  }
}

// On the division's date its plot ends, and its parts begin, with all its land and in its zone.
pub spec fn Town.has_division(self, division: Division) -> Bool {
  whole = @named(division.plot) else return false
  whole.land.units == division.parts.sum(part => part.land.units)
    and whole.divided == division.date
    and every part in division.parts {
      @named(part.id) is some(plot)
        and plot.parent is some(parent)
        and parent == @position(division.plot)
        and plot.created == division.date
        and plot.land == part.land
        and plot.zone == whole.zone
    }
}

// No plot ends or begins except by one of the divisions.
pub spec fn Town.has_only(self, divisions: [Division]) -> Bool {
  every plot in @plots {
    (plot.divided is none or any division in divisions { division.plot == plot.id })
      and (plot.parent is none or any division in divisions {
        any part in division.parts { part.id == plot.id }
      })
  }
}

pub fn Town.of(register: Register) -> Town fails Problem {
  claim if succeeds {
    result.has_plots(register) and result.has_only(register.divisions)
  }

  claim if succeeds {
    every division in register.divisions { result.has_division(division) }
  }

  // An id names one transfer, or one application.
  claim if succeeds {
    register.transfers.all_distinct(transfer => transfer.id)
      and register.applications.all_distinct(application => application.id)
  }

  // The town's buildings are the register's, and no application names one twice.
  claim if succeeds {
    every building in register.buildings { result.buildings.get(building.id) == building }
  }

  claim if succeeds {
    every id, building in result.buildings {
      building.id == id and register.buildings.has(building)
    }
  }

  claim if succeeds {
    every application in register.applications { application.replaces.all_distinct(id => id) }
  }

  // Its kept replacements are those of the day of the settlement, and each is counted once.
  claim if succeeds { result.kept.is_right_for(result, register) }

  // No border is made up.
  claim if succeeds {
    every one: PlotIndex {
      every other: PlotIndex {
        if result.has_border(one, other) { result.is_border_in(register.adjoining, one, other) }
      }
    }
  }

  check_unique(:zone, register.zones.map(zone => zone.id))
  check_unique(:building, register.buildings.map(building => building.id))
  check_unique(:transfer, register.transfers.map(transfer => transfer.id))
  check_unique(:application, register.applications.map(application => application.id))

  var town = Town { buildings: Map.of(register.buildings, building => (building.id, building)) }
  zones = Map.of(register.zones, zone => (zone.id, zone))
  for at, plot in register.plots {
    invariant town.plots.size == at and town.borders.is_empty()
    invariant every index, added in town.plots {
      listed = register.plots[index]
      added.id == listed.id
        and added.land == listed.land
        and added.zone.id == listed.zone
        and register.zones.has(added.zone)
        and added.parent is none
        and added.created is none
        and added.divided is none
    }

    zone = zones.get(plot.zone) else fail Problem.unknown(
      Entry { kind: :plot, id: plot.id },
      Entry { kind: :zone, id: plot.zone },
    )

    town.add(Plot { id: plot.id, zone, land: plot.land })
  }

  divisions = register.divisions.sorted_by(division => division.date)
  for at, division in divisions {
    invariant every done in divisions[..at] { town.has_division(done) }

    spec before = town
    town.divide(division)
    prove every done in divisions[..at] { town.has_division(done) } by {
      division_is_kept(before, town, done)
    }
  }

  for (one, other) in register.adjoining { town.add_border(one, other) }

  for building in register.buildings {
    plot = town.find(building.plot, Entry { kind: :building, id: building.id })
    if town.plots[plot].divided is some(day) and not building.is_gone_by(day) {
      fail Problem.on_divided_plot(building.id, building.plot)
    }
  }

  for transfer in register.transfers {
    _ = town.find(transfer.from, Entry { kind: :transfer, id: transfer.id })
    _ = town.find(transfer.to, Entry { kind: :transfer, id: transfer.id })
  }

  for application in register.applications {
    _ = town.find(application.plot, Entry { kind: :application, id: application.id })
    town.check_replaced(Entry { kind: :application, id: application.id }, application.replaces)
  }

  prove town.has_only(register.divisions)
  prove every division in register.divisions { town.has_division(division) }
  prove every one: PlotIndex {
    every other: PlotIndex {
      if town.has_border(one, other) { town.is_border_in(register.adjoining, one, other) }
    }
  }

  spec checked = town
  town.kept = Kept.of(town, register)
  proof other_town_keeps_the_same(town.kept, checked, town, register)

  town
}

pub fn Town.index_of(self, id: Id) -> PlotIndex {
  claim result == @position(id)

  @indexes.get(id) else panic("Town.of has checked every plot that the register names")
}

pub fn Town.building(self, id: Id) -> read Building {
  claim @buildings.get(id) == result

  @buildings.get(id) else panic("Town.of has checked every building that the register names")
}

// The plot, the plot that it was cut from, and so on.
pub fn Town.lineage(self, plot: PlotIndex) -> List<PlotIndex> {
  claim every other: PlotIndex { result.has(other) == is_within(@plots, plot, other) }
  claim every at in 1..result.size { @plots.get(result[at - 1])?.parent == result[at] }
  claim every later, ancestor in result {
    every earlier in 0..later { ancestor < result[earlier] }
  }

  claim every ancestor in result { @original(ancestor) == @original(plot) }

  var plots: List<PlotIndex> = [plot], last = plot
  while @plots[last].parent is some(parent) {
    invariant plots.size >= 1 and plots[plots.size - 1] == last
    invariant every other: PlotIndex {
      is_within(@plots, plot, other) == (plots.has(other) or is_within(@plots, last, other))
    }

    plots.push(parent)
    last = parent
  }

  plots
}

// Adds to the figure of a plot, and of every plot that it was cut from.
pub fn add_within(
  edit figures: List<SquareMeters>,
  town: Town,
  plot: PlotIndex,
  area: SquareMeters,
) {
  claim figures.size == (old figures).size and every other, figure in old figures {
    figures[other].units
      == figure.units + if is_within(town.plots, plot, other) { area.units } else { 0 }
  }

  lineage = town.lineage(plot)
  for at, ancestor in lineage {
    invariant figures.size == (old figures).size and every other, figure in old figures {
      figures[other].units == figure.units + if lineage[..at].has(other) { area.units } else { 0 }
    }

    figures[ancestor] += area
  }
}

// For each plot, the total for the buildings on it and on its parts.
pub fn Town.sum_by_plot(
  self,
  buildings: [Building],
  area_of: fn(Building) -> Area,
) -> List<SquareMeters> {
  claim result.size == @plots.size and every plot, sum in result {
    sum.units == buildings.sum(building => if is_within(@plots, @position(building.plot), plot) {
      area_of(building).units
    } else {
      0
    })
  }

  var sums = List<SquareMeters>.filled(@plots.size, 0)
  for building in buildings {
    area = area_of(building)
    if area > 0 { add_within(edit sums, self, @index_of(building.plot), area) }
  }

  sums
}

pub fn Town.adjoins(self, one: PlotIndex, other: PlotIndex) -> Bool {
  claim result == @has_border(one, other)

  @borders.has(in_order(one, other))
}

fn Town.add(edit self, take plot: Plot) {
  proved require if plot.parent is some(parent) { parent < @plots.size }
  claim if succeeds { @plots == old @plots + [plot] }
  claim identical(@borders, old @borders)

  if @indexes.has(plot.id) {
    fail Problem.listed_twice(Entry { kind: :plot, id: plot.id })
  }

  @indexes[plot.id] = @plots.size
  @plots.push(plot)
}

fn Town.divide(edit self, division: Division) {
  claim identical(@borders, old @borders)
  claim if succeeds {
    @has_division(division)
      and (old self).named(division.plot) is some(undivided)
      and undivided.divided is none
  }

  claim if succeeds {
    @plots.size == (old @plots).size + division.parts.size and every index, plot in @plots {
      if (old @plots).get(index) is some(before) {
        plot == Plot {
          ..before,
          divided: if before.id == division.plot { division.date } else { before.divided },
        }
      } else {
        plot.id == division.parts[index - (old @plots).size].id
          and plot.parent is not none
          and plot.divided is none
      }
    }
  }

  parent = @indexes.get(division.plot) else fail Problem.divided_too_early(division.plot)
  whole = @plots[parent]
  if whole.divided is not none {
    fail Problem.listed_twice(Entry { kind: :division, id: whole.id })
  }

  land = division.parts.sum(part => part.land)
  if land != whole.land { fail Problem.land_differs(whole.id, whole.land, land) }

  @plots[parent].divided = division.date
  spec ended = @plots
  for at, part in division.parts {
    invariant @plots.size == ended.size + at
      and every index in 0..ended.size { @plots[index] == ended[index] }
    invariant every done in 0..at {
      @plots[ended.size + done] == Plot {
        id: division.parts[done].id,
        zone: whole.zone,
        land: division.parts[done].land,
        parent,
        created: division.date,
      }
    }

    @add(Plot { id: part.id, zone: whole.zone, land: part.land, parent, created: division.date })
  }
}

// A part's border was also a border of the plot that it was cut from, so this follows the two sides
// back in time, undoing the later division first.
fn Town.add_border(edit self, one: Id, other: Id) {
  claim identical(@plots, old @plots) and identical(@indexes, old @indexes)
  claim every sides in @borders {
    (old @borders).has(sides) or (old self).is_border_in([(one, other)], sides.0, sides.1)
  }

  pair = Entry { kind: :border, id: "{one}/{other}" }
  var sides = in_order(@find(one, pair), @find(other, pair))
  if one == other { fail Problem.adjoins_itself(one) }

  while sides.0 != sides.1 and not @borders.has(sides) {
    invariant sides.0 == sides.1 or (old self).is_border_in([(one, other)], sides.0, sides.1)

    @borders.add(sides)
    (older, newer) = sides
    sides = in_order(older, @plots[newer].parent else break)
  }
}

pub fn in_order(one: PlotIndex, other: PlotIndex) -> (PlotIndex, PlotIndex) {
  (min(one, other), max(one, other))
}

fn Town.find(self, id: Id, named_by: Entry) -> PlotIndex {
  @indexes.get(id) else fail Problem.unknown(named_by, Entry { kind: :plot, id })
}

// An application or a building has to name listed buildings in `replaces`, each once.
pub fn Town.check_replaced(self, named_by: Entry, replaces: [Id]) {
  claim if succeeds { replaces.all_distinct(id => id) }

  if replaces.first_where(id => not @buildings.has(id)) is some(id) {
    fail Problem.unknown(named_by, Entry { kind: :building, id })
  }

  if first_repeated(replaces) is some(id) {
    fail Problem.named_twice(named_by, Entry { kind: :building, id })
  }
}

fn check_unique(kind: Kind, ids: [Id]) {
  claim succeeds == ids.all_distinct(id => id)

  if first_repeated(ids) is some(id) { fail Problem.listed_twice(Entry { kind, id }) }
}

fn first_repeated(ids: [Id]) -> Id? {
  claim (result is none) == ids.all_distinct(id => id)

  var seen = Set<Id>()
  for at, id in ids {
    invariant every other: Id {
      seen.has(other) == any earlier in 0..at { ids[earlier] == other }
    }

    if seen.has(id) { return id }
    seen.add(id)
  }

  none
}
