// The plots of a register, once its entries are known to fit together.
import time { Date }
import ./register { Division, Register, StatedArea, Zone }
import ./units { Area, Id }

pub type Kind = zone | plot | division | border | building | transfer | application
pub data Entry { kind: Kind, id: Id }

// A mistake in a register. Nothing is settled, since any decision might depend on it.
pub type Problem =
  | listed_twice(Entry)
  | unknown(named_by: Entry, missing: Entry)
  | adjoins_itself(Id)
  | divided_too_early(Id)
  | land_differs(plot: Id, whole: Area, parts: Area)
  | on_divided_plot(building: Id, plot: Id)

pub Entry is Shown {
  fn text(self) -> Text { "{@kind.name} {@id}" }
}

pub Problem is Shown {
  fn text(self) -> Text {
    match self {
      :listed_twice(entry) => "{entry} is listed twice"
      :unknown(named_by, missing) => "{named_by} names {missing}, which isn't listed"
      :adjoins_itself(plot) => "plot {plot} can't adjoin itself"
      :divided_too_early(plot) => "plot {plot} is divided, but no such plot exists by then"
      :land_differs(plot, whole, parts) =>
        "plot {plot} has {whole} m² of land, but its parts have {parts} m²"
      :on_divided_plot(building, plot) =>
        "building {building} has to name the part of plot {plot} that it stands on"
    }
  }
}

// A plot's position in `Town.plots`, where plots are in the order in which they came to exist.
pub type PlotIndex = Size

pub data Plot {
  id: Id,
  zone: Zone,
  land: StatedArea,
  parent: PlotIndex? = none,  // The plot that this one was cut from.
  created: Date? = none,
  divided: Date? = none,
}

// A division takes effect at the start of its day.
pub fn Plot.is_created_by(self, day: Date) -> Bool { (@created else day) <= day }
pub fn Plot.is_divided_by(self, day: Date) -> Bool { @divided is some(date) and date <= day }

// The floor area that the zone allows on this much land, rounded down.
pub fn Plot.entitlement(self) -> Area {
  claim result.units * 10_000 <= @land.units * @zone.ratio.units < (result.units + 1) * 10_000

  @land.mul(@zone.ratio, :down) else panic("the register's bounds keep this in range")
}

pub type Town {
  pub readonly plots: List<Plot> = [],
  indexes: Map<Id, PlotIndex> = Map(),
  borders: Set<(PlotIndex, PlotIndex)> = Set(),
}

pub fn Town.of(register: Register) -> Town fails Problem {
  check_unique(:zone, register.zones.map(zone => zone.id))
  check_unique(:building, register.buildings.map(building => building.id))
  check_unique(:transfer, register.transfers.map(transfer => transfer.id))
  check_unique(:application, register.applications.map(application => application.id))

  var town = Town {}
  zones = Map.of(register.zones, zone => (zone.id, zone))
  for plot in register.plots {
    zone = zones.get(plot.zone) else fail Problem.unknown(
      Entry { kind: :plot, id: plot.id },
      Entry { kind: :zone, id: plot.zone },
    )

    town.add(Plot { id: plot.id, zone, land: plot.land })
  }

  for division in register.divisions.sorted_by(division => division.date) { town.divide(division) }
  for (one, other) in register.adjoining { town.add_border(one, other) }

  for building in register.buildings {
    plot = town.find(building.plot, Entry { kind: :building, id: building.id })
    if town.plots[plot].divided is not none {
      fail Problem.on_divided_plot(building.id, building.plot)
    }
  }

  for transfer in register.transfers {
    _ = town.find(transfer.from, Entry { kind: :transfer, id: transfer.id })
    _ = town.find(transfer.to, Entry { kind: :transfer, id: transfer.id })
  }

  for application in register.applications {
    _ = town.find(application.plot, Entry { kind: :application, id: application.id })
  }

  town
}

pub fn Town.index_of(self, id: Id) -> PlotIndex {
  @indexes.get(id) else panic("Town.of has checked every plot that the register names")
}

// The plot, the plot that it was cut from, and so on.
pub fn Town.lineage(self, plot: PlotIndex) -> List<PlotIndex> {
  var plots: List<PlotIndex> = [plot], last = plot
  while @plots[last].parent is some(parent) {
    plots.push(parent)
    last = parent
  }

  plots
}

pub fn Town.adjoins(self, one: PlotIndex, other: PlotIndex) -> Bool {
  @borders.has(in_order(one, other))
}

fn Town.add(edit self, take plot: Plot) {
  if @indexes.has(plot.id) {
    fail Problem.listed_twice(Entry { kind: :plot, id: plot.id })
  }

  @indexes[plot.id] = @plots.size
  @plots.push(plot)
}

fn Town.divide(edit self, division: Division) {
  parent = @indexes.get(division.plot) else fail Problem.divided_too_early(division.plot)
  whole = @plots[parent]
  if whole.divided is not none {
    fail Problem.listed_twice(Entry { kind: :division, id: whole.id })
  }

  land = division.parts.sum(part => part.land)
  if land != whole.land { fail Problem.land_differs(whole.id, whole.land, land) }

  @plots[parent].divided = division.date
  for part in division.parts {
    @add(Plot { id: part.id, zone: whole.zone, land: part.land, parent, created: division.date })
  }
}

// A part's border was also a border of the plot that it was cut from, so this follows the two sides
// back in time, undoing the later division first.
fn Town.add_border(edit self, one: Id, other: Id) {
  pair = Entry { kind: :border, id: "{one}/{other}" }
  var sides = in_order(@find(one, pair), @find(other, pair))
  if one == other { fail Problem.adjoins_itself(one) }

  while sides.0 != sides.1 and not @borders.has(sides) {
    @borders.add(sides)
    (older, newer) = sides
    sides = in_order(older, @plots[newer].parent else break)
  }
}

fn in_order(one: PlotIndex, other: PlotIndex) -> (PlotIndex, PlotIndex) {
  (min(one, other), max(one, other))
}

fn Town.find(self, id: Id, named_by: Entry) -> PlotIndex {
  @indexes.get(id) else fail Problem.unknown(named_by, Entry { kind: :plot, id })
}

fn check_unique(kind: Kind, ids: [Id]) {
  var seen = Set<Id>()
  for id in ids {
    if seen.has(id) { fail Problem.listed_twice(Entry { kind, id }) }
    seen.add(id)
  }
}
