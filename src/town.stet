// The plots of a register, once its entries are known to fit together.
import ./register { Register, StatedArea, Zone }
import ./units { Area, Id }

pub type Kind = zone | plot | border | building | transfer | application
pub data Entry { kind: Kind, id: Id }

// A mistake in a register. Nothing is settled, since any decision might depend on it.
pub type Problem =
  | listed_twice(Entry)
  | unknown(named_by: Entry, missing: Entry)
  | adjoins_itself(Id)

pub Entry is Shown {
  fn text(self) -> Text { "{@kind.name} {@id}" }
}

pub Problem is Shown {
  fn text(self) -> Text {
    match self {
      :listed_twice(entry) => "{entry} is listed twice"
      :unknown(named_by, missing) => "{named_by} names {missing}, which isn't listed"
      :adjoins_itself(plot) => "plot {plot} can't adjoin itself"
    }
  }
}

// A plot's position in `Town.plots`.
pub type PlotIndex = Size

pub data Plot { id: Id, zone: Zone, land: StatedArea }

// The floor area that the zone allows on this much land, rounded down.
pub fn Plot.entitlement(self) -> Area {
  claim result.units * 10_000 <= @land.units * @zone.ratio.units < (result.units + 1) * 10_000

  @land.mul(@zone.ratio, :down) else panic("the register's bounds keep this in range")
}

pub type Town {
  pub readonly plots: List<Plot> = [],
  indexes: Map<Id, PlotIndex> = Map(),
  borders: Set<(PlotIndex, PlotIndex)> = Set(),
}

pub fn Town.of(register: Register) -> Town fails Problem {
  check_unique(:zone, register.zones.map(zone => zone.id))
  check_unique(:building, register.buildings.map(building => building.id))
  check_unique(:transfer, register.transfers.map(transfer => transfer.id))
  check_unique(:application, register.applications.map(application => application.id))

  var town = Town {}
  zones = Map.of(register.zones, zone => (zone.id, zone))
  for plot in register.plots {
    zone = zones.get(plot.zone) else fail Problem.unknown(
      Entry { kind: :plot, id: plot.id },
      Entry { kind: :zone, id: plot.zone },
    )

    town.add(Plot { id: plot.id, zone, land: plot.land })
  }

  for (one, other) in register.adjoining { town.add_border(one, other) }

  for building in register.buildings {
    _ = town.find(building.plot, Entry { kind: :building, id: building.id })
  }

  for transfer in register.transfers {
    _ = town.find(transfer.from, Entry { kind: :transfer, id: transfer.id })
    _ = town.find(transfer.to, Entry { kind: :transfer, id: transfer.id })
  }

  for application in register.applications {
    _ = town.find(application.plot, Entry { kind: :application, id: application.id })
  }

  town
}

pub fn Town.index_of(self, id: Id) -> PlotIndex {
  @indexes.get(id) else panic("Town.of has checked every plot that the register names")
}

pub fn Town.adjoins(self, one: PlotIndex, other: PlotIndex) -> Bool { @borders.has((one, other)) }

fn Town.add(edit self, take plot: Plot) {
  if @indexes.has(plot.id) {
    fail Problem.listed_twice(Entry { kind: :plot, id: plot.id })
  }

  @indexes[plot.id] = @plots.size
  @plots.push(plot)
}

fn Town.add_border(edit self, one: Id, other: Id) {
  pair = Entry { kind: :border, id: "{one}/{other}" }
  first = @find(one, pair)
  second = @find(other, pair)
  if first == second { fail Problem.adjoins_itself(one) }
  @borders.add((first, second))
  @borders.add((second, first))
}

fn Town.find(self, id: Id, named_by: Entry) -> PlotIndex {
  @indexes.get(id) else fail Problem.unknown(named_by, Entry { kind: :plot, id })
}

fn check_unique(kind: Kind, ids: [Id]) {
  var seen = Set<Id>()
  for id in ids {
    if seen.has(id) { fail Problem.listed_twice(Entry { kind, id }) }
    seen.add(id)
  }
}
