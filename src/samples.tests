// Short ways to write a register and to read a settlement in a test.
import time { Date }
import ./history
import ./register {
  Application, Building, Division, Part, Plot, Register, StatedArea, Transfer, Zone,
}
import ./settlement { PlotStatement, Settlement }
import ./town { Town }
import ./units { Area, Id }

pub fn year(number: Int) -> Date { Date.of(number, 1, 1) else panic("that's a date") }
pub fn day(text: Str) -> Date { Date.parse(text) else panic("that's a date") }
pub fn day_after(date: Date) -> Date { date.plus_days(1) else panic("that's a date") }

// A town in 2027 with one zone, in which a plot may carry half as much floor area as it has land.
pub fn town_of(plots: [(Id, StatedArea)]) -> Register {
  Register {
    as_of: year(2027),
    zones: [Zone { id: "W2", ratio: 0.5 }],
    plots: plots.map(((id, land)) => Plot { id, zone: "W2", land }),
  }
}

// P and Q may carry 500 each. Applications of one priority are served as they're listed.
pub fn neighbors(
  take buildings: List<Building>,
  take applications: List<Application> = [],
) -> Register {
  Register {
    ..town_of([("P", 1000), ("Q", 1000)]),
    adjoining: [("P", "Q")],
    buildings,
    applications,
  }
}

pub fn division(plot: Id, when: Int, parts: [(Id, StatedArea)]) -> Division {
  Division { plot, date: year(when), parts: parts.map(((id, land)) => Part { id, land }) }
}

pub fn building(plot: Id, floor_area: StatedArea) -> Building {
  standing("house on {plot}", plot, floor_area)
}

// A building with no date.
pub fn standing(id: Id, plot: Id, floor_area: StatedArea) -> Building {
  Building { id, plot, floor_area }
}

pub fn dated(id: Id, plot: Id, floor_area: StatedArea, when: Int) -> Building {
  Building { id, plot, floor_area, date: year(when) }
}

// A replacement grant that's kept as a building.
pub fn kept(
  id: Id,
  plot: Id,
  floor_area: StatedArea,
  when: Int,
  take replaces: List<Id>,
) -> Building {
  require not replaces.is_empty()

  Building { ..dated(id, plot, floor_area, when), replaces }
}

pub fn until(take building: Building, when: Int) -> Building {
  Building { ..building, demolished: year(when) }
}

pub fn transfer(id: Id, when: Int, from: Id, to: Id, floor_area: StatedArea) -> Transfer {
  Transfer { id, date: year(when), from, to, floor_area }
}

pub fn application(id: Id, plot: Id, floor_area: StatedArea, priority: Int = 1) -> Application {
  Application { id, plot, filed: year(2026), priority, floor_area }
}

pub fn replacing(
  id: Id,
  plot: Id,
  floor_area: StatedArea,
  take replaces: List<Id>,
  minimum: StatedArea? = none,
) -> Application {
  Application { ..application(id, plot, floor_area), replaces, minimum }
}

pub fn statement(settled: Settlement, plot: Id) -> PlotStatement {
  settled.plots.first_where(statement => statement.id == plot) else panic("no such plot")
}

// A plot's `built`, `overbuilt` and `retained`.
pub fn figures(settled: Settlement, id: Id) -> Text {
  plot = statement(settled, id)
  "{plot.built} {plot.overbuilt} {plot.retained}"
}

// How much of each plot's floor area no source supports. A settlement doesn't show that for a part,
// so this replays the history and asks the library's own ledger.
pub fn unsupported(register: Register) -> Map<Id, Area> {
  town = Town.of(register)
  var areas = Map<Id, Area>()
  for index, account in history.replay(register, town).ledger.accounts {
    areas[town.plots[index].id] = account.uncovered
  }

  areas
}

// What each application was granted, in the order in which they were served.
pub fn grants(settled: Settlement) -> Text {
  settled.decisions.map(decision => "{decision.application} {decision.granted}").join(", ")
}

// What each transfer moved, and what was in its way.
pub fn moves(settled: Settlement) -> Text {
  lines = settled.transfers.map(outcome => {
    reason = if outcome.obstacle is some(obstacle) { " {obstacle.name}" } else { "" }
    "{outcome.id} {outcome.moved}{reason}"
  })

  lines.join(", ")
}
