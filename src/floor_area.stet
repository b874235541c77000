// The library's entry point. It takes a register, returns a settlement, and uses no ports.
import ./applications
import ./ledger { Ledger }
import ./register { Register }
import ./settlement { PlotStatement, Settlement }
import ./town { Problem, Town }
import ./units { Area }

pub fn settle(register: Register) -> Settlement fails Problem uses nothing {
  town = Town.of(register)
  var ledger = Ledger(town)
  var built = List<Area>.filled(town.plots.size, 0)
  for building in register.buildings {
    plot = town.index_of(building.plot)
    ledger.build(plot, building.floor_area)
    built[plot] += building.floor_area
  }

  before = copy ledger
  decisions = applications.serve(edit ledger, town, register.applications, register.as_of)

  var granted = List<Area>.filled(town.plots.size, 0)
  for decision in decisions { granted[town.index_of(decision.plot)] += decision.granted }

  var plots = List<PlotStatement>()
  for index, plot in town.plots {
    plots.push(PlotStatement {
      id: plot.id,
      entitlement: plot.entitlement(),
      built: built[index],
      overbuilt: ledger.overbuilt(index),
      retained: before.available(index),
      granted: granted[index],
      remaining: ledger.available(index),
    })
  }

  Settlement { as_of: register.as_of, plots, decisions }
}
