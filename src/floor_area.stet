// The library's entry point. It takes a register, returns a settlement, and uses no ports.
import ./applications
import ./history
import ./register { Register }
import ./settlement { PlotStatement, Settlement }
import ./town { Problem, Town }
import ./units { Area }

pub fn settle(register: Register) -> Settlement fails Problem uses nothing {
  town = Town.of(register)
  past = history.replay(register, town)
  var ledger = copy past.ledger
  decisions = applications.serve(edit ledger, town, register.applications, register.as_of)

  var granted = List<Area>.filled(town.plots.size, 0)
  for decision in decisions { granted[town.index_of(decision.plot)] += decision.granted }

  var plots = List<PlotStatement>()
  for index, plot in town.plots {
    if not plot.is_created_by(register.as_of) or plot.is_divided_by(register.as_of) { continue }
    plots.push(PlotStatement {
      id: plot.id,
      part_of: plot.parent.map(parent => town.plots[parent].id),
      entitlement: past.totals[index].entitlement,
      received: past.totals[index].received,
      given: past.totals[index].given,
      built: past.totals[index].built,
      overbuilt: ledger.overbuilt(index),
      retained: past.ledger.available(index),
      granted: granted[index],
      remaining: ledger.available(index),
    })
  }

  Settlement { as_of: register.as_of, plots, transfers: past.transfers, decisions }
}
