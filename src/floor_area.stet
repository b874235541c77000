// The library's entry point. It takes a register, returns a settlement, and uses no ports.
import time { Date }
import ./applications
import ./history { History }
import ./ledger { Ledger }
import ./register { Register }
import ./settlement {
  Booking, Decision, PlotStatement, Remainder, Settlement, SourceStatement, Stake,
}
import ./town { Problem, Town }
import ./units { Area }

pub fn settle(register: Register) -> Settlement fails Problem uses nothing {
  town = Town.of(register)
  past = history.replay(register, town)
  var ledger = copy past.ledger
  decisions = applications.serve(edit ledger, town, register.applications, register.as_of)

  Settlement {
    as_of: register.as_of,
    plots: plot_statements(town, past, ledger, decisions, register.as_of),
    contested: contested_remainders(town, past.ledger),
    transfers: past.transfers,
    decisions,
    sources: source_statements(town, ledger),
  }
}

fn plot_statements(
  town: Town,
  past: History,
  after: Ledger,
  decisions: [Decision],
  as_of: Date,
) -> List<PlotStatement> {
  var granted = List<Area>.filled(town.plots.size, 0)
  for decision in decisions { granted[town.index_of(decision.plot)] += decision.granted }

  var statements = List<PlotStatement>()
  for index, plot in town.plots {
    if not plot.is_created_by(as_of) or plot.is_divided_by(as_of) { continue }
    totals = past.totals[index]
    statements.push(PlotStatement {
      id: plot.id,
      part_of: plot.parent.map(parent => town.plots[parent].id),
      entitlement: totals.entitlement,
      received: totals.received,
      given: totals.given,
      built: totals.built,
      overbuilt: past.ledger.overbuilt(index),
      retained: past.ledger.available(index),
      granted: granted[index],
      remaining: after.available(index),
    })
  }

  statements
}

fn contested_remainders(town: Town, ledger: Ledger) -> List<Remainder> {
  var contested = List<Remainder>()
  for index, account in ledger.accounts {
    if account.parts.is_empty() { continue }
    unused = ledger.available(index)
    stakes = account.parts.filter(part => ledger.accounts[part].share_left > 0).map(part => Stake {
      part: town.plots[part].id,
      area: min(ledger.accounts[part].share_left, unused),
    })

    if stakes.sum(stake => stake.area) > unused {
      contested.push(Remainder { plot: town.plots[index].id, unused, stakes })
    }
  }

  contested
}

fn source_statements(town: Town, ledger: Ledger) -> List<SourceStatement> {
  var statements = List<SourceStatement>()
  for index, account in ledger.accounts {
    for source in account.sources {
      statements.push(SourceStatement {
        origin: source.origin,
        held_by: town.plots[index].id,
        size: source.size,
        uses: source.uses.filter_map((use, area) => if area > 0 {
          Booking { use, area }
        } else {
          none
        }),
        unused: source.unused,
      })
    }
  }

  statements
}
