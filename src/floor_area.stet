// The library's entry point. It takes a register, returns a settlement, and uses no ports.
part proofs/floor_area

import time { Date }
import ./applications { had_room, in_serving_order, is_granted, is_sourced }
import ./history { History }
import ./ledger { Ledger, is_own, uncommitted_is_within_size, whole_plot_is_alone }
import ./register { Application, Register }
import ./rights { Rights }
import ./rules
import ./settlement {
  Booking, Decision, PlotStatement, Remainder, Settlement, SourceStatement, Stake, TransferOutcome,
}
import ./source { Origin, Source, drawn }
import ./town { Problem, Town, is_within_original }
import ./units { Area, Id }

pub fn settle(register: Register) -> Settlement fails Problem uses nothing {
  claim succeeds == Town.of(register) succeeds

  // Each transfer is judged once, by date. It moves area only if it's valid, across a border that
  // the register gives.
  claim if succeeds and Town.of(register) returns town {
    rules.judges_transfers(register, town, result)
  }

  // However a plot is divided, its transfers stay within the limits of its zone.
  claim if succeeds and Town.of(register) returns town {
    every original in 0..register.plots.size {
      rules.keeps_limits(town, result.transfers, original)
    }
  }

  // Applications are answered in the order of serving.
  claim if succeeds and Town.of(register) returns town {
    result.decisions.size == register.applications.size
      and every turn, application in in_serving_order(register.applications) {
        is_second = rules.comes_second(town, application, result.decisions[..turn], register.as_of)
        rules.answers(result.decisions[turn], application, town, register.as_of, is_second)
      }
  }

  // A grant's sources add up to it, and each is its plot's land or a transfer to its plot.
  claim if succeeds and Town.of(register) returns town {
    every decision in result.decisions {
      drawn(decision.sources) == decision.granted.units and every draw in decision.sources {
        rules.may_draw_on(town, result.transfers, town.position(decision.plot), draw.origin)
      }
    }
  }

  // The grants that name a source never come to more than there is of it.
  claim if succeeds and Town.of(register) returns town {
    every origin: Origin {
      rules.granted_from(result.decisions, origin)
        <= rules.supply_of(town, result.transfers, origin)
    }
  }

  // Area comes from buildings only for the one grant that replaces them.
  claim if succeeds and Town.of(register) returns town {
    every turn in 0..result.decisions.size {
      rules.replaces_alone(town, result.decisions, turn, register.as_of)
    }
  }

  // Each source is a plot's land or a transfer's area, and all of it is accounted for.
  claim if succeeds and Town.of(register) returns town {
    every source in result.sources { rules.is_accounted_for(town, result.transfers, source) }
  }

  // Each plot that exists has a statement, and no grant takes it beyond what it holds.
  claim if succeeds and Town.of(register) returns town {
    every plot in town.plots {
      not plot.exists_on(register.as_of)
        or any statement in result.plots { statement.id == plot.id }
    }
  }

  claim if succeeds and Town.of(register) returns town {
    every statement in result.plots { rules.has_true_figures(register, town, result, statement) }
  }

  claim if succeeds and Town.of(register) returns town {
    every statement in result.plots {
      rules.is_within_holding(register, town, result.decisions, statement)
    }
  }

  // Dividing a plot never creates building rights, even when a part is overbuilt, and whichever
  // projects are carried out.
  claim if succeeds and Town.of(register) returns town {
    every original in 0..register.plots.size {
      entitlement = rules.entitlement_of(town, original)
      rules.gains_nothing_by_division(register, town, result, original, entitlement)
    }
  }

  // Nor does dividing a part again, whose entitlement is the share that its own division gave it.
  claim if succeeds and Town.of(register) returns town {
    every plot, totals in history.replay(register, town).totals {
      rules.gains_nothing_by_division(register, town, result, plot, totals.entitlement.units)
    }
  }

  // An application loses area only to earlier ones, and none that it's denied is left in the end.
  claim if succeeds and Town.of(register) returns town {
    every turn, decision in result.decisions {
      every statement in result.plots {
        if statement.id == decision.plot and rules.is_on_merits(decision) {
          rules.loses_only_to_earlier(town, result.decisions, turn, statement)
        }
      }
    }
  }

  town = Town.of(register)
  past = history.replay(register, town)
  before = Rights.left_by(past, town)
  var after = copy before
  decisions = applications.serve(edit after, town, register.applications, register.as_of)

  prove every decision in decisions {
    every draw in decision.sources {
      rules.may_draw_on(town, past.transfers, town.position(decision.plot), draw.origin)
    }
  } by {
    own_sources_may_be_drawn_on(town, past, town.position(decision.plot), draw.origin)
  }

  prove every origin: Origin {
    rules.granted_from(decisions, origin) <= rules.supply_of(town, past.transfers, origin)
  } by {
    uncommitted_is_within_size(past.ledger, origin)
  }

  spec queue = in_serving_order(register.applications)
  prove every turn in 0..decisions.size {
    rules.replaces_alone(town, decisions, turn, register.as_of)
  } by {
    prove register.applications.has(queue[turn])
    answer_replaces_alone(town, queue[turn], decisions, turn, register.as_of)
  }

  prove every plot, room in before.headroom {
    every carried_out: Set<Id> {
      rules.fit_into(town, decisions, carried_out, plot, room.units)
    }
  } by {
    any_projects_fit(town, before, decisions, carried_out, plot, decisions.size)
  }

  plots = plot_statements(register, town, past, before, after, decisions)
  prove every statement in plots {
    rules.is_within_holding(register, town, decisions, statement)
  } by {
    statement_is_within_holding(register, town, past, before, after, decisions, statement)
  }

  Settlement {
    as_of: register.as_of,
    plots,
    contested: contested_remainders(town, before),
    transfers: past.transfers,
    decisions,
    sources: source_statements(town, after.ledger),
  }
}

fn plot_statements(
  register: Register,
  town: Town,
  past: History,
  before: Rights,
  after: Rights,
  decisions: [Decision],
) -> List<PlotStatement> {
  claim every statement in result {
    is_statement_of_plot(register, town, past, before, after, decisions, statement)
  }

  claim every plot in town.plots {
    not plot.exists_on(register.as_of) or any statement in result { statement.id == plot.id }
  }

  var granted = List<Area>.filled(town.plots.size, 0)
  for at, decision in decisions {
    invariant every plot, area in granted {
      area.units == rules.granted_on(town, decisions[..at], plot)
    }

    granted[town.index_of(decision.plot)] += decision.granted
  }

  left_out = town.sum_by_plot(register.buildings, building => {
    if town.kept.is_left_out(building.id) { building.floor_area } else { 0 }
  })

  var statements = List<PlotStatement>()
  for index, plot in town.plots {
    if not plot.is_created_by(register.as_of) or plot.is_divided_by(register.as_of) { continue }
    totals = past.totals[index]
    built = Area(totals.standing - left_out[index])
    if built > totals.needed() { panic("a plot's buildings need at least what's built") }
    statements.push(PlotStatement {
      id: plot.id,
      part_of: plot.parent.map(parent => town.plots[parent].id),
      entitlement: totals.entitlement,
      received: totals.received,
      given: totals.given,
      built,
      overbuilt: max(built - past.ledger.accounts[index].holding, 0),
      retained: before.available(town, index),
      granted: granted[index],
      remaining: after.available(town, index),
    })
  }

  statements
}

fn contested_remainders(town: Town, rights: Rights) -> List<Remainder> {
  ledger = rights.ledger

  // The most that each plot and its parts could be granted from sources of their own.
  var own = List<Area>.filled(ledger.accounts.size, 0)
  for index, account in reverse ledger.accounts {
    headroom = max(rights.headroom[index], 0)
    own[index] = min(account.unused() + account.parts.sum(part => own[part]), headroom)
  }

  var contested = List<Remainder>()
  for index, account in ledger.accounts {
    if account.parts.is_empty() { continue }
    remainder = ledger.available(index)
    ceiling = rights.ceiling(town, index)

    // What the parts received is contested too, if the plot has no headroom for all of it.
    is_short = ceiling < remainder + account.parts.sum(part => own[part])
    unused = if is_short { ceiling } else { remainder }
    var stakes = List<Stake>()
    for part in account.parts {
      share = min(max(ledger.accounts[part].share_left, 0), remainder)
      area = min(share + if is_short { own[part] } else { 0 }, unused)
      if area > 0 { stakes.push(Stake { part: town.plots[part].id, area }) }
    }

    if stakes.sum(stake => stake.area) > unused {
      contested.push(Remainder { plot: town.plots[index].id, unused, stakes })
    }
  }

  contested
}

fn source_statements(town: Town, ledger: Ledger) -> List<SourceStatement> {
  claim every statement in result { is_statement_of_source(town, ledger, statement) }

  var statements = List<SourceStatement>()
  for index, account in ledger.accounts {
    invariant every statement in statements { is_statement_of_source(town, ledger, statement) }

    for source in account.sources {
      statements.push(SourceStatement {
        origin: source.origin,
        held_by: town.plots[index].id,
        size: source.size,
        uses: bookings_of(source),
        unused: source.unused,
      })
    }
  }

  statements
}

fn bookings_of(source: Source) -> List<Booking> {
  claim source.unused.units + result.sum(booking => booking.area.units) == source.size.units

  bookings = source.uses.map((use, area) => Booking { use, area })
  bookings.filter(booking => booking.area > 0)
}
