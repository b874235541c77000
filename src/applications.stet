// Serves applications one at a time, by priority.
import time { Date }
import ./ledger { Ledger, has_same_plots, is_own, may_draw, same_plots_own_the_same }
import ./register { Application }
import ./rules { answers, granted_from, granted_on, granted_within, is_on_merits }
import ./settlement { Decision, Refusal }
import ./source { Origin, drawn }
import ./town { Plot, PlotIndex, Town }
import ./units { Area }

// Whether the decision at this turn had all that its plot could draw before any was served, less at
// most the earlier grants on parts of the same original plot. No more than it left remains `after`.
pub spec fn had_its_turn(
  town: Town,
  before: Ledger,
  after: Ledger,
  decisions: [Decision],
  turn: Int,
) -> Bool {
  decision = decisions.get(turn) else return false
  plot = town.position(decision.plot)
  not is_on_merits(decision)
    or (may_draw(before.accounts, plot)
          - granted_within(town, decisions[..turn], town.original(plot))
        <= decision.available.units
      and may_draw(after.accounts, plot) <= decision.available.units - decision.granted.units)
}

// Whether the decisions' grants, and nothing else, lead from one ledger to the other.
pub spec fn is_granted(town: Town, before: Ledger, after: Ledger, decisions: [Decision]) -> Bool {
  has_same_plots(after.accounts, before.accounts)
    and (every plot, account in before.accounts {
      after.accounts[plot].uncovered == account.uncovered
        and granted_on(town, decisions, plot)
          <= may_draw(before.accounts, plot) - may_draw(after.accounts, plot)
          <= granted_within(town, decisions, account.original)
    })
    and (every original: PlotIndex {
      after.balance_of(original)
        == before.balance_of(original) - granted_within(town, decisions, original)
    })
    and (every origin: Origin {
      after.spare_from(origin) == before.spare_from(origin) - granted_from(decisions, origin)
    })
    and (every decision in decisions {
      every draw in decision.sources {
        is_own(before.accounts, town.position(decision.plot), draw.origin)
      }
    })
}

pub fn serve(
  edit ledger: Ledger,
  town: Town,
  applications: [Application],
  as_of: Date,
) -> List<Decision> {
  proved require ledger.follows(town)

  // Every square meter that's granted leaves the ledger, and is matched by a source.
  claim result.size == applications.size
  claim ledger.balance() == (old ledger).balance() - result.sum(decision => decision.granted.units)
  claim every decision in result { drawn(decision.sources) == decision.granted.units }

  // The decisions answer the applications in the order of serving.
  claim every turn, application in in_serving_order(applications) {
    answers(result[turn], application, town, as_of)
  }

  // An application loses area only to those before it, and none that it's denied is left in the
  // end.
  claim every turn in 0..result.size { had_its_turn(town, old ledger, ledger, result, turn) }

  claim is_granted(town, old ledger, ledger, result)

  var decisions = List<Decision>()
  queue = in_serving_order(applications)
  for at, application in queue {
    invariant decisions.size == at
    invariant every turn in 0..at { answers(decisions[turn], queue[turn], town, as_of) }
    invariant is_granted(town, old ledger, ledger, decisions)
    invariant every turn in 0..at { had_its_turn(town, old ledger, ledger, decisions, turn) }

    spec before = ledger
    decision = decide(edit ledger, town, application, as_of)
    prove every draw in decision.sources {
      is_own((old ledger).accounts, town.position(decision.plot), draw.origin)
    } by {
      same_plots_own_the_same(
        before.accounts,
        (old ledger).accounts,
        town.position(decision.plot),
        draw.origin,
      )
    }

    decisions.push(decision)
  }

  decisions
}

// The sort is stable, so applications that tie stay in the register's order.
pub fn in_serving_order(applications: [Application]) -> List<Application> {
  claim is_permutation(result, applications)
  claim every later in 0..result.size {
    every earlier in 0..later {
      result[earlier].priority < result[later].priority
        or (result[earlier].priority == result[later].priority
          and result[earlier].filed <= result[later].filed)
    }
  }

  claim every later in 0..result.size {
    every earlier in 0..later {
      if result[earlier].priority == result[later].priority
          and result[earlier].filed == result[later].filed {
        appears_before(applications, result[earlier], result[later])
      }
    }
  }

  applications.sorted_by(application => (application.priority, application.filed))
}

fn decide(edit ledger: Ledger, town: Town, application: Application, as_of: Date) -> Decision {
  proved require ledger.follows(town)
  claim ledger.balance() == (old ledger).balance() - result.granted.units
  claim drawn(result.sources) == result.granted.units
  claim result.granted <= application.floor_area
  claim if result.refusal is not none { result.granted == 0 and identical(ledger, old ledger) }

  // It's refused for lack of area only if its plot can't draw the least that it needs.
  claim if result.refusal is none | some(:too_little_area) {
    result.available.units == may_draw((old ledger).accounts, town.position(application.plot))
      and (result.refusal is none)
        == (result.available >= (application.minimum else application.floor_area))
  }

  claim if result.refusal is none {
    result.granted == min(application.floor_area, result.available)
  }

  claim every draw in result.sources {
    is_own((old ledger).accounts, town.position(application.plot), draw.origin)
  }

  claim answers(result, application, town, as_of)
  claim is_granted(town, old ledger, ledger, [result])

  decision = Decision {
    application: application.id,
    plot: application.plot,
    requested: application.floor_area,
  }

  plot = town.index_of(application.plot)
  if inadmissible(application, town.plots[plot], as_of) is some(refusal) {
    return Decision { ..decision, refusal }
  }

  available = ledger.available(plot)
  granted = grantable(application, available)
    else return Decision { ..decision, available, refusal: :too_little_area }

  Decision { ..decision, available, granted, sources: ledger.grant(plot, application.id, granted) }
}

fn inadmissible(application: Application, plot: Plot, as_of: Date) -> Refusal? {
  if application.filed > as_of { return :not_yet_filed }
  if not plot.is_created_by(as_of) { return :plot_not_yet_created }
  if plot.is_divided_by(as_of) { return :plot_divided }
  none
}

fn grantable(application: Application, available: Area) -> Area? {
  least = application.minimum else application.floor_area
  if available >= least { min(available, application.floor_area) } else { none }
}
