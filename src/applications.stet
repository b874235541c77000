// Serves applications one at a time, by priority.
import time { Date }
import ./ledger { Ledger, is_own, may_draw }
import ./register { Application }
import ./settlement { Decision, Refusal }
import ./source { drawn }
import ./town { Plot, Town }
import ./units { Area }

pub fn serve(
  edit ledger: Ledger,
  town: Town,
  applications: [Application],
  as_of: Date,
) -> List<Decision> {
  // Every square meter that's granted leaves the ledger, and is matched by a source.
  claim result.size == applications.size
  claim ledger.balance() == (old ledger).balance() - result.sum(decision => decision.granted.units)
  claim every decision in result { drawn(decision.sources) == decision.granted.units }

  var decisions = List<Decision>()
  for application in in_serving_order(applications) {
    decisions.push(decide(edit ledger, town, application, as_of))
  }

  decisions
}

// The sort is stable, so applications that tie stay in the register's order.
fn in_serving_order(applications: [Application]) -> List<Application> {
  claim is_permutation(result, applications)
  claim every later in 0..result.size {
    every earlier in 0..later {
      result[earlier].priority < result[later].priority
        or (result[earlier].priority == result[later].priority
          and result[earlier].filed <= result[later].filed)
    }
  }

  applications.sorted_by(application => (application.priority, application.filed))
}

fn decide(edit ledger: Ledger, town: Town, application: Application, as_of: Date) -> Decision {
  claim ledger.balance() == (old ledger).balance() - result.granted.units
  claim drawn(result.sources) == result.granted.units
  claim result.granted <= application.floor_area
  claim if result.refusal is not none { result.granted == 0 and identical(ledger, old ledger) }

  // It's refused for lack of area only if its plot can't draw the least that it needs.
  claim if result.refusal is none | some(:too_little_area) {
    result.available.units == may_draw((old ledger).accounts, town.index_of(application.plot))
      and (result.refusal is none)
        == (result.available >= (application.minimum else application.floor_area))
  }

  claim if result.refusal is none {
    result.granted == min(application.floor_area, result.available)
  }

  claim every draw in result.sources {
    is_own((old ledger).accounts, town.index_of(application.plot), draw.origin)
  }

  decision = Decision {
    application: application.id,
    plot: application.plot,
    requested: application.floor_area,
  }

  plot = town.index_of(application.plot)
  if inadmissible(application, town.plots[plot], as_of) is some(refusal) {
    return Decision { ..decision, refusal }
  }

  available = ledger.available(plot)
  granted = grantable(application, available)
    else return Decision { ..decision, available, refusal: :too_little_area }

  Decision { ..decision, available, granted, sources: ledger.grant(plot, application.id, granted) }
}

fn inadmissible(application: Application, plot: Plot, as_of: Date) -> Refusal? {
  if application.filed > as_of { return :not_yet_filed }
  if not plot.is_created_by(as_of) { return :plot_not_yet_created }
  if plot.is_divided_by(as_of) { return :plot_divided }
  none
}

fn grantable(application: Application, available: Area) -> Area? {
  least = application.minimum else application.floor_area
  if available >= least { min(available, application.floor_area) } else { none }
}
