// Serves applications one at a time, by priority.
import time { Date }
import ./ledger { Ledger }
import ./register { Application }
import ./settlement { Decision, Refusal }
import ./town { Plot, Town }
import ./units { Area }

pub fn serve(
  edit ledger: Ledger,
  town: Town,
  applications: [Application],
  as_of: Date,
) -> List<Decision> {
  var decisions = List<Decision>()
  for application in in_serving_order(applications) {
    decisions.push(decide(edit ledger, town, application, as_of))
  }

  decisions
}

// The sort is stable, so applications that tie stay in the register's order.
fn in_serving_order(applications: [Application]) -> List<Application> {
  applications.sorted_by(application => (application.priority, application.filed))
}

fn decide(edit ledger: Ledger, town: Town, application: Application, as_of: Date) -> Decision {
  decision = Decision {
    application: application.id,
    plot: application.plot,
    requested: application.floor_area,
  }

  plot = town.index_of(application.plot)
  if inadmissible(application, town.plots[plot], as_of) is some(refusal) {
    return Decision { ..decision, refusal }
  }

  available = ledger.available(plot)
  granted = grantable(application, available)
    else return Decision { ..decision, available, refusal: :too_little_area }

  Decision { ..decision, available, granted, sources: ledger.grant(plot, application.id, granted) }
}

fn inadmissible(application: Application, plot: Plot, as_of: Date) -> Refusal? {
  if application.filed > as_of { return :not_yet_filed }
  if not plot.is_created_by(as_of) { return :plot_not_yet_created }
  if plot.is_divided_by(as_of) { return :plot_divided }
  none
}

fn grantable(application: Application, available: Area) -> Area? {
  least = application.minimum else application.floor_area
  if available >= least { min(available, application.floor_area) } else { none }
}
