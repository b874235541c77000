// What an office does when it follows README.md. Change the two together.
import ./model { are_apart }
import ./register { Building, Register }
import ./samples { day_after }
import ./settlement { Settlement }
import ./units { Id }

// The register with every grant kept as a building.
pub fn with_grants_kept(register: Register, settled: Settlement) -> Register {
  var kept = copy register
  for decision in settled.decisions.filter(decision => decision.granted > 0) {
    replaced = register.buildings.filter(building => (decision.replaces else []).has(building.id))
    newest = replaced.filter_map(building => building.date).max() else register.as_of
    date = day_after(max(newest, register.as_of))
    plot = last_part(register, decision.plot)
    beside = replaced.filter(building => not are_apart(register, building.plot, plot, date))
    kept.applications.retain(application => application.id != decision.application)
    kept.buildings.push(Building {
      id: decision.application,
      plot,
      floor_area: decision.granted,
      date,
      replaces: beside.map(building => building.id),
    })
  }

  kept
}

// A building names the part that it stands on after every division. This picks one.
fn last_part(register: Register, plot: Id) -> Id {
  division = register.divisions.first_where(division => division.plot == plot) else return plot
  last_part(register, division.parts[0].id)
}
