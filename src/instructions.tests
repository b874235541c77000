// What an office does when it follows README.md. Change the two together.
import ./register { Building, Register }
import ./samples { day_after }
import ./settlement { Settlement }
import ./units { Id }

// The register with every grant kept as a building.
pub fn with_grants_kept(register: Register, settled: Settlement) -> Register {
  var kept = copy register
  for decision in settled.decisions.filter(decision => decision.granted > 0) {
    replaces = decision.replaces else []
    date = day_after(register.as_of)
    kept.applications.retain(application => application.id != decision.application)
    kept.buildings.push(Building {
      id: decision.application,
      plot: last_part(register, decision.plot),
      floor_area: decision.granted,
      date,
      replaces,
    })
  }

  kept
}

// A building names the part that it stands on after every division. This picks one.
fn last_part(register: Register, plot: Id) -> Id {
  division = register.divisions.first_where(division => division.plot == plot) else return plot
  last_part(register, division.parts[0].id)
}
