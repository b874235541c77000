// What an office does when it follows README.md. Change the two together.
import ./model { are_apart }
import ./register { Building, Register }
import ./samples { day_after }
import ./settlement { Decision, Settlement }
import ./units { Id }

// Each grant as a building, with no date yet.
pub fn buildings_granted(decisions: [Decision]) -> List<Building> {
  decisions.filter(decision => decision.granted > 0).map(decision => Building {
    id: decision.application,
    plot: decision.plot,
    floor_area: decision.granted,
    replaces: decision.replaces else [],
  })
}

// The register with every grant kept as a building.
pub fn with_grants_kept(register: Register, settled: Settlement) -> Register {
  var kept = copy register
  for granted in buildings_granted(settled.decisions) {
    replaced = register.buildings.filter(building => granted.replaces.has(building.id))
    newest = replaced.filter_map(building => building.date).max() else register.as_of
    date = day_after(max(newest, register.as_of))
    plot = last_part(register, granted.plot)
    beside = replaced.filter(building => not are_apart(register, building.plot, plot, date))
    kept.applications.retain(application => application.id != granted.id)
    kept.buildings.push(Building {
      ..granted,
      plot,
      date,
      replaces: beside.map(building => building.id),
    })
  }

  kept
}

// A building names the part that it stands on after every division. This picks one.
fn last_part(register: Register, plot: Id) -> Id {
  division = register.divisions.first_where(division => division.plot == plot) else return plot
  last_part(register, division.parts[0].id)
}
