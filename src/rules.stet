// The terms in which the claims about a settlement are stated. Only proofs use them, and they share
// no helper with the code that they judge. Areas are in hundredths.
import time { Date }
import ./register { Application }
import ./settlement { Decision }
import ./source { Origin, drawn_from }
import ./town { Town }

// Whether the decision is the right one for the application, given the area that was available.
pub spec fn answers(decision: Decision, application: Application, town: Town, as_of: Date) -> Bool {
  plot = town.named(application.plot) else return false
  is_admissible = application.filed <= as_of and plot.exists_on(as_of)
  least = application.minimum else application.floor_area
  decision.application == application.id
    and decision.plot == application.plot
    and decision.requested == application.floor_area
    and is_admissible == is_on_merits(decision)
    and if is_admissible and decision.available >= least {
      decision.refusal is none
        and decision.granted == min(application.floor_area, decision.available)
    } else {
      decision.refusal is not none and decision.granted == 0 and decision.sources.is_empty()
    }
}

pub spec fn is_on_merits(decision: Decision) -> Bool {
  decision.refusal is none | some(:too_little_area)
}

// What was granted on one plot.
pub spec fn granted_on(town: Town, decisions: [Decision], plot: Int) -> Int {
  claim result >= 0

  decisions.sum(decision => if town.position(decision.plot) == plot {
    decision.granted.units
  } else {
    0
  })
}

// The same, on an original plot and all its parts.
pub spec fn granted_within(town: Town, decisions: [Decision], original: Int) -> Int {
  claim result >= 0

  decisions.sum(decision => if town.original(town.position(decision.plot)) == original {
    decision.granted.units
  } else {
    0
  })
}

// What was granted from the sources with one origin.
pub spec fn granted_from(decisions: [Decision], origin: Origin) -> Int {
  decisions.sum(decision => drawn_from(decision.sources, origin))
}
