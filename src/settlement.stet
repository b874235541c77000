// What the library answers.
import json { Json }
import time { Date }
import ./ledger { Draw }
import ./units { Area, Id }

pub data Settlement {
  as_of: Date,
  plots: List<PlotStatement>,
  decisions: List<Decision>,  // In the order in which the applications were served.
}

pub Settlement is Json

pub data PlotStatement {
  id: Id,
  entitlement: Area,  // What its own land may carry.
  built: Area,
  overbuilt: Area,
  retained: Area,  // The most that it could be granted, before any application was served.
  granted: Area,
  remaining: Area,  // The most that it could still be granted.
}

pub data Decision {
  application: Id,
  plot: Id,
  requested: Area,
  available: Area = 0,  // What the plot could draw on when the application's turn came.
  granted: Area = 0,
  sources: List<Draw> = [],
  refusal: Refusal? = none,
}

pub type Refusal = not_yet_filed | too_little_area
