// What the library answers.
import json { Json }
import time { Date }
import ./source { Draw, Origin, Use }
import ./units { Area, Id }

pub data Settlement {
  as_of: Date,
  plots: List<PlotStatement>,  // The plots that exist on that day.
  contested: List<Remainder>,
  transfers: List<TransferOutcome>,  // By date.
  decisions: List<Decision>,         // In the order in which the applications were served.
  sources: List<SourceStatement>,
}

pub Settlement is Json

pub data PlotStatement {
  id: Id,
  part_of: Id? = none,
  entitlement: Area,  // What its land may carry, or a part's share of what the old plot held.
  received: Area,
  given: Area,
  built: Area,      // Without the buildings that are gone, or that another counts in place of.
  overbuilt: Area,  // How far `built` exceeds the entitlement, plus `received` and less `given`.
  retained: Area,   // The most that it could be granted, before any application was served.
  granted: Area,
  remaining: Area,  // The most that it could still be granted, with its buildings standing.
}

// What a divided plot had left before any application was served, where that's too little for all
// of its parts. Their `retained` areas overlap, and can't be added up. Area that they received
// themselves is only counted here if another part's excess leaves no room for all of it.
pub data Remainder { plot: Id, unused: Area, stakes: List<Stake> }

// The most that one part could take from a remainder.
pub data Stake { part: Id, area: Area }

pub data TransferOutcome {
  id: Id,
  date: Date,
  from: Id,
  to: Id,
  recorded: Area,
  moved: Area,
  obstacle: Obstacle? = none,  // Why less moved than was recorded.
}

pub type Obstacle =
  | not_yet_in_effect
  | plot_not_yet_created
  | plot_divided
  | not_adjoining
  | other_zone
  | too_little_unused
  | giving_limit
  | receiving_limit

pub data Decision {
  application: Id,
  plot: Id,
  requested: Area,
  available: Area = 0,  // What the plot had at the application's turn, without what it replaces.
  granted: Area = 0,
  replaces: List<Id>? = none,  // The standing buildings that a grant replaces, if there are any.
  sources: List<Draw> = [],
  refusal: Refusal? = none,
  refused_for: Id? = none,  // The named building that a refusal is about.
}

pub Decision is Json { skip refused_for }

pub type Refusal =
  | not_yet_filed
  | plot_not_yet_created
  | plot_divided
  | building_elsewhere
  | already_replaced
  | old_buildings_stand
  | too_little_area

// What became of one plot's land, or of one transfer.
pub data SourceStatement {
  origin: Origin,
  held_by: Id,
  size: Area,
  uses: List<Booking>,
  unused: Area,  // Not always free: a part's may be held back for another part's excess.
}

pub data Booking { use: Use, area: Area }
