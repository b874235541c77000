// What a consent office supplies. The types check each value alone, and the town module checks that
// the entries fit together.
import json { Json }
import time { Date }
import ./units { Area, Id }

// These bounds are far beyond any real town's. They keep every product and total from overflowing.
pub type StatedArea = Area where 0 < it <= 1_000_000_000
pub type Ratio = Decimal(4) where 0 <= it <= 1000
pub type Percent = Decimal(2) where 0 <= it <= 100_000

pub data Register {
  as_of: Date,  // The day of the settlement.
  zones: List<Zone>,
  plots: List<Plot>,  // As they were before any division.
  divisions: List<Division> = [],
  adjoining: List<(Id, Id)> = [],  // Pairs of plots that share a border.
  buildings: List<Building> = [],
  transfers: List<Transfer> = [],
  applications: List<Application> = [],
}

pub Register is Json

pub data Zone {
  id: Id,
  ratio: Ratio,  // The floor area that each square meter of land may carry.

  // The most that a plot may give or receive in all, as a percentage of its entitlement.
  max_given_percent: Percent? = none,
  max_received_percent: Percent? = none,
  same_zone_only: Bool = false,  // No area may be transferred into this zone or out of it.
}

pub data Plot { id: Id, zone: Id, land: StatedArea }

pub data Division { plot: Id, date: Date, parts: Parts }
pub type Parts = List<Part> where it.size >= 2, "must have at least two parts"
pub data Part { id: Id, land: StatedArea }

pub data Building {
  id: Id,

  // The part that it stands on after every division, however old the building is. If it's
  // demolished by the day of a division, this may be the undivided plot.
  plot: Id,
  floor_area: StatedArea,
  date: Date? = none,  // With no date, it's older than every other record.
  demolished: Date? = none,
  replaces: List<Id> = [],  // The older buildings that it counts in place of, from its date.
} where is_in_order(date, demolished), "has to be demolished later than its date"

fn is_in_order(built: Date?, demolished: Date?) -> Bool {
  not (built is some(first) and demolished is some(last) and last <= first)
}

// A demolition takes effect at the start of its day.
pub fn Building.is_gone_by(self, day: Date) -> Bool { @demolished is some(date) and date <= day }

pub fn Building.is_older_than(self, other: Building) -> Bool {
  later = other.date else return false
  not (@date is some(date) and later <= date)
}

pub data Transfer { id: Id, date: Date, from: Id, to: Id, floor_area: StatedArea }

pub data Application {
  id: Id,
  plot: Id,
  filed: Date,
  priority: Int,  // The lowest number is served first.
  floor_area: StatedArea,
  minimum: StatedArea? = none,  // The least that the project can do with, if not all of it.
  replaces: List<Id> = [],      // The buildings that would be demolished for it.
} where (minimum else floor_area) <= floor_area, "has a minimum above its floor_area"
