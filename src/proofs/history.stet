// What the proof of the replay says about its timeline and its steps.
part of history

spec fn events_in(register: Register) -> [Event] {
  register.buildings.map(building => Event.building(building))
    + register.divisions.map(division => Event.division(division))
    + register.transfers.map(transfer => Event.transfer(transfer))
}

spec fn date_of(event: Event) -> Date? {
  match event {
    :building(building) => building.date
    :division(division) => division.date
    :transfer(transfer) => transfer.date
  }
}

// Where an event comes among those of its day.
spec fn rank_of(event: Event) -> Int {
  match event {
    :building(_) => 0
    :division(_) => 1
    :transfer(_) => 2
  }
}

spec fn may_precede(one: Event, other: Event) -> Bool {
  day = date_of(one) else return true
  date_of(other) is some(later)
    and (day < later or (day == later and rank_of(one) <= rank_of(other)))
}
