// What the proof of the replay says about its timeline and its steps.
part of history

spec fn events_in(register: Register) -> [Event] {
  register.buildings
      .filter(building => not stands_on(building, register.as_of))
      .map(building => Event.demolition(building))
    + register.buildings.map(building => Event.building(building))
    + register.divisions.map(division => Event.division(division))
    + register.transfers.map(transfer => Event.transfer(transfer))
}

spec fn date_of(event: Event) -> Date? {
  match event {
    :demolition(building) => building.demolished
    :building(building) => building.date
    :division(division) => division.date
    :transfer(transfer) => transfer.date
  }
}

// Where an event comes among those of its day.
spec fn rank_of(event: Event) -> Int {
  match event {
    :demolition(_) => 0
    :building(_) => 1
    :division(_) => 2
    :transfer(_) => 3
  }
}

spec fn may_precede(one: Event, other: Event) -> Bool {
  day = date_of(one) else return true
  date_of(other) is some(later)
    and (day < later or (day == later and rank_of(one) <= rank_of(other)))
}

// What is left of an original plot's limit, among all its parts.
spec fn quota_within(town: Town, quotas: [Quota], original: Int, side: Side) -> Int {
  claim result >= 0

  range_list(0, quotas.size).sum(plot => if town.original(plot) == original {
    (quotas[plot].left(side) else 0).units
  } else {
    0
  })
}

// Where an original plot has a limit, so has each of its parts, and all that they have moved or may
// still move adds up to it.
spec fn History.counts_limits(self, town: Town, originals: Int) -> Bool {
  (every plot, quota in @quotas {
    every side: Side {
      (quota.left(side) is none) == (limit_of(town, town.original(plot), side) is none)
    }
  })
    and (every original in 0..originals {
      every side: Side {
        if limit_of(town, original, side) is some(limit) {
          moved_within(town, @transfers, original, side)
              + quota_within(town, @quotas, original, side)
            == limit
        }
      }
    })
}

proof fn one_quota_changes(
  town: Town,
  before: [Quota],
  after: [Quota],
  plot: Int,
  original: Int,
  side: Side,
) {
  require 0 <= plot < before.size and after.size == before.size
  require every other, quota in before {
    other == plot or after[other].left(side) == quota.left(side)
  }

  claim quota_within(town, after, original, side) - quota_within(town, before, original, side)
    == if town.original(plot) == original {
      (after[plot].left(side) else 0).units - (before[plot].left(side) else 0).units
    } else {
      0
    }

  sum_differs_at(
    range_list(0, before.size),
    plot,
    other => if town.original(other) == original {
      (after.get(other)?.left(side) else 0).units
    } else {
      0
    },
    other => if town.original(other) == original {
      (before.get(other)?.left(side) else 0).units
    } else {
      0
    },
  )
}

proof fn quotas_are_added(
  town: Town,
  before: [Quota],
  added: [Quota],
  owner: Int,
  original: Int,
  side: Side,
) {
  require every plot in before.size..before.size + added.size { town.original(plot) == owner }
  claim quota_within(town, before + added, original, side)
      - quota_within(town, before, original, side)
    == if owner == original { added.sum(quota => (quota.left(side) else 0).units) } else { 0 }
  decreases added.size

  if added.size > 0 {
    quotas_are_added(town, before, added[..added.size - 1], owner, original, side)
  }
}

spec fn standing_in(town: Town, events: [Event], plot: Int) -> Int {
  events.sum(event => match event {
    :demolition(building) => -floor_area_on(town, building, plot)
    :building(building) => floor_area_on(town, building, plot)
    else => 0
  })
}

proof fn what_is_gone_cancels_out(town: Town, buildings: [Building], day: Date, plot: Int) {
  spec gone = buildings.filter(building => not stands_on(building, day))
  claim standing_in(town, gone.map(building => Event.demolition(building)), plot)
      + standing_in(town, buildings.map(building => Event.building(building)), plot)
    == buildings.sum(building => if stands_on(building, day) {
      floor_area_on(town, building, plot)
    } else {
      0
    })

  decreases buildings.size

  if buildings.size > 0 {
    what_is_gone_cancels_out(town, buildings[..buildings.size - 1], day, plot)
  }
}

proof fn timeline_has_the_buildings(town: Town, register: Register, events: [Event], plot: Int) {
  require is_permutation(events, events_in(register))
  claim standing_in(town, events, plot) == standing_on(town, register, plot)

  prove standing_in(town, events, plot) == standing_in(town, events_in(register), plot)

  what_is_gone_cancels_out(town, register.buildings, register.as_of, plot)
}

proof fn quotas_are_used(
  town: Town,
  before: [Quota],
  after: [Quota],
  from: Int,
  to: Int,
  moved: Int,
) {
  require 0 <= from < before.size and 0 <= to < before.size and after.size == before.size
  require every plot, quota in before {
    after[plot].to_give?.units
        == quota.to_give.map(left => left.units - if plot == from { moved } else { 0 })
      and after[plot].to_receive?.units
        == quota.to_receive.map(left => left.units - if plot == to { moved } else { 0 })
  }

  claim every original: Size {
    every side: Side {
      party = if side is :giving { from } else { to }
      quota_within(town, after, original, side)
        == quota_within(town, before, original, side)
          - if town.original(party) == original and before[party].left(side) is not none {
            moved
          } else {
            0
          }
    }
  } by {
    one_quota_changes(town, before, after, if side is :giving { from } else { to }, original, side)
  }
}

// The parts of a divided plot take over its quota, which leaves each original plot with the same.
proof fn quotas_are_handed_over(
  town: Town,
  before: [Quota],
  emptied: [Quota],
  shares: [Quota],
  whole: Int,
) {
  require 0 <= whole < before.size and emptied.size == before.size
  require every plot, quota in before { plot == whole or emptied[plot] == quota }
  require every part in before.size..before.size + shares.size {
    town.original(part) == town.original(whole)
  }

  require every side: Side {
    (emptied[whole].left(side) else 0) == 0
      and shares.sum(share => (share.left(side) else 0).units)
        == (before[whole].left(side) else 0).units
  }

  claim every original: Size {
    every side: Side {
      quota_within(town, emptied + shares, original, side)
        == quota_within(town, before, original, side)
    }
  } by {
    one_quota_changes(town, before, emptied, whole, original, side)
    quotas_are_added(town, emptied, shares, town.original(whole), original, side)
  }
}

proof fn quota_is_opened(town: Town, before: [Quota], quota: Quota) {
  require town.original(before.size) == before.size
  claim every side: Side { quota_within(town, before, before.size, side) == 0 }
  claim every original: Size {
    every side: Side {
      quota_within(town, before + [quota], original, side)
        == quota_within(town, before, original, side)
          + if original == before.size { (quota.left(side) else 0).units } else { 0 }
    }
  }
}

// No source has the land of a plot whose account isn't open yet.
proof fn land_is_new(town: Town, history: History, plot: Int) {
  require history.ledger.accounts.size <= plot < town.plots.size
  claim if history.explains_sources(town) {
    history.ledger.size_from(Origin { land: town.plots[plot].id }) == 0
  }

  if history.explains_sources(town) {
    origin = Origin { land: town.plots[plot].id }
    prove every account in history.ledger.accounts {
      every source in account.sources { source.origin != origin }
    }
  }
}
