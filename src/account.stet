// One plot's page in the ledger.
import ./source { Draw, Origin, Source, Use, drawn, drawn_from }
import ./town { PlotIndex }
import ./units { Area, Id, SquareMeters }

pub data Account {
  // The plot's land, unless it's a part, and then each transfer that it received. When the plot is
  // divided these stay here, as a remainder that its parts draw on.
  sources: List<Source> = [],

  parent: PlotIndex? = none,  // The plot that this one was cut from.
  parts: List<PlotIndex> = [],
  original: PlotIndex,  // The plot as it was before any division.

  // The plot's entitlement or share, plus what it received, less what it gave.
  holding: Area,

  // How much more a part may draw from its parent. It's negative if its buildings need more than
  // its share, which leaves less for the other parts.
  share_left: SquareMeters = 0,

  // The floor area that stands on the plot while it's undivided, with and without a source that
  // supports it.
  covered: Area = 0,
  uncovered: Area = 0,
}

// Area that buildings no longer need: some is in the plot's own sources, and some goes back to the
// plot that it was cut from.
pub data Freed { own: Area, returned: Area }

pub fn Account.of_land(index: PlotIndex, plot: Id, entitlement: Area) -> Account {
  Account {
    sources: [Source(Origin { land: plot }, entitlement)],
    original: index,
    holding: entitlement,
  }
}

pub fn Account.unused(self) -> Area {
  claim result.units == @spare()

  @sources.sum(source => source.unused)
}

// The area of the account's own sources that supports existing buildings.
pub fn Account.for_buildings(self) -> Area {
  claim result.units == @booked(:buildings)

  @sources.sum(source => source.for_buildings())
}

// What a demolition on an undivided plot frees. It first cancels floor area that has no support,
// and then returns what the buildings took from the remainder.
pub fn Account.freed_by(self, demolished: Area) -> Freed {
  claim result.own.units + result.returned.units == max(demolished.units - @uncovered.units, 0)
  claim result.own.units <= @booked(:buildings)

  area = max(demolished - @uncovered, 0)
  if area > @covered { panic("only a building that stands is demolished") }
  returned = min(area, @covered - @for_buildings())
  Freed { own: area - returned, returned }
}

// The unused area in hundredths, for claims, whose sums can't overflow.
pub spec fn Account.spare(self) -> Int {
  claim result >= 0

  @sources.sum(source => source.unused.units)
}

// The same, for the sources with one origin.
pub spec fn Account.spare_from(self, origin: Origin) -> Int {
  claim result >= 0

  @sources.sum(source => if source.origin == origin { source.unused.units } else { 0 })
}

// The same, with the area that supports existing buildings.
pub spec fn Account.uncommitted_from(self, origin: Origin) -> Int {
  claim result >= 0

  @sources.sum(source => if source.origin == origin { source.uncommitted() } else { 0 })
}

// The size of the sources with one origin, used or not.
pub spec fn Account.size_from(self, origin: Origin) -> Int {
  @sources.sum(source => if source.origin == origin { source.size.units } else { 0 })
}

// What the account's sources have booked for one use, in hundredths.
pub spec fn Account.booked(self, use: Use) -> Int {
  claim result >= 0

  @sources.sum(source => source.booked(use))
}

// How much of an undivided plot's holding its buildings and grants leave, in hundredths. It's
// negative if the plot is overbuilt.
pub spec fn Account.room(self) -> Int { @spare() + @share_left.units - @uncovered.units }

// A part takes more than its share only when it has no unused area of its own.
pub spec fn Account.keeps_to_share(self) -> Bool { @share_left >= 0 or @spare() == 0 }

// Whether two accounts have the same sources, however those are used.
pub spec fn Account.has_sources_of(self, other: Account) -> Bool {
  @sources.size == other.sources.size and every at, source in @sources {
    source.origin == other.sources[at].origin and source.size == other.sources[at].size
  }
}

// Whether it has the other account's sources, and then one more.
pub spec fn Account.has_sources_and(self, other: Account, origin: Origin, size: Area) -> Bool {
  @sources.size == other.sources.size + 1 and every at, source in @sources {
    if at < other.sources.size {
      source.origin == other.sources[at].origin and source.size == other.sources[at].size
    } else {
      source.origin == origin and source.size == size
    }
  }
}

// Whether two accounts have the same place among the town's divisions.
pub spec fn Account.is_placed_as(self, other: Account) -> Bool {
  @parent == other.parent and @parts == other.parts and @original == other.original
}

pub spec fn Account.holds(self, origin: Origin) -> Bool {
  any source in @sources { source.origin == origin }
}

// Books as much of `wanted` as the account's own sources have, from the oldest source first.
pub fn Account.book(edit self, use: Use, wanted: Area) -> List<Draw> {
  claim drawn(result) == min(wanted.units, (old self).spare())
  claim @spare() == (old self).spare() - drawn(result)
  claim every draw in result { not draw.freed and (old self).holds(draw.origin) }
  claim identical(self, Account { ..old self, sources: @sources }) and @has_sources_of(old self)
  claim @booked(use) == (old self).booked(use) + drawn(result)

  // Each draw names the source that it came out of.
  claim every origin: Origin {
    drawn_from(result, origin) == (old self).spare_from(origin) - @spare_from(origin)
  }

  claim use is :buildings or every origin: Origin {
    drawn_from(result, origin) == (old self).uncommitted_from(origin) - @uncommitted_from(origin)
  }

  // No source is touched until the older ones are used up.
  claim every at, source in @sources {
    source.unused == (old @sources)[at].unused
      or every older in 0..at { @sources[older].unused == 0 }
  }

  var draws = List<Draw>(), missing = wanted
  for at in 0..@sources.size {
    invariant missing.units == wanted.units - drawn(draws)
    invariant every origin: Origin {
      drawn_from(draws, origin) == (old self).spare_from(origin) - @spare_from(origin)
    }

    invariant missing == 0 or every older in 0..at { @sources[older].unused == 0 }

    area = @sources[at].book(use, missing)
    if area > 0 { draws.push(Draw { area, origin: @sources[at].origin }) }
    missing -= area
  }

  draws
}

// Frees as much of `wanted` as existing buildings use here, from the newest source first, and
// returns how much that was.
pub fn Account.release(edit self, wanted: Area) -> Area {
  claim @spare() == (old self).spare() + result.units
  claim identical(self, Account { ..old self, sources: @sources }) and @has_sources_of(old self)
  claim result.units == min(wanted.units, (old self).booked(:buildings))
  claim @booked(:buildings) == (old self).booked(:buildings) - result.units

  // No source is touched until the newer ones support no building.
  claim every at, source in @sources {
    source.unused == (old @sources)[at].unused
      or every newer in at + 1..@sources.size { @sources[newer].booked(:buildings) == 0 }
  }

  var released: Area = 0
  for at in reverse 0..@sources.size {
    invariant released == wanted
      or every newer in at..@sources.size { @sources[newer].booked(:buildings) == 0 }

    released += @sources[at].release(wanted - released)
  }

  released
}

// Of the area that existing buildings use here, the newest `freed` would be given back. This books
// as much of that as is wanted for an application instead, from the oldest source first.
pub fn Account.hand_over(edit self, application: Id, freed: Area, wanted: Area) -> List<Draw> {
  require freed <= @for_buildings()
  claim drawn(result) == min(freed, wanted).units and @spare() == (old self).spare()
  claim every draw in result { draw.freed and (old self).holds(draw.origin) }
  claim identical(self, Account { ..old self, sources: @sources }) and @has_sources_of(old self)
  claim every origin: Origin {
    drawn_from(result, origin) == (old self).uncommitted_from(origin) - @uncommitted_from(origin)
  }

  var draws = List<Draw>(), staying = @for_buildings() - freed, missing = wanted
  for at in 0..@sources.size {
    spec ahead = (old @sources)[at..].sum(source => source.booked(:buildings))

    invariant every later in at..@sources.size { identical(@sources[later], (old @sources)[later]) }
    invariant missing.units == wanted.units - drawn(draws) and staying.units <= ahead
    invariant drawn(draws) + min(missing.units, ahead - staying.units) == min(freed, wanted).units

    booked = @sources[at].for_buildings()
    stays = min(booked, staying)
    area = min(booked - stays, missing)
    if area > 0 {
      @sources[at].hand_over(application, area)
      draws.push(Draw { area, origin: @sources[at].origin, freed: true })
    }

    staying -= stays
    missing -= area
  }

  draws
}
