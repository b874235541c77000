// A source is a fixed amount of floor area, with a record of what each square meter of it is used
// for. All floor area in a town is in some source.
import json { Json }
import ./units { Area, Id }

// Floor area arises from a plot's land, and may have reached another plot by a transfer.
pub data Origin { land: Id, transfer: Id? = none }

pub type Use = buildings | transfer(Id) | application(Id)

// Floor area that was taken from one source. It's `freed` if it comes from a replaced building.
pub data Draw { area: Area, origin: Origin, freed: Bool = false }

pub Draw is Json { omits_defaults = true }

pub fn total(draws: [Draw]) -> Area {
  claim result.units == drawn(draws)

  draws.sum(draw => draw.area)
}

// The total in hundredths, for claims, whose sums can't overflow.
pub spec fn drawn(draws: [Draw]) -> Int { draws.sum(draw => draw.area.units) }

// The same, for the draws that name one origin.
pub spec fn drawn_from(draws: [Draw], origin: Origin) -> Int {
  draws.sum(draw => if draw.origin == origin { draw.area.units } else { 0 })
}

// The same, for the draws that come from replaced buildings.
pub spec fn freed_in(draws: [Draw]) -> Int {
  draws.sum(draw => if draw.freed { draw.area.units } else { 0 })
}

pub type Source {
  pub readonly origin: Origin,
  pub readonly size: Area,
  pub readonly unused: Area,
  pub readonly uses: Map<Use, Area>,
}
  // Each square meter is either unused or has exactly one use.
  claim @unused + @uses.values().sum() == @size

pub fn Source.new(take origin: Origin, size: Area) -> Source {
  Source { origin, size, unused: size, uses: Map() }
}

// What is booked for one use, in hundredths.
pub spec fn Source.booked(self, use: Use) -> Int {
  claim result >= 0

  if @uses.get(use) is some(area) { area.units } else { 0 }
}

// What is neither transferred nor granted, in hundredths.
pub spec fn Source.uncommitted(self) -> Int {
  claim 0 <= result <= @size.units

  @unused.units + @booked(:buildings)
}

// The area that supports existing buildings.
pub fn Source.for_buildings(self) -> Area {
  claim result.units == @booked(:buildings)

  @uses.get(:buildings) else 0
}

// Books as much of `wanted` as is still unused, and returns how much that was.
pub fn Source.book(edit self, use: Use, wanted: Area) -> Area {
  claim result == min(wanted, old @unused) and @unused == old @unused - result
  claim @size == old @size and @origin == old @origin
  claim @booked(use) == (old self).booked(use) + result.units
  claim every other: Use { other == use or @booked(other) == (old self).booked(other) }

  area = min(wanted, @unused)
  if area > 0 {
    @unused -= area
    @uses.get_or_insert(use, 0) += area
  }

  area
}

// Frees as much of `wanted` as is booked for existing buildings, and returns how much that was.
// Transfers and grants are final.
pub fn Source.release(edit self, wanted: Area) -> Area {
  claim result <= wanted and @unused == old @unused + result
  claim @size == old @size and @origin == old @origin
  claim result.units == min(wanted.units, (old self).booked(:buildings))
  claim @booked(:buildings) == (old self).booked(:buildings) - result.units
  claim every other: Use {
    other is :buildings or @booked(other) == (old self).booked(other)
  }

  edit booked = @uses.get(:buildings) else return 0
  area = min(wanted, booked)
  booked -= area
  @unused += area
  area
}

// Books area for an application instead of for the buildings that it replaces.
pub fn Source.hand_over(edit self, application: Id, area: Area) {
  proved require area.units <= @booked(:buildings)
  claim @size == old @size and @origin == old @origin and @unused == old @unused
  claim @booked(:buildings) == (old self).booked(:buildings) - area.units

  _ = @book(:application(application), @release(area))
}
