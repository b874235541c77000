// A source is a fixed amount of floor area, with a record of what each square meter of it is used
// for. All floor area in a town is in some source.
import ./units { Area, Id }

// Floor area arises from a plot's land, and may have reached another plot by a transfer.
pub data Origin { land: Id, transfer: Id? = none }

pub type Use = buildings | transfer(Id) | application(Id)

// Floor area that was taken from one source.
pub data Draw { area: Area, origin: Origin }

pub fn total(draws: [Draw]) -> Area {
  claim result.units == drawn(draws)

  draws.sum(draw => draw.area)
}

// The total in hundredths, for claims, whose sums can't overflow.
pub spec fn drawn(draws: [Draw]) -> Int { draws.sum(draw => draw.area.units) }

pub type Source {
  pub readonly origin: Origin,
  pub readonly size: Area,
  pub readonly unused: Area,
  pub readonly uses: Map<Use, Area>,
}
  // Each square meter is either unused or has exactly one use.
  claim @unused + @uses.values().sum() == @size

pub fn Source.new(take origin: Origin, size: Area) -> Source {
  Source { origin, size, unused: size, uses: Map() }
}

// Books as much of `wanted` as is still unused, and returns how much that was.
pub fn Source.book(edit self, use: Use, wanted: Area) -> Area {
  claim result == min(wanted, old @unused) and @unused == old @unused - result
  claim @size == old @size and @origin == old @origin

  area = min(wanted, @unused)
  if area > 0 {
    @unused -= area
    @uses.get_or_insert(use, 0) += area
  }

  area
}

// Frees as much of `wanted` as is booked for existing buildings, and returns how much that was.
// Transfers and grants are final.
pub fn Source.release(edit self, wanted: Area) -> Area {
  claim result <= wanted and @unused == old @unused + result
  claim @size == old @size and @origin == old @origin

  edit booked = @uses.get(:buildings) else return 0
  area = min(wanted, booked)
  booked -= area
  @unused += area
  area
}
