// Lemmas about headroom, by induction along the plots that a part was cut from.
part of rights

spec fn is_used(
  town: Town,
  before: [SquareMeters],
  after: [SquareMeters],
  plot: Int,
  area: Int,
) -> Bool {
  0 <= plot < before.size
    and before.size == town.plots.size
    and after.size == before.size
    and area >= 0
    and every other, room in before {
      after[other].units == room.units - if is_within(town.plots, plot, other) { area } else { 0 }
    }
}

proof fn least_headroom_falls(
  town: Town,
  before: [SquareMeters],
  after: [SquareMeters],
  plot: Int,
  area: Int,
  other: Int,
) {
  require is_used(town, before, after, plot, area) and 0 <= other < before.size

  spec loss = least_headroom(town, before, other) - least_headroom(town, after, other)
  claim 0 <= loss <= if town.original(other) == town.original(plot) { area } else { 0 }
  claim if is_within(town.plots, plot, other) { loss == area }

  decreases max(other, 0)

  is_within_same_original(town, plot, other)
  if town.plots[other].parent is some(parent) {
    least_headroom_falls(town, before, after, plot, area, parent)
  }
}

proof fn headroom_is_used(
  town: Town,
  before: [SquareMeters],
  after: [SquareMeters],
  plot: Int,
  area: Int,
) {
  require is_used(town, before, after, plot, area)
  claim every other in 0..before.size {
    loss = least_headroom(town, before, other) - least_headroom(town, after, other)
    0 <= loss <= (if town.original(other) == town.original(plot) { area } else { 0 })
      and (other != plot or loss == area)
  } by {
    least_headroom_falls(town, before, after, plot, area, other)
  }
}

proof fn least_headroom_is_least(town: Town, headroom: [SquareMeters], plot: Int) {
  require 0 <= plot < headroom.size
  claim every other, room in headroom {
    if is_within(town.plots, plot, other) { least_headroom(town, headroom, plot) <= room.units }
  }

  decreases plot

  if town.plots.get(plot)?.parent is some(parent) {
    least_headroom_is_least(town, headroom, parent)
  }
}
