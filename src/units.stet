// The names and measures that every other module shares.

// The office's name for a zone, a plot, a building, a transfer or an application.
pub type Id = Text where is_id(it), "must be printable and not blank"

fn is_id(text: Str) -> Bool {
  not text.is_blank() and not text.chars.any(char => char.is_unsafe_to_print())
}

// Exact to a hundredth, so that nothing is gained or lost by adding up.
pub type SquareMeters = Decimal(2)
pub type Area = SquareMeters where it >= 0

// Whether a share is within a hundredth of the part's exact proportion of the whole.
pub spec fn is_share_by_land(share: Area, whole: Area, lands: [Area], part: Int) -> Bool {
  land = lands.get(part) else return false
  all_land = lands.sum(each => each.units)
  (share.units - 1) * all_land < whole.units * land.units < (share.units + 1) * all_land
}

// Shares an area in proportion to land. Spare hundredths go to the shares that rounding cut most.
pub fn split_by_land(area: Area, lands: [Area]) -> List<Area> {
  claim result.size == lands.size and result.sum() == area
  claim every part, share in result { is_share_by_land(share, area, lands, part) }

  shares = SquareMeters(area).split_by_weights(lands.map(land => land.units))
    else panic("every part has some land")
  shares.map(share => Area(share))
}

test "shares add up to the whole" {
  expect split_by_land(100, [1, 1, 1]) == [33.34, 33.33, 33.33]
  expect split_by_land(100, [1, 7, 2]) == [10, 70, 20]
  expect split_by_land(0.01, [1, 2]) == [0, 0.01]
}

test "an id is printable and not blank" {
  expect is_id("1207/a") and is_id("Müller 3")
  expect not is_id(each("", "  ", "a\nb", "a\u{1b}[0m"))
}
