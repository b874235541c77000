import ./register { StatedArea }
import ./samples

// Each building stands on a plot of its own name, so that a loss shows whose it is.
fn named(id: Id, floor_area: StatedArea, take replaces: List<Id> = []) -> Building {
  Building { ..samples.dated(id, id, floor_area, 2020), replaces }
}

fn by_id(buildings: [Building]) -> Map<Id, Building> {
  Map.of(buildings, building => (building.id, building))
}

fn kept_of(buildings: [Building]) -> Kept {
  var kept = Kept()
  for building in buildings { kept.add(building, building.replaces, by_id(buildings)) }

  kept
}

fn Kept.losses(edit self, buildings: [Building], gone: Int) -> Text {
  losses = @remove(buildings[gone], by_id(buildings))
  losses.map(loss => "{loss.plot} {loss.area}").join(", ")
}

test "a new building shares its old buildings' area, as far as it needs it" {
  (size, shared): (StatedArea, Area) = each((500, 450), (450, 450), (100, 100))
  buildings = [named("house", 400), named("shed", 50), named("flats", size, ["house", "shed"])]
  kept = kept_of(buildings)
  expect buildings[..].map(building => kept.shared_area(building)) == [0, 0, shared]
  expect kept.is_replaced("house") and kept.is_replaced("shed") and not kept.is_replaced("flats")
}

test "an old building's area is shared with one new building only" {
  buildings = [named("house", 400), named("flats", 500, ["house"]), named("villa", 450, ["house"])]
  var kept = kept_of(buildings)
  expect buildings[..].map(building => kept.shared_area(building)) == [0, 400, 0]
  expect kept.losses(buildings, 2) == "villa 0.00" and kept.is_replaced("house")
}

test "sharing ends when either the old building or the new one is gone" {
  buildings = [named("house", 400), named("shed", 50), named("flats", 420, ["house", "shed"])]
  var kept = kept_of(buildings)
  expect kept.losses(buildings, 1) == "shed 0.00, flats 20.00"
  expect kept.losses(buildings, 2) == "flats 400.00" and kept == Kept()
}

test "a replacement of a replacement shares the area of the larger building before it" {
  buildings = [named("house", 400), named("hut", 150, ["house"]), named("villa", 300, ["hut"])]
  var kept = kept_of(buildings)
  expect buildings[..].map(building => kept.shared_area(building)) == [0, 150, 300]
  if each(false, true) {
    expect kept.losses(buildings, 0) == "house 0.00, hut 150.00, villa 150.00"
  } else {
    expect kept.losses(buildings, 1) == "hut 150.00, villa 300.00" and not kept.is_replaced("house")
  }
}
