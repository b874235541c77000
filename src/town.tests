import ./samples { application, building, town_of, transfer }

fn problem_in(register: Register) -> Text {
  _ = Town.of(register) catch problem { return "{problem}" }
  "none"
}

test "an entitlement is rounded down" {
  town = Town.of(town_of([("A", 1000), ("B", 333.33), ("C", 0.01)]))
  expect town.plots.map(plot => plot.entitlement()) == [500, 166.66, 0]
}

test "an id may be used once for each kind of entry" {
  town = town_of([("A", 1000)])
  project = application("A", "A", 10)
  expect problem_in(Register { ..town, applications: [project] }) == "none"
  expect problem_in(Register { ..town, applications: [project, project] })
    == "application A is listed twice"
  expect problem_in(Register { ..town, buildings: [building("A", 1), building("A", 2)] })
    == "building house on A is listed twice"
  expect problem_in(Register { ..town, zones: town.zones + town.zones })
    == "zone W2 is listed twice"
  expect problem_in(town_of([("A", 1), ("A", 2)])) == "plot A is listed twice"
}

test "whatever an entry names has to be listed" {
  town = town_of([("A", 1000)])
  expect problem_in(Register { ..town, zones: [] }) == "plot A names zone W2, which isn't listed"
  expect problem_in(Register { ..town, buildings: [building("X", 1)] })
    == "building house on X names plot X, which isn't listed"
  expect problem_in(Register { ..town, applications: [application("shed", "X", 1)] })
    == "application shed names plot X, which isn't listed"
}

test "borders and transfers name listed plots" {
  town = town_of([("A", 1000)])
  expect problem_in(Register { ..town, adjoining: [("A", "X")] })
    == "border A/X names plot X, which isn't listed"
  expect problem_in(Register { ..town, adjoining: [("A", "A")] }) == "plot A can't adjoin itself"
  gift = each(transfer("T", 2020, "A", "X", 1), transfer("T", 2020, "X", "A", 1))
  expect problem_in(Register { ..town, transfers: [gift] })
    == "transfer T names plot X, which isn't listed"
  expect problem_in(Register { ..town, transfers: [gift, gift] }) == "transfer T is listed twice"
}
