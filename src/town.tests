import ./register { Application, Building }
import ./samples { application, building, dated, division, kept, town_of, transfer, until, year }

fn problem_in(register: Register) -> Text {
  _ = Town.of(register) catch problem { return "{problem}" }
  "none"
}

test "an entitlement is rounded down" {
  town = Town.of(town_of([("A", 1000), ("B", 333.33), ("C", 0.01)]))
  expect town.plots.map(plot => plot.entitlement()) == [500, 166.66, 0]
}

test "an id may be used once for each kind of entry" {
  town = town_of([("A", 1000)])
  project = application("A", "A", 10)
  expect problem_in(Register { ..town, applications: [project] }) == "none"
  expect problem_in(Register { ..town, applications: [project, project] })
    == "application A is listed twice"
  expect problem_in(Register { ..town, buildings: [building("A", 1), building("A", 2)] })
    == "building house on A is listed twice"
  expect problem_in(Register { ..town, zones: town.zones + town.zones })
    == "zone W2 is listed twice"
  expect problem_in(town_of([("A", 1), ("A", 2)])) == "plot A is listed twice"
}

test "whatever an entry names has to be listed" {
  town = town_of([("A", 1000)])
  expect problem_in(Register { ..town, zones: [] }) == "plot A names zone W2, which isn't listed"
  expect problem_in(Register { ..town, buildings: [building("X", 1)] })
    == "building house on X names plot X, which isn't listed"
  expect problem_in(Register { ..town, applications: [application("shed", "X", 1)] })
    == "application shed names plot X, which isn't listed"
}

test "borders and transfers name listed plots" {
  town = town_of([("A", 1000)])
  expect problem_in(Register { ..town, adjoining: [("A", "X")] })
    == "border A/X names plot X, which isn't listed"
  expect problem_in(Register { ..town, adjoining: [("A", "A")] }) == "plot A can't adjoin itself"
  gift = each(transfer("T", 2020, "A", "X", 1), transfer("T", 2020, "X", "A", 1))
  expect problem_in(Register { ..town, transfers: [gift] })
    == "transfer T names plot X, which isn't listed"
  expect problem_in(Register { ..town, transfers: [gift, gift] }) == "transfer T is listed twice"
}

test "a division has to split an existing plot's land exactly, and only once" {
  town = town_of([("P", 1000)])
  halves = division("P", 2010, [("A", 500), ("B", 500)])
  expect problem_in(Register {
    ..town,
    divisions: [division("P", 2010, [("A", 500), ("B", 500.01)])],
  }) == "plot P has 1000.00 m² of land, but its parts have 1000.01 m²"

  expect problem_in(Register { ..town, divisions: [halves, halves] })
    == "division P is listed twice"
  expect problem_in(Register { ..town, divisions: [division("P", 2010, [("A", 500), ("P", 500)])] })
    == "plot P is listed twice"
  expect problem_in(Register {
    ..town,
    divisions: [halves, division("A", 2009, [("C", 1), ("D", 499)])],
  }) == "plot A is divided, but no such plot exists by then"

  expect problem_in(Register { ..town, divisions: [halves], buildings: [building("P", 1)] })
    == "building house on P has to name the part of plot P that it stands on"
}

test "a part's border is also the old plot's, but not the other way around" {
  town = Town.of(Register {
    ..town_of([("P", 2), ("Q", 2), ("R", 2)]),
    divisions: [
      division("Q", 2020, [("C", 1), ("D", 1)]),
      division("P", 2010, [("A", 1), ("B", 1)]),
    ],
    adjoining: [("A", "C"), ("R", "P")],
  })

  for (one, other) in [("A", "C"), ("Q", "A"), ("P", "Q"), ("P", "R")] {
    expect town.adjoins(town.index_of(one), town.index_of(other))
  }

  for (one, other) in [("A", "B"), ("A", "D"), ("B", "Q"), ("A", "R")] {
    expect not town.adjoins(town.index_of(one), town.index_of(other))
  }
}

test "a division can't lose land" {
  divisions: List<Division> = [division("P", 2010, [("A", 500), ("B", 499.99)])]
  expect problem_in(Register { ..town_of([("P", 1000)]), divisions })
    == "plot P has 1000.00 m² of land, but its parts have 999.99 m²"
}

test "a building may name a divided plot only if it's gone by the day of the division" {
  town = Register {
    ..town_of([("P", 1000)]),
    divisions: [division("P", 2010, [("A", 500), ("B", 500)])],
  }

  mill = building("P", 1)
  early = Building { ..mill, demolished: year(each(2009, 2010)) }
  expect problem_in(Register { ..town, buildings: [early] }) == "none"
  expect problem_in(Register { ..town, buildings: [Building { ..mill, demolished: year(2011) }] })
    == "building house on P has to name the part of plot P that it stands on"
}

test "an application names each building that it replaces once, and only listed ones" {
  (replaces, problem): (List<Id>, Text) = each(
    ([], "none"),
    (["house on A"], "none"),
    (["house on A", "barn"], "application villa names building barn, which isn't listed"),
    (["house on A", "house on A"], "application villa names building house on A twice"),
  )

  expect problem_in(Register {
    ..town_of([("A", 1000)]),
    buildings: [building("A", 1)],
    applications: [Application { ..application("villa", "A", 10), replaces }],
  }) == problem
}

// P is divided into A and B in 2030, and A into C and D in 2031.
fn problem_with(take buildings: List<Building>) -> Text {
  problem_in(Register {
    ..town_of([("P", 4), ("Q", 4)]),
    as_of: year(each(2000, 2027, 2040)),
    divisions: [
      division("P", 2030, [("A", 2), ("B", 2)]),
      division("A", 2031, [("C", 1), ("D", 1)]),
    ],
    buildings,
  })
}

test "a building names each one that it replaces once, and only listed ones that are older" {
  (replaces, problem): (List<Id>, Text) = each(
    (["house", "shed"], "none"),
    (["house", "barn"], "building flats names building barn, which isn't listed"),
    (["house", "house"], "building flats names building house twice"),
    (["house", "twin"], "building flats replaces building twin, which isn't older"),
    (["flats"], "building flats replaces building flats, which isn't older"),
  )

  expect problem_with([
    kept("flats", "Q", 1, 2022, replaces),
    Building { id: "house", plot: "Q", floor_area: 1 },
    dated("shed", "Q", 1, 2021),
    dated("twin", "Q", 1, each(2022, 2023)),
  ]) == problem
}

test "a building with no date can't replace another" {
  flats = Building { id: "flats", plot: "Q", floor_area: 1, replaces: ["house on Q"] }
  expect problem_with([building("Q", 1), flats])
    == "building flats replaces building house on Q, which isn't older"
}

test "a replaced building may stand anywhere on a plot that's only divided later" {
  (one, other, is_same): (Id, Id, Bool) = each(
    ("C", "C", true),
    ("C", "A", true),
    ("C", "P", true),
    ("C", "D", true),
    ("A", "B", true),
    ("P", "Q", false),
    ("C", "Q", false),
  )

  (old_plot, new_plot) = each((one, other), (other, one))
  house = dated("house", old_plot, 1, 2000)
  flats = until(kept("flats", new_plot, 1, 2022, ["house"]), 2030)
  elsewhere = "building flats replaces building house, which stands on another plot"
  expect problem_with([until(house, 2023), flats]) == if is_same { "none" } else { elsewhere }
  expect problem_with([until(house, 2022), flats]) == "none"
}

test "two parts are other plots once their division is older than the new building" {
  (other, when, is_same): (Id, Int, Bool) = each(
    ("B", 2030, true),
    ("B", 2031, false),
    ("D", 2031, true),
    ("D", 2032, false),
    ("C", 2032, true),
  )

  (old_plot, new_plot): (Id, Id) = each(("C", other), (other, "C"))
  expect problem_with([
    dated("house", old_plot, 1, 2000),
    kept("flats", new_plot, 1, when, ["house"]),
  ])
    == if is_same {
      "none"
    } else {
      "building flats replaces building house, which stands on another plot"
    }
}

test "two buildings may replace the same one in turn, but not at once" {
  house = dated("house", "Q", 1, 2000)
  flats = kept("flats", "Q", 1, 2022, ["house"])
  villa = kept("villa", "Q", 1, 2025, ["house"])
  expect problem_with([villa, house, each(flats, until(flats, 2026))])
    == "building house would be replaced by buildings flats and villa at once"
  expect problem_with([villa, house, until(flats, 2025)]) == "none"
  expect problem_with([villa, until(house, 2025), flats]) == "none"
}
