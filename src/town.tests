import ./register { Application, Building }
import ./samples { application, building, division, town_of, transfer, year }

fn problem_in(register: Register) -> Text {
  _ = Town.of(register) catch problem { return "{problem}" }
  "none"
}

test "an entitlement is rounded down" {
  town = Town.of(town_of([("A", 1000), ("B", 333.33), ("C", 0.01)]))
  expect town.plots.map(plot => plot.entitlement()) == [500, 166.66, 0]
}

test "an id may be used once for each kind of entry" {
  town = town_of([("A", 1000)])
  project = application("A", "A", 10)
  expect problem_in(Register { ..town, applications: [project] }) == "none"
  expect problem_in(Register { ..town, applications: [project, project] })
    == "application A is listed twice"
  expect problem_in(Register { ..town, buildings: [building("A", 1), building("A", 2)] })
    == "building house on A is listed twice"
  expect problem_in(Register { ..town, zones: town.zones + town.zones })
    == "zone W2 is listed twice"
  expect problem_in(town_of([("A", 1), ("A", 2)])) == "plot A is listed twice"
}

test "whatever an entry names has to be listed" {
  town = town_of([("A", 1000)])
  expect problem_in(Register { ..town, zones: [] }) == "plot A names zone W2, which isn't listed"
  expect problem_in(Register { ..town, buildings: [building("X", 1)] })
    == "building house on X names plot X, which isn't listed"
  expect problem_in(Register { ..town, applications: [application("shed", "X", 1)] })
    == "application shed names plot X, which isn't listed"
}

test "borders and transfers name listed plots" {
  town = town_of([("A", 1000)])
  expect problem_in(Register { ..town, adjoining: [("A", "X")] })
    == "border A/X names plot X, which isn't listed"
  expect problem_in(Register { ..town, adjoining: [("A", "A")] }) == "plot A can't adjoin itself"
  gift = each(transfer("T", 2020, "A", "X", 1), transfer("T", 2020, "X", "A", 1))
  expect problem_in(Register { ..town, transfers: [gift] })
    == "transfer T names plot X, which isn't listed"
  expect problem_in(Register { ..town, transfers: [gift, gift] }) == "transfer T is listed twice"
}

test "a division has to split an existing plot's land exactly, and only once" {
  town = town_of([("P", 1000)])
  halves = division("P", 2010, [("A", 500), ("B", 500)])
  expect problem_in(Register {
    ..town,
    divisions: [division("P", 2010, [("A", 500), ("B", 500.01)])],
  }) == "plot P has 1000.00 m² of land, but its parts have 1000.01 m²"

  expect problem_in(Register { ..town, divisions: [halves, halves] })
    == "division P is listed twice"
  expect problem_in(Register { ..town, divisions: [division("P", 2010, [("A", 500), ("P", 500)])] })
    == "plot P is listed twice"
  expect problem_in(Register {
    ..town,
    divisions: [halves, division("A", 2009, [("C", 1), ("D", 499)])],
  }) == "plot A is divided, but no such plot exists by then"

  expect problem_in(Register { ..town, divisions: [halves], buildings: [building("P", 1)] })
    == "building house on P has to name the part of plot P that it stands on"
}

test "a part's border is also the old plot's, but not the other way around" {
  town = Town.of(Register {
    ..town_of([("P", 2), ("Q", 2), ("R", 2)]),
    divisions: [
      division("Q", 2020, [("C", 1), ("D", 1)]),
      division("P", 2010, [("A", 1), ("B", 1)]),
    ],
    adjoining: [("A", "C"), ("R", "P")],
  })

  for (one, other) in [("A", "C"), ("Q", "A"), ("P", "Q"), ("P", "R")] {
    expect town.adjoins(town.index_of(one), town.index_of(other))
  }

  for (one, other) in [("A", "B"), ("A", "D"), ("B", "Q"), ("A", "R")] {
    expect not town.adjoins(town.index_of(one), town.index_of(other))
  }
}

test "a division can't lose land" {
  divisions: List<Division> = [division("P", 2010, [("A", 500), ("B", 499.99)])]
  expect problem_in(Register { ..town_of([("P", 1000)]), divisions })
    == "plot P has 1000.00 m² of land, but its parts have 999.99 m²"
}

test "a building may name a divided plot only if it's gone by the day of the division" {
  town = Register {
    ..town_of([("P", 1000)]),
    divisions: [division("P", 2010, [("A", 500), ("B", 500)])],
  }

  mill = building("P", 1)
  early = Building { ..mill, demolished: year(each(2009, 2010)) }
  expect problem_in(Register { ..town, buildings: [early] }) == "none"
  expect problem_in(Register { ..town, buildings: [Building { ..mill, demolished: year(2011) }] })
    == "building house on P has to name the part of plot P that it stands on"
}

test "an application names each building that it replaces once, and only listed ones" {
  (replaces, problem): (List<Id>, Text) = each(
    ([], "none"),
    (["house on A"], "none"),
    (["house on A", "barn"], "application villa names building barn, which isn't listed"),
    (["house on A", "house on A"], "application villa names building house on A twice"),
  )

  expect problem_in(Register {
    ..town_of([("A", 1000)]),
    buildings: [building("A", 1)],
    applications: [Application { ..application("villa", "A", 10), replaces }],
  }) == problem
}
