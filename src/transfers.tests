import ./floor_area { settle }
import ./register { Application, Building, Register, Transfer }
import ./samples { application, building, grants, moves, statement, town_of, transfer, year }
import ./source { Draw, Origin }

// A, B and C lie in a row, and each may carry 500. B has 200 unused.
fn street(take transfers: List<Transfer>, take applications: List<Application> = []) -> Register {
  Register {
    ..town_of([("A", 1000), ("B", 1000), ("C", 1000)]),
    adjoining: [("A", "B"), ("B", "C")],
    buildings: [building("B", 300)],
    transfers,
    applications,
  }
}

test "transferred area is the neighbor's to build on, and no longer the giver's" {
  settled = settle(
    street(
      [transfer("T", 2020, "B", "A", 150)],
      [application("annex", "B", 100), application("flats", "A", 600, priority: 2)],
    )
  )

  expect grants(settled) == "annex 0.00, flats 600.00"
  expect settled.decisions[1].sources == [
    Draw { area: 500, origin: Origin { land: "A" } },
    Draw { area: 100, origin: Origin { land: "B", transfer: "T" } },
  ]
  expect statement(settled, "A").received == 150 and statement(settled, "A").remaining == 50
  expect statement(settled, "B").given == 150 and statement(settled, "B").retained == 50
}

test "area that is sold twice goes to the earlier transfer" {
  settled = settle(street([
    transfer("second", 2021, "B", "A", 150),
    transfer("first", 2020, "B", "C", 150),
    transfer("third", 2021, "B", "C", 150),
  ]))

  expect moves(settled)
    == "first 150.00, second 50.00 too_little_unused, third 0.00 too_little_unused"
}

test "only a neighbor can receive area" {
  settled = settle(street([transfer("T", 2020, "A", each("A", "C"), 10)]))
  expect moves(settled) == "T 0.00 not_adjoining"
}

test "received area can't be passed on" {
  settled =
    settle(street([transfer("in", 2020, "A", "B", 500), transfer("on", 2021, "B", "C", 500)]))
  expect moves(settled) == "in 500.00, on 200.00 too_little_unused"
}

test "a transfer counts from its date" {
  settled = settle(street([transfer("T", 2027, "B", "A", 10), transfer("U", 2028, "B", "A", 10)]))
  expect moves(settled) == "T 10.00, U 0.00 not_yet_in_effect"
}

test "received area first covers what is overbuilt" {
  register = street([transfer("T", 2020, "B", "A", 150)])
  settled = settle(Register { ..register, buildings: [building("A", 620)] })
  expect statement(settled, "A").overbuilt == 0 and statement(settled, "A").retained == 30
}

test "a later building doesn't undo a transfer, but one of the same day comes first" {
  register = street([transfer("T", 2020, "B", "A", 300)])
  later = settle(Register {
    ..register,
    buildings: [Building { ..building("B", 300), date: year(2021) }],
  })

  expect moves(later) == "T 300.00" and statement(later, "B").overbuilt == 100

  same_day = settle(Register {
    ..register,
    buildings: [Building { ..building("B", 300), date: year(2020) }],
  })

  expect moves(same_day) == "T 200.00 too_little_unused" and statement(same_day, "B").overbuilt == 0
}

test "a building that is dated after the settlement still uses its area" {
  approved = Building { ..building("A", 450), date: year(2030) }
  expect statement(settle(Register { ..street([]), buildings: [approved] }), "A").retained == 50
}
