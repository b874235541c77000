import ./floor_area { settle }
import ./register { Building, Register }
import ./samples {
  application, building, division, grants, moves, neighbors, standing, statement, transfer,
  unsupported, until, year,
}
import ./source { Draw, Origin }

test "a demolition frees area from its day on, unless that's after the settlement" {
  settled = settle(Register {
    ..neighbors([until(standing("house", "P", 420), 2022), until(standing("shed", "P", 30), 2028)]),
    transfers: [transfer("T1", 2020, "P", "Q", 200), transfer("T2", 2022, "P", "Q", 100)],
  })

  expect moves(settled) == "T1 50.00 too_little_unused, T2 100.00"
  expect statement(settled, "P").built == 30 and statement(settled, "P").retained == 320
}

test "a building may be gone by the day of a division, or of the settlement" {
  settled = settle(Register {
    ..neighbors([
      until(standing("mill", "P", 200), 2015),
      building("Pa", 350),
      until(standing("barn", "Pa", 450), 2027),
    ]),
    divisions: [division("P", 2015, [("Pa", 800), ("Pb", 200)])],
    adjoining: [("Pb", "Q")],
    transfers: [transfer("T1", 2020, "Q", "Pb", 400)],
    applications: [application("flats", "Pb", 450)],
  })

  expect settled.plots.map(plot => (plot.built, plot.overbuilt, plot.retained))
    == [(0, 0, 100), (350, 0, 50), (0, 0, 500)]
  expect settled.decisions[0].sources == [
    Draw { area: 400, origin: Origin { land: "Q", transfer: "T1" } },
    Draw { area: 50, origin: Origin { land: "P" } },
  ]
}

test "a building may name a part that's only cut off after it's gone" {
  settled = settle(Register {
    ..neighbors([until(standing("mill", "Pa", 500), 2010)]),
    divisions: [division("P", 2015, [("Pa", 800), ("Pb", 200)])],
    applications: [application("a", "Pa", 400), application("b", "Pb", 100)],
  })

  expect grants(settled) == "a 400.00, b 100.00"
}

test "on one day a demolition comes before a building" {
  // Had the houses come first, the mill's area would have gone to Pc, which is the first part.
  register = Register {
    ..neighbors([
      Building { ..building("Pb", 200), date: year(2020) },
      Building { ..building("Pc", 200), date: year(2020) },
      until(standing("mill", "Pa", 300), 2020),
      building("Pa", 200),
    ]),
    divisions: [division("P", 2015, [("Pa", 200), ("Pc", 400), ("Pb", 400)])],
  }

  expect unsupported(register).get("Pb") == 0 and unsupported(register).get("Pc") == 100
  expect statement(settle(register), "Pc").overbuilt == 0
}

test "a demolition renews no limit on giving or receiving" {
  var register = Register {
    ..neighbors([
      until(standing("house", "P", 400), 2021),
      until(standing("hall", "Q", 600), 2021),
    ]),
    transfers: [transfer("T1", 2020, "P", "Q", 100), transfer("T2", 2022, "P", "Q", 100)],
  }

  register.zones[0].max_given_percent = 30
  expect moves(settle(register)) == "T1 100.00, T2 50.00 giving_limit"
  register.zones[0].max_received_percent = 24
  expect moves(settle(register)) == "T1 100.00, T2 20.00 receiving_limit"
}
