import ./floor_area { settle }
import ./register { Application, Building, Register, Transfer }
import ./samples {
  application, building, division, grants, moves, statement, town_of, transfer, unsupported,
}
import ./settlement { Booking, Remainder, SourceStatement, Stake }
import ./source { Draw, Origin }

// P may carry 500, and is divided in 2010. The house on A needs 400 of that. N adjoins only B.
fn farm(take applications: List<Application>, take transfers: List<Transfer> = []) -> Register {
  Register {
    ..town_of([("P", 1000), ("N", 1000)]),
    divisions: [division("P", 2010, [("A", 400), ("B", 300), ("C", 300)])],
    adjoining: [("A", "B"), ("B", "C"), ("B", "N")],
    buildings: [building("A", 400)],
    transfers,
    applications,
  }
}

test "priority settles two projects that count on one remainder" {
  settled = settle(farm([application("b", "B", 100, priority: 2), application("c", "C", 100)]))
  expect grants(settled) == "c 100.00, b 0.00"
  expect settled.plots.map(plot => plot.id) == ["N", "A", "B", "C"]
  expect statement(settled, "A").overbuilt == 200 and statement(settled, "A").part_of == "P"
  expect statement(settled, "B").entitlement == 150 and statement(settled, "B").retained == 100
}

test "transfers from before a division bind and benefit its parts" {
  gave = settle(farm([], [transfer("T", 2000, "P", "N", 60)]))
  expect statement(gave, "B").entitlement == 132 and statement(gave, "B").retained == 40

  received = settle(farm([application("c", "C", 180)], [transfer("T", 2000, "N", "P", 100)]))
  expect received.decisions[0].sources == [
    Draw { area: 100, origin: Origin { land: "P" } },
    Draw { area: 80, origin: Origin { land: "N", transfer: "T" } },
  ]
}

test "a transfer needs two plots that exist and adjoin on its date" {
  settled = settle(
    farm(
      [],
      [
        transfer("early", 2009, "N", "B", 10),
        transfer("late", 2010, "N", "P", 10),
        transfer("far", 2010, "N", "C", 10),
        transfer("near", 2010, "N", "B", 10),
      ],
    )
  )

  expect moves(settled)
    == "early 0.00 plot_not_yet_created, late 0.00 plot_divided, far 0.00 not_adjoining, near 10.00"
}

test "an application has to name a plot that exists on the day of the settlement" {
  var register = farm([application("whole", "P", 10), application("part", "B", 10)])
  expect settle(register).decisions.map(decision => decision.refusal) == [:plot_divided, none]

  register.divisions[0].date = samples.year(2028)
  before = settle(register)
  expect before.decisions.map(decision => decision.refusal) == [none, :plot_not_yet_created]
  expect statement(before, "P").retained == 100
}

test "dividing a plot doesn't renew its limit" {
  var register = farm([], [transfer("T", 2000, "N", "P", 90), transfer("U", 2020, "N", "B", 90)])
  register.zones[0].max_received_percent = 20
  expect moves(settle(register)) == "T 90.00, U 3.00 receiving_limit"
}

test "a remainder is listed as contested only if it's too small for all its parts" {
  var register = farm([])
  stakes: List<Stake> = [Stake { part: "B", area: 100 }, Stake { part: "C", area: 100 }]
  expect settle(register).contested == [Remainder { plot: "P", unused: 100, stakes }]

  register.buildings[0].floor_area = each(200, 500)
  expect settle(register).contested == []
}

test "the settlement accounts for every square meter of each source" {
  settled = settle(farm([application("c", "C", 50)], [transfer("T", 2020, "B", "N", 30)]))
  expect settled.sources.map(source => (source.held_by, source.origin.land, source.size))
    == [("P", "P", 500), ("N", "N", 500), ("N", "P", 30)]
  expect settled.sources[0] == SourceStatement {
    origin: Origin { land: "P" },
    held_by: "P",
    size: 500,
    uses: [
      Booking { use: :buildings, area: 400 },
      Booking { use: :transfer("T"), area: 30 },
      Booking { use: :application("c"), area: 50 },
    ],
    unused: 20,
  }
}

// The house on A uses all of P's land, and 60 of the 100 that P received. Then A receives 80.
fn repaid_farm(take applications: List<Application>, take later: List<Transfer>) -> Register {
  Register {
    ..farm(
      applications,
      [transfer("T", 2000, "N", "P", 100), transfer("U", 2020, "N", "A", 80)] + later,
    ),
    adjoining: [("A", "N"), ("B", "N")],
    buildings: [building("A", 560)],
  }
}

test "an overbuilt part gives back received area before the old plot's land" {
  settled = settle(repaid_farm([application("c", "C", 120)], []))
  expect settled.decisions[0].sources == [
    Draw { area: 20, origin: Origin { land: "P" } },
    Draw { area: 100, origin: Origin { land: "N", transfer: "T" } },
  ]
}

test "of what an overbuilt part gives back, only the old plot's land can be transferred" {
  settled = settle(repaid_farm([], [transfer("V", 2021, "B", "N", 120)]))
  expect moves(settled) == "T 100.00, U 80.00, V 20.00 too_little_unused"
}

test "a source that no building uses any more lists no use" {
  received = settle(repaid_farm([], [])).sources[1]
  expect received.origin.transfer == "T" and received.uses == [] and received.unused == 100
}

test "a part that's divided again has a contested remainder of its own" {
  var register = farm([])
  register.divisions.push(division("B", 2015, [("B1", 100), ("B2", 100), ("B3", 100)]))
  register.buildings.push(building("B3", 50))
  settled = settle(register)
  expect statement(settled, "B1").part_of == "B"
  expect settled.contested == [
    Remainder {
      plot: "P",
      unused: 50,
      stakes: [Stake { part: "B", area: 50 }, Stake { part: "C", area: 50 }],
    },
    Remainder {
      plot: "B",
      unused: 50,
      stakes: [Stake { part: "B1", area: 50 }, Stake { part: "B2", area: 50 }],
    },
  ]
}

test "of two buildings of one day, the one that's listed first gets the remainder" {
  (first, second) = each(("B", "C"), ("C", "B"))
  var register = farm([])
  for plot in [first, second] {
    register.buildings.push(Building { ..building(plot, 80), date: samples.year(2020) })
  }

  expect unsupported(register).get(first) == 0 and unsupported(register).get(second) == 60
  expect statement(settle(register), second).overbuilt == 0
}

test "an overbuilt plot gains nothing by cutting off a strip and buying area for that" {
  whole = Register {
    ..town_of([("P", 1000), ("N", 1000)]),
    adjoining: [("P", "N")],
    buildings: [building("P", 800)],
    transfers: [transfer("T", 2020, "N", "P", 400)],
    applications: [Application { ..application("annex", "P", 400), minimum: 1 }],
  }

  divided = Register {
    ..whole,
    divisions: [division("P", 2010, [("A", 999), ("strip", 1)])],
    adjoining: [("strip", "N")],
    buildings: [building("A", 800)],
    transfers: [transfer("T", 2020, "N", "strip", 400)],
    applications: [Application { ..whole.applications[0], plot: "strip" }],
  }

  settled = settle(each(whole, divided))
  expect grants(settled) == "annex 100.00"
  expect statement(settled, settled.decisions[0].plot).retained == 100
}

test "a transfer between two parts doesn't shield area from a later building" {
  settled = settle(Register {
    ..town_of([("P", 1000)]),
    divisions: [division("P", 2010, [("A", 500), ("B", 500)])],
    adjoining: [("A", "B")],
    buildings: [Building { ..building("A", 500), date: samples.year(2021) }],
    transfers: [transfer("T", 2020, "A", "B", 250)],
    applications: [application("b", "B", 0.01)],
  })

  expect moves(settled) == "T 250.00" and grants(settled) == "b 0.00"
}

test "an overbuilt part gains nothing by being divided again" {
  // A holds 200, and 150 more once A2 has received it. Its house needs 300 of that.
  settled = settle(Register {
    ..farm([Application { ..application("a2", "A2", 150), minimum: 1 }]),
    divisions: farm([]).divisions + [division("A", 2015, [("A1", 200), ("A2", 200)])],
    adjoining: [("A2", "N")],
    buildings: [building("A1", 300)],
    transfers: [transfer("T", 2020, "N", "A2", 150)],
  })

  expect grants(settled) == "a2 50.00"
}

test "parts compete by priority for what an overbuilt plot leaves of the area that they received" {
  // The house needs 100 more than all of P's land, which leaves 80 of the 180 that came in.
  settled = settle(Register {
    ..farm(
      [application("b", "B", 60, priority: 2), application("c", "C", 60)],
      [transfer("T", 2020, "N", "B", 110), transfer("U", 2021, "N", "C", 70)],
    ),
    adjoining: [("B", "N"), ("C", "N")],
    buildings: [building("A", 600)],
  })

  stakes: List<Stake> = [Stake { part: "B", area: 80 }, Stake { part: "C", area: 70 }]
  expect settled.contested == [Remainder { plot: "P", unused: 80, stakes }]
  expect grants(settled) == "c 60.00, b 0.00" and statement(settled, "B").remaining == 20
}

test "a part has all that it received again once the other part's excess is made good" {
  settled = settle(Register {
    ..farm([], [transfer("T", 2020, "N", "B", 110), transfer("U", 2021, "N", "A", 100)]),
    adjoining: [("A", "N"), ("B", "N")],
    buildings: [building("A", 600)],
  })

  expect statement(settled, "B").retained == 110
}
