import ./floor_area { settle }
import ./instructions { with_grants_kept }
import ./register { Application, Building, Division, Register, StatedArea }
import ./report
import ./samples {
  application, dated, day, day_after, division, figures, grants, kept, moves, neighbors, replacing,
  standing, statement, town_of, transfer, unsupported, until, year,
}
import ./units { Id }

// The estate may carry 1,000, and is divided into two equal parts in 2020.
fn estate(take buildings: List<Building>) -> Register {
  Register {
    ..town_of([("estate", 2000)]),
    divisions: [division("estate", 2020, [("east", 1000), ("west", 1000)])],
    buildings,
  }
}

fn all_it_can_get(id: Id, plot: Id, take replaces: List<Id> = []) -> Application {
  Application { ..application(id, plot, 9000), minimum: 1, replaces }
}

test "a kept replacement counts in place of the old building, before or after the division" {
  flats = kept("flats", "east", 500, each(2019, 2026, 2028), ["house"])
  settled = settle(Register {
    ..estate([standing("house", "east", 400), flats]),
    applications: [application("villa", "west", 300)],
  })

  expect figures(settled, "east") == "500.00 0.00 0.00"
  expect figures(settled, "west") == "0.00 0.00 500.00"
  expect grants(settled) == "villa 300.00"
}

test "one that's dated after the settlement counts too, and a building that's gone is ignored" {
  settled = settle(Register {
    ..neighbors([
      until(standing("house", "P", 250), 2028),
      dated("annex", "P", 50, 1990),
      until(standing("shed", each("P", "Q"), 30), 2021),
      kept("flats", "P", 380, 2029, ["house", "annex", "shed"]),
    ]),
    transfers: [transfer("T1", 2026, "P", "Q", 100)],
    applications: [all_it_can_get("garage", "P")],
  })

  expect figures(settled, "P") == "380.00 0.00 20.00"
    and figures(settled, "Q") == "0.00 0.00 600.00"
  expect moves(settled) == "T1 100.00" and grants(settled) == "garage 20.00"
}

test "demolishing the old building later frees nothing" {
  settled = settle(Register {
    ..neighbors([
      until(standing("house", "P", 300), 2024),
      kept("flats", "P", 400, 2022, ["house"]),
    ]),
    transfers: [transfer("T1", 2023, "P", "Q", 60), transfer("T2", 2025, "P", "Q", 200)],
    applications: [all_it_can_get("tower", "P", ["flats"])],
  })

  expect moves(settled) == "T1 60.00, T2 40.00 too_little_unused"
  expect figures(settled, "P") == "400.00 0.00 0.00" and grants(settled) == "tower 400.00"
  expect settled.decisions[0].sources.map(draw => (draw.area, draw.freed)) == [(400, true)]
}

test "when the consent lapses, the old building counts again, and may be replaced again" {
  settled = settle(Register {
    ..neighbors([
      standing("house", "P", 300),
      until(kept("flats", "P", 480, 2020, ["house"]), 2023),
      kept("villa", "P", 340, 2025, ["house"]),
    ]),
    transfers: [transfer("T1", 2021, "P", "Q", 100), transfer("T2", 2023, "P", "Q", 100)],
    applications: [all_it_can_get("garage", "P")],
  })

  expect moves(settled) == "T1 20.00 too_little_unused, T2 100.00"
  expect figures(settled, "P") == "340.00 0.00 40.00" and grants(settled) == "garage 40.00"
}

test "only the old buildings that still stand count again" {
  settled = settle(neighbors([
    until(kept("flats", "P", 480, 2020, ["house", "barn"]), 2023),
    standing("house", "P", 300),
    until(standing("barn", "P", 100), each(2021, 2023)),
  ]))

  expect figures(settled, "P") == "300.00 0.00 200.00"
}

test "the old building's area stays with its plot, though another part's building lacks support" {
  register = estate([
    until(standing("house", "east", 400), each(2025, 2099)),
    dated("hall", "west", 700, 2021),
    until(kept("flats", "east", 400, 2022, ["house"]), 2023),
    kept("villa", "east", 450, 2024, ["house"]),
  ])

  // The villa lacks only what it adds.
  expect unsupported(register).get("east") == 50
  expect figures(settle(register), "east") == "450.00 0.00 0.00"
}

test "the old building and the new one may name a part and the plot that it was cut from" {
  on_part = settle(estate([
    until(standing("house", "estate", 400), 2020),
    kept("flats", "east", 450, each(2018, 2021), ["house"]),
  ]))

  expect figures(on_part, "east") == "450.00 0.00 50.00"
  expect figures(on_part, "west") == "0.00 0.00 500.00"

  on_whole = settle(estate([
    standing("house", "east", 400),
    standing("barn", "west", 100),
    until(kept("flats", "estate", 900, 2018, ["house", "barn"]), 2020),
  ]))

  expect figures(on_whole, "east") == "400.00 0.00 100.00"
  expect figures(on_whole, "west") == "100.00 0.00 400.00"
}

// P may carry 1,000, and is halved in June. Flats on east replace a house there, and a barn on
// west.
fn halved(as_of: Str, flats_date: Str) -> Register {
  halves = division("P", 2027, [("east", 1000), ("west", 1000)])
  Register {
    ..large_plot([
      standing("house", "east", 400),
      standing("barn", "west", 400),
      Building { ..kept("flats", "east", 500, 2027, ["house", "barn"]), date: day(flats_date) },
    ]),
    as_of: day(as_of),
    divisions: [Division { ..halves, date: day("2027-06-01") }],
  }
}

test "until a division takes effect, a building counts in place of old ones on any of the parts" {
  settled = settle(Register {
    ..halved("2027-01-08", each("2027-01-09", "2027-06-01")),
    applications: [
      replacing("stable", "P", 300, ["barn"]),
      Application { ..application("garage", "P", 250), minimum: 50 },
    ],
  })

  expect figures(settled, "P") == "500.00 0.00 200.00"
  expect report.text(settled).ends_with("""
    stable on P: refused 300.00, as barn is already being replaced
    garage on P: granted 200.00 of 250.00
      200.00 from the land of P

    """)
}

test "from the day of the division, an old building on another part counts again there" {
  settled = settle(Register {
    ..halved("2027-06-01", each("2027-01-09", "2027-06-01")),
    applications: [replacing("stable", "west", 450, ["barn"]), application("garage", "east", 50)],
  })

  expect figures(settled, "east") == "500.00 0.00 0.00"
  expect figures(settled, "west") == "400.00 0.00 100.00"
  expect report.text(settled).ends_with("""
    stable on west: granted 450.00 of 450.00, replacing barn
      400.00 from the land of P, freed by demolition
      50.00 from the land of P
    garage on east: refused 50.00, as 0.00 is left

    """)
}

test "a division that's dated before the new building has separated it from the old one" {
  expect settle(halved(each("2027-01-08", "2028-01-01"), "2027-06-02")) fails :on_another_plot(
    "flats",
    "barn",
  )
}

test "an old building that a division has separated from the new one may get a replacement of its own" {
  var register = halved("2028-01-01", "2027-01-09")
  stable = kept("stable", "west", 450, 2027, ["barn"])
  register.buildings.push(Building { ..stable, date: day(each("2027-06-01", "2027-06-02")) })
  expect figures(settle(register), "west") == "450.00 0.00 50.00"

  register.as_of = day("2027-01-08")
  expect figures(settle(register), "P") == "950.00 0.00 50.00"

  register.buildings[3].date = day("2027-05-31")
  expect settle(register) fails :replaced_twice("barn", "flats", "stable")
}

test "a building may be replaced once a division has separated it from its last old one" {
  var register = halved("2027-05-31", "2027-01-09")
  register.buildings[0].demolished = day("2027-02-01")
  register.applications = [replacing("tower", "P", 500, ["flats"])]
  expect settle(register).decisions[0].refusal is some(:old_buildings_stand)

  register.as_of = day("2027-06-01")
  register.applications[0].plot = "east"
  expect grants(settle(register)) == "tower 500.00"
}

test "a smaller replacement frees the difference only once the old building is demolished" {
  var register = Register {
    ..neighbors([standing("house", "P", 400), kept("cottage", "P", 150, 2022, ["house"])]),
    applications: [all_it_can_get("garage", "P")],
  }

  expect figures(settle(register), "P") == "150.00 0.00 100.00"
  expect grants(settle(register)) == "garage 100.00"

  register.buildings[0].demolished = year(2024)
  register.transfers = [transfer("T1", 2023, "P", "Q", 200), transfer("T2", 2024, "P", "Q", 200)]
  expect moves(settle(register)) == "T1 100.00 too_little_unused, T2 200.00"
  expect figures(settle(register), "P") == "150.00 0.00 50.00"
}

test "a part with a smaller replacement isn't overbuilt, but the other part has to wait" {
  settled =
    settle(estate([standing("manor", "east", 700), kept("villa", "east", 450, 2022, ["manor"])]))
  expect figures(settled, "east") == "450.00 0.00 0.00"
  expect figures(settled, "west") == "0.00 0.00 300.00"
}

test "a part that keeps to its share isn't overbuilt by another part's replaced building" {
  settled = settle(Register {
    ..estate([
      standing("mill", "east", 900),
      dated("villa", "west", 400, 2021),
      kept("cottage", "east", 300, 2028, ["mill"]),
    ]),
    applications: [application("garage", "west", 50)],
  })

  expect figures(settled, "east") == "300.00 0.00 0.00"
  expect figures(settled, "west") == "400.00 0.00 0.00"
  expect report.text(settled).ends_with("garage on west: refused 50.00, as 0.00 is left\n")
}

test "of two parts, only the one that's beyond its holding is overbuilt" {
  var register = estate([standing("mill", "east", 700), dated("villa", "west", 500, 2021)])
  expect figures(settle(register), "east") == "700.00 200.00 0.00"
  expect figures(settle(register), "west") == "500.00 0.00 0.00"

  register.plots.append(town_of([("Q", 1000)]).plots)
  register.adjoining = [("east", "Q")]
  register.transfers = [transfer("T1", 2022, "Q", "east", 50)]
  expect figures(settle(register), "east") == "700.00 150.00 0.00"
  expect figures(settle(register), "west") == "500.00 0.00 0.00"
  expect figures(settle(register), "Q") == "0.00 0.00 450.00"
}

test "a replacement of a replacement counts in place of both, until the middle one is demolished" {
  var register = neighbors([
    standing("house", "P", 100),
    kept("flats", "P", each(50, 200), 2020, ["house"]),
    kept("tower", "P", 350, 2022, ["flats"]),
  ])

  expect figures(settle(register), "P") == "350.00 0.00 150.00"
  register.buildings[1].demolished = year(2024)
  expect figures(settle(register), "P") == "450.00 0.00 50.00"
  register.buildings[0].demolished = year(each(2021, 2024, 2025))
  expect figures(settle(register), "P") == "350.00 0.00 150.00"
}

// P may carry 1,000.
fn large_plot(take buildings: List<Building>) -> Register {
  Register { ..town_of([("P", 2000)]), buildings }
}

test "of two replacements in turn only the second is built, before the first lapses or after" {
  turn = day("2027-01-09")
  settled = settle(Register {
    ..large_plot([
      Building { ..standing("house", "P", 400), demolished: each(none, turn, year(2030)) },
      Building { ..kept("cottage", "P", 150, 2025, ["house"]), demolished: turn },
      Building { ..kept("villa", "P", 450, 2027, ["house"]), date: turn },
    ]),
    as_of: each(day("2027-01-08"), turn),
    applications: [Application { ..application("school", "P", 600), minimum: 500 }],
  })

  expect figures(settled, "P") == "450.00 0.00 550.00" and grants(settled) == "school 550.00"
}

test "the plot keeps room for whichever of the replacements in turn is largest" {
  (first, second, third) = each((600, 450, 500), (450, 600, 100), (100, 150, 600), (600, 600, 600))
  settled = settle(large_plot([
    standing("house", "P", 400),
    until(kept("flats", "P", StatedArea(first), each(2020, 2028), ["house"]), 2029),
    until(kept("villa", "P", StatedArea(second), 2029, ["house"]), 2030),
    kept("tower", "P", StatedArea(third), 2031, ["house"]),
  ]))

  expect figures(settled, "P") == "{third}.00 0.00 400.00"
}

test "an old building that only the first replaces is built again, but can't be replaced yet" {
  var register = Register {
    ..large_plot([
      standing("house", "P", 300),
      standing("barn", "P", 100),
      until(kept("flats", "P", 600, 2020, ["house", "barn"]), 2028),
      kept("villa", "P", 350, 2028, ["house"]),
    ]),
    applications: [replacing("stable", "P", 10, ["barn"]), replacing("tower", "P", 10, ["flats"])],
  }

  expect figures(settle(register), "P") == "450.00 0.00 400.00"
  expect settle(register).decisions.map(decision => decision.refusal)
    == [some(:already_replaced), some(:old_buildings_stand)]

  // Two that follow the first could both be carried out, so they share its room.
  (size, retained): (StatedArea, Text) = each((250, "400.00"), (300, "350.00"))
  register.buildings.push(kept("inn", "P", size, 2029, ["barn"]))
  expect figures(settle(register), "P") == "{size + 350} 0.00 {retained}"
}

test "replacements share no room unless they replace the same building" {
  settled = settle(large_plot([
    standing("house", "P", 100),
    standing("barn", "P", 100),
    until(kept("flats", "P", 300, 2020, ["house"]), 2028),
    until(kept("hall", "P", 400, 2028, ["house", "barn"]), 2029),
    kept("inn", "P", 300, 2029, ["barn"]),
  ]))

  // The flats and the inn could both be carried out.
  expect figures(settled, "P") == "400.00 0.00 400.00"
}

test "a consent that lapses after the settlement still counts, if no other follows it" {
  settled = settle(large_plot([
    until(standing("house", "P", 100), each(2025, 2028)),
    until(kept("flats", "P", 200, 2020, ["house"]), 2030),
    kept("villa", "P", 150, 2029, ["house"]),
  ]))

  expect figures(settled, "P") == "350.00 0.00 650.00"
}

test "an application can't replace a building that a kept grant replaces" {
  var register = Register {
    ..neighbors([
      standing("house", "P", 400),
      kept("flats", "P", 500, each(2025, 2028), ["house"]),
    ]),
    transfers: [transfer("T1", 2026, "Q", "P", 200)],
    applications: [
      Application { ..application("villa", "P", 100), replaces: ["house"] },
      application("wing", "P", 200, priority: 2),
    ],
  }

  expect report.text(settle(register)).ends_with("""
    villa on P: refused 100.00, as house is already being replaced
    wing on P: granted 200.00 of 200.00
      200.00 from the land of Q, by transfer T1

    """)

  // Once the consent has lapsed, it can.
  register.buildings[1] = until(kept("flats", "P", 500, 2025, ["house"]), 2027)
  expect grants(settle(register)) == "villa 100.00, wing 200.00"
}

test "a kept building's refusal comes after the others, and names the first one in the list" {
  (replaces, reason): (List<Id>, Text) = each(
    (["shed", "villa", "flats"], "the old buildings of villa still stand"),
    (["flats", "barn"], "barn is already being replaced"),
    (["flats", "mill"], "mill stands on another plot"),
  )

  settled = settle(Register {
    ..neighbors([
      standing("house", "P", 300),
      kept("flats", "P", each(400, 300, 200), 2022, ["house"]),
      standing("barn", "P", 10),
      kept("villa", "P", 20, 2028, ["barn"]),
      standing("shed", "P", 10),
      standing("mill", "Q", 10),
    ]),
    applications: [all_it_can_get("tower", "P", replaces)],
  })

  expect report.text(settled).ends_with("tower on P: refused 9000.00, as {reason}\n")
  expect settled.decisions[0].available == 0
}

test "the area of a kept building isn't granted again when the grants are kept" {
  register = Register {
    ..neighbors([standing("shed", "P", 20), kept("flats", "P", 500, 2022, ["shed"])]),
    applications: [replacing("cottage", "P", 100, ["flats"]), application("hall", "P", 380)],
  }

  var later = with_grants_kept(register, settle(register))
  later.as_of = day_after(register.as_of)
  expect statement(settle(later), "P").granted == 0
  expect report.text(settle(register)).ends_with("""
    cottage on P: refused 100.00, as the old buildings of flats still stand
    hall on P: refused 380.00, as 0.00 is left

    """)
}

test "the last of a plot's area is granted once, if it's settled again on the same day" {
  register = Register {
    ..neighbors([standing("house", "P", 300), kept("flats", "P", 400, 2022, ["house"])]),
    applications: [replacing("tower", "P", 200, ["flats"])],
  }

  settled = settle(register)
  var again = with_grants_kept(register, settled)
  again.applications.push(application("garage", "P", 100))
  expect statement(settled, "P").granted + statement(settle(again), "P").granted == 100
}

test "a kept building can't be replaced while an old one stands, but can lapse and be revised" {
  settled = settle(Register {
    ..neighbors([
      Building { ..standing("house", "P", 300), demolished: day("2027-01-09") },
      kept("flats", "P", 400, 2022, ["house"]),
      standing("barn", "Q", 400),
      Building { ..kept("hotel", "Q", 500, 2025, ["barn"]), demolished: day("2027-01-08") },
    ]),
    as_of: day("2027-01-08"),
    applications: [
      replacing("tower", "P", 200, ["flats"]),
      replacing("loft", "P", 200, ["flats", "house"]),
      application("garage", "P", 100),
      replacing("inn", "Q", 450, ["barn"]),
    ],
  })

  expect figures(settled, "P") == "400.00 0.00 100.00"
  expect figures(settled, "Q") == "400.00 0.00 100.00"
  expect report.text(settled).ends_with("""
    tower on P: refused 200.00, as the old buildings of flats still stand
    loft on P: refused 200.00, as house is already being replaced
    garage on P: granted 100.00 of 100.00
      100.00 from the land of P
    inn on Q: granted 450.00 of 450.00, replacing barn
      400.00 from the land of Q, freed by demolition
      50.00 from the land of Q

    """)
}

test "a grant that replaces a building dated after the settlement can be kept" {
  register = Register {
    ..neighbors([dated("hall", "P", 400, 2028)]),
    applications: [replacing("flats", "P", 450, ["hall"])],
  }

  var later = with_grants_kept(register, settle(register))
  later.applications.push(application("garage", "P", 60))
  expect figures(settle(later), "P") == "450.00 0.00 50.00"
  expect grants(settle(later)) == "garage 0.00"
  expect later.buildings[1].date == day("2028-01-02")

  // The instructions warn of this.
  later.as_of = year(2029)
  later.transfers = [transfer("T1", 2028, "P", "Q", 100)]
  expect figures(settle(later), "P") == "450.00 50.00 0.00"
}

test "so can one that replaces a grant which was kept on the same day" {
  var register = Register { ..neighbors([]), applications: [application("hall", "P", 400)] }
  register = with_grants_kept(register, settle(register))
  register.applications = [replacing("flats", "P", 450, ["hall"])]
  expect figures(settle(with_grants_kept(register, settle(register))), "P") == "450.00 0.00 50.00"
}

test "a grant that's dated after a division leaves out the old buildings on other parts" {
  var register = halved("2027-01-08", "2027-01-09")
  register.buildings = [dated("hall", "east", 400, 2028), standing("barn", "west", 400)]
  register.applications = [replacing("flats", "P", 500, ["hall", "barn"])]
  var later = with_grants_kept(register, settle(register))
  expect later.buildings[2].replaces == ["hall"]
  expect figures(settle(later), "P") == "900.00 0.00 100.00"

  later.buildings[2].replaces.push("barn")
  expect settle(later) fails :on_another_plot("flats", "barn")
}

// README.md gives this as a limit.
test "a kept grant doesn't keep its sources, so a later one may name the same" {
  register = Register {
    ..neighbors([standing("house", "P", 500)], [application("annex", "P", 200)]),
    transfers: [transfer("T1", 2020, "Q", "P", 200)],
  }

  settled = settle(register)
  expect report.text(settled).ends_with("  200.00 from the land of Q, by transfer T1\n")

  var later = with_grants_kept(register, settled)
  later.applications = [replacing("flats", "P", 500, ["house"])]
  expect report.text(settle(later)).ends_with("""
    flats on P: granted 500.00 of 500.00, replacing house
      300.00 from the land of P, freed by demolition
      200.00 from the land of Q, by transfer T1, freed by demolition

    """)
}
