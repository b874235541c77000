import ./floor_area { settle }
import ./register { Register }
import ./samples { application, building, grants, statement, town_of, year }
import ./settlement { PlotStatement }
import ./source { Draw, Origin }

// Plot A may carry 500, and has 200 unused.
fn on_one_plot(take applications: List<Application>) -> Register {
  Register { ..town_of([("A", 1000), ("B", 1000)]), buildings: [building("A", 300)], applications }
}

test "a grant uses what the buildings leave, and shows its source" {
  settled = settle(on_one_plot([application("annex", "A", 150)]))
  expect settled.decisions[0].sources == [Draw { area: 150, origin: Origin { land: "A" } }]
  expect statement(settled, "A") == PlotStatement {
    id: "A",
    entitlement: 500,
    received: 0,
    given: 0,
    built: 300,
    overbuilt: 0,
    retained: 200,
    granted: 150,
    remaining: 50,
  }
}

test "priority counts first, then the filing date, then the register's order" {
  register = on_one_plot([
    Application { ..application("low", "A", 100, priority: 2), filed: year(2001) },
    application("z", "A", 100),
    application("a", "A", 100),
    Application { ..application("early", "A", 100), filed: year(2020) },
  ])

  expect grants(settle(register)) == "early 100.00, z 100.00, a 0.00, low 0.00"
}

test "a refused application takes nothing and holds nobody up" {
  settled = settle(on_one_plot([application("big", "A", 200.01), application("fit", "A", 200, 2)]))
  expect grants(settled) == "big 0.00, fit 200.00"
  expect settled.decisions[0].refusal == :too_little_area and settled.decisions[0].available == 200
}

test "an application with a minimum takes what there is, down to that minimum" {
  flats = application("flats", "A", 400)
  expect grants(settle(on_one_plot([Application { ..flats, minimum: 200 }]))) == "flats 200.00"
  expect grants(settle(on_one_plot([Application { ..flats, minimum: 50 }]))) == "flats 200.00"
  expect grants(settle(on_one_plot([Application { ..flats, minimum: 200.01 }]))) == "flats 0.00"
}

test "an application that is filed after the day of the settlement gets nothing" {
  settled = settle(on_one_plot([
    Application { ..application("future", "A", 200), filed: year(9999) },
    Application { ..application("today", "A", 200, priority: 2), filed: year(2027) },
  ]))

  expect grants(settled) == "future 0.00, today 200.00"
  expect settled.decisions[0].refusal == :not_yet_filed
}

test "an overbuilt plot is granted nothing, and costs its neighbor nothing" {
  register = on_one_plot([application("shed", "A", 0.01), application("house", "B", 500)])
  settled = settle(Register { ..register, buildings: [building("A", 620)] })
  expect grants(settled) == "shed 0.00, house 500.00"
  expect statement(settled, "A").overbuilt == 120
}
