import ./floor_area { settle }
import ./register { Application, Register, StatedArea }
import ./report
import ./samples {
  application, dated, division, figures, grants, neighbors, replacing, standing, statement, town_of,
  transfer, until, year,
}
import ./settlement { Booking, Settlement }
import ./units { Id }

// The report's last section.
fn served(settled: Settlement) -> Text {
  report.text(settled).cut_text("in the order served\n").1?.trim() else ""
}

fn granted_and_remaining(settled: Settlement, id: Id) -> Text {
  plot = statement(settled, id)
  "{plot.granted} {plot.remaining}"
}

test "a replacement takes the freed area first, and then unused area" {
  settled = settle(Register {
    ..neighbors(
      [standing("house", "P", 500), dated("annex", "P", 100, 2021), dated("shed", "P", 50, 2022)],
      [replacing("flats", "P", 700, ["annex", "house"]), application("garage", "P", 60)],
    ),
    transfers: [transfer("T1", 2020, "Q", "P", 300)],
  })

  expect figures(settled, "P") == "650.00 0.00 150.00"
  expect granted_and_remaining(settled, "P") == "700.00 50.00"
  expect served(settled) == """
    flats on P: granted 700.00 of 700.00, replacing annex, house
      450.00 from the land of P, freed by demolition
      150.00 from the land of Q, by transfer T1, freed by demolition
      100.00 from the land of Q, by transfer T1
    garage on P: refused 60.00, as 50.00 is left
    """

  expect settled.sources[0].uses
    == [Booking { use: :buildings, area: 50 }, Booking { use: :application("flats"), area: 450 }]
}

test "a building is replaced once, from its own plot, and keeps what its replacement doesn't take" {
  settled = settle(
    neighbors(
      [standing("house", "P", 400), standing("barn", "Q", 100)],
      [
        replacing("tower", "P", 600, ["house"]),
        replacing("cottage", "P", 150, ["house"]),
        replacing("villa", "P", 300, ["house"]),
        replacing("loft", "P", 50, ["house", "barn"]),
        replacing("annex", "P", 200, [], minimum: 50),
      ],
    )
  )

  expect figures(settled, "P") == "400.00 0.00 100.00"
  expect granted_and_remaining(settled, "P") == "250.00 0.00"
  expect served(settled) == """
    tower on P: refused 600.00, as 500.00 is left
    cottage on P: granted 150.00 of 150.00, replacing house
      150.00 from the land of P, freed by demolition
    villa on P: refused 300.00, as house is already being replaced
    loft on P: refused 50.00, as barn stands on another plot
    annex on P: granted 100.00 of 200.00
      100.00 from the land of P
    """
}

test "an overbuilt part has no right to its old size, and the other parts gain nothing yet" {
  settled = settle(Register {
    ..town_of([("orchard", 3000)]),
    divisions: [division("orchard", 2015, [("farm", 1000), ("east", 1000), ("west", 1000)])],
    buildings: [standing("farmhouse", "farm", 1100)],
    applications: [
      application("flats", "west", 250),
      replacing("manor", "farm", 1100, ["farmhouse"], minimum: 400),
      application("villa", "east", 400),
    ],
  })

  expect figures(settled, "farm") == "1100.00 600.00 0.00"
  expect granted_and_remaining(settled, "farm") == "500.00 0.00"
  expect figures(settled, "east") == "0.00 0.00 400.00"
  expect granted_and_remaining(settled, "east") == "0.00 150.00"
  expect settled.contested.map(remainder => remainder.unused) == [400]
  expect served(settled) == """
    flats on west: granted 250.00 of 250.00
      250.00 from the land of orchard
    manor on farm: granted 500.00 of 1100.00, replacing farmhouse
      500.00 from the land of orchard, freed by demolition
    villa on east: refused 400.00, as 150.00 is left
    """
}

test "a building that's gone is ignored, and an approved one can be replaced" {
  settled = settle(Register {
    ..neighbors(
      [
        until(standing("hut", "P", 40), 2019),
        standing("north", "P", 300),
        dated("south", "P", 300, 2028),
      ],
      [
        replacing("first", "P", 300, ["hut", "north"]),
        replacing("second", "P", 350, ["south"], minimum: 250),
        replacing("third", "Q", 10, ["hut"]),
      ],
    ),
    transfers: [transfer("T1", 2020, "Q", "P", 100)],
  })

  expect figures(settled, "P") == "600.00 0.00 0.00"
  expect granted_and_remaining(settled, "P") == "600.00 0.00"
  expect served(settled) == """
    first on P: granted 300.00 of 300.00, replacing north
      200.00 from the land of P, freed by demolition
      100.00 from the land of Q, by transfer T1, freed by demolition
    second on P: granted 300.00 of 350.00, replacing south
      300.00 from the land of P, freed by demolition
    third on Q: granted 10.00 of 10.00
      10.00 from the land of Q
    """
}

test "each replacement on an overbuilt plot bears all of its excess" {
  settled = settle(
    neighbors(
      [standing("north", "P", 300), standing("south", "P", 300)],
      [replacing("a", "P", 300, ["north"], 1), replacing("b", "P", 300, ["south"], 1)],
    )
  )

  expect grants(settled) == "a 200.00, b 200.00"
}

test "a refusal for a date comes first, and one for a building names the first in the list" {
  settled = settle(
    neighbors(
      [
        standing("a", "P", 10),
        standing("b", "P", 10),
        standing("c", "Q", 10),
        standing("d", "Q", 10),
      ],
      [
        Application { ..replacing("late", "P", 10, ["c"]), filed: year(2028), priority: 2 },
        replacing("both", "P", 10, ["a", "b"]),
        replacing("again", "P", 9000, ["b", "a"]),
        replacing("far", "P", 9000, ["d", "c"]),
      ],
    )
  )

  expect settled.decisions[1..].map(decision => (decision.refusal, decision.refused_for))
    == [(:already_replaced, "b"), (:building_elsewhere, "d"), (:not_yet_filed, none)]
}

test "a building stands on the undivided plot until the division, and then only on its part" {
  var register = Register {
    ..neighbors(
      [standing("house", "A", 500)],
      ["P", "B", "A"].map(plot => replacing(plot, plot, 500, ["house"], 1)),
    ),
    divisions: [division("P", 2028, [("A", 500), ("B", 500)])],
  }

  expect grants(settle(register)) == "P 500.00, B 0.00, A 0.00"
  register.divisions[0].date = year(2027)
  expect settle(register).decisions.map(decision => decision.refusal)
    == [:plot_divided, :building_elsewhere, none]
}

// A and B have shares of 250. A's house of 2021 lacks 60, and B bought 200 after it had built.
fn short_of_area(take applications: List<Application>) -> Register {
  Register {
    ..neighbors([standing("shed", "B", 100), dated("house", "A", 460, 2021)], applications),
    divisions: [division("P", 2010, [("A", 500), ("B", 500)])],
    adjoining: [("B", "Q")],
    transfers: [transfer("T", 2020, "Q", "B", 200)],
  }
}

test "a part's replacement gets the freed area that another part's building doesn't need" {
  settled = settle(short_of_area([replacing("hall", "B", 100, ["shed"])]))
  expect settled.decisions[0].available == 240
  expect served(settled) == """
    hall on B: granted 100.00 of 100.00, replacing shed
      40.00 from the land of P, freed by demolition
      60.00 from the land of Q, by transfer T
    """

  // The hall is no larger than the shed, so the undivided plot would have as much left as before.
  expect figures(settled, "B") == "100.00 0.00 140.00"
  expect granted_and_remaining(settled, "B") == "100.00 140.00"
}

test "a replacement on a part gets no more than the undivided plot would have left" {
  var register = short_of_area([replacing("hall", "B", 300, ["shed"], 1)])
  register.buildings[1].floor_area = 680
  expect grants(settle(register)) == "hall 20.00"
}

// The next two tests show a limit that README.md gives. A, B and C have shares of 500, and B's mill
// of 2021 needs as much as the whole estate may carry. Then A and C receive area.
fn estate_that_receives(house: StatedArea, for_a: StatedArea, for_c: StatedArea) -> Register {
  Register {
    ..town_of([("estate", 3000), ("Q", 3000)]),
    divisions: [division("estate", 2010, [("A", 1000), ("B", 1000), ("C", 1000)])],
    adjoining: [("A", "Q"), ("C", "Q")],
    buildings: [standing("house", "A", house), dated("mill", "B", 1500, 2021)],
    transfers: [transfer("T1", 2022, "Q", "A", for_a), transfer("T2", 2022, "Q", "C", for_c)],
  }
}

test "on an overbuilt estate that receives area, a replacement of the same size can be refused" {
  settled = settle(Register {
    ..estate_that_receives(400, for_a: 100, for_c: 600),
    applications: [replacing("villa", "A", 400, ["house"])],
  })

  expect figures(settled, "A") == "400.00 0.00 100.00"
  expect served(settled) == "villa on A: refused 400.00, as 100.00 is left"
}

test "on such an estate, a replacement of the same size can cost the next application its turn" {
  settled = settle(Register {
    ..estate_that_receives(200, for_a: 300, for_c: 300),
    applications: [
      replacing("villa", "A", 200, ["house"]),
      application("annex", "A", 300),
      application("hall", "C", 300),
    ],
  })

  expect grants(settled) == "villa 200.00, annex 0.00, hall 300.00"
  expect settled.decisions[1].available == 100
}
