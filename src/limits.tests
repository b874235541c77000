import ./floor_area { settle }
import ./register { Register, Transfer, Zone }
import ./samples { division, moves, town_of, transfer }

// A, B and C lie in a row, and may carry 500, 400 and 500.
fn street(zone: Zone, take transfers: List<Transfer>) -> Register {
  Register {
    ..town_of([("A", 1000), ("B", 800), ("C", 1000)]),
    zones: [zone],
    adjoining: [("A", "B"), ("B", "C")],
    transfers,
  }
}

const open_zone = Zone { id: "W2", ratio: 0.5 }

test "the receiving limit counts all transfers to a plot" {
  register = street(Zone { ..open_zone, max_received_percent: 25 }, [
    transfer("T", 2020, "A", "B", 70),
    transfer("U", 2021, "C", "B", 70),
    transfer("back", 2022, "B", "A", 125),
    transfer("V", 2023, "A", "B", 1),
  ])

  expect moves(settle(register))
    == "T 70.00, U 30.00 receiving_limit, back 125.00, V 0.00 receiving_limit"
}

test "the giving limit counts all transfers from a plot" {
  register = street(Zone { ..open_zone, max_given_percent: 12.5 }, [
    transfer("T", 2020, "B", "A", 40),
    transfer("U", 2021, "B", "C", 40),
  ])

  expect moves(settle(register)) == "T 40.00, U 10.00 giving_limit"
}

test "the tightest limit is the one that is named" {
  zone = Zone { ..open_zone, max_given_percent: 50, max_received_percent: 10 }
  expect moves(settle(street(zone, [transfer("T", 2020, "A", "B", 900)])))
    == "T 40.00 receiving_limit"
}

test "area crosses between zones one for one, unless either of them forbids it" {
  is_closed = each(false, true)
  var register =
    street(open_zone, [transfer("in", 2020, "B", "C", 10), transfer("out", 2020, "C", "B", 10)])

  register.zones.push(Zone { id: "core", ratio: 2, same_zone_only: is_closed })
  register.plots[2].zone = "core"
  expect moves(settle(register))
    == if is_closed { "in 0.00 other_zone, out 0.00 other_zone" } else { "in 10.00, out 10.00" }
}

// B is cut into three unequal parts, which all adjoin A.
fn divided_street(zone: Zone, take transfers: List<Transfer>) -> Register {
  Register {
    ..street(zone, transfers),
    divisions: [division("B", 2010, [("small", 80), ("large", 560), ("middle", 160)])],
    adjoining: [("A", "small"), ("A", "large"), ("A", "middle")],
  }
}

test "parts share what is left of the giving limit by their land" {
  register = divided_street(Zone { ..open_zone, max_given_percent: 30 }, [
    transfer("before", 2000, "B", "A", 20),
    transfer("S", 2020, "small", "A", 900),
    transfer("L", 2020, "large", "A", 900),
    transfer("M", 2020, "middle", "A", 900),
  ])

  expect moves(settle(register))
    == "before 20.00, S 10.00 giving_limit, L 70.00 giving_limit, M 20.00 giving_limit"
}

test "parts share what is left of the receiving limit by their land" {
  register = divided_street(Zone { ..open_zone, max_received_percent: 30 }, [
    transfer("before", 2000, "A", "B", 20),
    transfer("S", 2020, "A", "small", 900),
    transfer("L", 2020, "A", "large", 900),
    transfer("M", 2020, "A", "middle", 900),
  ])

  expect moves(settle(register))
    == "before 20.00, S 10.00 receiving_limit, L 70.00 receiving_limit, M 20.00 receiving_limit"
}
