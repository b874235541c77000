fn land_of(size: Area) -> Source { Source(Origin { land: "A" }, size) }

test "a source gives out no more than it has" {
  var source = land_of(100)
  expect source.book(:buildings, 60.25) == 60.25
  expect source.book(:application("first"), 50) == 39.75
  expect source.book(:application("second"), 1) == 0
  expect source.unused == 0
  expect source.uses.keys() == [:buildings, :application("first")]
}

test "bookings for one use add up" {
  var source = land_of(100)
  _ = source.book(:buildings, 10)
  _ = source.book(:buildings, 15)
  expect source.uses.get(:buildings) == 25 and source.unused == 75
}

test "only what buildings use can be released" {
  var source = land_of(100)
  _ = source.book(:transfer("T"), 30)
  expect source.release(5) == 0
  _ = source.book(:buildings, 20)
  expect source.release(5) == 5 and source.release(50) == 15 and source.unused == 70
}
