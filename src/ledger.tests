import random { Rng }
import ./units { SquareMeters }

// Plot 0 may carry 500. It's divided into plots 1, 2 and 3, whose shares are 200, 150 and 150.
fn divided(built: [Area; 3]) -> Ledger {
  var ledger = Ledger()
  ledger.open("P", 500)
  ledger.build(0, built.sum())
  ledger.divide(0, [
    NewPart { share: 200, built: built[0] },
    NewPart { share: 150, built: built[1] },
    NewPart { share: 150, built: built[2] },
  ])

  ledger
}

// The floor area of the plot's buildings that has no support, or is beyond its share. A part that
// keeps to its share may have some, so this isn't a settlement's `overbuilt`.
fn Ledger.shortfall(self, plot: PlotIndex) -> Area {
  @accounts[plot].uncovered + max(-@accounts[plot].share_left, 0)
}

fn Ledger.all_available(self) -> List<Area> {
  List.filled_by(@accounts.size, plot => @available(plot))
}

test "each part keeps what is unused of its share" {
  var ledger = divided([120, 0, 150])
  expect ledger.all_available() == [230, 80, 150, 0]
  _ = ledger.grant(2, "house", 150)
  expect ledger.all_available() == [80, 80, 0, 0]
}

test "an overbuilt part leaves one remainder for the others to compete for" {
  var ledger = divided([400, 0, 0])
  expect ledger.shortfall(1) == 200 and ledger.all_available() == [100, 0, 100, 100]
  expect ledger.grant(3, "house", 70) == [Draw { area: 70, origin: Origin { land: "P" } }]
  expect ledger.all_available() == [30, 0, 30, 30]
}

test "an overbuilt plot's parts get nothing, and only the one beyond its share has a shortfall" {
  ledger = divided([600, 100, 0])
  expect ledger.all_available() == [0, 0, 0, 0]
  expect ledger.shortfall(1) == 400 and ledger.shortfall(2) == 0
}

test "a building that exceeds a share after the division also uses up the remainder" {
  var ledger = divided([0, 0, 0])
  ledger.build(1, 400)
  expect ledger.all_available() == [100, 0, 100, 100]
}

test "dividing a part again frees nothing" {
  var ledger = divided([400, 0, 0])
  ledger.divide(1, [NewPart { share: 50, built: 400 }, NewPart { share: 150, built: 0 }])
  ledger.divide(2, [NewPart { share: 75, built: 0 }, NewPart { share: 75, built: 0 }])
  expect ledger.all_available() == [100, 0, 100, 100, 0, 0, 75, 75]
  _ = ledger.grant(6, "house", 75)
  expect ledger.all_available() == [25, 0, 25, 25, 0, 0, 0, 25]
}

test "what a part gives comes out of its share and out of the remainder" {
  var ledger = divided([300, 0, 0])
  ledger.open("N", 0)
  expect ledger.transferable(1) == 0 and ledger.transferable(2) == 150
  ledger.transfer("T", 2, 4, 120)
  expect ledger.all_available() == [80, 0, 30, 80, 120]
}

test "what a part receives is its alone, and is used before the remainder" {
  var ledger = divided([400, 0, 0])
  ledger.open("N", 60)
  ledger.transfer("T", 4, 2, 60)
  expect ledger.all_available() == [100, 0, 160, 100, 0]
  _ = ledger.grant(2, "house", 70)
  expect ledger.all_available() == [90, 0, 90, 90, 0]
}

test "area that an overbuilt part receives goes back to the other parts first" {
  var ledger = divided([400, 0, 0])
  ledger.open("N", 300)
  ledger.transfer("T", 4, 1, 150)
  expect ledger.shortfall(1) == 50 and ledger.all_available() == [250, 0, 150, 150, 150]
  ledger.transfer("U", 4, 1, 80)
  expect ledger.shortfall(1) == 0 and ledger.all_available() == [300, 30, 150, 150, 70]
}

test "area that is given back covers a standing building before anyone can apply for it" {
  var ledger = divided([400, 0, 0])
  ledger.build(2, 150)
  expect ledger.shortfall(2) == 50
  ledger.open("N", 80)
  ledger.transfer("T", 4, 1, 80)
  expect ledger.shortfall(2) == 0 and ledger.all_available() == [30, 0, 0, 30, 0]
}

test "area is given back through every division that it was taken through" {
  var ledger = divided([0, 0, 0])
  ledger.open("N", 500)
  ledger.transfer("T", 4, 1, 100)
  ledger.divide(1, [NewPart { share: 20, built: 0 }, NewPart { share: 280, built: 0 }])
  ledger.build(5, 100)
  ledger.build(6, 280)
  expect ledger.available(0) == 220
  ledger.transfer("U", 4, 5, 80)
  expect ledger.all_available() == [300, 0, 150, 150, 320, 0, 0]
}

test "a part that's no longer overbuilt keeps its own area for its own parts" {
  var ledger = divided([0, 0, 0])
  ledger.open("N", 500)
  ledger.transfer("T", 4, 1, 30)
  ledger.divide(1, [NewPart { share: 100, built: 0 }, NewPart { share: 130, built: 0 }])
  ledger.build(5, 250)
  ledger.transfer("U", 4, 5, 80)
  expect ledger.available(0) == 330
  expect ledger.grant(6, "house", 60) == [
    Draw { area: 30, origin: Origin { land: "N", transfer: "T" } },
    Draw { area: 30, origin: Origin { land: "P" } },
  ]
}

test "area that is given back covers the parts' buildings in the order of the parts" {
  var ledger = divided([500, 0, 0])
  ledger.build(3, 100)
  ledger.build(2, 100)
  ledger.open("N", 130)
  ledger.transfer("T", 4, 1, 130)
  expect ledger.shortfall(2) == 0 and ledger.shortfall(3) == 70
}

// What each of the plot's own sources has unused, oldest first.
fn Ledger.unused_of(self, plot: PlotIndex) -> List<Area> {
  @accounts[plot].sources.map(source => source.unused)
}

test "a demolition cancels what has no support, and then frees the newest source first" {
  var ledger = Ledger()
  ledger.open("P", 500)
  ledger.open("N", 100)
  ledger.transfer("T", 1, 0, 100)
  ledger.build(0, 700)
  ledger.demolish(0, 60)
  expect ledger.shortfall(0) == 40 and ledger.unused_of(0) == [0, 0]
  ledger.demolish(0, 110)
  expect ledger.shortfall(0) == 0 and ledger.unused_of(0) == [0, 70]
  ledger.demolish(0, 50)
  expect ledger.unused_of(0) == [20, 100]
}

test "a demolition on a part returns the remainder before it frees the part's own sources" {
  var ledger = divided([0, 0, 100])
  ledger.open("N", 500)
  ledger.transfer("T", 4, 2, 40)
  ledger.transfer("U", 4, 2, 60)
  ledger.build(2, 220)
  ledger.demolish(2, 100)
  expect ledger.unused_of(0) == [380] and ledger.unused_of(2) == [0, 0]

  // What's still booked on the remainder is the other part's.
  ledger.demolish(2, 90)
  expect ledger.unused_of(0) == [400] and ledger.unused_of(2) == [10, 60]
  expect ledger.available(2) == 220
}

test "what a demolition returns covers the other parts' buildings first" {
  var ledger = divided([400, 100, 0])
  ledger.build(3, 70)
  ledger.demolish(2, 100)
  expect ledger.shortfall(3) == 0 and ledger.all_available() == [30, 0, 30, 30]
}

test "what a demolition returns goes back through every division, and makes good an excess" {
  var ledger = divided([0, 0, 0])
  ledger.open("N", 500)
  ledger.transfer("T", 4, 1, 100)
  ledger.divide(1, [NewPart { share: 100, built: 0 }, NewPart { share: 200, built: 0 }])
  ledger.build(5, 330)
  ledger.demolish(5, 80)
  expect ledger.unused_of(0) == [300] and ledger.unused_of(1) == [50]
  ledger.demolish(5, 250)
  expect ledger.all_available() == [500, 300, 150, 150, 400, 100, 200]
}

fn Ledger.cleared(self, plot: PlotIndex, demolished: Area) -> Clearance {
  @clearance(plot, demolished, @unsupported())
}

test "a clearance leaves a part its share, and not its old size" {
  clearance = divided([400, 0, 0]).cleared(1, 400)
  expect clearance.available == 200 and clearance.freed == 200
}

test "a clearance leaves out what the other parts' buildings would take" {
  var ledger = divided([400, 100, 0])
  ledger.build(3, 70)
  ledger.open("N", 50)
  ledger.transfer("T", 4, 2, 50)
  clearance = ledger.cleared(2, 100)
  expect clearance.available == 80 and clearance.freed == 30
}

test "area that's handed over is the oldest of what would be freed, and can't be freed again" {
  var ledger = divided([0, 0, 100])
  ledger.open("N", 500)
  ledger.transfer("T", 4, 2, 40)
  ledger.transfer("U", 4, 2, 60)
  ledger.build(2, 220)
  before = ledger.all_available()
  expect ledger.hand_over(2, "first", 140, ledger.cleared(2, 150)) == [
    Draw { area: 30, origin: Origin { land: "N", transfer: "U" }, freed: true },
    Draw { area: 110, origin: Origin { land: "P" }, freed: true },
  ]

  expect ledger.hand_over(2, "second", 70, ledger.cleared(2, 70)) == [
    Draw { area: 30, origin: Origin { land: "N", transfer: "T" }, freed: true },
    Draw { area: 30, origin: Origin { land: "N", transfer: "U" }, freed: true },
    Draw { area: 10, origin: Origin { land: "P" }, freed: true },
  ]

  expect ledger.all_available() == before and ledger.accounts[0].for_buildings() == 100
}

fn Ledger.any_whole_plot(self, edit rng: Rng) -> PlotIndex {
  loop {
    plot = rng.below(@accounts.size)
    if @accounts[plot].parts.is_empty() { return plot }
  }
}

fn up_to(edit rng: Rng, most: Area) -> Area { SquareMeters.units(rng.below(most.units + 1)) }

// An estate whose parts receive area and are built on, and are then divided again. Plot 1 gives.
fn crowded_estate(edit rng: Rng) -> Ledger {
  var ledger = Ledger()
  ledger.open("P", 1)
  ledger.open("N", 100)
  for step in 0..24 {
    plot = ledger.any_whole_plot(edit rng)
    if plot == 1 { continue }
    account = ledger.accounts[plot]
    match rng.below(3) {
      0 => ledger.transfer("T{step}", 1, plot, up_to(edit rng, 0.3))
      1 => ledger.build(plot, up_to(edit rng, 0.8))
      else => {
        all = account.covered + account.uncovered
        (share, built) = (up_to(edit rng, account.holding), up_to(edit rng, all))
        ledger.divide(plot, [
          NewPart { share, built },
          NewPart { share: account.holding - share, built: all - built },
        ])
      }
    }
  }

  ledger
}

test "a clearance agrees with a real demolition, also after other buildings are replaced" {
  var rng = random.new(u64(each(0..3000)))
  var ledger = crowded_estate(edit rng)
  var standing = ledger.accounts.map(account => account.covered + account.uncovered)
  for turn in 0..12 {
    plot = ledger.any_whole_plot(edit rng)
    demolished = up_to(edit rng, standing[plot])
    standing[plot] -= demolished
    clearance = ledger.cleared(plot, demolished)
    var real = copy ledger
    real.demolish(plot, demolished)
    expect clearance.available == real.available(plot)
    for at, step in clearance.steps {
      ancestor = ledger.lineage(plot)[at]
      expect step.own == real.accounts[ancestor].unused() - ledger.accounts[ancestor].unused()
    }

    area = up_to(edit rng, clearance.freed)
    draws = ledger.hand_over(plot, "A{turn}", area, clearance)
    expect total(draws) == area
    for draw in draws {
      expect draw.area <= real.unused_from(draw.origin) - ledger.unused_from(draw.origin)
    }
  }
}

fn Ledger.unused_from(self, origin: Origin) -> Area {
  sources = @accounts.flat_map(account => account.sources)
  sources.filter(source => source.origin == origin).sum(source => source.unused)
}
