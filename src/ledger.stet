// The ledger knows where every square meter of floor area is. It only does the bookkeeping: other
// modules decide what may happen, and in which order.
import ./source { Origin, Source, Use }
import ./town { PlotIndex, Town }
import ./units { Area, Id }

// Floor area that was taken from one source.
pub data Draw { area: Area, origin: Origin }

pub data Account {
  plot: Id,
  sources: List<Source>,  // The plot's own land, and then each transfer that it received.
  uncovered: Area = 0,    // Floor area that stands on the plot, and that no source supports.
}

pub type Ledger { pub readonly accounts: List<Account> }

pub fn Ledger.new(town: Town) -> Ledger {
  accounts = town.plots.map(plot => Account {
    plot: plot.id,
    sources: [Source(Origin { land: plot.id }, plot.entitlement())],
  })

  Ledger { accounts }
}

// The most floor area that a new building on the plot could have.
pub fn Ledger.available(self, plot: PlotIndex) -> Area {
  @accounts[plot].sources.sum(source => source.unused)
}

// The most that the plot could give to a neighbor. Area that was received can't be passed on.
pub fn Ledger.transferable(self, plot: PlotIndex) -> Area { @accounts[plot].sources[0].unused }

// The floor area of the plot's buildings beyond what the plot may carry.
pub fn Ledger.overbuilt(self, plot: PlotIndex) -> Area { @accounts[plot].uncovered }

// Records a building that already stands, whether or not there is area for it.
pub fn Ledger.build(edit self, plot: PlotIndex, floor_area: Area) {
  @accounts[plot].uncovered += floor_area
  @cover(plot)
}

pub fn Ledger.transfer(edit self, id: Id, from: PlotIndex, to: PlotIndex, area: Area) {
  require area <= @transferable(from)

  edit land = @accounts[from].sources[0]
  received = Source(Origin { land: land.origin.land, transfer: id }, land.book(:transfer(id), area))
  @accounts[to].sources.push(received)
  @cover(to)
}

pub fn Ledger.grant(edit self, plot: PlotIndex, application: Id, area: Area) -> List<Draw> {
  require area <= @available(plot)

  @draw(plot, :application(application), area)
}

// Buildings that already stand have the first call on any area that reaches their plot.
fn Ledger.cover(edit self, plot: PlotIndex) {
  draws = @draw(plot, :buildings(@accounts[plot].plot), @accounts[plot].uncovered)
  @accounts[plot].uncovered -= draws.sum(draw => draw.area)
}

// Books as much of `wanted` as the plot's sources have, from the oldest source first.
fn Ledger.draw(edit self, plot: PlotIndex, use: Use, wanted: Area) -> List<Draw> {
  var draws = List<Draw>(), missing = wanted
  for edit source in @accounts[plot].sources {
    area = source.book(use, missing)
    if area > 0 { draws.push(Draw { area, origin: source.origin }) }
    missing -= area
  }

  draws
}
