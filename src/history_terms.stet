// The terms in which the replay's claims are stated. Only proofs use them.
part of history

// Whether the totals agree with the transfers, and the ledger with the totals.
pub spec fn History.adds_up(self, town: Town) -> Bool {
  @ledger.follows(town)
    and @totals.size == town.plots.size
    and (every plot, totals in @totals {
      totals.given.units == moved_by(town, @transfers, plot, :giving)
        and totals.received.units == moved_by(town, @transfers, plot, :receiving)
        and (plot < @ledger.accounts.size or (totals.given == 0 and totals.received == 0))
    })
    and (every plot, account in @ledger.accounts {
      totals = @totals[plot]
      not account.parts.is_empty()
        or (account.holding.units
            == totals.entitlement.units + totals.received.units - totals.given.units
          and account.room() == account.holding.units - totals.standing.units + totals.shared.units)
    })
    and (every plot, account in @ledger.accounts {
      account.parent is not none
        or (@totals[plot].entitlement.units == entitlement_of(town, plot)
          and @ledger.balance_of(plot)
            == holding_within(town, @transfers, plot)
              - @totals[plot].standing.units
              + @totals[plot].shared.units)
    })
}

// Whether every source is a plot's land or a transfer's area, and none is there twice.
pub spec fn History.explains_sources(self, town: Town) -> Bool {
  (every plot, account in @ledger.accounts {
    (every source in account.sources {
      is_rightful(town, @transfers, plot, source.origin, source.size.units)
    }) and (account.parent is not none or account.sources[0].origin.transfer is none)
  })
    and (every origin: Origin {
      @ledger.size_from(origin) <= supply_of(town, @transfers, origin)
    })
}

// Whether the ledger has divided only plots that the town has divided by that day.
pub spec fn History.has_divided_by(self, town: Town, day: Date) -> Bool {
  every plot, account in @ledger.accounts {
    account.parts.is_empty() or (town.plots.get(plot)?.divided is some(date) and date <= day)
  }
}

// Whether the totals differ from those before only by this much floor area, and this much sharing.
spec fn Totals.has_more_than(
  self,
  before: Totals,
  area: SquareMeters,
  shared: SquareMeters,
) -> Bool {
  self == Totals { ..before, standing: @standing, shared: @shared }
    and @standing.units == before.standing.units + area.units
    and @shared.units == before.shared.units + shared.units
}
