// The terms in which the replay's claims are stated. Only proofs use them.
part of history

// Whether the totals agree with the transfers, and the ledger with the totals.
pub spec fn History.adds_up(self, town: Town) -> Bool {
  @ledger.follows(town)
    and @totals.size == town.plots.size
    and (every plot, totals in @totals {
      totals.given.units == moved_by(town, @transfers, plot, :giving)
        and totals.received.units == moved_by(town, @transfers, plot, :receiving)
        and (plot < @ledger.accounts.size or (totals.given == 0 and totals.received == 0))
    })
    and (every plot, account in @ledger.accounts {
      totals = @totals[plot]
      not account.parts.is_empty()
        or (account.holding.units
            == totals.entitlement.units + totals.received.units - totals.given.units
          and account.room() == account.holding.units - totals.standing.units + totals.shared.units)
    })
    and (every plot, account in @ledger.accounts {
      account.parent is not none
        or (@totals[plot].entitlement.units == entitlement_of(town, plot)
          and @ledger.balance_of(plot)
            == holding_within(town, @transfers, plot)
              - @totals[plot].standing.units
              + @totals[plot].shared.units)
    })
}

// Whether every source is a plot's land or a transfer's area, and none is there twice.
pub spec fn History.explains_sources(self, town: Town) -> Bool {
  (every plot, account in @ledger.accounts {
    (every source in account.sources {
      is_rightful(town, @transfers, plot, source.origin, source.size.units)
    }) and (account.parent is not none or account.sources[0].origin.transfer is none)
  })
    and (every origin: Origin {
      @ledger.size_from(origin) <= supply_of(town, @transfers, origin)
    })
}

// Whether the ledger has divided only plots that the town has divided by that day.
pub spec fn History.has_divided_by(self, town: Town, day: Date) -> Bool {
  every plot, account in @ledger.accounts {
    account.parts.is_empty() or (town.plots.get(plot)?.divided is some(date) and date <= day)
  }
}

// What every step that builds or demolishes has in common. The history still adds up, no plot's
// holding or source changes, and it changes no earlier transfer and renews no limit.
spec fn History.differs_only_in_buildings(self, before: History, town: Town) -> Bool {
  @adds_up(town)
    and has_same_plots(@ledger.accounts, before.ledger.accounts)
    and (if before.explains_sources(town) { @explains_sources(town) })
    and @transfers == before.transfers
    and @quotas == before.quotas
}

// Whether the totals differ from those before by just this change.
spec fn Totals.is_changed_by(self, before: Totals, change: Change) -> Bool {
  self == Totals { ..before, standing: @standing, shared: @shared }
    and @standing.units == before.standing.units + change.standing.units
    and @shared.units == before.shared.units + change.shared.units
}

// Whether only sharing has changed. The site and its original plot share that much less, and the
// other undivided or original plots as much as before.
spec fn has_lost_sharing(
  after: [Totals],
  before: [Totals],
  ledger: Ledger,
  site: PlotIndex,
  area: Area,
) -> Bool {
  ledger.accounts.size <= before.size
    and after.size == before.size
    and (every plot, totals in before {
      after[plot] == Totals { ..totals, shared: after[plot].shared }
    })
    and every plot, account in ledger.accounts {
      lost = before[plot].shared.units - after[plot].shared.units
      (not account.parts.is_empty() or lost == if plot == site { area.units } else { 0 })
        and (account.parent is not none
          or lost == if ledger.accounts.get(site)?.original == plot { area.units } else { 0 })
    }
}
