// How the rules about a settlement follow from what is known of the ledger.
part of floor_area

proof fn own_sources_may_be_drawn_on(town: Town, past: History, plot: Int, origin: Origin) {
  require past.ledger.follows(town) and past.explains_sources(town)
  require is_own(past.ledger.accounts, plot, origin)
  claim rules.may_draw_on(town, past.transfers, plot, origin)
  decreases max(plot, 0)

  account = past.ledger.accounts[plot]
  if not account.holds(origin) and account.parent is some(parent) {
    own_sources_may_be_drawn_on(town, past, parent, origin)
  }
}

spec fn is_statement_of_source(town: Town, ledger: Ledger, statement: SourceStatement) -> Bool {
  account = ledger.accounts.get(town.position(statement.held_by)) else return false
  statement.unused.units + statement.uses.sum(booking => booking.area.units) == statement.size.units
    and any source in account.sources {
      source.origin == statement.origin and source.size == statement.size
    }
}
