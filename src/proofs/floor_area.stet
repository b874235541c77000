// How the rules about a settlement follow from what is known of the ledger.
part of floor_area

proof fn own_sources_may_be_drawn_on(town: Town, past: History, plot: Int, origin: Origin) {
  require past.ledger.follows(town) and past.explains_sources(town)
  require is_own(past.ledger.accounts, plot, origin)
  claim rules.may_draw_on(town, past.transfers, plot, origin)
  decreases max(plot, 0)

  account = past.ledger.accounts[plot]
  if not account.holds(origin) and account.parent is some(parent) {
    own_sources_may_be_drawn_on(town, past, parent, origin)
  }
}

spec fn is_statement_of_source(town: Town, ledger: Ledger, statement: SourceStatement) -> Bool {
  account = ledger.accounts.get(town.position(statement.held_by)) else return false
  statement.unused.units + statement.uses.sum(booking => booking.area.units) == statement.size.units
    and any source in account.sources {
      source.origin == statement.origin and source.size == statement.size
    }
}

spec fn is_statement_of_plot(
  register: Register,
  town: Town,
  past: History,
  before: Rights,
  after: Rights,
  decisions: [Decision],
  statement: PlotStatement,
) -> Bool {
  plot = town.position(statement.id)
  listed = town.plots.get(plot) else return false
  totals = past.totals.get(plot) else return false
  account = past.ledger.accounts.get(plot) else return false
  listed.exists_on(register.as_of)
    and (statement.part_of is none) == (listed.parent is none)
    and statement.entitlement == totals.entitlement
    and statement.received == totals.received
    and statement.given == totals.given
    and statement.built.units == totals.standing.units - rules.left_out_on(town, register, plot)
    and statement.built.units <= totals.standing.units - totals.shared.units
    and statement.overbuilt.units == max(statement.built.units - account.holding.units, 0)
    and statement.retained.units == before.may_have(town, plot)
    and statement.granted.units == rules.granted_on(town, decisions, plot)
    and statement.remaining.units == after.may_have(town, plot)
}

proof fn statement_is_within_holding(
  register: Register,
  town: Town,
  past: History,
  before: Rights,
  after: Rights,
  decisions: [Decision],
  statement: PlotStatement,
) {
  require past.adds_up(town)
    and past.has_divided_by(town, register.as_of)
    and past.ledger.puts_buildings_first()
  require before.are_left_by(past, town) and is_granted(town, before, after, decisions)
  require every plot, totals in past.totals {
    totals.standing.units - totals.shared.units == rules.needed_on(town, register, plot)
  }

  require is_statement_of_plot(register, town, past, before, after, decisions, statement)
  claim rules.is_within_holding(register, town, decisions, statement)

  plot = town.position(statement.id)
  if town.plots[plot].parent is none {
    whole_plot_is_alone(past.ledger, plot)
    original_gains_what_its_parts_do(town, past.transfers, plot)
  }
}

proof fn original_gains_what_its_parts_do(town: Town, transfers: [TransferOutcome], original: Int) {
  require town.plots.get(original) is some(plot) and plot.parent is none
  claim rules.gained_by_all(town, transfers, original)
    == rules.moved_within(town, transfers, original, :receiving)
      - rules.moved_within(town, transfers, original, :giving)
  decreases transfers.size

  if transfers.last() is some(outcome) {
    // For the giver and for the receiver, lying within the plot means having it as the original.
    is_within_original(town, town.position(outcome.from), original)
    is_within_original(town, town.position(outcome.to), original)
    original_gains_what_its_parts_do(town, transfers[..transfers.size - 1], original)
  }
}

// The last project that's carried out had room even if all the earlier ones turned out for the
// worst.
proof fn any_projects_fit(
  town: Town,
  before: Rights,
  decisions: [Decision],
  carried_out: Set<Id>,
  plot: Int,
  served: Int,
) {
  require 0 <= plot < before.headroom.size and 0 <= served <= decisions.size
  require every turn in 0..decisions.size { had_room(town, before, decisions, turn) }
  claim rules.fit_into(town, decisions[..served], carried_out, plot, before.headroom[plot].units)
  claim rules.growth_on(town, decisions[..served], carried_out, plot)
    <= rules.added_on_all(town, decisions[..served], plot)
  decreases served

  if served > 0 {
    any_projects_fit(town, before, decisions, carried_out, plot, served - 1)
  }
}

proof fn answer_replaces_alone(
  town: Town,
  application: Application,
  decisions: [Decision],
  turn: Int,
  as_of: Date,
) {
  require 0 <= turn < decisions.size and is_sourced(town, decisions[turn])
  require application.replaces.all_distinct(id => id)
  require rules.answers(
    decisions[turn],
    application,
    town,
    as_of,
    rules.comes_second(town, application, decisions[..turn], as_of),
  )
  claim rules.replaces_alone(town, decisions, turn, as_of)
}
