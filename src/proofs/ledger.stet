// Lemmas about what a plot can reach, each by induction along the plots that it was cut from.
part of ledger

proof fn reach_never_grows(before: [Account], after: [Account], plot: Int) {
  require after.size == before.size
  require every index, account in after {
    account.parent == before[index].parent and account.spare() <= before[index].spare()
  }

  claim in_reach(after, plot) <= in_reach(before, plot)
  decreases max(plot, 0)

  if after.get(plot) is some(account) and account.parent is some(parent) and parent < plot {
    reach_never_grows(before, after, parent)
  }
}

// A change to some plots doesn't reach the others, if none of those was cut from a changed one.
proof fn reach_is_kept(
  before: [Account],
  after: [Account],
  is_changed: fn(Int) -> Bool,
  plot: Int,
) {
  require before.size <= after.size and 0 <= plot < before.size and not is_changed(plot)
  require every index, account in before {
    is_changed(index)
      or (after[index].parent == account.parent
        and after[index].spare() == account.spare()
        and not (account.parent is some(parent) and is_changed(parent)))
  }

  claim in_reach(after, plot) == in_reach(before, plot)
  decreases max(plot, 0)

  if before[plot].parent is some(parent) and parent < plot {
    reach_is_kept(before, after, is_changed, parent)
  }
}

// The account was asked for some area. It gave what it had, and passed the rest on to its parent.
spec fn has_given(before: Account, after: Account, asked: Int, passed_on: Int) -> Bool {
  passed_on == max(asked - before.spare(), 0)
    and after.spare() == before.spare() - (asked - passed_on)
    and after.share_left.units == before.share_left.units - passed_on
}

// `asked` has what each plot of the lineage was asked for, and then what nobody could give.
proof fn draw_lowers_reach(
  before: [Account],
  after: [Account],
  lineage: [PlotIndex],
  asked: [Int],
  at: Int,
) {
  require is_lineage(before, lineage) and has_same_plots(after, before)
  require 0 <= at < lineage.size and asked.size == lineage.size + 1 and asked[lineage.size] == 0
  require every step, plot in lineage {
    has_given(before[plot], after[plot], asked[step], asked[step + 1])
  }

  claim in_reach(after, lineage[at]) == in_reach(before, lineage[at]) - asked[at]
  claim if asked[at] <= may_draw(before, lineage[at]) {
    may_draw(after, lineage[at]) == may_draw(before, lineage[at]) - asked[at]
  }

  decreases lineage.size - at

  if at + 1 < lineage.size { draw_lowers_reach(before, after, lineage, asked, at + 1) }
}

// A plot whose own account is untouched loses no more than its parent does.
proof fn loss_is_passed_down(before: Ledger, after: [Account], plot: Int, area: Int, other: Int) {
  require after.size == before.accounts.size and 0 <= other < after.size and area >= 0
  require every index, account in before.accounts {
    identical(after[index], account) or has_lost_at_most(before.accounts, after, plot, area, index)
  }

  claim has_lost_at_most(before.accounts, after, plot, area, other)
  decreases max(other, 0)

  if before.accounts[other].parent is some(parent) {
    loss_is_passed_down(before, after, plot, area, parent)
  }
}

pub proof fn same_plots_own_the_same(
  accounts: [Account],
  others: [Account],
  plot: Int,
  origin: Origin,
) {
  require has_same_plots(accounts, others)
  claim is_own(accounts, plot, origin) == is_own(others, plot, origin)
  decreases max(plot, 0)

  if accounts.get(plot)?.parent is some(parent) and parent < plot {
    same_plots_own_the_same(accounts, others, parent, origin)
  }
}

pub proof fn same_plots_have_the_same_sizes(one: Ledger, other: Ledger, origin: Origin) {
  require has_same_plots(one.accounts, other.accounts)
  claim one.size_from(origin) == other.size_from(origin)
}

pub proof fn spare_is_within_size(ledger: Ledger, origin: Origin) {
  claim ledger.spare_from(origin) <= ledger.size_from(origin)
}

proof fn one_source_is_added(
  before: Ledger,
  after: Ledger,
  plot: Int,
  added: Origin,
  size: Area,
  origin: Origin,
) {
  require after.accounts.size == before.accounts.size and 0 <= plot < before.accounts.size
  require every index, account in before.accounts {
    if index == plot {
      after.accounts[index].has_sources_and(account, added, size)
    } else {
      after.accounts[index].has_sources_of(account)
    }
  }

  claim after.size_from(origin)
    == before.size_from(origin) + if origin == added { size.units } else { 0 }

  spec gain = if origin == added { size.units } else { 0 }
  spec sources = after.accounts[plot].sources
  prove sources[..sources.size - 1].sum(source => if source.origin == origin {
    source.size.units
  } else {
    0
  }) == before.accounts[plot].size_from(origin)

  prove every index, account in before.accounts {
    after.accounts[index].size_from(origin)
      == account.size_from(origin) + if index == plot { gain } else { 0 }
  }
}

pub proof fn same_plots_have_the_same_parts(one: Ledger, other: Ledger, original: Int) {
  require has_same_plots(one.accounts, other.accounts)
  claim one.size_of_parts(original) == other.size_of_parts(original)
}

proof fn one_part_gains(
  before: Ledger,
  after: Ledger,
  plot: Int,
  added: Origin,
  size: Area,
  original: Int,
) {
  require after.accounts.size == before.accounts.size and 0 <= plot < before.accounts.size
  require every index, account in before.accounts {
    after.accounts[index].is_placed_as(account)
      and if index == plot {
        after.accounts[index].has_sources_and(account, added, size)
      } else {
        after.accounts[index].has_sources_of(account)
      }
  }

  claim after.size_of_parts(original)
    == before.size_of_parts(original)
      + if before.accounts[plot].is_part_of(original) { size.units } else { 0 }

  spec sources = after.accounts[plot].sources
  prove sources[..sources.size - 1].sum(source => source.size.units) == before.accounts[plot].size()
  prove every index, account in before.accounts {
    after.accounts[index].size() == account.size() + if index == plot { size.units } else { 0 }
  }
}

proof fn original_is_in_reach(ledger: Ledger, plot: Int) {
  require 0 <= plot < ledger.accounts.size
  claim in_reach(ledger.accounts, plot) >= ledger.accounts[ledger.accounts[plot].original].spare()
  decreases max(plot, 0)

  if ledger.accounts[plot].parent is some(parent) { original_is_in_reach(ledger, parent) }
}

// While an original plot has unused area, all its parts' buildings have support. Once it has none,
// there is only what its parts received.
pub proof fn grants_are_bounded(before: Ledger, after: Ledger, original: Int) {
  require before.puts_buildings_first() and has_same_plots(after.accounts, before.accounts)
  require every index, account in before.accounts {
    after.accounts[index].uncovered == account.uncovered
  }

  require 0 <= original < before.accounts.size
  claim before.balance_of(original) - after.balance_of(original)
    <= max(before.balance_of(original), before.size_of_parts(original))

  spec unsupported = before.accounts.sum(account => if account.original == original {
    account.uncovered.units
  } else {
    0
  })

  prove unsupported == after.accounts.sum(account => if account.original == original {
    account.uncovered.units
  } else {
    0
  })

  prove after.balance_of(original) >= -unsupported
  if before.accounts[original].spare() > 0 {
    prove every index, account in before.accounts {
      account.original != original or account.uncovered == 0
    } by {
      original_is_in_reach(before, index)
    }

    prove unsupported == 0
  } else {
    prove every account in before.accounts {
      every source in account.sources { source.unused <= source.size }
    }

    prove every account in before.accounts { account.spare() <= account.size() }
    prove before.balance_of(original) + unsupported <= before.size_of_parts(original)
  }
}
