// Lemmas about the ledger. Most go by induction along the plots that a part was cut from.
part of ledger

// Whether area has only been drawn: no plot can reach more than before, and none has drawn on its
// parent while it had area of its own.
spec fn is_drawn_down(accounts: [Account], before: [Account]) -> Bool {
  has_same_plots(accounts, before) and every index, account in accounts {
    in_reach(accounts, index) <= in_reach(before, index)
      and account.spare() <= before[index].spare()
      and account.share_left <= before[index].share_left
      and (account.share_left == before[index].share_left or account.spare() == 0)
  }
}

// Whether each of the plots was cut from the next, and the last from none.
spec fn is_lineage(accounts: [Account], plots: [PlotIndex]) -> Bool {
  plots.size >= 1
    and (every plot in plots { plot < accounts.size })
    and (every at in 1..plots.size {
      accounts[plots[at - 1]].parent == plots[at] and plots[at] < plots[at - 1]
    })
    and accounts[plots[plots.size - 1]].parent is none
}

proof fn reach_never_grows(before: [Account], after: [Account]) {
  require after.size == before.size
  require every index, account in after {
    account.parent == before[index].parent and account.spare() <= before[index].spare()
  }

  claim every plot in 0..after.size { in_reach(after, plot) <= in_reach(before, plot) }
}

// A change to some plots doesn't reach the others, if none of those was cut from a changed one.
proof fn reach_is_kept(before: [Account], after: [Account], is_changed: fn(Int) -> Bool) {
  require before.size <= after.size
  require every index, account in before {
    is_changed(index)
      or (after[index].parent == account.parent
        and after[index].spare() == account.spare()
        and not (account.parent is some(parent) and is_changed(parent)))
  }

  claim every plot in 0..before.size {
    is_changed(plot) or in_reach(after, plot) == in_reach(before, plot)
  }
}

// The account was asked for some area. It gave what it had, and passed the rest on to its parent.
spec fn has_given(before: Account, after: Account, asked: Int, passed_on: Int) -> Bool {
  passed_on == max(asked - before.spare(), 0)
    and after.spare() == before.spare() - (asked - passed_on)
    and after.share_left.units == before.share_left.units - passed_on
}

// `asked` has what each plot of the lineage was asked for, and then what nobody could give.
proof fn draw_lowers_reach(
  before: [Account],
  after: [Account],
  lineage: [PlotIndex],
  asked: [Int],
  at: Int,
) {
  require is_lineage(before, lineage) and has_same_plots(after, before)
  require 0 <= at < lineage.size and asked.size == lineage.size + 1 and asked[lineage.size] == 0
  require every step, plot in lineage {
    has_given(before[plot], after[plot], asked[step], asked[step + 1])
  }

  claim in_reach(after, lineage[at]) == in_reach(before, lineage[at]) - asked[at]
  claim may_draw(after, lineage[at]) == max(may_draw(before, lineage[at]) - asked[at], 0)
  decreases lineage.size - at

  if at + 1 < lineage.size { draw_lowers_reach(before, after, lineage, asked, at + 1) }
}

// A plot whose own account is untouched loses no more than its parent does.
proof fn loss_is_passed_down(before: Ledger, after: [Account], plot: Int, area: Int, other: Int) {
  require after.size == before.accounts.size and 0 <= other < after.size and area >= 0
  require every index, account in before.accounts {
    identical(after[index], account) or has_lost_at_most(before.accounts, after, plot, area, index)
  }

  claim has_lost_at_most(before.accounts, after, plot, area, other)
  decreases max(other, 0)

  if before.accounts[other].parent is some(parent) {
    loss_is_passed_down(before, after, plot, area, parent)
  }
}

pub proof fn same_plots_own_the_same(
  accounts: [Account],
  others: [Account],
  plot: Int,
  origin: Origin,
) {
  require has_same_plots(accounts, others)
  claim is_own(accounts, plot, origin) == is_own(others, plot, origin)
  decreases max(plot, 0)

  if accounts.get(plot)?.parent is some(parent) and parent < plot {
    same_plots_own_the_same(accounts, others, parent, origin)
  }
}

pub proof fn same_plots_have_the_same_sizes(one: Ledger, other: Ledger) {
  require has_same_plots(one.accounts, other.accounts)
  claim every origin: Origin { one.size_from(origin) == other.size_from(origin) }
}

pub proof fn uncommitted_is_within_size(ledger: Ledger, origin: Origin) {
  claim ledger.uncommitted_from(origin) <= ledger.size_from(origin)
}

proof fn one_source_is_added(before: Ledger, after: Ledger, plot: Int, added: Origin, size: Area) {
  require has_one_more_source(before, after, plot, added, size)
  claim every origin: Origin {
    after.size_from(origin)
      == before.size_from(origin) + if origin == added { size.units } else { 0 }
  }

  spec sources = after.accounts[plot].sources
  prove every origin: Origin {
    sources[..sources.size - 1].sum(source => if source.origin == origin {
      source.size.units
    } else {
      0
    }) == before.accounts[plot].size_from(origin)
  }

  prove every origin: Origin {
    every index, account in before.accounts {
      after.accounts[index].size_from(origin)
        == account.size_from(origin)
          + if index == plot and origin == added { size.units } else { 0 }
    }
  }
}

// An original plot that isn't divided is the only one with that original.
pub proof fn whole_plot_is_alone(ledger: Ledger, original: Int) {
  require ledger.accounts.get(original) is some(whole)
    and whole.parent is none
    and whole.parts.is_empty()
  claim ledger.balance_of(original) == ledger.accounts[original].room()

  prove every index in 0..ledger.accounts.size {
    (ledger.accounts[index].original == original) == (index == original)
  }
}

// What a finished draw leaves for its plot and for the others.
proof fn draw_is_complete(before: Ledger, after: [Account], lineage: [PlotIndex], asked: [Int]) {
  require is_lineage(before.accounts, lineage) and has_same_plots(after, before.accounts)
  require asked.size == lineage.size + 1 and asked[0] >= 0 and asked[lineage.size] == 0
  require every step, plot in lineage {
    has_given(before.accounts[plot], after[plot], asked[step], asked[step + 1])
  }

  require every index, account in before.accounts {
    lineage.has(index) or identical(after[index], account)
  }

  claim in_reach(after, lineage[0]) == in_reach(before.accounts, lineage[0]) - asked[0]
  claim may_draw(after, lineage[0]) == max(may_draw(before.accounts, lineage[0]) - asked[0], 0)
  claim every index in 0..after.size {
    has_lost_at_most(before.accounts, after, lineage[0], asked[0], index)
  }

  draw_lowers_reach(before.accounts, after, lineage, asked, 0)
  prove every step in 0..lineage.size {
    0 <= asked[step] <= asked[0]
      and before.accounts[lineage[step]].original == before.accounts[lineage[0]].original
  }

  prove every step in 0..lineage.size {
    may_draw(after, lineage[step]) == max(may_draw(before.accounts, lineage[step]) - asked[step], 0)
  } by {
    draw_lowers_reach(before.accounts, after, lineage, asked, step)
  }

  prove every index in 0..after.size {
    has_lost_at_most(before.accounts, after, lineage[0], asked[0], index)
  } by {
    loss_is_passed_down(before, after, lineage[0], asked[0], index)
  }
}

// Whether the accounts differ only in what their used area is booked for.
spec fn has_same_room(accounts: [Account], others: [Account]) -> Bool {
  has_same_plots(accounts, others) and every index, account in accounts {
    account.spare() == others[index].spare()
      and account.share_left == others[index].share_left
      and account.uncovered == others[index].uncovered
  }
}

proof fn same_room_has_the_same_reach(accounts: [Account], others: [Account]) {
  require has_same_room(accounts, others)
  claim every plot in 0..accounts.size { may_draw(accounts, plot) == may_draw(others, plot) }
  claim every plot in 0..accounts.size { in_reach(accounts, plot) == in_reach(others, plot) }
}

// Every part can reach the unused area of its original plot.
proof fn original_is_in_reach(ledger: Ledger) {
  claim every plot, account in ledger.accounts {
    ledger.accounts[account.original].spare() <= in_reach(ledger.accounts, plot)
  }
}
