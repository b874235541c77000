// Lemmas about plots and their divisions.
part of town

proof fn is_within_parent(plots: [Plot], part: Int, plot: Int) {
  about is_within(plots, part, plot)
  claim if is_within(plots, part, plot)
      and plots.get(plot)?.parent is some(parent)
      and parent < plot {
    is_within(plots, part, parent)
  }

  decreases max(part, 0)
}

proof fn division_is_kept(before: Town, after: Town, division: Division) {
  require before.has_division(division) and before.plots.size <= after.plots.size
  require every index, plot in before.plots {
    after.plots[index] == Plot { ..plot, divided: plot.divided else after.plots[index].divided }
  }

  claim after.has_division(division)
}

pub proof fn is_within_original(town: Town, part: Int, original: Int) {
  require town.plots.get(original) is some(plot) and plot.parent is none
  claim is_within(town.plots, part, original) == (town.original(part) == original)
  decreases max(part, 0)

  if town.plots.get(part)?.parent is some(parent) { is_within_original(town, parent, original) }
}

pub proof fn is_within_same_original(town: Town, part: Int, plot: Int) {
  claim if is_within(town.plots, part, plot) { town.original(part) == town.original(plot) }
  decreases max(part, 0)

  if town.plots.get(part)?.parent is some(parent) { is_within_same_original(town, parent, plot) }
}
