import ./samples { year }

fn settlement_of(
  take transfers: List<TransferOutcome>,
  take decisions: List<Decision>,
) -> Settlement {
  Settlement { as_of: year(2027), plots: [], contested: [], transfers, decisions, sources: [] }
}

fn last_line(settled: Settlement) -> Text { text(settled).lines().last() else "" }

test "a transfer's line says why less moved" {
  (obstacle, reason) = each(
    (Obstacle.not_yet_in_effect, "not yet in effect"),
    (Obstacle.plot_not_yet_created, "void: a plot didn't exist yet"),
    (Obstacle.plot_divided, "void: a plot had been divided"),
    (Obstacle.not_adjoining, "void: the plots don't adjoin"),
    (Obstacle.other_zone, "void: the plots are in different zones"),
    (Obstacle.too_little_unused, "cut to the giver's unused area"),
    (Obstacle.giving_limit, "cut to the limit on giving"),
    (Obstacle.receiving_limit, "cut to the limit on receiving"),
  )

  outcome = TransferOutcome {
    id: "T",
    date: year(2020),
    from: "A",
    to: "B",
    recorded: 10,
    moved: 0,
    obstacle,
  }

  expect last_line(settlement_of([outcome], []))
    == "T         2020-01-01  A     B      10.00   0.00  {reason}"
}

test "a refusal's line says why" {
  (refusal, reason) = each(
    (Refusal.not_yet_filed, "it's filed after the day of the settlement"),
    (Refusal.plot_not_yet_created, "the plot doesn't exist yet"),
    (Refusal.plot_divided, "the plot has been divided"),
    (Refusal.too_little_area, "4.00 is left"),
  )

  decision = Decision { application: "shed", plot: "A", requested: 10, available: 4, refusal }
  expect last_line(settlement_of([], [decision])) == "shed on A: refused 10.00, as {reason}"
}
