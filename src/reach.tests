// Counts the hard cases that the random towns reach, since a rule's test says nothing of the rest.
import ./floor_area { settle }
import ./model {
  date_of, freed_for, gives_way, is_separated_from, need_of, old_ones, replaced_by, stands,
  successors_of,
}
import ./random_towns {
  random_town, tangled_town, town_count, town_with_turns, with_demolitions, with_kept_replacements,
  with_replacements,
}
import ./samples

test "the random towns reach the hard cases" {
  var contested = 0, repaid = 0, mixed = 0
  for seed in 0..town_count {
    settled = settle(random_town(u64(seed)))
    contested += settled.contested.size
    repaid += settled.plots.count(
      plot => plot.part_of is not none and plot.received > 0 and plot.built > plot.entitlement
    )
    mixed += settled.decisions.count(decision => decision.sources.size > 1)
  }

  expect contested >= 100 and repaid >= 100 and mixed >= 100
}

test "the tangled towns reach deep parts that are overbuilt, and limits that are met exactly" {
  var repaid = 0, unsupported = 0, limited = 0, exact = 0
  for seed in 0..town_count {
    register = tangled_town(u64(seed))
    settled = settle(register)
    deep = settled.plots.filter(plot => plot.id.count(".") >= 3)
    repaid += deep.count(plot => plot.received > 0 and plot.built > plot.entitlement)
    lacking = samples.unsupported(register)
    unsupported += deep.count(plot => (lacking.get(plot.id) else 0) > plot.overbuilt)
    limited += settled.transfers.count(
      transfer => transfer.moved > 0 and transfer.obstacle is some(:giving_limit | :receiving_limit)
    )
    exact += settled.decisions.count(decision => decision.available == decision.requested)
  }

  expect repaid >= 100 and unsupported >= 10 and limited >= 100 and exact >= 100
}

test "the random replacements reach every refusal, and freed area that falls short" {
  var elsewhere = 0, again = 0, mixed = 0, short = 0, too_soon = 0
  for number in 0..town_count {
    seed = u64(number)
    register = with_replacements(with_demolitions(tangled_town(seed), seed), seed)
    decisions = settle(register).decisions
    elsewhere += decisions.count(decision => decision.refusal is some(:building_elsewhere))
    again += decisions.count(decision => decision.refusal is some(:already_replaced))
    with_kept = with_replacements(with_kept_replacements(tangled_town(seed), seed), seed)
    too_soon += settle(with_kept).decisions
      .count(decision => decision.refusal is some(:old_buildings_stand))
    mixed += decisions.count(decision => 0 < freed_for(decision) < decision.granted)
    short += decisions.count(decision => {
      replaced = replaced_by(register, decision).sum(building => building.floor_area)
      freed_for(decision) < min(decision.granted, replaced)
    })
  }

  expect elsewhere >= 100 and again >= 100 and mixed >= 100 and short >= 10 and too_soon >= 100
}

test "the random kept replacements are smaller, chained, lapsed and across a division" {
  var smaller = 0, chained = 0, lapsed = 0, across = 0, separated = 0
  for number in 0..town_count {
    seed = u64(number)
    register = with_kept_replacements(with_demolitions(tangled_town(seed), seed), seed)
    for building in register.buildings {
      named = register.buildings.filter(
        other => building.replaces.has(other.id) and not other.is_gone_by(date_of(building))
      )

      left = named.filter(other => stands(register, other))
      across += named.count(other => other.plot != building.plot)
      if stands(register, building) {
        separated += left.count(
          other => is_separated_from(register, building, other, register.as_of)
        )
        if need_of(register, building) > building.floor_area { smaller += 1 }
        chained += left.count(other => not other.replaces.is_empty())
      } else {
        lapsed += left.size
      }
    }
  }

  expect smaller >= 100 and chained >= 100 and lapsed >= 100 and across >= 100 and separated >= 100
}

test "the random consents in turn follow each other, some with several old buildings" {
  var lapsing = 0, several = 0, again = 0
  for number in 0..town_count {
    register = town_with_turns(u64(number))
    firsts = register.buildings.filter(building => gives_way(register, building))
    lapsing += firsts.size
    several += firsts.count(building => old_ones(register, building).size > 1)
    again += register.buildings.count(building => successors_of(register, building).size > 2)
  }

  expect lapsing >= 500 and several >= 100 and again >= 100
}
