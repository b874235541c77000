// How much a zone lets a plot give and receive.
import ./register { Percent }
import ./rules { Side }
import ./settlement { Obstacle }
import ./town { Plot }
import ./units { Area, is_share_by_land, split_by_land }

// What a plot may still give and receive. None means that its zone sets no limit.
pub data Quota { to_give: Area?, to_receive: Area? }

pub spec fn Quota.left(self, side: Side) -> Area? {
  if side is :giving { @to_give } else { @to_receive }
}

pub fn Quota.of(plot: Plot) -> Quota {
  entitlement = plot.entitlement()
  Quota {
    to_give: plot.zone.max_given_percent.map(percent => percent_of(entitlement, percent)),
    to_receive: plot.zone.max_received_percent.map(percent => percent_of(entitlement, percent)),
  }
}

fn percent_of(area: Area, percent: Percent) -> Area {
  claim result.units * 10_000 <= area.units * percent.units < (result.units + 1) * 10_000

  area.mul_div(percent.units, 10_000, :down) else panic("the register's bounds keep this in range")
}

// The parts of a divided plot share what is left of its quota, so dividing doesn't renew it.
pub fn Quota.split(self, lands: [Area]) -> List<Quota> {
  claim result.size == lands.size
  claim is_split(@to_give, result.map(quota => quota.to_give), lands)
  claim is_split(@to_receive, result.map(quota => quota.to_receive), lands)
  claim every side: Side {
    result.sum(quota => (quota.left(side) else 0).units) == (@left(side) else 0).units
      and every quota in result { (quota.left(side) is none) == (@left(side) is none) }
  }

  to_give = @to_give.map(area => split_by_land(area, lands))
  to_receive = @to_receive.map(area => split_by_land(area, lands))
  List.filled_by(lands.size, part => Quota {
    to_give: to_give.map(shares => shares[part]),
    to_receive: to_receive.map(shares => shares[part]),
  })
}

// Each part has its share of the limit by land, and the shares add up to it. The parts of a plot
// with no limit have none.
pub spec fn is_split(limit: Area?, shares: [Area?], lands: [Area]) -> Bool {
  whole = limit else return every share in shares { share is none }
  shares.sum(share => (share else 0).units) == whole.units and every part, share in shares {
    share is some(area) and is_share_by_land(area, whole, lands, part)
  }
}

pub data Allowed { area: Area, obstacle: Obstacle? = none }

// How much of a transfer between neighbors moves, and the tightest limit if that isn't all of it.
pub fn allowed(recorded: Area, unused: Area, giver: Quota, receiver: Quota) -> Allowed {
  claim result.area <= recorded and result.area <= unused
  claim if giver.to_give is some(limit) { result.area <= limit }
  claim if receiver.to_receive is some(limit) { result.area <= limit }

  // A transfer is never cut by more than some limit calls for.
  claim match result.obstacle {
    none => result.area == recorded
    some(:too_little_unused) => result.area == unused < recorded
    some(:giving_limit) => result.area < recorded and giver.to_give == result.area
    some(:receiving_limit) => result.area < recorded and receiver.to_receive == result.area
    else => false
  }

  Allowed { area: recorded }
    .cut_to(unused, :too_little_unused)
    .cut_to(giver.to_give, :giving_limit)
    .cut_to(receiver.to_receive, :receiving_limit)
}

fn Allowed.cut_to(self, limit: Area?, obstacle: Obstacle) -> Allowed {
  if limit is some(area) and area < @area { Allowed { area, obstacle } } else { self }
}

pub fn Quota.give(edit self, area: Area) {
  if edit @to_give is some(left) { left -= area }
}

pub fn Quota.receive(edit self, area: Area) {
  if edit @to_receive is some(left) { left -= area }
}

pub fn Quota.exhaust(edit self) {
  claim every side: Side {
    if (old self).left(side) is none { @left(side) is none } else { @left(side) == 0 }
  }

  @to_give = @to_give.map(_ => 0)
  @to_receive = @to_receive.map(_ => 0)
}
