// Why no conflict misses by more than the plan's figure.
part of schedule

spec fn are_within(limits: [Limit], size: Int) -> Bool {
  every limit in limits { limit.from < size and limit.to < size }
}

spec fn is_split(limits: [Limit], kept: [Limit], refused: [Limit]) -> Bool {
  (every limit in limits { kept.has(limit) or refused.has(limit) })
    and (every limit in kept { limits.has(limit) })
    and every limit in refused { limits.has(limit) }
}

// If the limit conflicts, it does so by no more than one of these.
spec fn is_measured(network: Network, limit: Limit, conflicts: [Conflict]) -> Bool {
  not network.rules_out(limit, 0)
    or any conflict in conflicts { not network.rules_out(limit, -conflict.chain.most) }
}

spec fn has_none_worse(limits: [Limit], days: Int) -> Bool {
  every conflict: Conflict {
    if conflict.chain.is_made_of(limits) { -conflict.chain.most <= days }
  }
}

// The limits that leave the calendar out can't all be kept.
spec fn has_undated_conflict(limits: [Limit], calendar: Int) -> Bool {
  every schedule: Schedule {
    any limit in limits {
      limit.from != calendar and limit.to != calendar and schedule.overrun(limit) > 0
    }
  }
}

// Each limit is either in the network, or begins at `point` and misses by no more than `days`.
proof fn none_is_worse(limits: [Limit], network: Network, others: [Limit], point: Int, days: Int) {
  require are_within(limits, network.size) and days >= 0
  require every limit in limits { network.limits.has(limit) or others.has(limit) }
  require every limit in others { limit.from == point and not network.rules_out(limit, days) }
  claim has_none_worse(limits, days)

  prove every conflict: Conflict {
    if conflict.chain.is_made_of(limits) { -conflict.chain.most <= days }
  } by {
    spec loop_limits = conflict.chain.limits
    if loop_limits.find_where(limit => not network.limits.has(limit)) is some(at) {
      rest_is_kept(network, conflict.chain, at)
    } else {
      grid_is_tightest(network, loop_limits, conflict.chain.from, conflict.chain.to)
    }
  }
}

// If all of a loop but one limit is in the network, it rules that limit out by as much as the loop
// does.
proof fn rest_is_kept(network: Network, chain: Chain, at: Int) {
  require chain.from == chain.to
    and 0 <= at < chain.limits.size
    and are_within(chain.limits, network.size)
  require every i, limit in chain.limits { i == at or network.limits.has(limit) }
  claim network.rules_out(chain.limits[at], -chain.most - 1)

  spec limits = chain.limits
  grid_is_tightest(network, limits[..at], chain.from, limits[at].from)
  grid_is_tightest(network, limits[at + 1..], limits[at].to, chain.to)
}

// Nothing in this network leaves the calendar, so no loop in it goes there.
proof fn is_undated(limits: [Limit], network: Network, refused: Limit) {
  spec calendar = network.size - 1

  require every limit in network.limits { limits.has(limit) and limit.from != calendar }
  require limits.has(refused) and refused.from != calendar and network.rules_out(refused, 0)

  claim has_undated_conflict(limits, calendar)

  spec chain = network.tightest(refused.to, refused.from)
  prove every limit in chain.limits { limit.to != calendar }
  prove every schedule: Schedule {
    any limit in limits {
      limit.from != calendar and limit.to != calendar and schedule.overrun(limit) > 0
    }
  } by {
    if schedule.keeps(chain.limits) { chain_binds(chain, schedule) }
  }
}
