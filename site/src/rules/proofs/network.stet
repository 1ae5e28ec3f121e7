// Why a window holds just the days that work, and why no chain in the grid doubles back.
part of network

spec fn is_inside(network: Network, point: Size, day: Int) -> Bool {
  require point < network.size

  calendar = network.size - 1
  (if network.grid[point][calendar] is some(below) { -below.most <= day })
    and if network.grid[calendar][point] is some(above) { day <= above.most }
}

// Once `point` is on `day`, this is the first day that `other` can take.
spec fn first_day(network: Network, point: Size, day: Int, other: Int) -> Int {
  require point < network.size and 0 <= other < network.size

  first = -(most_of(network.grid[other][network.size - 1]) else 0)
  if network.grid[other][point] is some(chain) { max(first, day - chain.most) } else { first }
}

// Putting every other point on its first day keeps all the limits.
proof fn inside_works(network: Network, point: Size, day: Int) {
  require point < network.size - 1 and is_grounded(network.limits, network.size - 1)
  require is_inside(network, point, day)
  claim can_put(network.limits, network.size - 1, point, day)

  calendar = network.size - 1
  schedule = Schedule {
    days: range_list(0, calendar).map(other => first_day(network, point, day, other)),
  }

  prove every other in 0..network.size { network.grid[other][calendar] is not none }

  // The day is inside the window and there are no shortcuts, so nothing pushes `point` off it.
  prove schedule.day_of(point) == day
  prove schedule.keeps(network.limits)
}

proof fn outside_fails(network: Network, point: Size, day: Int) {
  require point < network.size - 1 and not is_inside(network, point, day)
  claim not can_put(network.limits, network.size - 1, point, day)

  calendar = network.size - 1
  prove every schedule: Schedule {
    if schedule.days.size == calendar and schedule.keeps(network.limits) {
      schedule.day_of(point) != day
    }
  } by {
    if network.grid[point][calendar] is some(below) { chain_binds(below, schedule) }
    if network.grid[calendar][point] is some(above) { chain_binds(above, schedule) }
  }
}

// No way through the limits that are kept is tighter than the grid's.
pub proof fn grid_is_tightest(network: Network, limits: [Limit], from: Size, to: Size) {
  require from < network.size and leads(limits, from, to)
  require every limit in limits { network.limits.has(limit) }
  claim network.holds_within(from, to, limits.sum(limit => limit.most))

  if limits.last() is some(last) {
    grid_is_tightest(network, limits[..limits.size - 1], from, last.from)
  }
}

spec fn point_at(chain: Chain, index: Int) -> Size { chain.limits.get(index)?.from else chain.to }

// A chain can be cut at any of its points, and the grid is as tight as both pieces.
proof fn cut_at(network: Network, chain: Chain, index: Int) {
  require chain.from < network.size and chain.is_made_of(network.limits)
  require 0 <= index <= chain.limits.size

  spec before = chain.limits[..index].sum(limit => limit.most)
  claim network.holds_within(chain.from, point_at(chain, index), before)
  claim network.holds_within(point_at(chain, index), chain.to, chain.most - before)

  grid_is_tightest(network, chain.limits[..index], chain.from, point_at(chain, index))
  grid_is_tightest(network, chain.limits[index..], point_at(chain, index), chain.to)
}

// If the chains on each side of a new limit met, what lies between would be a loop through that
// limit. No such loop is negative, so leaving it out would be as tight.
proof fn sides_never_meet(
  network: Network,
  head: Chain,
  limit: Limit,
  tail: Chain,
  i: Int,
  j: Int,
) {
  require head.from < network.size and head.to == limit.from and head.is_made_of(network.limits)
  require tail.from < network.size and tail.from == limit.to and tail.is_made_of(network.limits)
  require 0 <= i <= head.limits.size and 0 <= j <= tail.limits.size
  require not network.rules_out(limit, 0)
  require not network.holds_within(head.from, tail.to, head.most + limit.most + tail.most)
  claim point_at(head, i) != point_at(tail, j)

  cut_at(network, head, i)
  cut_at(network, tail, j)
}

spec fn is_direct_if_tighter(was: Chain?, head: Chain?, limit: Limit, tail: Chain?) -> Bool {
  if head is some(first)
      and tail is some(last)
      and not is_within(was, first.most + limit.most + last.most) {
    limits = first.limits + [limit] + last.limits
    is_simple(limits) and every each in limits { each.from != last.to }
  }
}

proof fn tighter_is_direct(network: Network, limit: Limit, from: Int, to: Int) {
  require 0 <= from < network.size and 0 <= to < network.size
  require limit.from < network.size and limit.to < network.size and not network.rules_out(limit, 0)

  spec grid = network.grid
  claim is_direct_if_tighter(grid[from][to], grid[from][limit.from], limit, grid[limit.to][to])

  if grid[from][limit.from] is some(head)
      and grid[limit.to][to] is some(tail)
      and not is_within(grid[from][to], head.most + limit.most + tail.most) {
    prove every i in 0..=head.limits.size {
      every j in 0..=tail.limits.size { point_at(head, i) != point_at(tail, j) }
    } by {
      sides_never_meet(network, head, limit, tail, i, j)
    }

    joined_is_direct(head, limit, tail)
  }
}

proof fn joined_is_direct(head: Chain, limit: Limit, tail: Chain) {
  require head.is_direct() and tail.is_direct() and head.to == limit.from
  require every i in 0..=head.limits.size {
    every j in 0..=tail.limits.size { point_at(head, i) != point_at(tail, j) }
  }

  spec limits = head.limits + [limit] + tail.limits
  claim is_simple(limits) and every each in limits { each.from != tail.to }

  prove every i in 0..=head.limits.size { limits[i].from == point_at(head, i) }
  prove every i in head.limits.size + 1..limits.size {
    limits[i].from == point_at(tail, i - head.limits.size - 1)
  }

  prove tail.to == point_at(tail, tail.limits.size)
}

// A chain that never doubles back has fewer limits than there are points.
proof fn chains_are_short(network: Network) {
  claim every from in 0..network.size {
    every to in 0..network.size {
      if network.grid[from][to] is some(chain) { chain.limits.size < network.size }
    }
  } by {
    if network.grid[from][to] is some(chain) { is_short(chain, network.size) }
  }
}

proof fn is_short(chain: Chain, size: Size) {
  require chain.is_direct()
    and chain.to < size
    and every limit in chain.limits { limit.from < size }
  claim chain.limits.size < size

  pigeonhole_in_range(chain.limits, limit => limit.from, 0, size)
}
