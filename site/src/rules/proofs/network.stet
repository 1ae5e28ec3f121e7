// Why a window holds just the days that work.
part of network

spec fn is_inside(network: Network, point: Size, day: Int) -> Bool {
  require point < network.size

  calendar = network.size - 1
  (if network.grid[point][calendar] is some(below) { -below.most <= day })
    and if network.grid[calendar][point] is some(above) { day <= above.most }
}

// Once `point` is on `day`, this is the first day that `other` can take.
spec fn first_day(network: Network, point: Size, day: Int, other: Int) -> Int {
  require point < network.size and 0 <= other < network.size

  first = -(most_of(network.grid[other][network.size - 1]) else 0)
  if network.grid[other][point] is some(chain) { max(first, day - chain.most) } else { first }
}

// Putting every other point on its first day keeps all the limits.
proof fn inside_works(network: Network, point: Size, day: Int) {
  require point < network.size - 1 and is_grounded(network.limits, network.size - 1)
  require is_inside(network, point, day)
  claim can_put(network.limits, network.size - 1, point, day)

  calendar = network.size - 1
  schedule = Schedule {
    days: range_list(0, calendar).map(other => first_day(network, point, day, other)),
  }

  prove every other in 0..network.size { network.grid[other][calendar] is not none }

  // The day is inside the window and there are no shortcuts, so nothing pushes `point` off it.
  prove schedule.day_of(point) == day
  prove schedule.keeps(network.limits)
}

proof fn outside_fails(network: Network, point: Size, day: Int) {
  require point < network.size - 1 and not is_inside(network, point, day)
  claim not can_put(network.limits, network.size - 1, point, day)

  calendar = network.size - 1
  prove every schedule: Schedule {
    if schedule.days.size == calendar and schedule.keeps(network.limits) {
      schedule.day_of(point) != day
    }
  } by {
    if network.grid[point][calendar] is some(below) { chain_binds(below, schedule) }
    if network.grid[calendar][point] is some(above) { chain_binds(above, schedule) }
  }
}
