// Turns chains of limits into trails that a person can follow, a step and a date at a time.
import ./chain { Limit, leads }
import ./schedule { Conflict }

// Because of `limit` and those before it, the step at `position` can't go past `day`.
pub data Stop { position: Size, day: Int, limit: Limit }

// A trail sets out from day zero.
pub spec fn day_before(stops: [Stop], index: Int) -> Int { stops.get(index - 1)?.day else 0 }

// Follows a chain from its end, to show why its first point can't be any earlier.
pub fn not_before(limits: [Limit]) -> List<Stop> {
  claim result.size == limits.size
  claim if result.last() is some(last) { last.day == -limits.sum(limit => limit.most) }
  claim every i, stop in result {
    stop.limit == limits[limits.size - 1 - i]
      and stop.position == stop.limit.from
      and stop.day == day_before(result, i) - stop.limit.most
  }

  var stops = List<Stop>(), day = 0
  for limit in reverse limits {
    invariant if stops.last() is some(last) { last.day == day }

    day -= limit.most
    stops.push(Stop { position: limit.from, day, limit })
  }

  stops
}

// Follows a chain from its start, to show why its last point can't be any later.
pub fn not_after(limits: [Limit]) -> List<Stop> {
  claim result.size == limits.size
  claim if result.last() is some(last) { last.day == limits.sum(limit => limit.most) }
  claim every i, stop in result {
    stop.limit == limits[i]
      and stop.position == stop.limit.to
      and stop.day == day_before(result, i) + stop.limit.most
  }

  var stops = List<Stop>(), day = 0
  for limit in limits {
    invariant if stops.last() is some(last) { last.day == day }

    day += limit.most
    stops.push(Stop { position: limit.to, day, limit })
  }

  stops
}

// A conflict as seen from one step, which one trail pushes later than the other allows. If no date
// is involved, the days count from the step at `origin` instead of the calendar's day zero.
pub data Squeeze { position: Size, origin: Size?, pushing: List<Stop>, capping: List<Stop> }

pub fn Squeeze.earliest(self) -> Int { @pushing[@pushing.size - 1].day }

pub fn Squeeze.latest(self) -> Int { @capping[@capping.size - 1].day }

pub fn squeeze(conflict: Conflict, calendar: Size) -> Squeeze {
  // The two dates that the page shows are apart by just the days that the conflict misses by.
  claim result.pushing.last() is some(earliest)
    and result.capping.last() is some(latest)
    and earliest.day - latest.day == -conflict.chain.most

  // Both are dates of the same step, counted from the same place.
  claim leads(result.capping.map(stop => stop.limit), result.origin else calendar, result.position)
  claim leads(
    result.pushing.map(stop => stop.limit).reversed(),
    result.position,
    result.origin else calendar,
  )
  claim every stop in result.pushing + result.capping { conflict.chain.limits.has(stop.limit) }

  // The loop begins with the limit that was refused, so the step that it bears on is the one to
  // show.
  limits = conflict.chain.limits
  position = if limits[0].to == calendar { limits[0].from } else { limits[0].to }
  start = limits.find_where(limit => limit.from == calendar)
  turned = limits[(start else 0)..] + limits[..(start else 0)]
  prove leads(turned, limits[start else 0].from, limits[start else 0].from)
  cut = 1
    + (turned[1..].find_where(limit => limit.from == position) else panic("a loop has two sides"))

  Squeeze {
    position,
    origin: if start is none { limits[0].from } else { none },
    pushing: not_before(turned[cut..]),
    capping: not_after(turned[..cut]),
  }
}
