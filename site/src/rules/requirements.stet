// What it means for a schedule to be workable, and the limits that say the same thing.
import ./chain { Limit, Schedule }
import ./network { is_grounded }
import ./plan { Day, Link, Pace, Plan, Step }

part proofs/requirements

// Which days a schedule has to allow for. A step that's early goes stale soonest, and one that's
// late holds up its waits and its deadline.
pub table Basis | early: Pace | late: Pace {
  expected      | :expected   | :expected
  safe          | :quickest   | :slowest
}

// This is the definition that every claim about windows and conflicts rests on.
pub spec fn is_workable(plan: Plan, today: Day, basis: Basis, schedule: Schedule) -> Bool {
  schedule.days.size == plan.steps.size
    and (every i, step in plan.steps { suits_step(step, today, basis, schedule.days[i]) })
    and every link in plan.links { suits_link(plan, today, basis, link, schedule) }
}

// The office's quote only counts until a ready date has been recorded. A step that she's still
// waiting for can't be ready before today.
pub spec fn days_until_ready(step: Step, today: Day, pace: Pace) -> Int {
  if step.pin is some(pin) and step.ready is some(ready) { return ready - pin }
  quote = step.details.quote.value.at(pace)
  if step.is_waiting and step.pin is some(pin) and pin + quote < today {
    today - pin
  } else {
    quote
  }
}

// A step that isn't pinned hasn't happened yet, so it can't be in the past.
pub spec fn suits_step(step: Step, today: Day, basis: Basis, day: Int) -> Bool {
  (if step.pin is some(pinned) { day == pinned } else { day >= today })
    and (if step.details.not_before is some(first) { day >= first })
    and if step.details.deadline is some(last) {
      day + days_until_ready(step, today, basis.late) <= last
    }
}

pub spec fn suits_link(
  plan: Plan,
  today: Day,
  basis: Basis,
  link: Link,
  schedule: Schedule,
) -> Bool {
  every i, source in plan.steps {
    every j, target in plan.steps {
      if source.id == link.from and target.id == link.to {
        gap = schedule.day_of(j) - schedule.day_of(i)
        gap - days_until_ready(source, today, basis.late) >= link.wait
          and if link.max_age is some(max_age) {
            gap - days_until_ready(source, today, basis.early) <= max_age
          }
      }
    }
  }
}

// The limit says just what its cause in the plan does, so a conflict that's made of such limits
// blames the right requirements, by the right number of days.
pub spec fn is_stated(plan: Plan, today: Day, basis: Basis, limit: Limit) -> Bool {
  (any i, step in plan.steps {
    is_stated_by_step(step, i, plan.steps.size, today, basis, limit)
  }) or any link in plan.links { is_stated_by_link(plan, today, basis, link, limit) }
}

pub spec fn is_stated_by_step(
  step: Step,
  point: Int,
  calendar: Int,
  today: Day,
  basis: Basis,
  limit: Limit,
) -> Bool {
  is_floor = limit.from == point and limit.to == calendar
  is_ceiling = limit.from == calendar and limit.to == point
  match limit.cause {
    :pin => step.pin is some(day)
      and ((is_floor and limit.most == -day) or (is_ceiling and limit.most == day))
    :today => step.pin is none and is_floor and limit.most == -today
    :not_before => step.details.not_before is some(day) and is_floor and limit.most == -day
    :deadline => step.details.deadline is some(day)
      and is_ceiling
      and limit.most + days_until_ready(step, today, basis.late) == day
    :wait | :max_age => false
  }
}

pub spec fn is_stated_by_link(
  plan: Plan,
  today: Day,
  basis: Basis,
  link: Link,
  limit: Limit,
) -> Bool {
  from = plan.steps.get(limit.from) else return false
  to = plan.steps.get(limit.to) else return false
  match limit.cause {
    :wait => link.joins(to.id, from.id)
      and -limit.most == days_until_ready(to, today, basis.late) + link.wait
    :max_age => link.joins(from.id, to.id)
      and link.max_age is some(age)
      and limit.most == days_until_ready(from, today, basis.early) + age
    else => false
  }
}

// A step's point is its position in the plan, and the calendar's day zero comes after them.
pub fn calendar_point(plan: Plan) -> Size { plan.steps.size }

// The limits are in the order that they should be tried in. A conflict is blamed on the last of its
// limits to arrive, and that's most useful when it's a document's age, or failing that a deadline.
pub fn limits_of(plan: Plan, today: Day, basis: Basis) -> List<Limit> {
  spec calendar = plan.steps.size
  claim every limit in result { limit.from <= calendar and limit.to <= calendar }
  claim is_grounded(result, calendar)
  claim every limit in result { is_stated(plan, today, basis, limit) }
  claim every limit: Limit {
    if is_stated(plan, today, basis, limit) { result.has(limit) }
  }

  claim every schedule: Schedule {
    if schedule.days.size == calendar {
      schedule.keeps(result) == is_workable(plan, today, basis, schedule)
    }
  }

  var limits = List<Limit>()
  for point, step in plan.steps {
    invariant means_the_same(limits, plan, today, basis, point, 0)

    limits.append(step_limits(step, point, calendar_point(plan), today, basis))
  }

  for at, link in plan.links {
    invariant has_step_limits(limits, plan, today, basis, calendar)
      and has_link_limits(limits, plan, today, basis, at)

    // So far, the limits say just what all the steps and the first few links do.
    invariant means_the_same(limits, plan, today, basis, calendar, at)

    limits.append(link_limits(plan, today, basis, link))
  }

  limits.sort_by(limit => Int(limit.cause))
  limits
}

fn step_limits(step: Step, point: Size, calendar: Size, today: Day, basis: Basis) -> List<Limit> {
  claim every limit in result {
    is_stated_by_step(step, point, calendar, today, basis, limit)
  }

  claim every limit: Limit {
    if is_stated_by_step(step, point, calendar, today, basis, limit) { result.has(limit) }
  }

  claim any limit in result { limit.from == point and limit.to == calendar }
  claim every schedule: Schedule {
    if schedule.day_of(calendar) == 0 {
      schedule.keeps(result) == suits_step(step, today, basis, schedule.day_of(point))
    }
  }

  var limits = List<Limit>()
  if step.pin is some(day) {
    limits.push(Limit { from: point, to: calendar, most: -day, cause: :pin })
    limits.push(Limit { from: calendar, to: point, most: day, cause: :pin })
  } else {
    limits.push(Limit { from: point, to: calendar, most: -today, cause: :today })
  }

  if step.details.not_before is some(day) {
    limits.push(Limit { from: point, to: calendar, most: -day, cause: :not_before })
  }

  if step.details.deadline is some(day) {
    limits.push(Limit {
      from: calendar,
      to: point,
      most: day - step.turnaround(today, pace: basis.late),
      cause: :deadline,
    })
  }

  limits
}

fn link_limits(plan: Plan, today: Day, basis: Basis, link: Link) -> List<Limit> {
  claim every limit in result { is_stated_by_link(plan, today, basis, link, limit) }
  claim every limit: Limit {
    if is_stated_by_link(plan, today, basis, link, limit) { result.has(limit) }
  }

  claim every schedule: Schedule {
    schedule.keeps(result) == suits_link(plan, today, basis, link, schedule)
  }

  source = plan.position_of(link.from) else panic("a link comes from no step")
  target = plan.position_of(link.to) else panic("a link goes to no step")
  early = plan.steps[source].turnaround(today, pace: basis.early)
  late = plan.steps[source].turnaround(today, pace: basis.late)
  wait = Limit { from: target, to: source, most: -(late + link.wait), cause: :wait }
  max_age = link.max_age else return [wait]
  [wait, Limit { from: source, to: target, most: early + max_age, cause: :max_age }]
}
