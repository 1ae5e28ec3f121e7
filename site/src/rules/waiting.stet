// The pinned steps that haven't been recorded as ready when they should have been.
import ./plan { Day, Link, Plan, Step }
import ./requirements { Basis }
import ./schedule { can_fall_on, solve }

// The steps to ask "Has it come?" of. Marking one as still waiting is an answer too.
pub fn unanswered(plan: Plan, today: Day) -> List<Step> {
  claim every step: Step {
    quote = step.details.quote.value
    result.has(step)
      == (plan.steps.has(step)
        and (quote.slowest else quote.takes) >= 1
        and step.ready is none
        and not step.is_waiting
        and step.pin is some(pin)
        and pin + quote.takes < today)
  }

  plan.steps.filter(
    step => step.ready is none
      and step.quote().at(:slowest) > 0
      and step.pin is some(pin)
      and pin + step.turnaround(today) < today
  )
}

// The days since the slowest ready day of a step that she's still waiting for, if that has passed.
pub spec fn days_overdue(step: Step, today: Day) -> Int {
  quote = step.details.quote.value
  slowest = quote.slowest else quote.takes
  if step.is_waiting and step.pin is some(pin) { max(0, today - (pin + slowest)) } else { 0 }
}

pub data Overdue { step: Step, days: Int }

pub fn most_overdue(plan: Plan, today: Day) -> Overdue? {
  claim every step in plan.steps { days_overdue(step, today) <= (result?.days else 0) }
  claim if result is some(worst) {
    plan.steps.has(worst.step) and worst.days > 0 and worst.days == days_overdue(worst.step, today)
  }

  step = try plan.steps.max_by(each => each.days_past(today, :slowest))
  days = step.days_past(today, :slowest)
  if days > 0 { Overdue { step, days } } else { none }
}

// The harm that must never happen is that she's told to file on something that hasn't come, as if
// its wait had already begun.
pub proof fn waits_are_still_to_come(
  plan: Plan,
  today: Day,
  basis: Basis,
  source: Size,
  target: Size,
  link: Link,
  day: Int,
) {
  require source < plan.steps.size and target < plan.steps.size and plan.steps[source].is_waiting
  require plan.links.has(link) and link.joins(plan.steps[source].id, plan.steps[target].id)
  claim if solve(plan, today, basis: basis) is :workable(windows) and windows[target].offers(day) {
    day >= today + link.wait
  }

  prove if can_fall_on(plan, today, basis, target, day) { day >= today + link.wait }
}
