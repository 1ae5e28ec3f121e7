// Which dates are safe, however early or late the offices are within their ranges.
import ./chain { Schedule }
import ./plan { Day, Plan, Step }
import ./requirements { days_until_ready, is_workable }
import ./schedule { solve }

// Whether a step whose date is `day` may turn out to be ready on `ready`.
spec fn may_be_ready(step: Step, today: Day, day: Int, ready: Int) -> Bool {
  if step.ready is some(recorded) { return ready == recorded }
  first = day + (step.details.quickest else step.details.takes)
  last = day + (step.details.slowest else step.details.takes)
  if step.is_waiting {
    max(first, today) <= ready <= max(last, today)
  } else {
    first <= ready <= last
  }
}

spec fn may_happen(plan: Plan, today: Day, dates: Schedule, ready: Schedule) -> Bool {
  every i, step in plan.steps { may_be_ready(step, today, dates.day_of(i), ready.day_of(i)) }
}

// Every requirement is met, if the steps have these dates and are ready on these days.
spec fn works_out(plan: Plan, today: Day, dates: Schedule, ready: Schedule) -> Bool {
  (every i, step in plan.steps {
    (if step.pin is some(pin) { dates.day_of(i) == pin } else { dates.day_of(i) >= today })
      and (if step.details.not_before is some(first) { dates.day_of(i) >= first })
      and if step.details.deadline is some(last) { ready.day_of(i) <= last }
  })
    and every link in plan.links {
      every i, source in plan.steps {
        every j, target in plan.steps {
          if link.joins(source.id, target.id) {
            age = dates.day_of(j) - ready.day_of(i)
            age >= link.wait and if link.max_age is some(max_age) { age <= max_age }
          }
        }
      }
    }
}

// This is what "safe" means. It goes through every day of every range, and shares nothing with the
// solver, which only looks at their ends.
pub spec fn is_safe(plan: Plan, today: Day, dates: Schedule) -> Bool {
  dates.days.size == plan.steps.size and every ready: Schedule {
    if may_happen(plan, today, dates, ready) { works_out(plan, today, dates, ready) }
  }
}

// It's enough to allow for every step being at its quickest, and every step being at its slowest.
pub proof fn the_ends_decide(plan: Plan, today: Day, dates: Schedule) {
  claim is_workable(plan, today, :safe, dates) == is_safe(plan, today, dates)
}
