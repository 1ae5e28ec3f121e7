// What's true of the limits once the first few steps and links have been turned into them.
part of requirements

spec fn means_the_same(
  limits: [Limit],
  plan: Plan,
  today: Day,
  basis: Basis,
  steps: Int,
  links: Int,
) -> Bool {
  every schedule: Schedule {
    if schedule.days.size == plan.steps.size {
      schedule.keeps(limits)
        == ((every i, step in plan.steps {
          i >= steps or suits_step(step, today, basis, schedule.day_of(i))
        })
          and every i, link in plan.links {
            i >= links or suits_link(plan, today, basis, link, schedule)
          })
    }
  }
}

spec fn has_step_limits(limits: [Limit], plan: Plan, today: Day, basis: Basis, count: Int) -> Bool {
  every i, step in plan.steps {
    every limit: Limit {
      if i < count and is_stated_by_step(step, i, plan.steps.size, today, basis, limit) {
        limits.has(limit)
      }
    }
  }
}

spec fn has_link_limits(limits: [Limit], plan: Plan, today: Day, basis: Basis, count: Int) -> Bool {
  every i, link in plan.links {
    every limit: Limit {
      if i < count and is_stated_by_link(plan, today, basis, link, limit) { limits.has(limit) }
    }
  }
}
