// The pinned steps that haven't been recorded as ready when they should have been.
import ./plan { Day, Plan, Step }

// The steps to ask "Has it come?" of. Marking one as still waiting is an answer too.
pub fn unanswered(plan: Plan, today: Day) -> List<Step> {
  claim every step: Step {
    result.has(step)
      == (plan.steps.has(step)
        and (step.details.slowest else step.details.takes) >= 1
        and step.ready is none
        and not step.is_waiting
        and step.pin is some(pin)
        and pin + step.details.takes < today)
  }

  plan.steps.filter(
    step => step.ready is none
      and step.details.quote(:slowest) > 0
      and step.pin is some(pin)
      and pin + step.turnaround(today) < today
  )
}
