// What a change to a plan is for, and what that lets it do to the pins and recorded ready dates.
import ./plan { Day, Plan, Step, StepId, keeps_real_dates }

// Retracing is Undo or Redo, which bring back a whole plan with the real dates that it had.
pub type Purpose =
  | drawing
  | pinning(StepId)
  | correcting(StepId)
  | recording(StepId)
  | unpinning(StepId)
  | removing(StepId)
  | retracing

pub spec fn Purpose.allows(self, before: Plan, after: Plan) -> Bool {
  match self {
    :drawing => keeps_real_dates(before.steps, after.steps)
    :pinning(id) => is_in_step(before, after) and every i, step in before.steps {
      after.steps[i].ready == step.ready
        and (after.steps[i].pin == step.pin or (step.id == id and step.pin is none))
    }
    :correcting(id) => is_in_step(before, after) and every i, step in before.steps {
      after.steps[i].ready == step.ready
        and (after.steps[i].pin == step.pin or (step.id == id and after.steps[i].pin is not none))
    }
    :recording(id) => is_in_step(before, after) and every i, step in before.steps {
      after.steps[i].pin == step.pin and (after.steps[i].ready == step.ready or step.id == id)
    }
    :unpinning(id) => is_in_step(before, after) and every i, step in before.steps {
      after.steps[i]
        == if step.id == id {
          Step { ..step, pin: none, ready: none, is_waiting: false }
        } else {
          step
        }
    }
    :removing(id) => after.steps == before.steps.filter(step => step.id != id)
    :retracing => true
  }
}

spec fn is_in_step(before: Plan, after: Plan) -> Bool {
  after.steps.size == before.steps.size
    and every i, step in before.steps { after.steps[i].id == step.id }
}

// Returns false, and changes nothing, if the step is pinned already or has gone.
pub fn pin_if_free(edit plan: Plan, id: StepId, day: Day) -> ignorable Bool {
  claim Purpose.pinning(id).allows(old plan, plan)
  claim result == any step in (old plan).steps { step.id == id and step.pin is none }
  claim if result { plan.step(id)?.pin == day } else { identical(plan, old plan) }

  if (plan.step(id) else return false).pin is not none { return false }
  plan.set_pin(id, day)
  true
}
