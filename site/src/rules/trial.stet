// A date that's being tried for a step. It isn't part of the plan until it's pinned.
import ./agenda { Entry, agenda_of, entry_for }
import ./plan { Day, Plan, Step, StepId }
import ./schedule { can_fall_on, offers_are_workable, solve }

pub data Trial { id: StepId, day: Day }

// A trial only counts while its date is on offer, and midnight may take that away.
pub fn if_offered(entries: [Entry], asked: Trial?) -> Trial? {
  trial = try asked
  entry = try entry_for(entries, trial.id)
  if entry.step.pin is none and entry.window.offers(trial.day) { trial } else { none }
}

pub fn with_pin(take draft: Plan, id: StepId, day: Day?) -> Plan {
  draft.set_pin(id, day)
  draft
}

// A date can be tried just when its step isn't pinned, and some workable schedule has it there.
pub proof fn trials_are_offers(plan: Plan, today: Day, asked: Trial) {
  spec is_on_offer = any i, step in plan.steps {
    step.id == asked.id and step.pin is none and can_fall_on(plan, today, :expected, i, asked.day)
  }

  claim if_offered(agenda_of(plan, today).entries, asked)
    == if is_on_offer { some(asked) } else { none }
}

// The harm that must never happen is that she presses "Pin it", and the plan breaks.
pub proof fn trials_are_workable(plan: Plan, today: Day, asked: Trial) {
  claim if if_offered(agenda_of(plan, today).entries, asked) is some(trial) {
    solve(with_pin(plan, trial.id, trial.day), today) is :workable(_)
  }

  trials_are_offers(plan, today, asked)
  if plan.position_of(asked.id) is some(position) and plan.steps[position].pin is none {
    offers_are_workable(
      plan,
      with_pin(plan, asked.id, asked.day),
      today,
      :expected,
      position,
      asked.day,
    )
  }
}
