// A workable plan's steps with their windows, in the orders that the page lists them in.
import ./network { Window }
import ./plan { Day, Plan, Step, StepId }
import ./requirements { Basis }
import ./schedule { Outcome, can_fall_on, solve }
import ./weekdays { last_day_to_act }

pub data Entry { step: Step, window: Window }

// The step is one of the plan's, and the window holds just the dates that work for that step.
pub spec fn Entry.is_true_of(self, plan: Plan, today: Day, basis: Basis) -> Bool {
  any i, step in plan.steps {
    step == @step and every day: Int {
      @window.offers(day) == can_fall_on(plan, today, basis, i, day)
    }
  }
}

// A plan's outcome, with its entries. There are none while the plan is impossible, since no date
// can be offered then.
pub data Agenda { outcome: Outcome, entries: List<Entry> }

// The entries are in the order that the cards are read on the board.
pub fn agenda_of(plan: Plan, today: Day, basis: Basis = :expected) -> Agenda {
  claim never panics
  claim terminates
  claim result.outcome == solve(plan, today, basis: basis)

  // Each step is listed once, beside its own window.
  claim every entry in result.entries { entry.is_true_of(plan, today, basis) }
  claim if result.outcome is :workable(_) {
    is_permutation(result.entries.map(entry => entry.step), plan.steps)
  } else {
    result.entries.is_empty()
  }

  outcome = solve(plan, today, basis: basis)
  :workable(windows) = outcome else return Agenda { outcome, entries: [] }
  entries = List.filled_by(windows.size, i => Entry { step: plan.steps[i], window: windows[i] })
  Agenda { outcome, entries: entries.sorted_by(entry => (entry.step.spot.x, entry.step.spot.y)) }
}

pub fn entry_for(all: [Entry], id: StepId) -> read Entry? {
  claim if result is some(found) {
    all.has(found) and found.step.id == id
  } else {
    every entry in all { entry.step.id != id }
  }

  all.first_where(entry => entry.step.id == id)
}

// The steps that are still to do, in the order of their last days to act.
pub fn to_do(all: [Entry]) -> List<Entry> {
  claim is_permutation(result, all.filter(entry => entry.step.pin is none))
  claim every later in 0..result.size {
    every earlier in 0..later {
      if last_day_to_act(result[later].window) is some(last) {
        last_day_to_act(result[earlier].window) is some(first) and first <= last
      }
    }
  }

  // Of two that tie, the one whose window really closes first comes first.
  claim every later in 0..result.size {
    every earlier in 0..later {
      if last_day_to_act(result[earlier].window) == last_day_to_act(result[later].window)
          and result[later].window.latest is some(last) {
        result[earlier].window.latest is some(first) and first <= last
      }
    }
  }

  never_due = Int.max_value()
  all
    .filter(entry => entry.step.pin is none)
    .sorted_by(
      entry => (
        last_day_to_act(entry.window) else never_due,
        entry.window.latest else never_due,
        entry.window.earliest,
      )
    )
}
