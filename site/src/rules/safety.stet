// Which dates are safe, however early or late the offices are within their ranges, and how a plan
// stands once that's taken together with its ordinary windows.
import ./agenda { Agenda, Entry, agenda_of, entry_for }
import ./chain { Schedule }
import ./plan { Day, Pace, Plan, Step, StepId }
import ./requirements { Basis, is_workable }
import ./schedule { Impasse, Outcome, can_fall_on, solve }
import ./waiting { Overdue, days_overdue, most_overdue }

// Whether a step whose date is `day` may turn out to be ready on `ready`.
spec fn may_be_ready(step: Step, today: Day, day: Int, ready: Int) -> Bool {
  if step.ready is some(recorded) { return ready == recorded }
  quote = step.details.quote.value
  first = day + (quote.quickest else quote.takes)
  last = day + (quote.slowest else quote.takes)
  if step.is_waiting {
    max(first, today) <= ready <= max(last, today)
  } else {
    first <= ready <= last
  }
}

spec fn may_happen(plan: Plan, today: Day, dates: Schedule, ready: Schedule) -> Bool {
  every i, step in plan.steps { may_be_ready(step, today, dates.day_of(i), ready.day_of(i)) }
}

// Every requirement is met, if the steps have these dates and are ready on these days.
spec fn works_out(plan: Plan, today: Day, dates: Schedule, ready: Schedule) -> Bool {
  (every i, step in plan.steps {
    (if step.pin is some(pin) { dates.day_of(i) == pin } else { dates.day_of(i) >= today })
      and (if step.details.not_before is some(first) { dates.day_of(i) >= first })
      and if step.details.deadline is some(last) { ready.day_of(i) <= last }
  })
    and every link in plan.links {
      every i, source in plan.steps {
        every j, target in plan.steps {
          if link.joins(source.id, target.id) {
            age = dates.day_of(j) - ready.day_of(i)
            age >= link.wait and if link.max_age is some(max_age) { age <= max_age }
          }
        }
      }
    }
}

// This is what "safe" means. It goes through every day of every range, and shares nothing with the
// solver, which only looks at their ends.
pub spec fn is_safe(plan: Plan, today: Day, dates: Schedule) -> Bool {
  dates.days.size == plan.steps.size and every ready: Schedule {
    if may_happen(plan, today, dates, ready) { works_out(plan, today, dates, ready) }
  }
}

pub spec fn is_safe_on(plan: Plan, today: Day, position: Size, day: Int) -> Bool {
  any dates: Schedule {
    is_safe(plan, today, dates) and dates.day_of(position) == day
  }
}

spec fn ready_day(step: Step, today: Day, day: Int, pace: Pace) -> Int {
  if step.ready is some(recorded) { return recorded }
  quoted = day + step.details.quote.value.at(pace)
  if step.is_waiting { max(quoted, today) } else { quoted }
}

spec fn ready_days(plan: Plan, today: Day, dates: Schedule, pace: Pace) -> Schedule {
  Schedule {
    days: range_list(0, plan.steps.size)
      .map(i => ready_day(plan.steps[i], today, dates.day_of(i), pace)),
  }
}

// It's enough to allow for every step being at its quickest, and every step being at its slowest.
pub proof fn the_ends_decide(plan: Plan, today: Day, dates: Schedule) {
  claim is_workable(plan, today, :safe, dates) == is_safe(plan, today, dates)

  spec early = ready_days(plan, today, dates, :quickest)
  spec late = ready_days(plan, today, dates, :slowest)
  prove may_happen(plan, today, dates, early) and may_happen(plan, today, dates, late)
}

pub type Safety = safe(entries: List<Entry>) | misses(Impasse) | overdue(Overdue)

// The step with its safe window, if it has one.
pub fn Safety.entry(self, id: StepId) -> read Entry? {
  if self is :safe(entries) { entry_for(entries, id) } else { none }
}

// It only makes sense for a plan that fits, which `standing_of` sees to. It's none if every step
// takes just the days that it's expected to.
fn safety_of(plan: Plan, today: Day) -> Safety? {
  spec is_overdue = any step in plan.steps { days_overdue(step, today) > 0 }
  claim never panics
  claim terminates
  claim (result is some(:overdue(_))) == is_overdue
  claim if result is some(:overdue(worst)) { most_overdue(plan, today) == worst }
  claim (result is none)
    == (not is_overdue and every step in plan.steps { not step.details.quote.value.has_range() })

  // Any date in a safe window leaves a safe schedule, and no date outside it does.
  claim if result is some(:safe(entries)) {
    is_permutation(entries.map(entry => entry.step), plan.steps) and every entry in entries {
      any i, step in plan.steps {
        step == entry.step
          and every day: Int { entry.window.offers(day) == is_safe_on(plan, today, i, day) }
      }
    }
  }

  claim if result is some(:misses(impasse)) {
    solve(plan, today, basis: :safe) == :impossible(impasse)
      and every dates: Schedule { not is_safe(plan, today, dates) }
  }

  if most_overdue(plan, today) is some(worst) { return :overdue(worst) }
  if not plan.steps.any(step => step.quote().has_range()) { return none }

  prove every dates: Schedule {
    is_workable(plan, today, :safe, dates) == is_safe(plan, today, dates)
  } by {
    the_ends_decide(plan, today, dates)
  }

  found = agenda_of(plan, today, basis: :safe)
  if found.outcome is :impossible(impasse) { :misses(impasse) } else { :safe(found.entries) }
}

pub fn is_at_risk(found: Safety?) -> Bool { found is some(:misses(_)) | some(:overdue(_)) }

// All that's worked out for a plan, whether it's the one that's open, a trial or a forecast.
pub type Standing {
  pub readonly outcome: Outcome,
  pub readonly entries: List<Entry>,
  pub readonly safety: Safety?,
}

pub fn standing_of(plan: Plan, today: Day) -> Standing {
  claim never panics
  claim terminates
  claim Agenda { outcome: result.outcome, entries: result.entries } == agenda_of(plan, today)

  // An impossible plan has only its ordinary conflicts.
  claim result.safety == if result.outcome is :workable(_) { safety_of(plan, today) } else { none }

  Agenda { outcome, entries } = agenda_of(plan, today)
  safety = if outcome is :workable(_) { safety_of(plan, today) } else { none }
  Standing { outcome, entries, safety }
}

// The days that she's advised to act on go by the safe windows, where there are any.
pub fn Standing.advice_basis(self) -> Basis {
  if @safety is some(:safe(_)) { :safe } else { :expected }
}

pub fn Standing.advised_entries(self) -> [Entry] {
  if @safety is some(:safe(entries)) { entries } else { @entries }
}

// The harm that must never happen is that a date is called safe, and fails when every office is on
// time.
pub proof fn safe_dates_are_offered(plan: Plan, today: Day, position: Size, day: Int) {
  require position < plan.steps.size
  claim if solve(plan, today, basis: :safe) is :workable(safe) and safe[position].offers(day) {
    solve(plan, today) is :workable(windows) and windows[position].offers(day)
  }

  prove if can_fall_on(plan, today, :safe, position, day) {
    can_fall_on(plan, today, :expected, position, day)
  }
}
