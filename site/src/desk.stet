// The plan that's open, what follows from it, and every way to change it.
import extra/undo
import ./clock
import ./rules/agenda { Entry }
import ./rules/examples { Example }
import ./rules/plan { Day, Plan, Step, StepId }
import ./rules/schedule { solve }

// A date that's being tried for a step. It isn't part of the plan until it's pinned.
pub data Trial { id: StepId, day: Day }

pub var plan = Example.addition.plan(clock.today)
var history = undo.History<Plan>.new(200)
var asked_trial: Trial? = none
var selected_id: StepId? = none

pub live outcome = solve(@plan, clock.today)

// There are none while the plan is impossible, since no date can be offered then.
pub live entries: List<Entry> = agenda.entries(@plan, @outcome)

// A trial only counts while its date is on offer, and midnight may take that away.
pub live trial: Trial? = if @asked_trial is some(asked) and is_offered(@entries, asked) {
  asked
} else {
  none
}

// The windows as they would be if the trial were pinned.
pub live tried_entries: List<Entry> = if @trial is some(trial) {
  tried = with_pin(@plan, trial.id, trial.day)
  agenda.entries(tried, solve(tried, clock.today))
} else {
  @entries
}

pub live selected: Step? = if @selected_id is some(id) { @plan.step(id) } else { none }
pub live can_undo = @history.can_undo()
pub live can_redo = @history.can_redo()

fn is_offered(offers: [Entry], asked: Trial) -> Bool {
  offers.any(
    entry => entry.step.id == asked.id and entry.step.pin is none and entry.window.offers(asked.day)
  )
}

pub fn with_pin(take draft: Plan, id: StepId, day: Day?) -> Plan {
  draft.set_pin(id, day)
  draft
}

// Makes a change as one step that can be undone.
pub fn change(make_change: pure fn(edit Plan)) {
  @asked_trial = none
  @history.change(edit @plan, make_change)
}

pub fn undo() {
  @asked_trial = none
  @history.undo(edit @plan)
}

pub fn redo() {
  @asked_trial = none
  @history.redo(edit @plan)
}

// The details never show one step's window while another's trial is changing it on the board.
pub fn select(id: StepId?) {
  @selected_id = id
  if id is not none and @trial?.id != id { @asked_trial = none }
}

pub fn pin(id: StepId, day: Day?) { change(draft => draft.set_pin(id, day)) }

pub fn try_date(id: StepId, day: Int) {
  @asked_trial = Day.of(day).map(valid => Trial { id, day: valid })
  if @selected is not none { @selected_id = id }
}

pub fn end_trial() { @asked_trial = none }

pub fn pin_trial() {
  Trial { id, day } = copy @trial else return
  pin(id, day)
}
