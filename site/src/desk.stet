// The plan that's open, what follows from it, and every way to change it.
import storage
import extra/undo
import widgets/dialog
import widgets/toasts
import ./clock
import ./rules/agenda { to_do }
import ./rules/binder { Binder, Job }
import ./rules/examples { Example }
import ./rules/plan { Day, Plan, Step, StepId }
import ./rules/purpose { Purpose, pin_if_free }
import ./rules/requirements { Basis }
import ./rules/safety { Standing, standing_of }
import ./rules/schedule { Conflict }
import ./rules/trial { Trial, if_offered, with_pin }
import ./words

const plans_key = "permit-plans"

var first_binder = Binder(Example.addition.plan(clock.today))

// Earlier versions of the page saved here. It's only read, until there's something in `store`.
live earlier_store = storage.slot(plans_key, @first_binder)

// In any other area, a browser that's killed can lose a minute of saves.
live store =
  storage.slot(plans_key, @earlier_store.value, area: :unsent, on.outside_change: hear_other_tab())

live last_opened = storage.slot("last-opened-plan", 1)

// Each tab has its own plan open, and a new tab begins with the one that was opened last.
var open_id = @last_opened.value
var history = undo.History<Plan>.new(200)
var asked_trial: Trial? = none
var selected_id: StepId? = none
var conflict_number = 0
var shows_safe_conflicts = false

pub live jobs = @store.value.jobs
pub live job = @store.value.job(@open_id)
pub live plan = @job.plan

pub live is_unreadable =
  @store.is_unreadable or (@store.found is none and @earlier_store.is_unreadable)

// What's saved, just as it stands, for when that can't be read.
pub fn unreadable_text() -> Text? {
  Storage.get(if @store.is_unreadable { :unsent } else { :local }, plans_key)
}

// The open job as this tab last left it, which is what the history leads back from.
var known_job = @job

pub live standing = standing_of(@plan, clock.today)
pub live trial = if_offered(@standing.entries, @asked_trial)

// The to-do list, whose first step is "Most pressing". A trial doesn't change it.
pub live pressing = to_do(@standing.advised_entries())

// How the plan would stand if the trial were pinned.
pub live tried: Standing = if @trial is some(trial) {
  standing_of(with_pin(@plan, trial.id, trial.day), clock.today)
} else {
  @standing
}

pub live conflict_basis: Basis = if @standing.safety is some(:misses(_)) {
  :safe
} else {
  :expected
}

pub live conflicts: List<Conflict> = if @standing.outcome is :impossible(impasse) {
  impasse.conflicts
} else if @shows_safe_conflicts and @standing.safety is some(:misses(unsafe)) {
  unsafe.conflicts
} else {
  []
}

// Conflicts are shown one at a time, and there may be fewer than when this one was chosen.
pub live conflict_shown = min(@conflict_number, @conflicts.size - 1)
pub live conflict: Conflict? = @conflicts.get(@conflict_shown)

pub live selected: Step? = if @selected_id is some(id) { @plan.step(id) } else { none }
pub live can_undo = @history.can_undo()
pub live can_redo = @history.can_redo()

// The example is dated from the first visit, so it's saved at once, or its pin would move each day.
task keep_first_binder {
  if @store.found is none and not @is_unreadable { @store.set(copy @store.value) }
}

// A tab that's frozen in the background doesn't hear of what another saves.
task catch_up_on_return {
  loop {
    await Window.wait_for(["visibilitychange", "pageshow", "focus"])
    @store.read_again()
  }
}

// Once the conflicts have changed, the one that she had turned to is no guide to the new ones.
task show_the_worst {
  restart on @conflicts

  @conflict_number = 0
}

// Otherwise they'd take the windows' place unasked, the next time that no schedule is safe.
task close_safe_conflicts {
  run while @shows_safe_conflicts and @conflict_basis != :safe

  @shows_safe_conflicts = false
}

// Makes a change as one step that can be undone. It has to leave every real date as it is. Returns
// false if another tab got there first, so that a form can stay open.
pub fn change(make_change: fn(edit Plan)) -> ignorable Bool { revise(:drawing, make_change) }

pub fn undo() { revise(:retracing, draft => @history.undo(edit draft)) }

pub fn redo() { revise(:retracing, draft => @history.redo(edit draft)) }

fn revise(purpose: Purpose, make_change: fn(edit Plan)) -> ignorable Bool {
  revise_seen(copy @job, purpose, make_change)
}

// She chose the change by what was on the screen, so it's only made if that's still what's saved.
fn revise_seen(seen: Job, purpose: Purpose, make_change: fn(edit Plan)) -> ignorable Bool {
  @store.read_again()
  if @job != seen {
    toasts.show("Another tab has changed this plan, so check it and try again.", kind: :warning)
    return false
  }

  var draft = copy seen.plan
  make_change(edit draft)
  save(seen.id, purpose, seen.plan, draft)
  true
}

fn save(id: Int, purpose: Purpose, before: Plan, after: Plan) {
  if purpose != :retracing and after != before { @history.record(before) }
  @asked_trial = none
  @store.change(binder => binder.replace(id, after))
  @known_job = Job { id, plan: after }
}

fn hear_other_tab() {
  // The selected step's id may come to mean another step.
  if @job.id != @known_job.id or @selected is none { @selected_id = none }
  if @job != @known_job { forget_history() }
}

// Undo would otherwise bring back a plan over another one, or over another tab's work.
fn forget_history() {
  @history.clear()
  @known_job = @job
  @asked_trial = none
}

pub fn open_job(id: Int) {
  @open_id = id
  @last_opened.set(id)
  @selected_id = none
  @conflict_number = 0
  @shows_safe_conflicts = false
  forget_history()
}

pub fn add_job(new_plan: Plan) { open_job(@store.change(binder => binder.add(new_plan))) }

pub fn delete_job(id: Int) {
  @store.change(binder => binder.remove(id))
  open_job(@job.id)
}

// The details never show one step's window while another's trial is changing it on the board.
pub fn select(id: StepId?) {
  @selected_id = id
  if id is not none and @trial?.id != id { @asked_trial = none }
}

pub fn show_conflict(number: Int) { @conflict_number = number }

pub fn toggle_safe_conflicts() {
  @shows_safe_conflicts = not @shows_safe_conflicts
  @asked_trial = none
}

pub action remove_step(id: StepId) {
  skip if running

  // Another tab may change the plan while the question is open, so a yes is only for this one.
  seen = copy @job
  step = seen.plan.step(id) else return
  uses = seen.plan.expiring_uses(id)
  if step.pin is not none or not uses.is_empty() {
    if not await dialog.confirm(
      "Remove “{step.details.name}”?",
      detail: words.losses(seen.plan, step, uses),
      accept: "Remove",
      is_destructive: true,
    ) {
      return
    }
  }

  if revise_seen(seen, :removing(id), draft => draft.remove_step(id)) { @selected_id = none }
}

pub fn pin(id: StepId, day: Day) {
  revise(:pinning(id), draft => pin_if_free(edit draft, id, day))
}

pub fn correct_pin(id: StepId, day: Day) {
  revise(:correcting(id), draft => draft.set_pin(id, day))
}

// With none, it clears the date that was recorded.
pub fn record_ready(id: StepId, day: Day?) {
  revise(:recording(id), draft => draft.set_ready(id, day))
}

pub fn unpin(id: StepId) -> Bool { revise(:unpinning(id), draft => draft.set_pin(id, none)) }

pub fn try_date(id: StepId, day: Int) {
  @asked_trial = Day.of(day).map(valid => Trial { id, day: valid })
  if @selected is not none { @selected_id = id }
}

pub fn end_trial() { @asked_trial = none }

pub fn pin_trial() {
  Trial { id, day } = copy @trial else return
  pin(id, day)
}
