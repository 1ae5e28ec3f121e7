// The form for adding a step, or changing one. It has no say over a real date.
import page
import time
import unicode
import widgets/dialog { Dialog }
import widgets/toasts
import ./card { KindIcon }
import ./controls { DateInput, DaysField, Field, RangeFields, focus_refused_count }
import ./counts { Quote, count_text, read_quote }
import ./desk
import ./editors
import ./following { Follow }
import ./forecast { Forecast }
import ./rules/plan {
  Day, Details, Kind, Name, Plan, Spot, Step, StepId, are_in_order, date_of, day_of,
}

// `step` is none for a new one, which goes at `spot`. If it was drawn at the end of a wire from
// `after`, the wire's terms are asked for next.
pub view StepDialog(step: Step?, spot: Spot, after: StepId? = none) {
  live stored = fields_of(step?.details)

  var name = @stored.name
  var kind = @stored.kind
  var takes = @stored.takes
  var quickest = @stored.quickest
  var slowest = @stored.slowest
  var not_before = @stored.not_before
  var deadline = @stored.deadline

  live details = read_details(Fields {
    name: @name,
    kind: @kind,
    takes: @takes,
    quickest: @quickest,
    slowest: @slowest,
    not_before: @not_before,
    deadline: @deadline,
  })

  live title = if step is none { "Add a step" } else { "Edit step" }
  live takes_hint: Text = if step?.ready is none {
    "From the day it’s {unicode.lower(@kind.done)} to the day it’s ready. Its age counts from then."
  } else {
    "The office’s quote. Its recorded ready date counts instead, and doesn’t move."
  }

  // A date that's half typed has no text to keep, and would be emptied by a click that changed
  // the page. So she's taken back to it, as she is by Save.
  fn choose_kind(chosen: Kind) {
    unfinished = "dialog input:invalid"
    if page.exists(unfinished) { Window.focus_match(unfinished, 0) } else { @kind = chosen }
  }

  fn save() {
    entered = copy @details else return focus_refused_count()
    var saved: StepId? = none
    if not desk.change(draft => saved = put(edit draft, step?.id, entered, spot)) { return }
    if saved is none {
      return toasts.show("There’s no room for another step.", kind: :warning)
    }

    desk.select(saved)
    if after is not none { editors.open(:link(after, saved)) } else { editors.close() }
  }

  <Follow field={edit @name} value={@stored.name}/>
  <Follow field={edit @kind} value={@stored.kind}/>
  <Follow field={edit @takes} value={@stored.takes}/>
  <Follow field={edit @quickest} value={@stored.quickest}/>
  <Follow field={edit @slowest} value={@stored.slowest}/>
  <Follow field={edit @not_before} value={@stored.not_before}/>
  <Follow field={edit @deadline} value={@stored.deadline}/>
  <Dialog aria-label={@title} on.close={editors.close()}>
    <form on.submit={save()}>
      <h2>{@title}</h2>
      <label>
        "Name" <input autofocus maxlength="60" placeholder="Boundary survey" value={edit @name}/>
      </label>
      <div class="segmented" role="group" aria-label="Kind">
        for each in Kind.all {
          <button type="button" aria-pressed={each == @kind} on.click={choose_kind(each)}>
            <KindIcon kind={each}/>{each.label}
          </button>
        }
      </div>
      <DaysField
        id="takes"
        label="Days it takes"
        hint={@takes_hint}
        placeholder="0"
        typed={edit @takes}
      />
      <RangeFields quickest={edit @quickest} takes={@takes} slowest={edit @slowest}/>
      <div class="pair">
        <Field label="Not before" hint="Optional">
          <DateInput date={edit @not_before}/>
        </Field>
        <Field label="Ready by" hint="Optional deadline">
          <DateInput date={edit @deadline}/>
        </Field>
      </div>
      <footer>
        if @details is some(details) {
          <Forecast plan={with_step(desk.plan, step?.id, details, spot)}/>
        }
        <button type="button" on.click={editors.close()}>"Cancel"</button>
        <button class="primary" disabled={@name.is_blank()}>"Save"</button>
      </footer>
    </form>
  </Dialog>
}

data Fields {
  name: Text = "",
  kind: Kind = :document,
  takes: Text = "",
  quickest: Text = "",
  slowest: Text = "",
  not_before: time.Date? = none,
  deadline: time.Date? = none,
}

fn fields_of(stored: Details?) -> Fields {
  details = stored else return Fields {}
  Fields {
    name: details.name,
    kind: details.kind,
    takes: if details.takes > 0 { count_text(details.takes) } else { "" },
    quickest: count_text(details.quickest),
    slowest: count_text(details.slowest),
    not_before: date_of(details.not_before),
    deadline: date_of(details.deadline),
  }
}

// It's none while the name is blank, the counts are refused or out of order, or a date is outside
// the calendar.
fn read_details(entered: Fields) -> Details? {
  Fields { name, kind, not_before, deadline, .. } = entered
  Quote { quickest, takes, slowest } =
    try read_quote(entered.quickest, entered.takes, entered.slowest)
  if not are_in_order(quickest, takes, slowest) { return none }
  var details = Details { name: try Name.of(unicode.trim(name)), kind, takes, quickest, slowest }

  if not_before is some(date) { details.not_before = try day_of(date) }
  if deadline is some(date) { details.deadline = try day_of(date) }
  details
}

fn put(edit draft: Plan, id: StepId?, details: Details, spot: Spot) -> StepId? {
  existing = id else return draft.add_step(details, spot)
  draft.set_details(existing, details)
  existing
}

fn with_step(take draft: Plan, id: StepId?, details: Details, spot: Spot) -> Plan {
  _ = put(edit draft, id, details, spot)
  draft
}
