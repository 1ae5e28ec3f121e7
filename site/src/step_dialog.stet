// The form for adding a step, or changing one. It has no say over a real date.
import format { Flat }
import page
import time
import unicode
import widgets/dialog { Dialog }
import widgets/toasts
import ./card { KindIcon }
import ./controls { DateInput, Field, QuoteFields, focus_refused_count }
import ./counts { TypedQuote, blank_if_zero }
import ./desk
import ./editors
import ./following { Follow }
import ./forecast { Forecast }
import ./rules/plan { Day, Details, Kind, Name, Plan, Spot, Step, StepId, date_of, day_of }

// `step` is none for a new one, which goes at `spot`. If it was drawn at the end of a wire from
// `after`, the wire's terms are asked for next.
pub view StepDialog(step: Step?, spot: Spot, after: StepId? = none) {
  live stored = fields_of(step?.details)

  var name = @stored.name
  var kind = @stored.kind
  var quote = @stored.quote
  var not_before = @stored.not_before
  var deadline = @stored.deadline

  live details = read_details(Fields {
    name: @name,
    kind: @kind,
    quote: @quote,
    not_before: @not_before,
    deadline: @deadline,
  })

  live title = if step is none { "Add a step" } else { "Edit step" }
  live takes_hint: Text = if step?.ready is none {
    "From the day it’s {unicode.lower(@kind.done)} to the day it’s ready. Its age counts from then."
  } else {
    "The office’s quote. Its recorded ready date counts instead, and doesn’t move."
  }

  // A date that's half typed has no text to keep, and would be emptied by a click that changed
  // the page. So she's taken back to it, as she is by Save.
  fn choose_kind(chosen: Kind) {
    unfinished = "dialog input:invalid"
    if page.exists(unfinished) { Window.focus_match(unfinished, 0) } else { @kind = chosen }
  }

  fn save() {
    entered = copy @details else return focus_refused_count()
    var saved: StepId? = none
    if not desk.change(draft => saved = put(edit draft, step?.id, entered, spot)) { return }
    if saved is none {
      return toasts.show("There’s no room for another step.", kind: :warning)
    }

    desk.select(saved)
    if after is not none { editors.open(:link(after, saved)) } else { editors.close() }
  }

  <Follow field={edit @name} value={@stored.name}/>
  <Follow field={edit @kind} value={@stored.kind}/>
  <Follow field={edit @not_before} value={@stored.not_before}/>
  <Follow field={edit @deadline} value={@stored.deadline}/>
  <Dialog aria-label={@title} on.close={editors.close()}>
    <form on.submit={save()}>
      <h2>{@title}</h2>
      <label>
        "Name" <input autofocus maxlength="60" placeholder="Boundary survey" value={edit @name}/>
      </label>
      <div class="segmented" role="group" aria-label="Kind">
        for each in Kind.all {
          <button type="button" aria-pressed={each == @kind} on.click={choose_kind(each)}>
            <KindIcon kind={each}/>{each.label}
          </button>
        }
      </div>
      <QuoteFields typed={edit @quote} stored={@stored.quote} hint={@takes_hint}/>
      <div class="pair">
        <Field label="Not before" hint="Optional">
          <DateInput date={edit @not_before}/>
        </Field>
        <Field label="Ready by" hint="Optional deadline">
          <DateInput date={edit @deadline}/>
        </Field>
      </div>
      <footer>
        if @details is some(details) {
          <Forecast plan={with_step(desk.plan, step?.id, details, spot)}/>
        }
        <button type="button" on.click={editors.close()}>"Cancel"</button>
        <button class="primary" disabled={@name.is_blank()}>"Save"</button>
      </footer>
    </form>
  </Dialog>
}

data Fields {
  name: Text = "",
  kind: Kind = :document,
  quote: TypedQuote = TypedQuote {},
  not_before: time.Date? = none,
  deadline: time.Date? = none,
}

fn fields_of(stored: Details?) -> Fields {
  details = stored else return Fields {}
  quote = details.quote.value
  Fields {
    name: details.name,
    kind: details.kind,
    quote: TypedQuote { ..TypedQuote.of(quote), takes: blank_if_zero(quote.takes) },
    not_before: date_of(details.not_before),
    deadline: date_of(details.deadline),
  }
}

// It's none while the name is blank, the counts are refused or out of order, or a date is outside
// the calendar.
fn read_details(entered: Fields) -> Details? {
  Fields { name, kind, not_before, deadline, .. } = entered
  :quote(quote) = entered.quote.read() else return none
  var details = Details { name: try Name.of(unicode.trim(name)), kind, quote: Flat(quote) }

  if not_before is some(date) { details.not_before = try day_of(date) }
  if deadline is some(date) { details.deadline = try day_of(date) }
  details
}

fn put(edit draft: Plan, id: StepId?, details: Details, spot: Spot) -> StepId? {
  existing = id else return draft.add_step(details, spot)
  draft.set_details(existing, details)
  existing
}

fn with_step(take draft: Plan, id: StepId?, details: Details, spot: Spot) -> Plan {
  _ = put(edit draft, id, details, spot)
  draft
}
