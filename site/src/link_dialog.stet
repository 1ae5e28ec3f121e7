// The form for a requirement between two steps.
import widgets/dialog { Dialog }
import ./controls { DaysField, focus_refused_count }
import ./counts { blank_if_zero, count_text, read_count }
import ./desk
import ./editors
import ./following { Follow }
import ./forecast { Forecast }
import ./rules/plan { Link, Plan, StepId }
import ./words

pub view LinkDialog(first: StepId?, second: StepId?) {
  // The link that's being changed, if there's one between these steps already.
  live original = if first is some(from) and second is some(to) {
    desk.plan.link(from, to)
  } else {
    none
  }

  live stored_wait = blank_if_zero(@original?.wait else 0)
  live stored_age = count_text(@original?.max_age)

  var from = first
  var to = second
  var wait = @stored_wait
  var max_age = @stored_age

  live ends: (StepId, StepId)? = if @from is some(from) and @to is some(to) and from != to {
    (from, to)
  } else {
    none
  }

  live link: Link? = if @ends is some((from, to))
      and read_count(@wait) is some(least)
      and read_count(@max_age) is some(most) {
    Link { from, to, wait: least.days else 0, max_age: most.days }
  } else {
    none
  }

  live replaced = if @link is some(link) { desk.plan.link(link.from, link.to) } else { none }

  fn finish(entered: Link?) {
    was = @original
    if desk.change(draft => rewire(edit draft, was, entered)) { editors.close() }
  }

  <Follow field={edit @wait} value={@stored_wait}/>
  <Follow field={edit @max_age} value={@stored_age}/>
  <Dialog aria-label="Requirement" on.close={editors.close()}>
    <form on.submit={if @link is not none { finish(@link) } else { focus_refused_count() }}>
      <h2>"Requirement"</h2>
      <div class="pair">
        <StepChoice label="Earlier step" id={edit @from}/>
        <StepChoice label="Later step" id={edit @to}/>
      </div>
      <div class="pair">
        <DaysField
          id="wait"
          label="Minimum wait"
          hint="Days that must pass once the earlier step is ready."
          autofocus={first is not none and second is not none}
          placeholder="0"
          typed={edit @wait}
        />
        <DaysField
          id="max-age"
          label="Maximum age"
          hint="Days that it stays good for. Leave blank if it doesn’t expire."
          placeholder="No limit"
          typed={edit @max_age}
        />
      </div>
      if @link is some(link) {
        <p class="reading">
          "{words.link_sentence(desk.plan, link)}."
          if @replaced is not none and @replaced != @original {
            " This replaces the requirement that’s between them now."
          }
        </p>
        <Forecast plan={rewired(desk.plan, @original, link)}/>
      } else if @ends is none {
        <p class="reading">"Choose two different steps."</p>
      }
      <footer>
        if @original is not none {
          <button type="button" class="ghost remove" on.click={finish(none)}>"Remove"</button>
        }
        <button type="button" on.click={editors.close()}>"Cancel"</button>
        <button class="primary" disabled={@ends is none}>"Save"</button>
      </footer>
    </form>
  </Dialog>
}

view StepChoice(label: Str, edit id: StepId?) {
  // Another tab may remove the step that's chosen, and give its id to a new one.
  task forget_removed_step {
    run while @id is some(chosen) and desk.plan.step(chosen) is none

    @id = none
  }

  <label>
    {label}
    <select aria-label={label} value={edit @id}>
      <option value="">"Choose…"</option>
      for step in desk.plan.steps { <option value="{step.id}">{step.details.name}</option> }
    </select>
  </label>
}

fn rewire(edit draft: Plan, original: Link?, entered: Link?) {
  if entered is some(link) { draft.wire(link) }
  if original is some(was) and not (entered is some(link) and link.joins(was.from, was.to)) {
    draft.unwire(was.from, was.to)
  }
}

fn rewired(take draft: Plan, original: Link?, entered: Link?) -> Plan {
  rewire(edit draft, original, entered)
  draft
}
