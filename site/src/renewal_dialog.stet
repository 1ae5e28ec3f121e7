// The form for adding a renewal, which says what it would mend before it's added.
import unicode
import widgets/dialog { Dialog }
import widgets/toasts
import ./clock
import ./controls { Field }
import ./desk
import ./editors
import ./rules/plan { Days, Name, StepId }
import ./rules/renewal { Prospect, Renewal, is_progress, prospect, renew }
import ./words

pub view RenewalDialog(suggested: Renewal) {
  var name: Text = suggested.name
  var takes: Days? = suggested.takes
  var serves = suggested.serves
  var is_extension = false

  live original = words.name_of(desk.plan, suggested.original)
  live uses =
    desk.plan.links.filter(link => link.from == suggested.original and link.max_age is not none)
  live entered: Renewal? = if Name.of(unicode.trim(@name)) is some(name)
      and not @serves.is_empty() {
    Renewal {
      ..suggested,
      name,
      takes: @takes else 0,
      serves: @serves,
      is_extension: @is_extension,
    }
  } else {
    none
  }

  fn choose(id: StepId, is_served: Bool) {
    @serves.retain(other => other != id)
    if is_served { @serves.push(id) }
  }

  <Dialog aria-label="Add a renewal" on.close={editors.close()}>
    <form on.submit={if @entered is some(entered) { add(entered) }}>
      <h2>"Renew {@original}"</h2>
      <p class="muted">
        "A fresh copy takes over, with the same waits and maximum ages. No pinned date moves."
      </p>
      <label>"Name" <input maxlength="60" value={edit @name}/></label>
      <Field label="Days it takes" hint="An update is often quicker than the original was.">
        <input autofocus inputmode="numeric" placeholder="0" value={edit @takes}/>
      </Field>
      <div class="stack">
        for link in @uses key link.to {
          <label>
            <input
              type="checkbox"
              checked={@serves.has(link.to)}
              on.change={choose(link.to, checked)}
            />
            "Use it for {words.name_of(desk.plan, link.to)}"
          </label>
        }
        <label>
          <input type="checkbox" checked={edit @is_extension}/>
          "It has to be asked for before the original expires"
        </label>
      </div>
      if @entered is some(entered) { <Outlook renewal={entered}/> }
      <footer>
        <button type="button" on.click={editors.close()}>"Cancel"</button>
        <button class="primary" disabled={@entered is none}>"Add renewal"</button>
      </footer>
    </form>
  </Dialog>
}

pub view Outlook(renewal: Renewal) {
  live found = prospect(desk.plan, renewal, clock.today)

  <output class="outlook" class.fits={@found is :fits(_)}>{describe(@found)}</output>
}

fn describe(found: Prospect) -> Text {
  match found {
    :fits(entry) =>
      "That would repair the plan. Its window would be {words.window(entry, clock.today)}."
    :misses(left) if desk.outcome is :impossible(now) and is_progress(now, left) =>
      "That would help, but the plan would still miss by {words.miss(left)}."
    :misses(left) => "The plan would still miss by {words.miss(left)}."
    :refused => "It can’t be added, since the plan is full or the original has changed."
  }
}

fn add(entered: Renewal) {
  var added: StepId? = none
  if not desk.change(draft => added = renew(edit draft, entered)) { return }
  if added is none {
    toasts.show("The renewal couldn’t be added.", kind: :warning)
  }

  desk.select(added)
  editors.close()
}
