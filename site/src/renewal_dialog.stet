// The form for adding a renewal, which says what it would mend before it's added.
import locale
import unicode
import widgets/dialog { Dialog }
import widgets/toasts
import ./clock
import ./controls { DaysField }
import ./desk
import ./editors
import ./rules/plan { Days, Name, StepId }
import ./rules/renewal {
  Prospect, Renewal, fresh_needs, is_progress, needs_in_the_way, prospect, renew,
}
import ./words

pub view RenewalDialog(suggested: Renewal) {
  var name: Text = suggested.name
  var takes: Days? = suggested.takes
  var serves = suggested.serves
  var waives = suggested.waives
  var is_extension = false

  live original = words.name_of(desk.plan, suggested.original)
  live uses =
    desk.plan.links.filter(link => link.from == suggested.original and link.max_age is not none)
  live entered: Renewal? = if Name.of(unicode.trim(@name)) is some(name)
      and not @serves.is_empty() {
    Renewal {
      ..suggested,
      name,
      takes: @takes else 0,
      serves: @serves,
      waives: @waives,
      is_extension: @is_extension,
    }
  } else {
    none
  }

  <Dialog aria-label="Add a renewal" on.close={editors.close()}>
    <form on.submit={if @entered is some(entered) { add(entered) }}>
      <h2>"Renew {@original}"</h2>
      <p class="muted">
        "A fresh copy takes over, with the same waits and maximum ages. No pinned date moves."
      </p>
      <label>"Name" <input maxlength="60" value={edit @name}/></label>
      <DaysField
        id="takes"
        label="Days it takes"
        hint="An update is often quicker than the original was."
        autofocus
        placeholder="0"
        days={edit @takes}
      />
      <div class="stack">
        for link in @uses key link.to {
          <label>
            <input
              type="checkbox"
              checked={@serves.has(link.to)}
              on.change={choose(edit @serves, link.to, checked)}
            />
            "Use it for {words.name_of(desk.plan, link.to)}"
          </label>
        }
        for link in fresh_needs(desk.plan, suggested.original) key link.from {
          <label>
            <input
              type="checkbox"
              checked={not @waives.has(link.from)}
              on.change={choose(edit @waives, link.from, not checked)}
            />
            "It needs {words.name_of(desk.plan, link.from)} again, {words.terms(link)} that’s ready"
          </label>
        }
        <label>
          <input type="checkbox" checked={edit @is_extension}/>
          "It has to be asked for before the original expires"
        </label>
      </div>
      if @entered is some(entered) { <Outlook renewal={entered}/> }
      <footer>
        <button type="button" on.click={editors.close()}>"Cancel"</button>
        <button class="primary" disabled={@entered is none}>"Add renewal"</button>
      </footer>
    </form>
  </Dialog>
}

fn choose(edit chosen: List<StepId>, id: StepId, is_chosen: Bool) {
  chosen.retain(other => other != id)
  if is_chosen { chosen.push(id) }
}

pub view Outlook(renewal: Renewal) {
  live found = prospect(desk.plan, renewal, clock.today)
  live in_the_way: List<StepId> = if @found is :misses(_) {
    needs_in_the_way(desk.plan, renewal, clock.today)
  } else {
    []
  }

  <output class="outlook" class.fits={@found is :fits(_)}>
    {describe(@found)}
    if not @in_the_way.is_empty() {
      names = locale.list(@in_the_way.map(id => words.name_of(desk.plan, id)))
      " It would fit if {names} weren’t needed again."
    }
  </output>
}

fn describe(found: Prospect) -> Text {
  match found {
    :fits(entry) =>
      "That would repair the plan. Its window would be {words.window(entry, clock.today)}."
    :misses(left) if desk.outcome is :impossible(now) and is_progress(now, left) =>
      "That would help, but the plan would still miss by {words.miss(left)}."
    :misses(left) => "The plan would still miss by {words.miss(left)}."
    :refused => "It can’t be added, since the plan is full or the original has changed."
  }
}

fn add(entered: Renewal) {
  var added: StepId? = none
  if not desk.change(draft => added = renew(edit draft, entered)) { return }
  if added is none {
    toasts.show("The renewal couldn’t be added.", kind: :warning)
  }

  desk.select(added)
  editors.close()
}
