// The form for adding a renewal, which says what it would mend before it's added.
import unicode
import widgets/dialog { Dialog }
import widgets/toasts
import ./controls { QuoteFields, focus_refused_count }
import ./counts { TypedQuote }
import ./desk
import ./editors
import ./following { Follow }
import ./forecast { RenewalForecast }
import ./rules/plan { Name, StepId }
import ./rules/renewal { Renewal, renew }
import ./words

// The name and the counts follow `suggested` as the original changes. The ticks only start from it.
pub view RenewalDialog(suggested: Renewal) {
  var name: Text = suggested.name
  var typed_quote = TypedQuote.of(suggested.quote)
  var serves = suggested.serves
  var waives = suggested.waives
  var is_extension = false

  live original = words.name_of(desk.plan, suggested.original)
  live uses = desk.plan.expiring_uses(suggested.original)
  live reading = @typed_quote.read()
  live entered: Renewal? = if Name.of(unicode.trim(@name)) is some(name)
      and not @serves.is_empty()
      and @reading is :quote(quote) {
    Renewal {
      ..suggested,
      name,
      quote,
      serves: @serves,
      waives: @waives,
      is_extension: @is_extension,
    }
  } else {
    none
  }

  <Follow field={edit @name} value={suggested.name}/>
  <Dialog aria-label="Add a renewal" on.close={editors.close()}>
    <form on.submit={if @entered is some(entered) { add(entered) } else { focus_refused_count() }}>
      <h2>"Renew {@original}"</h2>
      <p class="muted">
        "A fresh copy takes over, with the same waits and maximum ages. No pinned date moves."
      </p>
      <label>"Name" <input maxlength="60" value={edit @name}/></label>
      <QuoteFields
        typed={edit @typed_quote}
        stored={TypedQuote.of(suggested.quote)}
        hint="An update is often quicker than the original was."
        autofocus
      />
      <div class="stack">
        for link in @uses key link.to {
          <label>
            <input
              type="checkbox"
              checked={@serves.has(link.to)}
              on.change={choose(edit @serves, link.to, checked)}
            />
            "Use it for {words.name_of(desk.plan, link.to)}"
          </label>
        }
        for link in desk.plan.expiring_needs(suggested.original) key link.from {
          <label>
            <input
              type="checkbox"
              checked={not @waives.has(link.from)}
              on.change={choose(edit @waives, link.from, not checked)}
            />
            "It needs {words.name_of(desk.plan, link.from)} again, {words.terms(link)} that’s ready"
          </label>
        }
        <label>
          <input type="checkbox" checked={edit @is_extension}/>
          "It has to be asked for before the original expires"
        </label>
      </div>
      if @entered is some(entered) { <RenewalForecast renewal={entered}/> }
      <footer>
        <button type="button" on.click={editors.close()}>"Cancel"</button>
        <button class="primary" disabled={@entered is none and @reading is not :refused}>
          "Add renewal"
        </button>
      </footer>
    </form>
  </Dialog>
}

fn choose(edit chosen: List<StepId>, id: StepId, is_chosen: Bool) {
  chosen.retain(other => other != id)
  if is_chosen { chosen.push(id) }
}

fn add(entered: Renewal) {
  var added: StepId? = none
  if not desk.change(draft => added = renew(edit draft, entered)) { return }
  if added is none {
    toasts.show("The renewal couldn’t be added.", kind: :warning)
  }

  desk.select(added)
  editors.close()
}
