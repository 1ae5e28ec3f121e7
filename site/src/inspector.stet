// All about the selected step: its window, its real dates, and why the window ends where it does.
import icons { Icon }
import widgets/toasts
import ./card { KindIcon }
import ./clock
import ./desk
import ./editors
import ./controls { IconButton }
import ./pinning { CorrectionForm, PinForm, ReadyForm }
import ./reasons { Reasons }
import ./rules/agenda { Entry, entry_for }
import ./rules/plan { Day, Link, Step, StepId }
import ./rules/requirements { Basis }
import ./rules/safety { Safety }
import ./rules/trail
import ./rules/weekdays { first_day_to_act }
import ./words

pub view Inspector(step: Step) {
  live entry = entry_for(desk.standing.entries, step.id)
  live tried: Int? = if desk.trial is some(trial) and trial.id == step.id {
    trial.day
  } else {
    none
  }

  live advised = entry_for(desk.standing.advised_entries(), step.id)
  live first_day = @advised.map(found => first_day_to_act(found.window))
  live suggested: Int = @tried else @first_day else clock.today

  <article class="inspector" data-kind={step.details.kind}>
    <header>
      <small><KindIcon kind={step.details.kind}/>{step.details.kind.label}</small>
      <h2>{step.details.name}</h2>
      <div>
        <IconButton icon={icons.pencil} label="Edit step" on.click={editors.open(:step(step.id))}/>
        <RemoveButton id={step.id}/>
        <IconButton icon={icons.x} label="Close" on.click={desk.select(none)}/>
      </div>
    </header>
    if step.pin is some(pin) {
      <Pinned step={step} pin={pin}/>
    } else {
      <Offer entry={@entry}/>
      if desk.standing.safety is some(safety) { <SafeOffer safety={safety} id={step.id}/> }
      <PinForm key={@tried} step={step} suggested={@suggested}/>
      if @entry is some(entry) { <Why entry={entry} basis={:expected}/> }
      if desk.standing.safety?.entry(step.id) is some(safe) {
        <Why entry={safe} basis={:safe}/>
      }
    }
    <Requirements step={step}/>
  </article>
}

view Pinned(step: Step, pin: Day) {
  <div class="offer pinned">
    <small>"Pinned, {words.from_today(pin, clock.today)}"</small>
    <strong>{words.date(pin, clock.today)}</strong>
    <UnpinButton step={step}/>
    if step.ready is not none {
      <small class="both">"Unpin clears the ready date too."</small>
    }
  </div>
  <CorrectionForm step={step} pin={pin}/>
  <ReadyForm step={step} pin={pin}/>
}

// These two are views of their own, so that the claims in app.stet can let off just them.
view UnpinButton(step: Step) {
  fn unpin() {
    had_both = step.ready is not none
    if desk.unpin(step.id) and had_both {
      toasts.show("The pin and the ready date are both cleared. Undo brings them back.")
    }
  }

  <button class="small" on.click={unpin()}><Icon name={icons.pin_off}/>"Unpin"</button>
}

view RemoveButton(id: StepId) {
  <IconButton icon={icons.trash} label="Remove step" on.click={desk.remove_step(id)}/>
}

view Offer(entry: Entry?) {
  <div class="offer">
    if entry is some(offered) {
      <small>"{offered.step.details.kind.verb} it on any day of this window"</small>
      <strong>{words.window(offered, clock.today)}</strong>
    } else {
      <small>"No date can be offered until the plan fits."</small>
    }
  </div>
}

view SafeOffer(safety: Safety, id: StepId) {
  <div class="safe-offer" class.safe={safety is :safe(_)}>
    <b>{words.safe_window(safety, id, clock.today)}</b>
    <small>
      match safety {
        :safe(_) => "These days work however early or late each step is, within its range."
        :misses(impasse) => "A safe schedule misses by {words.miss(impasse)}."
        :overdue(_) => "Nothing is safe until it comes, or its range is widened."
      }
    </small>
  </div>
}

view Why(entry: Entry, basis: Basis) {
  lead = if basis == :safe { "Why isn’t it safe" } else { "Why not" }

  <section data-basis={basis}>
    <h3>"{lead} sooner?"</h3>
    <Reasons class="sooner" stops={trail.not_before(entry.window.from_below.limits)} basis={basis}/>
  </section>
  <section data-basis={basis}>
    <h3>"{lead} later?"</h3>
    if entry.window.from_above is some(chain) {
      <Reasons class="later" stops={trail.not_after(chain.limits)} basis={basis}/>
    } else {
      <p class="muted">"No deadline or pinned date limits how late it can be."</p>
    }
  </section>
}

view Requirements(step: Step) {
  live needs = desk.plan.links.filter(link => link.to == step.id)
  live serves = desk.plan.links.filter(link => link.from == step.id)

  <section class="needs">
    <h3>"Needs"</h3>
    for link in @needs key link.from { <Requirement link={link} other={link.from}/> }
    <button
      class="small"
      disabled={desk.plan.steps.size < 2}
      on.click={editors.open(:link(none, step.id))}
    >
      <Icon name={icons.plus}/>"Add a requirement"
    </button>
  </section>
  if not @serves.is_empty() {
    <section class="serves">
      <h3>"Needed for"</h3>
      for link in @serves key link.to { <Requirement link={link} other={link.to}/> }
    </section>
  }
}

view Requirement(link: Link, other: StepId) {
  <button class="requirement plain" on.click={editors.open(:link(link.from, link.to))}>
    <b>{words.name_of(desk.plan, other)}</b>
    <small>
      "{words.terms(link)} it’s ready"
      if desk.plan.step(link.from) is some(source)
          and source.last_good_day(link, clock.today) is some(day) {
        ", "
        <span class="expiry">"so by {words.date(day, clock.today)}"</span>
      }
    </small>
  </button>
}
