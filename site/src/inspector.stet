// All about the selected step: its window, its real dates, and why the window ends where it does.
import icons { Icon }
import ./card { KindIcon }
import ./clock
import ./desk
import ./pinning { PinForm, ReadyForm }
import ./reasons { Reasons }
import ./rules/agenda { Entry }
import ./rules/plan { Day, Step }
import ./rules/trail
import ./words

pub view Inspector(step: Step) {
  live entry = desk.entries.first_where(entry => entry.step.id == step.id)
  live suggested: Int = if desk.trial is some(trial) and trial.id == step.id {
    trial.day
  } else {
    @entry?.window.earliest else clock.today
  }

  <article class="inspector" data-kind={step.details.kind}>
    <header>
      <small><KindIcon kind={step.details.kind}/>{step.details.kind.label}</small>
      <h2>{step.details.name}</h2>
      <button class="icon ghost small" aria-label="Close" on.click={desk.select(none)}>
        <Icon name={icons.x}/>
      </button>
    </header>
    if step.pin is some(pin) {
      <Pinned step={step} pin={pin}/>
    } else {
      <Offer entry={@entry}/>
      <PinForm key={@suggested} step={step} suggested={@suggested}/>
      if @entry is some(entry) { <Why entry={entry}/> }
    }
  </article>
}

view Pinned(step: Step, pin: Day) {
  <div class="offer pinned">
    <small>"Pinned, {words.from_today(pin, clock.today)}"</small>
    <strong>{words.date(pin, clock.today)}</strong>
    <button class="small" on.click={desk.pin(step.id, none)}>
      <Icon name={icons.pin_off}/>"Unpin"
    </button>
  </div>
  <ReadyForm key={(pin, step.details.takes)} step={step} pin={pin}/>
}

view Offer(entry: Entry?) {
  <div class="offer">
    if entry is some(offered) {
      <small>"{offered.step.details.kind.verb} it on any day of this window"</small>
      <strong>{words.window(offered, clock.today)}</strong>
    } else {
      <small>"No date can be offered until the plan fits."</small>
    }
  </div>
}

view Why(entry: Entry) {
  <section>
    <h3>"Why not sooner?"</h3>
    <Reasons class="sooner" stops={trail.not_before(entry.window.from_below.limits)}/>
  </section>
  <section>
    <h3>"Why not later?"</h3>
    if entry.window.from_above is some(chain) {
      <Reasons class="later" stops={trail.not_after(chain.limits)}/>
    } else {
      <p class="muted">"No deadline or pinned date limits how late it can be."</p>
    }
  </section>
}
