// The pieces that are drawn on the board: a step's card, and a link's label.
import icons { Icon }
import ./clock
import ./desk
import ./editors
import ./rules/agenda { entry_for }
import ./rules/layout { Wire }
import ./rules/plan { Kind, Quote, Step }
import ./sketching
import ./words

pub view KindIcon(kind: Kind) {
  match kind {
    :document => <Icon name={icons.file_text}/>
    :filing => <Icon name={icons.stamp}/>
    :event => <Icon name={icons.calendar}/>
  }
}

pub view Card(step: Step, is_blamed: Bool) {
  live entry = entry_for(desk.tried.entries, step.id)

  <div
    class="step-card"
    class.pinned={step.pin is not none}
    class.blamed={is_blamed}
    class.aimed-at={sketching.aimed_at == step.id}
    data-kind={step.details.kind}
    style.left="{step.spot.x}px"
    style.top="{step.spot.y}px"
  >
    <button
      class="face"
      aria-label={step.details.name}
      aria-pressed={desk.selected?.id == step.id}
      on.click={if sketching.is_click(event) { desk.select(step.id) }}
      on.dblclick={editors.open(:step(step.id))}
      on.pointerdown={sketching.reach_for(:card(step.id))}
      on.pointermove={}
      on.focus={sketching.reveal_card(step.spot)}
      on.keydown={sketching.nudge(step, event)}
    >
      <small>
        <KindIcon kind={step.details.kind}/>
        {step.details.kind.label}
        <QuoteLabel quote={step.quote()}/>
      </small>
      <strong class.long={step.details.name.char_count() > 19}>{step.details.name}</strong>
      <span class="when">
        if step.pin is some(day) {
          <Icon name={icons.pin}/>
          "Pinned {words.date(day, clock.today)}"
        } else if desk.trial is some(trial) and trial.id == step.id {
          <b>"Trying {words.date(trial.day, clock.today)}"</b>
        } else if @entry is some(entry) {
          window = words.window(entry, clock.today)
          <span class.long={window.char_count() > 22}>{window}</span>
        } else {
          <span class="muted">"No window"</span>
        }
      </span>
    </button>
    <Strip step={step}/>
    <button
      class="outlet"
      aria-label="Wire {step.details.name} to a later step"
      on.click={if sketching.is_click(event) { editors.open(:link(step.id, none)) }}
      on.pointerdown={sketching.reach_for(:outlet(step.id))}
      on.pointermove={}
    ></button>
  </div>
}

// It hangs under the card, so that cards are the same size with a range as without.
view Strip(step: Step) {
  days_overdue = step.days_past(clock.today, :slowest)

  if days_overdue > 0 {
    <p class="strip">"{words.days(days_overdue)} overdue"</p>
  } else if step.is_waiting {
    <p class="strip waiting">"Still waiting"</p>
  } else if step.pin is none and desk.tried.safety is some(safety) {
    text = words.safe_window(safety, step.id, clock.today)
    <p class="strip" class.safe={safety is :safe(_)} class.long={text.char_count() > 23}>{text}</p>
  }
}

view QuoteLabel(quote: Quote) {
  if quote.has_range() {
    range = "{quote.takes} d ({quote.at(:quickest)}–{quote.at(:slowest)})"
    <span class.long={range.char_count() > 12}>{range}</span>
  } else if quote.takes > 0 {
    <span>"takes {quote.takes} d"</span>
  }
}

pub view WireLabel(wire: Wire, is_blamed: Bool, is_stale: Bool) {
  link = wire.link

  <button
    class="wire-label"
    on.click={editors.open(:link(link.from, link.to))}
    on.pointerdown={event.stop_propagation()}
    class.blamed={is_blamed}
    aria-label={words.link_sentence(desk.plan, link)}
    style.left="{wire.label.x}px"
    style.top="{wire.label.y}px"
  >
    if link.wait > 0 { <span>"wait {link.wait} d"</span> }
    if link.max_age is some(max_age) {
      <span class="age" class.stale={is_stale}>"good {max_age} d"</span>
    }
    if link.wait == 0 and link.max_age is none { <span>"then"</span> }
  </button>
}
