// The column beside the board, which has the selected step, or else what's still to do.
import ./clock
import ./desk
import ./inspector { Inspector }
import ./pinning { ReadyForm }
import ./rules/agenda { Entry }
import ./rules/examples { Example }
import ./rules/plan { Day }
import ./rules/requirements { Basis }
import ./rules/waiting { unanswered }
import ./rules/weekdays { last_day_to_act }
import ./words

pub view Sidebar() {
  task begin_at_the_top {
    restart on desk.selected?.id

    Window.scroll("sidebar", 0, 0)
  }

  <aside id="sidebar" class.open={desk.selected is not none} aria-label="Details" tabindex="-1">
    if desk.selected is some(step) {
      <Inspector key={step.id} step={step}/>
    } else {
      <HasItCome/>
      <ToDo/>
      <Guide/>
    }
  </aside>
}

view HasItCome() {
  live steps = unanswered(desk.plan, clock.today)

  if not @steps.is_empty() {
    <section class="questions">
      <h3>"Has it come?"</h3>
      for step in @steps key (desk.job.id, step.id) {
        pin = step.pin else continue
        <div role="group" aria-label="Has {step.details.name} come?">
          <b>{step.details.name}</b>
          <ReadyForm step={step} pin={pin}/>
        </div>
      }
    </section>
  }
}

view ToDo() {
  live entries = desk.pressing
  live basis = desk.standing.advice_basis()

  if not @entries.is_empty() {
    <section>
      <h3>"Still to do, most pressing first"</h3>
      if @basis == :safe { <p class="basis">"Going by safe windows"</p> }
      <ol class="to-do">
        for entry in @entries key entry.step.id {
          <li data-kind={entry.step.details.kind} class.early={entry.window.earliest > clock.today}>
            <button class="plain" on.click={desk.select(entry.step.id)}>
              <b>{entry.step.details.name}</b>
              <small>{advice(entry, clock.today, @basis)}</small>
            </button>
          </li>
        }
      </ol>
    </section>
  }
}

fn advice(entry: Entry, today: Day, basis: Basis) -> Text {
  (verb, window) = (entry.step.details.kind.verb, entry.window)
  if window.earliest > today {
    noun = if basis == :safe { "safe window" } else { "window" }
    return "Too early. Its {noun} opens {words.from_today(window.earliest, today)}."
  }

  last = last_day_to_act(window) else return "{verb} it any time."
  if last == today { "{verb} it today." } else { "{verb} it within {words.days(last - today)}." }
}

view Guide() {
  <section class="guide">
    <h3>"Reading the board"</h3>
    <p>
      "A card shows the window for ordering, filing or starting its step. Any date in it leaves a workable schedule for the rest. Select a card to see why, or to pin its real date."
    </p>
    <dl>
      <dt>"wait 10 d"</dt>
      <dd>"The next step comes at least 10 days after this one is ready."</dd>
      <dt class="age">"good 30 d"</dt>
      <dd>"It goes stale 30 days after it’s ready, so it can be ordered too early."</dd>
    </dl>
    <p>"To wire two steps, drag from the dot on one card to the other."</p>
    <p>"The examples’ numbers are made up. Start a plan of your own from the menu at the top."</p>
    if desk.conflict is none {
      <button class="link" on.click={desk.add_job(Example.cafe.plan(clock.today))}>
        "See an example that needs a renewal"
      </button>
    }
  </section>
}
