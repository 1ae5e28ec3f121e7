// The forms that record a step's real dates.
import icons { Icon }
import time
import ./clock
import ./controls { DateField }
import ./desk
import ./forecast { Forecast, Refusal }
import ./rules/plan { Day, Step, date_of, day_of }
import ./rules/trial { with_pin }
import ./words

// A real date may be outside the window, so any date can be pinned, after a warning.
pub view PinForm(step: Step, suggested: Int) {
  var date = date_of(suggested)
  live day = day_of(@date)

  <form on.submit={if @day is some(day) { desk.pin(step.id, day) }}>
    <DateField label="Date to pin" date={edit @date} day={suggested}/>
    <button class="primary" disabled={@day is none}><Icon name={icons.pin}/>"Pin"</button>
    if @day is some(day) { <Forecast plan={with_pin(desk.plan, step.id, day)}/> }
  </form>
}

// Why the date that's been entered can't be saved, when it would leave the step with these two.
fn refusal_of(entered: time.Date?, pin: Day?, ready: Day?) -> Text? {
  if day_of(try entered) is none { return "Give a date from 2000 to 2199." }
  words.clash(try pin, try ready, clock.today)
}

// Changes a pin without unpinning, so that a recorded ready date stays.
pub view CorrectionForm(step: Step, pin: Day) {
  var date = date_of(pin)
  live day = day_of(@date)
  live refusal = refusal_of(@date, @day, step.ready)
  live correction: Day? = if @day != pin and @refusal is none { @day } else { none }

  <form on.submit={if @correction is some(day) { desk.correct_pin(step.id, day) }}>
    <DateField label="Pinned date" date={edit @date} day={pin} resumes/>
    <button disabled={@correction is none}>"Correct"</button>
    if @refusal is some(reason) { <Refusal reason={reason}/> }
    if @correction is some(day) { <Forecast plan={with_pin(desk.plan, step.id, day)}/> }
  </form>
}

// Offices seldom take just as long as they said, so the real date can be recorded. Until then, she
// can say that it hasn't come.
pub view ReadyForm(step: Step, pin: Day) {
  live ready = pin + step.turnaround(clock.today)
  var date = date_of(@ready)
  live day = day_of(@date)
  live refusal = refusal_of(@date, pin, @day)

  <div class="ready">
    <form on.submit={if @day is not none { desk.record_ready(step.id, @day) }}>
      <p>
        if step.ready is none {
          <span>"Expected to be ready on {words.date(@ready, clock.today)}"</span>
        } else {
          <b>"Recorded as ready on {words.date(@ready, clock.today)}"</b>
          <button
            type="button"
            class="small"
            aria-label="Clear the ready date"
            on.click={desk.record_ready(step.id, none)}
          >
            "Clear"
          </button>
        }
      </p>
      <DateField label="Ready on" date={edit @date} day={@ready} resumes/>
      <button disabled={@day is none or @day == step.ready or @refusal is not none}>
        "Record"
      </button>
      if @refusal is some(reason) { <Refusal reason={reason}/> }
    </form>
    // Inside the form, Enter on this box would send it, and so record the opposite answer.
    if step.ready is none {
      <label class="waiting">
        <input
          type="checkbox"
          checked={step.is_waiting}
          on.change={desk.change(draft => draft.set_waiting(step.id, checked))}
        />
        "Still waiting"
      </label>
    }
  </div>
}
