// The forms that record a step's real dates.
import icons { Icon }
import time
import ./clock
import ./desk
import ./following { Follow }
import ./rules/plan { Day, Days, Details, Plan, Step, day_of }
import ./rules/schedule { solve }
import ./rules/trial { with_pin }
import ./words

pub const first_date = "2000-01-01"
pub const last_date = "2199-12-31"

// Says what would come of a plan that hasn't been saved yet.
pub view Forecast(plan: Plan) {
  live outcome = solve(plan, clock.today)

  <output class="forecast" class.impossible={@outcome is :impossible(_)}>
    {words.forecast(@outcome)}
  </output>
}

// A real date may be outside the window, so any date can be pinned, after a warning.
pub view PinForm(step: Step, suggested: Int) {
  live suggested_date: time.Date? = time.Date.from_day_number(suggested)
  var date = @suggested_date
  live day: Day? = if @date is some(date) { day_of(date) } else { none }

  <Follow field={edit @date} value={@suggested_date}/>
  <form on.submit={if @day is some(day) { desk.pin(step.id, day) }}>
    <label>
      "Date to pin"
      <input type="date" min={first_date} max={last_date} required value={edit @date}/>
    </label>
    <button class="primary" disabled={@day is none}><Icon name={icons.pin}/>"Pin"</button>
    if @day is some(day) { <Forecast plan={with_pin(desk.plan, step.id, day)}/> }
  </form>
}

// Offices seldom take just as long as they said, so this sets the turnaround from the real date.
pub view ReadyForm(step: Step, pin: Day) {
  var date: time.Date? = time.Date.from_day_number(pin + step.details.takes)
  live takes: Days? = if @date is some(date) { Days.of(date.day_number() - pin) } else { none }

  fn record() {
    (id, details) = (step.id, Details { ..step.details, takes: @takes else return })
    desk.change(draft => draft.set_details(id, details))
  }

  <form on.submit={record()}>
    <label>"Ready on" <input type="date" required value={edit @date}/></label>
    <button disabled={@takes is none or @takes == step.details.takes}>"Record"</button>
    if @date is not none and @takes is none {
      <output class="forecast impossible">
        "That has to be in the ten years from the pinned date."
      </output>
    }
  </form>
}
