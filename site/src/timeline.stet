// Each step's window as a bar on a calendar.
import icons { Icon }
import locale
import time
import ./clock
import ./desk
import ./rules/agenda { Entry }
import ./rules/axis { Axis, axis_for }
import ./words

pub view Timeline() {
  live axis = axis_for(desk.entries, clock.today)

  <div class="timeline">
    <Calendar axis={@axis}/>
    <ol>
      for entry in desk.entries key entry.step.id { <Row entry={entry} axis={@axis}/> }
    </ol>
  </div>
}

view Calendar(axis: Axis) {
  <div class="calendar" aria-hidden="true">
    for date in axis.ticks() key date.day_number() {
      <span class="tick" style.left="{axis.percent(date.day_number())}%">{tick_label(date)}</span>
    }
    <span class="today" style.left="{axis.percent(clock.today)}%"><b>"Today"</b></span>
  </div>
}

fn tick_label(date: time.Date) -> Text {
  if date.month == 1 { "{date.year}" } else { locale.date(date, :short_month) }
}

view Row(entry: Entry, axis: Axis) {
  step = entry.step
  window = entry.window
  last = window.latest else axis.last

  <li data-kind={step.details.kind} class.pinned={step.pin is not none}>
    <span class="name">{step.details.name}</span>
    <div class="track">
      <Bar class="turnaround" axis={axis} first={last} last={last + step.details.takes}/>
      <Bar
        class="window"
        class.endless={window.latest is none}
        axis={axis}
        first={window.earliest}
        last={last}
      />
      if step.details.deadline is some(day) {
        <span class="deadline" style.left="{axis.percent(day + 1)}%">
          <Icon name={icons.flag}/>
        </span>
      }
    </div>
    <span class="dates">
      if step.pin is not none { <Icon name={icons.pin}/> }
      {words.window(entry, clock.today)}
    </span>
  </li>
}

// Covers the days from `first` to `last`, with both of them.
view Bar(axis: Axis, first: Int, last: Int, ...span) {
  <span
    style.left="{axis.percent(first)}%"
    style.width="{axis.percent(last + 1) - axis.percent(first)}%"
    ...
  ></span>
}
