// Each step's window as a bar on a calendar.
import icons { Icon }
import locale
import time
import ./clock
import ./desk
import ./rules/agenda { Entry, entry_for }
import ./rules/axis { Axis, axis_for }
import ./rules/network { Window }
import ./rules/plan { Day }
import ./words

pub view Timeline() {
  // A safe window can open long after the ordinary one, which may have no end to make room for.
  live axis = axis_for(desk.standing.entries + desk.standing.advised_entries(), clock.today)

  <div class="timeline" class.with-safe={desk.standing.safety is not none}>
    <Calendar axis={@axis}/>
    <ol>
      for entry in desk.standing.entries key entry.step.id {
        <Row
          entry={entry}
          tried={entry_for(desk.tried.entries, entry.step.id) else entry}
          axis={@axis}
        />
      }
    </ol>
  </div>
  <Legend/>
}

view Legend() {
  <p class="legend" aria-hidden="true">
    <span><i class="window"></i>"Window"</span>
    if desk.standing.safety is some(:safe(_)) {
      <span><i class="safe-window"></i>"Safe window"</span>
    }
    <span><i class="turnaround"></i>"Until it’s ready"</span>
    <span><i class="life"></i>"Good for all its uses"</span>
    <span><Icon name={icons.flag}/>"Deadline"</span>
  </p>
}

view Calendar(axis: Axis) {
  <div class="calendar" aria-hidden="true">
    for date in axis.ticks() key date.day_number() {
      <span class="tick" style.left="{axis.percent(date.day_number())}%">{tick_label(date)}</span>
    }
    <span class="today" style.left="{axis.percent(clock.today)}%"><b>"Today"</b></span>
  </div>
}

fn tick_label(date: time.Date) -> Text {
  if date.month == 1 { "{date.year}" } else { locale.date(date, :short_month) }
}

// `tried` is the same entry as it would be if the date that's being tried were pinned.
view Row(entry: Entry, tried: Entry, axis: Axis) {
  details = entry.step.details
  last = tried.window.latest else axis.last
  ready = last + entry.step.turnaround(clock.today)

  <li
    data-kind={details.kind}
    class.pinned={tried.step.pin is not none}
    class.selected={desk.selected?.id == entry.step.id}
  >
    <button
      class="name plain"
      aria-label="Open {details.name}"
      on.click={desk.select(entry.step.id)}
    >
      {details.name}
    </button>
    <div class="track">
      <WindowBar class="untried" window={entry.window} axis={axis}/>
      if desk.plan.good_through(tried.step, clock.today) is some(day) {
        <Bar class="life" axis={axis} first={ready} last={day}/>
      }
      <Bar class="turnaround" axis={axis} first={last} last={ready}/>
      <WindowBar class="window" window={tried.window} axis={axis}/>
      if entry.step.pin is none and desk.tried.safety?.entry(entry.step.id) is some(safe) {
        <WindowBar class="safe-window" window={safe.window} axis={axis}/>
      }
      if details.deadline is some(day) {
        <span class="deadline" style.left="{axis.percent(day + 1)}%">
          <Icon name={icons.flag}/>
        </span>
      }
      if entry.step.pin is none {
        <Slider entry={entry} day={tried.step.pin} axis={axis}/>
      }
    </div>
    <span class="dates">
      if entry.step.pin is not none { <Icon name={icons.pin}/> }
      {words.window(tried, clock.today)}
    </span>
    if entry.step.pin is none and desk.tried.safety is some(safety) {
      <span class="safe-dates" class.safe={safety is :safe(_)}>
        {words.safe_window(safety, entry.step.id, clock.today)}
      </span>
    }
  </li>
}

// An unseen slider lies over each window, so that a pointer or the keys can only reach its dates.
view Slider(entry: Entry, day: Day?, axis: Axis) {
  (id, first) = (entry.step.id, entry.window.earliest)
  last = entry.window.latest else axis.last
  shown: Int = day else first

  <input
    type="range"
    aria-label="Try a date for {entry.step.details.name}"
    aria-valuetext={words.full_date(shown)}
    min="0"
    max={last - first}
    value={shown - first}
    style.left="{axis.percent(first)}%"
    style.width="{axis.percent(last + 1) - axis.percent(first)}%"
    on.input={desk.try_date(id, first + value)}
    on.click={if desk.trial?.id != id { desk.try_date(id, first) }}
    on.keydown.enter={
      if event.repeat { return }
      if desk.trial?.id == id { desk.pin_trial() } else { desk.try_date(id, first) }
    }
  />
}

view WindowBar(window: Window, axis: Axis, ...span) {
  <Bar
    class.endless={window.latest is none}
    axis={axis}
    first={window.earliest}
    last={window.latest else axis.last}
    ...
  />
}

// Covers the days from `first` to `last`, with both of them.
view Bar(axis: Axis, first: Int, last: Int, ...span) {
  <span
    style.left="{axis.percent(first)}%"
    style.width="{axis.percent(last + 1) - axis.percent(first)}%"
    ...
  ></span>
}

// Says which date is being tried, or else how to try one.
pub view TrialBar() {
  <div class="trial" role="status">
    if desk.trial is some(trial) {
      <span>
        "Trying " <b>{words.full_date(trial.day)}</b> " for {words.name_of(desk.plan, trial.id)}"
      </span>
      <button class="primary small" on.click={desk.pin_trial()}>
        <Icon name={icons.pin}/>"Pin it"
      </button>
      <button class="ghost small" on.click={desk.end_trial()}>"Cancel"</button>
    } else {
      <span class="muted">"Drag along a bar to try a date, and watch the others tighten."</span>
    }
  </div>
}
