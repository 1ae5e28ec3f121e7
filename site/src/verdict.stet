// The line at the top that says whether the plan works, and what's most pressing.
import icons { Icon }
import ./clock
import ./desk
import ./rules/agenda { Entry }
import ./rules/plan { Day }
import ./rules/requirements { Basis }
import ./rules/safety { is_at_risk }
import ./rules/schedule { Impasse }
import ./rules/waiting { Overdue, most_overdue }
import ./rules/weekdays { last_day_to_act }
import ./words

pub view Verdict() {
  live next = most_pressing(desk.pressing, clock.today, desk.standing.advice_basis())

  <p
    class="verdict"
    class.impossible={desk.standing.outcome is :impossible(_)}
    class.at-risk={is_at_risk(desk.standing.safety)}
    role="status"
  >
    if desk.standing.outcome is :impossible(impasse) {
      <Icon name={icons.triangle_alert}/>
      <span>
        <b>"Nothing fits."</b>
        " {shortfall("The plan", impasse)}"
        if most_overdue(desk.plan, clock.today) is some(worst) { " {lateness(worst)}" }
      </span>
    } else if desk.standing.safety is some(:misses(impasse)) {
      <Icon name={icons.shield_alert}/>
      <span>
        <b>"It fits, but no schedule is safe."</b>
        " {shortfall("A safe schedule", impasse)} {@next}"
      </span>
      <button class="small" on.click={desk.toggle_safe_conflicts()}>
        if desk.conflict is none { "Show why" } else { "Back to the windows" }
      </button>
    } else if desk.standing.safety is some(:overdue(worst)) {
      <Icon name={icons.hourglass}/>
      <span><b>"It fits for now."</b> " {lateness(worst)} {@next}"</span>
    } else if desk.plan.steps.is_empty() {
      <Icon name={icons.pencil}/>
      <span><b>"A blank sheet."</b> " Add the first step."</span>
    } else {
      <Icon name={icons.circle_check}/>
      <span><b>"Everything fits."</b> " {@next}"</span>
    }
  </p>
}

fn lateness(worst: Overdue) -> Text {
  "{worst.step.details.name} is {words.days(worst.days)} overdue."
}

fn shortfall(subject: Str, impasse: Impasse) -> Text {
  count = impasse.conflicts.size
  if count == 1 { return "{subject} misses by {words.miss(impasse)}." }
  "There are at least {count} conflicts, and the worst misses by {words.miss(impasse)}."
}

fn most_pressing(to_do: [Entry], today: Day, basis: Basis) -> Text {
  next = to_do.first() else return "Every date is pinned."
  last = last_day_to_act(next.window) else return "Nothing that’s still to do has a last day."
  lead = if basis == :safe { "Most pressing, going by safe windows" } else { "Most pressing" }
  "{lead}: {next.step.details.name}, by {words.weekday_and_date(last, today)} ({words.from_today(last, today)})."
}
