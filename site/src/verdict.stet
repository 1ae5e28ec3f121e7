// The line at the top that says whether the plan works, and what's most pressing.
import icons { Icon }
import ./clock
import ./desk
import ./rules/agenda { Entry }
import ./rules/plan { Day }
import ./rules/schedule { Impasse }
import ./words

pub view Verdict() {
  <p class="verdict" class.impossible={desk.outcome is :impossible(_)} role="status">
    if desk.outcome is :impossible(impasse) {
      <Icon name={icons.triangle_alert}/>
      <span><b>"Nothing fits."</b> " {shortfall(impasse)}"</span>
    } else if desk.plan.steps.is_empty() {
      <Icon name={icons.pencil}/>
      <span><b>"A blank sheet."</b> " Add the first step."</span>
    } else {
      <Icon name={icons.circle_check}/>
      <span><b>"Everything fits."</b> " {most_pressing(desk.entries, clock.today)}"</span>
    }
  </p>
}

fn shortfall(impasse: Impasse) -> Text {
  count = impasse.conflicts.size
  if count == 1 { return "The plan misses by {words.miss(impasse)}." }
  "There are at least {count} conflicts, and the worst misses by {words.miss(impasse)}."
}

fn most_pressing(entries: [Entry], today: Day) -> Text {
  to_do = agenda.to_do(entries)
  next = to_do.first() else return "Every date is pinned."
  latest = next.window.latest else return "Nothing that’s still to do has a last day."
  "Most pressing: {next.step.details.name}, by {words.date(latest, today)} ({words.from_today(latest, today)})."
}
