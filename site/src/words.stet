// How dates, windows and requirements are put into words.
import locale
import time
import ./rules/agenda { Entry }
import ./rules/chain { Limit }
import ./rules/plan { Day, Days, Disorder, Link, Pace, Plan, Step, StepId, go_together, max_days }
import ./rules/renewal { Outlook, WayOut, is_progress }
import ./rules/requirements { Basis }
import ./rules/safety { Safety, Standing }
import ./rules/schedule { Impasse }

pub fn days(count: Int) -> Text { count.with_noun("day", "days") }

// The year is left out while it's this one.
pub fn date(day: Int, today: Day) -> Text {
  shown = time.Date.from_day_number(day)
  is_this_year = shown.year == time.Date.from_day_number(today).year
  locale.date(shown, if is_this_year { :month_and_day } else { :medium })
}

pub fn weekday_and_date(day: Int, today: Day) -> Text {
  "{locale.date(time.Date.from_day_number(day), :short_weekday)}, {date(day, today)}"
}

pub fn full_date(day: Int) -> Text { locale.date(time.Date.from_day_number(day), :full) }

pub fn from_today(day: Int, today: Day) -> Text {
  match day - today {
    0 => "today"
    1 => "tomorrow"
    -1 => "yesterday"
    ahead if ahead > 0 => "in {days(ahead)}"
    else => "{days(today - day)} ago"
  }
}

pub fn window(entry: Entry, today: Day) -> Text {
  first = date(entry.window.earliest, today)
  if entry.step.pin is not none { return first }
  latest = entry.window.latest else return "{first} or later"
  if latest == entry.window.earliest { "{first} only" } else { "{first} – {date(latest, today)}" }
}

// A step's safe window, or else why it has none.
pub fn safe_window(safety: Safety, id: StepId, today: Day) -> Text {
  entry = safety.entry(id) else return why_not_safe(safety)
  "Safe {window(entry, today)}"
}

pub fn why_not_safe(safety: Safety) -> Text {
  if safety is :overdue(worst) { "{worst.step.details.name} is overdue" } else { "No safe window" }
}

pub fn name_of(plan: Plan, id: StepId) -> Text { plan.step(id)?.details.name else "a removed step" }

fn names_of(plan: Plan, ids: [StepId]) -> Text { locale.list(ids.map(id => name_of(plan, id))) }

// What a link asks of the later step, counting from the day that the earlier one is ready.
pub fn terms(link: Link) -> Text {
  match (link.wait, link.max_age) {
    (0, none) => "any time after"
    (wait, none) => "at least {days(wait)} after"
    (0, some(max_age)) => "at most {days(max_age)} after"
    (wait, some(max_age)) => "{wait} to {days(max_age)} after"
  }
}

pub fn link_sentence(plan: Plan, link: Link) -> Text {
  "{name_of(plan, link.to)} comes {terms(link)} {name_of(plan, link.from)} is ready"
}

// The requirement that a limit stands for. The numbers come from the limit itself, so the sentence
// says just what was counted.
pub fn requirement(plan: Plan, limit: Limit, today: Day, basis: Basis) -> Text {
  match limit.cause {
    :pin => "Pinned to this date."
    :today => "Not pinned, so it can’t be before today."
    :not_before => "Not allowed before this date."
    :deadline => deadline_sentence(plan.steps[limit.to], limit.most, today, basis.late)
    :wait =>
      wait_sentence(plan.steps[limit.to], plan.steps[limit.from], -limit.most, today, basis.late)
    :max_age =>
      age_sentence(plan.steps[limit.from], plan.steps[limit.to], limit.most, today, basis.early)
  }
}

// Says why, if the days may not be those on the step's card. It's none if there's nothing to count.
fn turnaround(step: Step, today: Day, pace: Pace) -> Text? {
  takes = step.turnaround(today, pace: pace)
  is_an_end = pace != :expected and step.quote().has_range() and step.ready is none
  if takes == 0 and not is_an_end { return none }
  if step.ready is some(ready) { return "took {days(takes)}, until {date(ready, today)}" }
  if step.days_past(today, pace) > 0 {
    return "is marked “Still waiting”, so it takes {days(takes)}, until today"
  }

  if is_an_end { "takes {days(takes)} at {pace.name}" } else { "takes {days(takes)}" }
}

fn deadline_sentence(step: Step, last_day: Int, today: Day, pace: Pace) -> Text {
  due = date(last_day + step.turnaround(today, pace: pace), today)
  lead = turnaround(step, today, pace) else return "Its deadline is {due}."
  "{lead[..1].upper_ascii()}{lead[1..]}, and has to be ready by {due}."
}

fn wait_sentence(source: Step, target: Step, total: Int, today: Day, pace: Pace) -> Text {
  (first, second) = (source.details.name, target.details.name)
  match (turnaround(source, today, pace), total - source.turnaround(today, pace: pace)) {
    (none, 0) => "{second} can’t come before {first}."
    (none, wait) => "{second} waits {days(wait)} after {first}."
    (some(lead), 0) => "{first} {lead}, and {second} comes after that."
    (some(lead), wait) => "{first} {lead}, and {second} waits {wait} more."
  }
}

fn age_sentence(source: Step, target: Step, total: Int, today: Day, pace: Pace) -> Text {
  age = total - source.turnaround(today, pace: pace)
  lead = turnaround(source, today, pace).map(takes => " {takes}, and then") else ""
  "{source.details.name}{lead} can be at most {days(age)} old for {target.details.name}."
}

// The days that a whole plan misses by.
pub fn miss(impasse: Impasse) -> Text {
  if impasse.is_exact { days(impasse.miss) } else { "at least {days(impasse.miss)}" }
}

// What a change would lead to, for a form to show before it's sent.
pub fn forecast(after: Standing) -> Text {
  :impossible(impasse) =
    after.outcome else return "Everything would fit{safe_clause(after.safety)}."
  "The plan would miss by {miss(impasse)}."
}

// What a renewal would lead to, for a plan that stands as `now` does. It's there to make the plan
// safe if no schedule is, and otherwise to repair it.
pub fn outlook(now: Standing, after: Outlook, today: Day) -> Text {
  match (after.prospect, now.safety) {
    (:refused, _) => "It can’t be added, since the plan is full or the original has changed."
    (:fits(_), some(:misses(unsafe))) if after.safety is some(:misses(left)) => {
      lead = if is_progress(unsafe, left) { "That would help, but a" } else { "A" }
      "{lead} safe schedule would still miss by {miss(left)}."
    }
    (:fits(entry), some(:misses(_))) => fitting("Everything would fit", entry, after.safety, today)
    (:fits(entry), _) => fitting("That would repair the plan", entry, after.safety, today)
    (:misses(left), some(:misses(_))) =>
      "Nothing would fit, and the plan would miss by {miss(left)}."
    (:misses(left), _) if now.outcome is :impossible(impasse) and is_progress(impasse, left) =>
      "That would help, but the plan would still miss by {miss(left)}."
    (:misses(left), _) => "The plan would still miss by {miss(left)}."
  }
}

fn fitting(lead: Str, entry: Entry, safety: Safety?, today: Day) -> Text {
  opening = "{lead}{safe_clause(safety)}. Its window would be {window(entry, today)}"
  safe = safety?.entry(entry.step.id) else return "{opening}."
  "{opening}, and its safe one {window(safe, today)}."
}

pub fn way_out(plan: Plan, found: WayOut) -> Text {
  match found {
    :fits(needs, safety) =>
      "It would fit if {names_of(plan, needs)} weren’t needed again{safe_clause(safety)}."
    :safe(needs) => "A safe schedule would remain if {names_of(plan, needs)} weren’t needed again."
  }
}

// Ends any sentence that says a plan would fit.
fn safe_clause(safety: Safety?) -> Text {
  match safety {
    none => ""
    some(:safe(_)) => ", and a safe schedule would remain"
    some(:misses(impasse)) => ", but a safe schedule would miss by {miss(impasse)}"
    some(:overdue(worst)) => ", but nothing is safe while {worst.step.details.name} is overdue"
  }
}

// What removing a step would lose: its real dates, and the maximum ages of these uses.
pub fn losses(plan: Plan, step: Step, uses: [Link]) -> Text {
  var sentences = List<Text>()
  if step.ready is not none {
    sentences.push("Its pinned date and its ready date go with it.")
  } else if step.pin is not none {
    sentences.push("Its pinned date goes with it.")
  }

  ages = uses.filter_map(use => "{days(try use.max_age)} old for {name_of(plan, use.to)}")
  if not ages.is_empty() {
    sentences.push("It can be at most {locale.list(ages)}.")
    sentences.push(if ages.size == 1 { "That limit goes too." } else { "Those limits go too." })
  }

  sentences.join(" ")
}

// Why a step can't have both of these dates. It's none if it can.
pub fn clash(pin: Day, ready: Day, today: Day) -> Text? {
  if go_together(pin, ready) { return none }
  gap = if ready < pin { "before" } else { "over {days(max_days)} after" }
  "The ready date, {date(ready, today)}, can’t be {gap} the pin, {date(pin, today)}."
}

pub fn disorder(why: Disorder, takes: Days) -> Text {
  match why {
    :quickest_is_more => "“At quickest” can’t be more than “Days it takes”, which is {takes}."
    :slowest_is_less => "“At slowest” can’t be less than “Days it takes”, which is {takes}."
  }
}

pub fn day_or_count(day: Int, is_counted: Bool, today: Day) -> Text {
  if is_counted { "day {day}" } else { date(day, today) }
}
