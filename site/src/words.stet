// How dates, windows and requirements are put into words.
import locale
import time
import ./rules/agenda { Entry }
import ./rules/plan { Day, Link, Plan, StepId }

pub fn days(count: Int) -> Text { count.with_noun("day", "days") }

// The year is left out while it's this one.
pub fn date(day: Int, today: Day) -> Text {
  shown = time.Date.from_day_number(day)
  is_this_year = shown.year == time.Date.from_day_number(today).year
  locale.date(shown, if is_this_year { :month_and_day } else { :medium })
}

pub fn full_date(day: Int) -> Text { locale.date(time.Date.from_day_number(day), :full) }

pub fn from_today(day: Int, today: Day) -> Text {
  match day - today {
    0 => "today"
    1 => "tomorrow"
    -1 => "yesterday"
    ahead if ahead > 0 => "in {days(ahead)}"
    else => "{days(today - day)} ago"
  }
}

pub fn window(entry: Entry, today: Day) -> Text {
  first = date(entry.window.earliest, today)
  if entry.step.pin is not none { return first }
  latest = entry.window.latest else return "{first} or later"
  if latest == entry.window.earliest { "{first} only" } else { "{first} – {date(latest, today)}" }
}

pub fn name_of(plan: Plan, id: StepId) -> Text { plan.step(id)?.details.name else "a removed step" }

// What a link asks of the later step, counting from the day that the earlier one is ready.
pub fn terms(link: Link) -> Text {
  match (link.wait, link.max_age) {
    (0, none) => "any time after"
    (wait, none) => "at least {days(wait)} after"
    (0, some(max_age)) => "within {days(max_age)} after"
    (wait, some(max_age)) => "{wait} to {days(max_age)} after"
  }
}

pub fn link_sentence(plan: Plan, link: Link) -> Text {
  "{name_of(plan, link.to)}: {terms(link)} {name_of(plan, link.from)} is ready"
}
