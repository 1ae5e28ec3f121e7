// The claims stop where the views begin. These tests open generated plans, and check that each
// answer is drawn on the step or the wire that it's about.
import test_tabs { BrowserTab, css }
import time
import ./helpers { card, open_plan, spelled, verdict }
import ./rules/chain { Limit }
import ./rules/model
import ./rules/network { Window }
import ./rules/plan { Link, Plan }
import ./rules/sample_plans { drawn_plan, today, with_ranges }
import ./rules/schedule { solve }

with test_tabs

fn spelled_window(window: Window) -> Text {
  first = spelled(window.earliest)
  latest = window.latest else return "{first} or later"
  if latest == window.earliest { "{first} only" } else { "{first} – {spelled(latest)}" }
}

fn windows_of(plan: Plan) -> List<Window> {
  :workable(windows) = solve(plan, today) else panic("the plan is impossible")
  windows
}

// The date of the step at `tried` is pinned in `plan`, and is only being tried on the page.
fn expect_windows(tab: BrowserTab, plan: Plan, tried: Size? = none) {
  (names, rows) = (tab.texts(css(".timeline .name")), tab.texts(css(".timeline .dates")))
  expect names.size == plan.steps.size
  for i, window in windows_of(plan) {
    step = plan.steps[i]
    dates = step.pin.map(day => spelled(day)) else spelled_window(window)
    lead = if tried == i { "Trying " } else if step.pin is not none { "Pinned " } else { "" }
    expect rows[names.find(step.details.name) else panic("a step has no row")] == dates
    expect tab.texts(css(".face[aria-label='{step.details.name}'] .when")) == [lead + dates]
  }
}

test "each window is shown beside its own step, while a date is tried and once it's pinned" {
  set_time_limit(120s)
  var plan = drawn_plan(each(0..4), 9, 0)
  tab = open_plan(plan)
  expect_windows(tab, plan)
  for i in 0..plan.steps.size {
    (step, window) = (copy plan.steps[i], copy windows_of(plan)[i])
    slider = "Try a date for {step.details.name}"
    if step.pin is not none {
      expect not tab.is_visible(slider)
      continue
    }

    tab.press_in(card(step.details.name), "enter")
    expect tab.texts(css(".offer strong")) == [spelled_window(window)]

    leeway = (window.latest else (window.earliest + 10)) - window.earliest
    if window.latest is not none { expect tab.attribute(slider, "max") == "{leeway}" }
    if leeway == 0 { tab.press_in(slider, "enter") } else { tab.type(slider, "{leeway}") }
    plan.set_pin(step.id, window.earliest + leeway)
    expect_windows(tab, plan, tried: i)
    tab.click("Pin it")
    expect_windows(tab, plan)
  }

  expect verdict(tab) == "Everything fits. Every date is pinned."
}

// A wait's limit runs from the later step to the earlier one.
fn is_behind(plan: Plan, link: Link, limit: Limit) -> Bool {
  (from, to) = (plan.position_of(link.from), plan.position_of(link.to))
  (limit.cause == :wait and from == limit.to and to == limit.from)
    or (limit.cause == :max_age and from == limit.from and to == limit.to)
}

test "each conflict in turn has its own steps and wires in red, and no others" {
  set_time_limit(120s)
  plan = drawn_plan(each(0..6), 7, 9)
  :impossible(impasse) = solve(plan, today) else panic("the plan is workable")
  tab = open_plan(plan)
  if impasse.is_exact {
    expect verdict(tab).ends_with("misses by {model.worst_loop(plan, today)} days.")
  }

  for conflict in impasse.conflicts {
    limits = conflict.chain.limits
    expect tab.texts(css(".stamp b")) == [conflict.miss().with_noun("day", "days")]
    steps = plan.steps.filter(step => limits.any(limit => plan.position_of(step.id) == limit.to))
    expect tab.texts(css(".step-card.blamed strong")) == steps.map(step => step.details.name)
    for i, link in plan.links {
      blamed = limits.filter(limit => is_behind(plan, link, limit))
      label = ".wire-label:nth-of-type({i + 1})"
      expect tab.count(css("{label}.blamed")) == min(blamed.size, 1)
      expect tab.count(css(".wire.blamed:nth-of-type({i + 1})")) == min(blamed.size, 1)
      expect tab.count(css("{label} .stale")) == blamed.count(limit => limit.cause == :max_age)
    }

    if impasse.conflicts.size > 1 { tab.click("Next conflict") }
  }
}

const day_names: List<Text> = ["Mon", "Tue", "Wed", "Thu", "Fri", "Sat", "Sun"]

fn weekday(day: Int) -> Int { time.Date.from_day_number(day).weekday() }

// The model tries every day for two years, and a step that still fits then has no last day.
fn days_to_act(plan: Plan, position: Size, is_safe: Bool) -> (Int, Int?) {
  days = List
    .filled_by(730, i => today + i)
    .filter(day => model.fits_with(plan, today, position, day, is_safe: is_safe))
  weekdays = days.filter(day => weekday(day) <= 5)
  choices = if weekdays.is_empty() { days } else { weekdays }
  (choices[0], if days.has(today + 729) { none } else { choices.last() })
}

test "the top line, the to-do list and the date to pin give each step the model's weekdays" {
  set_time_limit(120s)
  (seed, is_ranged) = (each(0..4), each(false, true))
  var plan = drawn_plan(seed, 7, 0)
  if is_ranged { plan = with_ranges(plan, seed, 3) }
  is_safe = is_ranged and model.fits(plan, today, is_safe: true)
  tab = open_plan(plan)
  (names, advice) = (tab.texts(css(".to-do b")), tab.texts(css(".to-do small")))
  expect names.size == plan.steps.count(step => step.pin is none)
  for row, name in names {
    position = plan.steps.find_where(step => step.details.name == name) else panic("no such step")
    (first, last_day) = days_to_act(plan, position, is_safe)
    tab.press_in(card(name), "enter")
    expect tab.value("Date to pin") == "{time.Date.from_day_number(first)}"

    last = last_day else continue
    if row == 0 {
      expect verdict(tab).ends_with(
        "{name}, by {day_names[weekday(last) - 1]}, {spelled(last)} (in {last - today} days)."
      )
    }

    if model.fits_with(plan, today, position, today, is_safe: is_safe) {
      expect advice[row].ends_with(" it within {last - today} days.")
    } else {
      expect advice[row].starts_with("Too early.")
    }
  }
}
