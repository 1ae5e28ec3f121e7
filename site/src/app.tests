import test_tabs { css, open_blank_tab, open_tab }
import time
import ./helpers {
  day, add_step, card, clock_on, open_cafe, open_plan, outlook, select, start_plan, strips, verdict,
  windows,
}
import ./rules/plan { Details, Link, Plan, Spot, max_steps, quoted }
import ./rules/sample_plans { today }

with test_tabs

test "the README's example runs as shown, on each day of a week in which the year turns" {
  set_time_limit(120s)
  with Clock = clock_on("{time.Date.from_day_number(day("2027-12-27") + each(0..7))}") {
    tab = open_tab("/")
    start_plan(tab, "Garage")
    for (name, takes) in [("Survey", "10"), ("Review", "45"), ("Permit", "0")] {
      add_step(tab, name, takes)
    }

    for (from, to, max_age) in [
      ("Survey", "Review", ""), ("Review", "Permit", ""), ("Survey", "Permit", "60"),
    ] {
      tab.drag("Wire {from} to a later step", card(to))
      tab.type("Maximum age", max_age)
      tab.click("Save")
    }

    select(tab, "Survey")
    for button in ["Pin", "Dates"] { tab.click(button) }
    expect tab.texts(css("tbody td:nth-child(4)")) == ["0", "15", "15"]

    select(tab, "Review")
    tab.click("Edit step")
    tab.type("Days it takes", "70")
    tab.click("Save")
    expect tab.count(css(".step-card.blamed")) == 3
    expect verdict(tab) == "Nothing fits. The plan misses by 10 days."

    tab.click("Renew Survey")
    expect outlook(tab).starts_with("That would repair the plan.")
    tab.click("Add renewal")
    expect verdict(tab).starts_with("Everything fits.")
  }
}

test "on a phone, a conflict is repaired by touch, and nothing spills over the side" {
  tab = open_blank_tab()
  tab.add_touch_screen()
  tab.resize(360, 740)
  tab.visit("/")
  for target in [
    "See an example that needs a renewal",
    "Renew Asbestos survey",
    "Add renewal",
    "Close",
    "Dates",
  ] {
    expect not tab.overflows_horizontally(css("html"))
    tab.tap(target)
  }

  expect not tab.overflows_horizontally(css("html"))
  expect verdict(tab)
    == "Everything fits. Most pressing: Asbestos survey renewal, by Thu, May 6 (in 66 days)."
}

test "clicking and typing at random never breaks the page" {
  set_time_limit(120s)
  open_tab("/").run_random_steps(120)
}

test "clicking and typing at random never breaks a page whose plan is in conflict" {
  set_time_limit(120s)
  open_cafe().run_random_steps(120)
}

// Each step waits for the one before it, and goes stale for the one five after it.
fn largest_plan() -> Plan {
  var plan = Plan("Tower")
  for i in 0..max_steps {
    details = Details {
      name: "Step {i + 1}",
      quote: quoted(2),
      deadline: if i == max_steps - 1 { some(today + 300) } else { none },
    }

    id = plan.add_step(details, Spot { x: i / 8 * 290, y: i % 8 * 120 }) else panic("there's room")
    if id > 1 { plan.wire(Link { from: id - 1, to: id, wait: 1 }) }
    if id > 5 { plan.wire(Link { from: id - 5, to: id, max_age: 20 }) }
  }

  plan
}

test "the largest plan can be worked on, and takes no more steps" {
  set_time_limit(120s)
  tab = open_plan(largest_plan())

  // The last step is at least 79 × 3 days off, and has to be 2 days before the 300th.
  expect windows(tab)[79] == "Oct 24 – Dec 24"
  for day in ["10", "30", "61"] { tab.type("Try a date for Step 1", day) }
  expect windows(tab)[79] == "Dec 24 only"
  tab.click("Add step")
  expect tab.is_visible("A plan can have up to 80 steps.")
}

test "the largest plan can be worked on with a range on every step" {
  set_time_limit(120s)
  var plan = largest_plan()
  for step in copy plan.steps {
    plan.set_details(step.id, Details {
      ..step.details,
      quote: quoted(2, quickest: 1, slowest: 2 + step.id % 2),
    })
  }

  // Forty of the steps before the last may each take a day longer.
  tab = open_plan(plan)
  expect strips(tab)[79] == "Safe Dec 3 – Dec 24"
  expect verdict(tab).ends_with("Step 1, by Mon, Mar 22 (in 21 days).")
  tab.click("Open Step 2")
  expect tab.value("Date to pin") == "2027-03-05"
  tab.type("Try a date for Step 1", "21")
  expect strips(tab)[79] == "Safe Dec 24 only"
  tab.type("Try a date for Step 1", "22")
  for button in ["Pin it", "Show why"] { tab.click(button) }
  expect tab.texts(css(".stamp b")) == ["1 day"] and tab.count(css(".step-card.blamed")) == 80
}

test "the question before a removal names all 79 steps that would lose a limit, even on a phone" {
  set_time_limit(120s)
  var plan = largest_plan()
  for id in 2..=max_steps { plan.wire(Link { from: 1, to: id, max_age: 3650 }) }
  tab = open_plan(plan)
  tab.resize(360, 740)
  tab.press_in(card("Step 1"), "enter")
  tab.press("delete")
  for id in 2..=max_steps {
    expect tab.has_text(css("dialog"), "3,650 days old for Step {id}")
  }

  tab.click("Remove")
  expect tab.count(css(".step-card")) == 79
}
