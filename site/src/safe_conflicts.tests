import test_tabs { BrowserTab, css }
import ./helpers {
  clock_on, day, give_range, open_plan, pin, ranged_survey, select, span, strips, trail, typed,
  verdict, windows,
}
import ./rules/plan { Days, Details, Link, Plan, quoted }
import ./rules/sample_plans { plan_of, today }

with test_tabs

test "a safe schedule's conflict is shown when she asks, and names the slowest days" {
  tab = open_plan(ranged_survey())
  pin(tab, "Survey", typed(56))
  tab.click("Show why")
  expect tab.texts(css(".stamp")) == ["A safe schedule misses by 1 day"]
  expect trail(tab, ".pushing")[1]
    == "May 21 | Permit | Survey takes 25 days at slowest, and Permit comes after that."
  expect trail(tab, ".capping")
    == ["May 20 | Permit | Takes 20 days at slowest, and has to be ready by Jun 9."]
  expect tab.texts(css(".about-safety .step-card.blamed .when")) == ["Pinned Apr 26", span(70, 90)]
  tab.click("Back to the windows")
  expect tab.count(css(".blamed")) == 0
  for button in ["Show why", "Undo", "Redo"] { tab.click(button) }
  expect windows(tab) == ["Apr 26", span(70, 90)]
}

// The survey is good for 60 more days, and the permit is due in 100.
fn open_slow_review(slowest: Days) -> BrowserTab {
  var plan = plan_of(
    [
      Details { name: "Survey", quote: quoted(10, quickest: 5, slowest: 15) },
      Details { name: "Review", quote: quoted(30, slowest: slowest) },
      Details { name: "Permit", deadline: today + 100 },
    ],
    [Link { from: 2, to: 3 }, Link { from: 1, to: 3, max_age: 90 }],
  )
  plan.set_pin(1, today - 40)
  plan.set_ready(1, today - 30)
  plan.set_pin(2, today)
  open_plan(plan)
}

test "a renewal makes the plan safe, as it said it would" {
  tab = open_slow_review(70)
  expect windows(tab)[2] == span(30, 60)
    and verdict(tab).contains("A safe schedule misses by 10 days.")
  tab.click("Show why")
  tab.click("Renew Survey")
  expect ["At quickest", "Days it takes", "At slowest"].map(label => tab.value(label))
    == ["5", "10", "15"]
  expect tab.texts(css("dialog .outlook")) == [
    "Everything would fit, and a safe schedule would remain. Its window would be {span(0, 90)}, and its safe one {span(0, 85)}.",
  ]
  tab.click("Add renewal")
  expect tab.texts(css(".when"))[2..] == [span(30, 100), span(0, 90)]
  expect strips(tab) == ["Safe {span(70, 100)}", "Safe {span(0, 85)}"]
}

test "a renewal that mends one safe conflict of two helps, unless it leaves nothing that fits" {
  tab = open_slow_review(103)
  expect verdict(tab).contains("There are at least 2 conflicts, and the worst misses by 43 days.")
  tab.click("Show why")
  expect tab.texts(css(".outlook"))
    == ["That would help, but a safe schedule would still miss by 3 days."]
  tab.click("Renew Survey")
  for label in ["At slowest", "Days it takes"] { tab.type(label, "101") }
  expect tab.texts(css("dialog .outlook"))
    == ["Nothing would fit, and the plan would miss by 1 day."]
}

test "Renew ticks both uses when only the safe figures call for it" {
  var plan = plan_of(
    [
      Details { name: "Survey" },
      Details { name: "Review", quote: quoted(10, slowest: 40) },
      Details { name: "Zoning" },
      Details { name: "Permit" },
    ],
    [
      Link { from: 1, to: 3, max_age: 30 },
      Link { from: 1, to: 4, max_age: 30 },
      Link { from: 2, to: 3 },
      Link { from: 2, to: 4 },
    ],
  )
  plan.set_pin(1, today)
  tab = open_plan(plan)
  for button in ["Show why", "Renew Survey"] { tab.click(button) }
  expect tab.is_checked("Use it for Zoning") and tab.is_checked("Use it for Permit")
}

// The review's range is 15 days wider than its life.
fn wide_review() -> Plan {
  plan_of(
    [Details { name: "Review", quote: quoted(30, slowest: 90) }, Details { name: "Permit" }],
    [Link { from: 1, to: 2, max_age: 45 }],
  )
}

test "a range that's wider than a document's life is never safe, until its date is recorded" {
  tab = open_plan(wide_review())
  expect windows(tab) == ["Mar 1 or later", "Mar 31 or later"]
  tab.click("Show why")
  expect tab.texts(css(".stamp, .origin, .outlook")) == [
    "A safe schedule misses by 15 days",
    "No choice of dates would be safe. Day 0 is the date of Review.",
    "A safe schedule would still miss by 15 days.",
  ]
  give_range(tab, "Review", slowest: "75")
  expect strips(tab) == ["Safe Mar 1 or later", "Safe May 15 or later"]
  tab.type("Try a date for Permit", "{75 - 30}")
  expect windows(tab)[1] == "May 15" and strips(tab)[0] == "Safe Mar 1 only"
  pin(tab, "Review", typed(-100))
  tab.type("Ready on", typed(-5))
  tab.click("Record")
  expect windows(tab)[1] == span(0, 40) and strips(tab) == ["Safe {span(0, 40)}"]
}

test "a forecast names the ticked needs that keep a renewal from being safe" {
  var plan = plan_of(
    [
      Details { name: "Soils" },
      Details { name: "Survey" },
      Details { name: "Review", quote: quoted(10, slowest: 40) },
      Details { name: "Permit" },
    ],
    [
      Link { from: 1, to: 2, max_age: 4 },
      Link { from: 2, to: 4, max_age: 30 },
      Link { from: 3, to: 4 },
    ],
  )
  for id in 1..=2 { plan.set_pin(id, today) }
  tab = open_plan(plan)
  tab.click("Show why")
  expect tab.texts(css(".outlook")) == [
    "A safe schedule would still miss by 6 days. A safe schedule would remain if Soils weren’t needed again.",
  ]
}

test "a conflict isn't said to be beyond any dates once the step with the range is marked"
    with Clock = clock_on("2027-01-11") {
  var plan = wide_review()
  plan.set_pin(1, day("2027-01-04"))
  tab = open_plan(plan)
  tab.click("Show why")
  expect tab.texts(css(".stamp, .origin")) == [
    "A safe schedule misses by 15 days",
    "No choice of dates would be safe. Day 0 is the date of Review.",
  ]
  select(tab, "Review")
  tab.click("Still waiting")
  expect tab.texts(css(".stamp, .origin"))
    == ["A safe schedule misses by 15 days", "Day 0 is the date of Review."]
}
