// The to-do list and "Most pressing". Most of these tests set the date, since the weekday matters.
import test_tabs { css, open_tab }
import ./helpers {
  add_step, clock_on, day, give_range, open_plan, open_title_and_soils, pin, start_plan, to_do,
  verdict, windows,
}
import ./rules/plan { Details, Plan, quoted }
import ./rules/sample_plans { plan_of }

with test_tabs

fn survey(ready_by: Str) -> Plan {
  plan_of([Details { name: "Survey", quote: quoted(10), deadline: day(ready_by) }], [])
}

test "the to-do list goes by each step's last day to act" {
  tab = open_tab("/")
  expect tab.texts(css(".to-do b")) == [
    "Neighbor notice", "Zoning hearing", "Soils report", "Plan review", "Title report",
    "Building permit",
  ]
  expect tab.texts(css(".to-do small"))[..3] == [
    "Start it within 44 days.",
    "Too early. Its window opens in 10 days.",
    "Order it within 74 days.",
  ]
}

test "the to-do list goes by safe windows and says so, until there are none" {
  tab = open_title_and_soils()
  expect tab.texts(css(".basis, .to-do b, .to-do small")) == [
    "Going by safe windows",
    "Soils",
    "Order it within 10 days.",
    "Title",
    "Order it within 18 days.",
  ]
  give_range(tab, "Soils", slowest: "51")
  tab.click("Close")
  expect tab.texts(css(".basis, .to-do b")) == ["Title", "Soils"]
}

test "the top line doesn't deny a deadline that a pinned step has" {
  tab = open_tab("/")
  start_plan(tab, "Elm Court")
  add_step(tab, "Survey", "10")
  add_step(tab, "Permit", "7", ready_by: "2027-04-01")
  pin(tab, "Permit", "2027-03-05")
  expect verdict(tab) == "Everything fits. Nothing that’s still to do has a last day."
}

test "a last day at the weekend counts to the Friday before, and any other to itself"
    with Clock = clock_on("2027-01-11") {
  (ready_by, closes, named, days) = each(
    ("2027-02-01", 22, "Fri, Jan 22", 11),
    ("2027-02-02", 23, "Fri, Jan 22", 11),
    ("2027-02-03", 24, "Fri, Jan 22", 11),
    ("2027-02-04", 25, "Mon, Jan 25", 14),
  )
  tab = open_plan(survey(ready_by))
  expect verdict(tab) == "Everything fits. Most pressing: Survey, by {named} (in {days} days)."
  expect to_do(tab) == ["Survey", "Order it within {days} days."]

  // The window itself keeps its weekend days.
  expect tab.texts(css(".when")) == ["Jan 11 – Jan {closes}"]
  expect windows(tab) == ["Jan 11 – Jan {closes}"]
  for target in ["Dates", "Download CSV"] { tab.click(target) }
  expect tab.downloads()[0].text().lines()[1]
    == "Survey,2027-01-11,2027-01-{closes},{closes - 11},,"
}

test "a step whose window closes on a Sunday is due today on the Friday before"
    with Clock = clock_on("2027-01-22") {
  tab = open_plan(survey("2027-02-03"))
  expect windows(tab) == ["Jan 22 – Jan 24"]
  expect verdict(tab) == "Everything fits. Most pressing: Survey, by Fri, Jan 22 (today)."
  expect to_do(tab) == ["Survey", "Order it today."]
}

test "at the weekend itself, the top line and the to-do list count to the real last day" {
  (now, named, advice) = each(
    ("2027-01-23", "tomorrow", "Order it within 1 day."),
    ("2027-01-24", "today", "Order it today."),
  )
  with Clock = clock_on(now) {
    tab = open_plan(survey("2027-02-03"))
    expect verdict(tab) == "Everything fits. Most pressing: Survey, by Sun, Jan 24 ({named})."
    expect to_do(tab) == ["Survey", advice]
  }
}

test "a Friday before the window opens isn't named, so that step comes after one that counts to it"
    with Clock = clock_on("2027-01-11") {
  saturday = day("2027-01-23")
  tab = open_plan(
    plan_of(
      [
        Details { name: "Filing", kind: :filing, deadline: saturday + 1 },
        Details { name: "Open house", kind: :event, not_before: saturday, deadline: saturday },
      ],
      [],
    )
  )
  expect verdict(tab) == "Everything fits. Most pressing: Filing, by Fri, Jan 22 (in 11 days)."
  expect to_do(tab) == [
    "Filing",
    "File it within 11 days.",
    "Open house",
    "Too early. Its window opens in 12 days.",
  ]
  pin(tab, "Filing", "2027-01-22")
  expect verdict(tab) == "Everything fits. Most pressing: Open house, by Sat, Jan 23 (in 12 days)."
}

test "a step that's due today comes before one that's due tomorrow, whichever window closes first"
    with Clock = clock_on("2027-01-22") {
  saturday = day("2027-01-23")
  tab = open_plan(
    plan_of(
      [
        Details { name: "Open house", kind: :event, not_before: saturday, deadline: saturday },
        Details { name: "Title", quote: quoted(10), deadline: day("2027-02-03") },
      ],
      [],
    )
  )
  expect verdict(tab) == "Everything fits. Most pressing: Title, by Fri, Jan 22 (today)."
  expect tab.texts(css(".to-do b")) == ["Title", "Open house"]
  add_step(tab, "Soils", "10", ready_by: "2027-02-01")
  tab.click("Close")
  expect verdict(tab) == "Everything fits. Most pressing: Soils, by Fri, Jan 22 (today)."
  expect tab.texts(css(".to-do b")) == ["Soils", "Title", "Open house"]
}

test "ties between safe windows go by closing, opening and the board, and no last day comes last"
    with Clock = clock_on("2027-01-11") {
  saturday = day("2027-01-23")
  tab = open_plan(
    plan_of(
      [
        Details { name: "No end" },
        Details {
          name: "Saturday",
          not_before: saturday,
          quote: quoted(0, slowest: 5),
          deadline: saturday + 5,
        },
        Details { name: "Sunday", quote: quoted(0, slowest: 9), deadline: saturday + 10 },
        Details { name: "Opens later", not_before: saturday - 3, deadline: saturday - 1 },
        Details { name: "Left", deadline: saturday - 1 },
        Details { name: "Also Friday", deadline: saturday - 1 },
      ],
      [],
    )
  )
  expect tab.texts(css(".to-do b"))
    == ["Left", "Also Friday", "Opens later", "Sunday", "Saturday", "No end"]
}

test "the top line and the to-do list count back from a safe window's last day"
    with Clock = clock_on("2027-01-11") {
  tab = open_plan(
    plan_of(
      [
        Details { name: "Title", quote: quoted(10), deadline: day("2027-02-06") },
        Details { name: "Soils", quote: quoted(10, slowest: 40), deadline: day("2027-03-05") },
      ],
      [],
    )
  )
  expect windows(tab)[1] == "Jan 11 – Feb 23"
  expect tab.texts(css(".safe-dates"))[1] == "Safe Jan 11 – Jan 24"
  expect verdict(tab)
    == "Everything fits. Most pressing, going by safe windows: Soils, by Fri, Jan 22 (in 11 days)."
  expect to_do(tab) == ["Soils", "Order it within 11 days.", "Title", "Order it within 16 days."]
}

test "the top line gives the year if the day that it names isn't in this one"
    with Clock = clock_on("2027-01-09") {
  (deadline, named) = each(
    ("2028-01-09", "Fri, Jan 7, 2028 (in 363 days)"),
    ("2028-01-02", "Fri, Dec 31 (in 356 days)"),
  )
  tab = open_plan(plan_of([Details { name: "Notice", kind: :event, deadline: day(deadline) }], []))
  expect verdict(tab) == "Everything fits. Most pressing: Notice, by {named}."
}

test "Alder Street's notice counts to a Friday, and its soils report to a Tuesday"
    with Clock = clock_on("2027-01-15") {
  tab = open_tab("/")
  expect windows(tab)[1] == "Jan 15 – Feb 28" and windows(tab)[3] == "Jan 15 – Mar 30"
  expect verdict(tab)
    == "Everything fits. Most pressing: Neighbor notice, by Fri, Feb 26 (in 42 days)."
  expect to_do(tab)[..2] == ["Neighbor notice", "Start it within 42 days."]
  expect to_do(tab)[4..6] == ["Soils report", "Order it within 74 days."]
}
