// The weekdays that the page suggests. These tests set the date, since the day of the week matters.
import test_tabs { BrowserTab, css, open_tab }
import ./helpers { add_step, choose, clock_on, day, give_range, open_plan, pin, select, verdict, windows }
import ./rules/plan { Days, Details, Link, Plan }
import ./rules/sample_plans { plan_of }

with test_tabs

fn to_do(tab: BrowserTab) -> List<Text> { tab.texts(css(".to-do b, .to-do small")) }

fn survey(ready_by: Str) -> Plan {
  plan_of([Details { name: "Survey", takes: 10, deadline: day(ready_by) }], [])
}

fn survey_and_permit(slowest: Days?) -> Plan {
  plan_of(
    [
      Details { name: "Survey", takes: 12, slowest },
      Details { name: "Permit", deadline: day("2027-03-14") },
    ],
    [Link { from: 1, to: 2, max_age: 30 }],
  )
}

fn date_to_pin(tab: BrowserTab) -> (Text, Text) {
  (tab.value("Date to pin"), tab.texts(css(".forecast")).join(""))
}

const stays_safe = "Everything would fit, and a safe schedule would remain."

test "a last day at the weekend counts to the Friday before, and any other to itself"
    with Clock = clock_on("2027-01-11") {
  (ready_by, closes, named, days) = each(
    ("2027-02-01", 22, "Fri, Jan 22", 11),
    ("2027-02-02", 23, "Fri, Jan 22", 11),
    ("2027-02-03", 24, "Fri, Jan 22", 11),
    ("2027-02-04", 25, "Mon, Jan 25", 14),
  )
  tab = open_plan(survey(ready_by))
  expect verdict(tab) == "Everything fits. Most pressing: Survey, by {named} (in {days} days)."
  expect to_do(tab) == ["Survey", "Order it within {days} days."]

  // The window itself is as it was.
  expect tab.texts(css(".when")) == ["Jan 11 – Jan {closes}"]
  expect windows(tab) == ["Jan 11 – Jan {closes}"]
  for target in ["Dates", "Download CSV"] { tab.click(target) }
  expect tab.downloads()[0].text().lines()[1]
    == "Survey,2027-01-11,2027-01-{closes},{closes - 11},,"
}

test "on that Friday, it's due today" with Clock = clock_on("2027-01-22") {
  tab = open_plan(survey("2027-02-03"))
  expect windows(tab) == ["Jan 22 – Jan 24"]
  expect verdict(tab) == "Everything fits. Most pressing: Survey, by Fri, Jan 22 (today)."
  expect to_do(tab) == ["Survey", "Order it today."]
}

test "once that Friday has gone, they count to the real last day" {
  (now, named, advice) = each(
    ("2027-01-23", "tomorrow", "Order it within 1 day."),
    ("2027-01-24", "today", "Order it today."),
  )
  with Clock = clock_on(now) {
    tab = open_plan(survey("2027-02-03"))
    expect verdict(tab) == "Everything fits. Most pressing: Survey, by Sun, Jan 24 ({named})."
    expect to_do(tab) == ["Survey", advice]
  }
}

test "a Friday before the window opens isn't named, so that step comes after one that counts to it"
    with Clock = clock_on("2027-01-11") {
  saturday = day("2027-01-23")
  tab = open_plan(
    plan_of(
      [
        Details { name: "Filing", kind: :filing, deadline: saturday + 1 },
        Details { name: "Open house", kind: :event, not_before: saturday, deadline: saturday },
      ],
      [],
    )
  )
  expect verdict(tab) == "Everything fits. Most pressing: Filing, by Fri, Jan 22 (in 11 days)."
  expect to_do(tab) == [
    "Filing",
    "File it within 11 days.",
    "Open house",
    "Too early. Its window opens in 12 days.",
  ]
  pin(tab, "Filing", "2027-01-22")
  expect verdict(tab) == "Everything fits. Most pressing: Open house, by Sat, Jan 23 (in 12 days)."
}

test "a step that's due today comes before one that's due tomorrow, whichever window closes first"
    with Clock = clock_on("2027-01-22") {
  saturday = day("2027-01-23")
  tab = open_plan(
    plan_of(
      [
        Details { name: "Open house", kind: :event, not_before: saturday, deadline: saturday },
        Details { name: "Title", takes: 10, deadline: day("2027-02-03") },
      ],
      [],
    )
  )
  expect verdict(tab) == "Everything fits. Most pressing: Title, by Fri, Jan 22 (today)."
  expect tab.texts(css(".to-do b")) == ["Title", "Open house"]
  add_step(tab, "Soils", "10", ready_by: "2027-02-01")
  tab.click("Close")
  expect verdict(tab) == "Everything fits. Most pressing: Soils, by Fri, Jan 22 (today)."
  expect tab.texts(css(".to-do b")) == ["Soils", "Title", "Open house"]
}

test "by safe windows too, ties go by closing, opening and the board, and no last day comes last"
    with Clock = clock_on("2027-01-11") {
  saturday = day("2027-01-23")
  tab = open_plan(
    plan_of(
      [
        Details { name: "No end" },
        Details { name: "Saturday", not_before: saturday, slowest: 5, deadline: saturday + 5 },
        Details { name: "Sunday", slowest: 9, deadline: saturday + 10 },
        Details { name: "Opens later", not_before: saturday - 3, deadline: saturday - 1 },
        Details { name: "Left", deadline: saturday - 1 },
        Details { name: "Also Friday", deadline: saturday - 1 },
      ],
      [],
    )
  )
  expect tab.texts(css(".to-do b"))
    == ["Left", "Also Friday", "Opens later", "Sunday", "Saturday", "No end"]
}

test "they count back from a safe window's last day" with Clock = clock_on("2027-01-11") {
  tab = open_plan(
    plan_of(
      [
        Details { name: "Title", takes: 10, deadline: day("2027-02-06") },
        Details { name: "Soils", takes: 10, slowest: 40, deadline: day("2027-03-05") },
      ],
      [],
    )
  )
  expect windows(tab)[1] == "Jan 11 – Feb 23"
  expect tab.texts(css(".safe-dates"))[1] == "Safe Jan 11 – Jan 24"
  expect verdict(tab)
    == "Everything fits. Most pressing, going by safe windows: Soils, by Fri, Jan 22 (in 11 days)."
  expect to_do(tab) == ["Soils", "Order it within 11 days.", "Title", "Order it within 16 days."]
}

test "the year is given if the day that's named isn't in this one"
    with Clock = clock_on("2027-01-09") {
  (deadline, named) = each(
    ("2028-01-09", "Fri, Jan 7, 2028 (in 363 days)"),
    ("2028-01-02", "Fri, Dec 31 (in 356 days)"),
  )
  tab = open_plan(plan_of([Details { name: "Notice", kind: :event, deadline: day(deadline) }], []))
  expect verdict(tab) == "Everything fits. Most pressing: Notice, by {named}."
}

test "Alder Street's notice counts to a Friday, and its soils report to a Tuesday"
    with Clock = clock_on("2027-01-15") {
  tab = open_tab("/")
  expect windows(tab)[1] == "Jan 15 – Feb 28" and windows(tab)[3] == "Jan 15 – Mar 30"
  expect verdict(tab)
    == "Everything fits. Most pressing: Neighbor notice, by Fri, Feb 26 (in 42 days)."
  expect to_do(tab)[..2] == ["Neighbor notice", "Start it within 42 days."]
  expect to_do(tab)[4..6] == ["Soils report", "Order it within 74 days."]
}

test "the date to pin starts at the safe window's first weekday"
    with Clock = clock_on("2027-01-11") {
  tab = open_plan(survey_and_permit(27))
  expect windows(tab)[1] == "Jan 23 – Mar 14"
  expect tab.texts(css(".safe-dates"))[1] == "Safe Feb 7 – Mar 14"
  expect to_do(tab)[2..] == ["Permit", "Too early. Its safe window opens in 27 days."]
  select(tab, "Permit")
  expect date_to_pin(tab) == ("2027-02-08", stays_safe)
  give_range(tab, "Survey", slowest: "25")
  select(tab, "Permit")
  expect date_to_pin(tab) == ("2027-02-05", stays_safe)
}

test "with no safe window, it starts at the window's" with Clock = clock_on("2027-01-11") {
  tab = open_plan(survey_and_permit(45))
  expect verdict(tab).starts_with(
    "It fits, but no schedule is safe. A safe schedule misses by 3 days. Most pressing: Survey, by Tue, Mar 2 (in 50 days)."
  )
  expect windows(tab)[1] == "Jan 23 – Mar 14"
  select(tab, "Permit")
  expect tab.value("Date to pin") == "2027-01-25"
}

test "a Sunday can still be tried, pinned and recorded" with Clock = clock_on("2027-01-11") {
  tab = open_plan(survey_and_permit(none))
  select(tab, "Survey")
  tab.type("Try a date for Survey", "6")
  expect tab.value("Date to pin") == "2027-01-17"
  tab.click("Pin")
  expect windows(tab) == ["Jan 17", "Jan 29 – Feb 28"]
  expect verdict(tab) == "Everything fits. Most pressing: Permit, by Fri, Feb 26 (in 46 days)."
  tab.type("Ready on", "2027-01-31")
  tab.click("Record")
  expect windows(tab) == ["Jan 17", "Jan 31 – Mar 2"]
}

test "on a Saturday it starts at Monday, unless nothing fits" with Clock = clock_on("2027-01-09") {
  tab = open_plan(plan_of([Details { name: "Notice", kind: :event }], []))
  expect windows(tab) == ["Jan 9 or later"] and to_do(tab) == ["Notice", "Start it any time."]
  select(tab, "Notice")
  expect tab.value("Date to pin") == "2027-01-11"
  choose(tab, "Example: Harbor café")
  select(tab, "Fit-out")
  expect verdict(tab).starts_with("Nothing fits.") and tab.value("Date to pin") == "2027-01-09"
}

test "it doesn't start at a Monday after the window closes" with Clock = clock_on("2027-01-11") {
  (opens, closes, starts) = each(
    ("2027-01-23", "2027-01-23", "2027-01-23"),
    ("2027-01-23", "2027-01-24", "2027-01-23"),
    ("2027-01-24", "2027-01-24", "2027-01-24"),
    ("2027-01-23", "2027-01-25", "2027-01-25"),
  )
  tab = open_plan(
    plan_of([Details { name: "Notice", not_before: day(opens), deadline: day(closes) }], [])
  )
  select(tab, "Notice")
  expect date_to_pin(tab) == (starts, "Everything would fit.")
}

test "a safe window that's all weekend isn't left for a weekday that's unsafe"
    with Clock = clock_on("2027-01-09") {
  tab = open_plan(
    plan_of([Details { name: "Soils", takes: 10, slowest: 40, deadline: day("2027-02-19") }], [])
  )
  expect windows(tab) == ["Jan 9 – Feb 9"]
  expect verdict(tab)
    == "Everything fits. Most pressing, going by safe windows: Soils, by Sun, Jan 10 (tomorrow)."
  select(tab, "Soils")
  expect date_to_pin(tab) == ("2027-01-09", stays_safe)
}

test "on Mill Lane, it starts at no day that's warned about" with Clock = clock_on("2027-01-15") {
  tab = open_tab("/")
  choose(tab, "Example: Mill Lane townhouse")
  for (name, starts) in [
    ("Site survey", "2027-01-15"),
    ("Design review", "2027-02-09"),
    ("Title report", "2027-03-24"),
    ("Building permit", "2027-04-26"),
  ] {
    select(tab, name)
    expect date_to_pin(tab) == (starts, stays_safe)
  }
}
