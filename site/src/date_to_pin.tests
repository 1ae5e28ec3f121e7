// Where "Date to pin" starts. These tests set the date, since the day of the week matters.
import test_tabs { BrowserTab, css, open_tab }
import ./helpers { choose, clock_on, day, give_range, open_plan, select, to_do, verdict, windows }
import ./rules/plan { Days, Details, Link, Plan, quoted }
import ./rules/sample_plans { plan_of }

with test_tabs

fn survey_and_permit(slowest: Days?) -> Plan {
  plan_of(
    [
      Details { name: "Survey", quote: quoted(12, slowest: slowest) },
      Details { name: "Permit", deadline: day("2027-03-14") },
    ],
    [Link { from: 1, to: 2, max_age: 30 }],
  )
}

fn date_to_pin(tab: BrowserTab) -> (Text, Text) {
  (tab.value("Date to pin"), tab.texts(css(".forecast")).join(""))
}

const stays_safe = "Everything would fit, and a safe schedule would remain."

test "the date to pin starts at the safe window's first weekday"
    with Clock = clock_on("2027-01-11") {
  tab = open_plan(survey_and_permit(27))
  expect windows(tab)[1] == "Jan 23 – Mar 14"
  expect tab.texts(css(".safe-dates"))[1] == "Safe Feb 7 – Mar 14"
  expect to_do(tab)[2..] == ["Permit", "Too early. Its safe window opens in 27 days."]
  select(tab, "Permit")
  expect date_to_pin(tab) == ("2027-02-08", stays_safe)
  give_range(tab, "Survey", slowest: "25")
  select(tab, "Permit")
  expect date_to_pin(tab) == ("2027-02-05", stays_safe)
}

test "with no safe window, the date to pin starts at the ordinary window's first weekday"
    with Clock = clock_on("2027-01-11") {
  tab = open_plan(survey_and_permit(45))
  expect verdict(tab).starts_with(
    "It fits, but no schedule is safe. A safe schedule misses by 3 days. Most pressing: Survey, by Tue, Mar 2 (in 50 days)."
  )
  expect windows(tab)[1] == "Jan 23 – Mar 14"
  select(tab, "Permit")
  expect tab.value("Date to pin") == "2027-01-25"
}

test "a Sunday can be tried, pinned and recorded" with Clock = clock_on("2027-01-11") {
  tab = open_plan(survey_and_permit(none))
  select(tab, "Survey")
  tab.type("Try a date for Survey", "6")
  expect tab.value("Date to pin") == "2027-01-17"
  tab.click("Pin")
  expect windows(tab) == ["Jan 17", "Jan 29 – Feb 28"]
  expect verdict(tab) == "Everything fits. Most pressing: Permit, by Fri, Feb 26 (in 46 days)."
  tab.type("Ready on", "2027-01-31")
  tab.click("Record")
  expect windows(tab) == ["Jan 17", "Jan 31 – Mar 2"]
}

test "on a Saturday the date to pin starts at Monday, unless nothing fits"
    with Clock = clock_on("2027-01-09") {
  tab = open_plan(plan_of([Details { name: "Notice", kind: :event }], []))
  expect windows(tab) == ["Jan 9 or later"] and to_do(tab) == ["Notice", "Start it any time."]
  select(tab, "Notice")
  expect tab.value("Date to pin") == "2027-01-11"
  choose(tab, "Example: Harbor café")
  select(tab, "Fit-out")
  expect verdict(tab).starts_with("Nothing fits.") and tab.value("Date to pin") == "2027-01-09"
}

test "the date to pin doesn't start at a Monday after the window closes"
    with Clock = clock_on("2027-01-11") {
  (opens, closes, starts) = each(
    ("2027-01-23", "2027-01-23", "2027-01-23"),
    ("2027-01-23", "2027-01-24", "2027-01-23"),
    ("2027-01-24", "2027-01-24", "2027-01-24"),
    ("2027-01-23", "2027-01-25", "2027-01-25"),
  )
  tab = open_plan(
    plan_of([Details { name: "Notice", not_before: day(opens), deadline: day(closes) }], [])
  )
  select(tab, "Notice")
  expect date_to_pin(tab) == (starts, "Everything would fit.")
}

test "a safe window that's all weekend isn't left for a weekday that's unsafe"
    with Clock = clock_on("2027-01-09") {
  tab = open_plan(
    plan_of(
      [Details { name: "Soils", quote: quoted(10, slowest: 40), deadline: day("2027-02-19") }],
      [],
    )
  )
  expect windows(tab) == ["Jan 9 – Feb 9"]
  expect verdict(tab)
    == "Everything fits. Most pressing, going by safe windows: Soils, by Sun, Jan 10 (tomorrow)."
  select(tab, "Soils")
  expect date_to_pin(tab) == ("2027-01-09", stays_safe)
}

test "on Mill Lane, the date to pin starts at no day that's warned about"
    with Clock = clock_on("2027-01-15") {
  tab = open_tab("/")
  choose(tab, "Example: Mill Lane townhouse")
  for (name, starts) in [
    ("Site survey", "2027-01-15"),
    ("Design review", "2027-02-09"),
    ("Title report", "2027-03-24"),
    ("Building permit", "2027-04-26"),
  ] {
    select(tab, name)
    expect date_to_pin(tab) == (starts, stays_safe)
  }
}
