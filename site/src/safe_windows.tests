import test_tabs { BrowserTab, css, open_tab }
import ./helpers {
  Form, choose, clock_on, come_back, day, first_windows, give_range, late_review, open_form,
  open_plan, ranged_survey, select, span, spelled, strips, to_do, trail, typed, upload, verdict,
  windows,
}
import ./rules/plan { Details, Link, quoted }
import ./rules/sample_plans { plan_of, today }

with test_tabs

fn safe(first: Int, last: Int) -> Text { "Safe {span(first, last)}" }

test "ordinary and safe windows are shown, and are the same after a reload and from a file" {
  tab = open_plan(ranged_survey())
  tab.reload()
  tab.click("Save this plan as a file")
  other = open_tab("/", browser: "colleague")
  upload(other, tab.downloads()[0].body)
  for opened in [tab, other] {
    expect opened.texts(css(".when")) == [span(16, 76), span(60, 90)]
    expect verdict(opened)
      == "Everything fits. Most pressing, going by safe windows: Survey, by Fri, Apr 23 (in 53 days)."
    expect opened.texts(css(".to-do small"))[0] == "Too early. Its safe window opens in 20 days."
    expect strips(opened) == [safe(20, 55), safe(60, 80)]
  }
}

test "the details say why the safe window can't be sooner or later" {
  tab = open_plan(ranged_survey())
  select(tab, "Survey")
  expect tab.texts(css(".offer strong, .safe-offer b")) == [span(16, 76), safe(20, 55)]
  expect trail(tab, "[data-basis=safe] .sooner") == [
    "Apr 30 | Permit | Not allowed before this date.",
    "Mar 21 | Survey | Survey takes 10 days at quickest, and then can be at most 30 days old for Permit.",
  ]
  expect trail(tab, "[data-basis=safe] .later") == [
    "May 20 | Permit | Takes 20 days at slowest, and has to be ready by Jun 9.",
    "Apr 25 | Survey | Survey takes 25 days at slowest, and Permit comes after that.",
  ]
  expect trail(tab, "[data-basis=expected] .later")[1]
    == "May 16 | Survey | Survey takes 14 days, and Permit comes after that."
}

test "a slow review leaves Alder Street's windows as they were, and gives it safe ones" {
  tab = open_tab("/")
  expect not tab.screen().lower_ascii().contains("safe")
  give_range(tab, "Plan review", slowest: "75")
  expect windows(tab) == first_windows
  expect strips(tab)
    == [safe(0, 33), safe(10, 43), safe(0, 44), safe(32, 65), safe(72, 135), safe(107, 140)]
}

test "a mark brings each ready day up to today, until the step is overdue" {
  set_time_limit(120s)
  var plan = ranged_survey(not_before: none)
  plan.set_pin(1, today - 20)
  tab = open_plan(plan)
  expect tab.texts(css(".questions b")) == ["Survey"]
  expect windows(tab)[1] == span(0, 24) and strips(tab) == [safe(5, 20)]
  tab.click("Still waiting")
  expect windows(tab)[1] == span(0, 30) and strips(tab) == ["Still waiting", safe(5, 30)]
  select(tab, "Survey")
  tab.type("Ready on", typed(-2))
  tab.click("Record")
  expect windows(tab)[1] == span(0, 28) and strips(tab) == [safe(0, 28)]
  tab.click("Undo")

  due = come_back(tab, 5)
  expect windows(due)[1] == span(5, 35) and strips(due) == ["Still waiting", safe(5, 35)]
  late = come_back(due, 1)
  expect windows(late) == ["Feb 9", span(6, 36)]
  expect strips(late) == ["1 day overdue", "Survey is overdue"]
}

test "a step with no range can be overdue too, until it's given a slowest that hasn't passed" {
  tab = open_plan(late_review(40))
  tab.click("Still waiting")
  select(tab, "Permit")
  expect tab.texts(css(".offer strong, .safe-offer b")) == [span(10, 30), "Review is overdue"]
  expect strips(tab) == ["15 days overdue", "Review is overdue"]
  give_range(tab, "Review", slowest: "60")
  expect windows(tab) == ["Jan 15", span(10, 30)] and strips(tab) == ["Still waiting", safe(25, 30)]
}

test "the timeline has both windows, and trying a date tightens both" {
  tab = open_plan(ranged_survey())
  expect tab.texts(css(".safe-dates")) == [safe(20, 55), safe(60, 80)]
  tab.type("Try a date for Survey", "{55 - 16}")
  expect windows(tab)[1] == span(69, 90) and tab.count(css(".track .safe-window")) == 2
  expect tab.texts(css(".safe-dates")) == ["Safe Apr 25", "Safe May 20 only"]
  expect strips(tab) == tab.texts(css(".safe-dates"))
  tab.type("Try a date for Survey", "{56 - 16}")
  expect windows(tab)[1] == span(70, 90) and tab.count(css(".track .safe-window")) == 0
  expect tab.texts(css(".safe-dates")) == ["No safe window", "No safe window"]
}

test "a pin just outside the safe window is forecast to cost a day, and the top line then warns of it" {
  tab = open_plan(ranged_survey())
  select(tab, "Survey")
  for (days, ending) in [
    ([20, 55], "and a safe schedule would remain."),
    ([19, 56], "but a safe schedule would miss by 1 day."),
  ] {
    for day in days {
      tab.type("Date to pin", typed(day))
      expect tab.texts(css(".forecast")) == ["Everything would fit, {ending}"]
    }
  }

  tab.click("Pin")
  expect windows(tab)[1] == span(70, 90) and strips(tab) == ["No safe window"]
  expect verdict(tab).starts_with(
    "It fits, but no schedule is safe. A safe schedule misses by 1 day. Most pressing: Permit, by Fri, May 28"
  )
  expect tab.count(css(".impossible, .blamed")) == 0
}

test "the Mill Lane example has safe windows" {
  tab = open_tab("/")
  choose(tab, "Example: Mill Lane townhouse")
  expect strips(tab) == [safe(0, 30), safe(25, 55), safe(68, 118), safe(100, 130)]
}

test "a trial can take every safe window away, and changes neither the top line nor the to-do list"
    with Clock = clock_on("2027-01-11") {
  tab = open_tab("/")
  choose(tab, "Example: Mill Lane townhouse")
  before = to_do(tab)
  opens = day("2027-03-11")
  for (date, safe_dates) in [
    ("2027-04-21", "Safe Jan 11 only | Safe Feb 5 only | Safe Mar 20 – Apr 9 | Safe Apr 21"),
    ("2027-04-20", "No safe window | No safe window | No safe window | No safe window"),
  ] {
    tab.type("Try a date for Building permit", "{day(date) - opens}")
    expect windows(tab)[3] == spelled(day(date))
    expect tab.texts(css(".safe-dates")).join(" | ") == safe_dates and to_do(tab) == before
    expect verdict(tab)
      == "Everything fits. Most pressing, going by safe windows: Site survey, by Wed, Feb 10 (in 30 days)."
  }
}

fn open_pinned_survey() -> BrowserTab {
  var plan = plan_of(
    [
      Details { name: "Survey", quote: quoted(14, quickest: 10, slowest: 25) },
      Details { name: "Permit", deadline: day("2027-02-01") },
    ],
    [Link { from: 1, to: 2, max_age: 30 }],
  )
  plan.set_pin(1, day("2027-01-04"))
  open_plan(plan)
}

test "the forms for a pin, a wire and a step each forecast what a safe schedule would miss by"
    with Clock = clock_on("2027-01-11") {
  unsafe = "Everything would fit, but a safe schedule would miss by"
  (form, label, text, forecast) = each(
    (none, "Pinned date", "2027-01-10", "{unsafe} 3 days."),
    (none, "Pinned date", "2027-01-19", "The plan would miss by 1 day."),
    (some(Form.link), "Minimum wait", "5", "{unsafe} 2 days."),
    (some(Form.step), "At slowest", "29", "{unsafe} 1 day."),
  )
  tab = open_pinned_survey()
  select(tab, "Survey")
  if form is some(opened) { open_form(tab, opened) }
  tab.type(label, text)
  expect tab.texts(css(".forecast")) == [forecast]
}

test "the spreadsheet gives a pinned step its pin as its safe window"
    with Clock = clock_on("2027-01-11") {
  tab = open_pinned_survey()
  for target in ["Dates", "Download CSV"] { tab.click(target) }
  expect tab.downloads()[0].text().lines()[1..] == [
    "Survey,2027-01-04,2027-01-04,0,2027-01-04,2027-02-17,2027-01-04,2027-01-04",
    "Permit,2027-01-18,2027-02-01,14,,,2027-01-29,2027-02-01",
  ]
}
