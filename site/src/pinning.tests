import test_tabs { BrowserTab, css, open_tab }
import ./helpers {
  open_plan, pin, ready_status, saved_plans, select, trail, upload, verdict, windows,
}
import ./rules/plan { Details, Link, quoted }
import ./rules/sample_plans { plan_of, today }

with test_tabs

// The survey was ordered on January 30, and is expected on February 13.
fn open_survey() -> BrowserTab {
  var plan = plan_of(
    [Details { name: "Survey", quote: quoted(14) }, Details { name: "Permit" }],
    [Link { from: 1, to: 2, max_age: 60 }],
  )
  plan.set_pin(1, today - 30)
  tab = open_plan(plan)
  select(tab, "Survey")
  tab
}

fn record_ready(tab: BrowserTab, date: Str) {
  tab.type("Ready on", date)
  tab.click("Record")
}

fn quote(tab: BrowserTab, takes: Str) {
  tab.click("Edit step")
  tab.type("Days it takes", takes)
  tab.click("Save")
}

test "recording a ready date leaves the office's quote, and editing that leaves the date" {
  tab = open_survey()
  record_ready(tab, "2027-02-19")
  expect windows(tab) == ["Jan 30", "Mar 1 – Apr 20"]
  tab.click("Edit step")
  expect tab.value("Days it takes") == "14"
  tab.click("Cancel")
  quote(tab, "25")
  expect windows(tab) == ["Jan 30", "Mar 1 – Apr 20"]
}

test "pinning a step afresh doesn't carry its recorded ready date along" {
  tab = open_survey()
  record_ready(tab, "2027-02-19")
  tab.click("Unpin")
  pin(tab, "Survey", "2027-02-04")
  expect windows(tab) == ["Feb 4", "Mar 1 – Apr 19"]
}

test "the expected day itself can be recorded, and then corrected, and cleared" {
  tab = open_survey()
  expect ready_status(tab) == "Expected to be ready on Feb 13"
  expect not tab.is_visible("Clear the ready date")
  tab.click("Record")
  quote(tab, "20")
  expect ready_status(tab) == "Recorded as ready on Feb 13" and tab.is_disabled("Record")
  expect windows(tab)[1] == "Mar 1 – Apr 14"
  record_ready(tab, "2027-02-10")
  expect ready_status(tab) == "Recorded as ready on Feb 10" and windows(tab)[1] == "Mar 1 – Apr 11"
  tab.click("Clear the ready date")
  expect ready_status(tab) == "Expected to be ready on Feb 19"
  expect tab.value("Ready on") == "2027-02-19" and windows(tab)[1] == "Mar 1 – Apr 20"
}

test "a ready date is on the pinned day or in the 3,650 after it, and any other is told why not" {
  tab = open_survey()
  for (date, reason) in [
    ("2027-01-29", "The ready date, Jan 29, can’t be before the pin, Jan 30."),
    ("2027-01-30", ""),
    ("2037-01-27", ""),
    ("2037-01-28", "The ready date, Jan 28, 2037, can’t be over 3,650 days after the pin, Jan 30."),
    ("2200-01-01", "Give a date from 2000 to 2199."),
  ] {
    tab.type("Ready on", date)
    expect tab.texts(css(".forecast")).join("") == reason
      and tab.is_enabled("Record") == reason.is_empty()
  }
}

test "an expiry, a deadline and their reasons count from the recorded date" {
  tab = open_survey()
  record_ready(tab, "2027-03-04")
  expect tab.texts(css(".serves .expiry")) == ["so by May 3"]
  select(tab, "Permit")
  expect trail(tab, ".sooner")[1]
    == "Mar 4 | Permit | Survey took 33 days, until Mar 4, and Permit comes after that."
  expect trail(tab, ".later")[1]
    == "May 3 | Permit | Survey took 33 days, until Mar 4, and then can be at most 60 days old for Permit."
  select(tab, "Survey")
  tab.click("Edit step")
  tab.type("Ready by", "2027-03-02")
  tab.click("Save")
  expect verdict(tab) == "Nothing fits. The plan misses by 2 days."
  expect trail(tab, ".capping")
    == ["Jan 28 | Survey | Took 33 days, until Mar 4, and has to be ready by Mar 2."]
}

// The survey came on February 19, and its pin has been corrected to February 4.
fn open_corrected_survey() -> BrowserTab {
  tab = open_survey()
  record_ready(tab, "2027-02-19")
  tab.type("Pinned date", "2027-02-04")
  tab.click("Correct")
  tab
}

fn expect_corrected_survey(tab: BrowserTab) {
  select(tab, "Survey")
  expect ready_status(tab) == "Recorded as ready on Feb 19"
  expect windows(tab) == ["Feb 4", "Mar 1 – Apr 20"]
}

test "a recorded ready date outlasts a correction of the pin, a reload and a file" {
  tab = open_corrected_survey()
  expect_corrected_survey(tab)
  tab.reload()
  expect_corrected_survey(tab)
  tab.click("Save this plan as a file")
  other = open_tab("/", browser: "colleague")
  upload(other, tab.downloads()[0].body)
  expect_corrected_survey(other)
}

test "a pin that doesn't go with the ready date is refused, with the reason" {
  tab = open_corrected_survey()
  before = saved_plans(tab)
  for (date, reason) in [
    ("2027-02-20", "The ready date, Feb 19, can’t be before the pin, Feb 20."),
    ("2017-02-20", "The ready date, Feb 19, can’t be over 3,650 days after the pin, Feb 20, 2017."),
  ] {
    tab.type("Pinned date", date)
    tab.press_in("Pinned date", "enter")
    expect tab.texts(css(".forecast")) == [reason] and tab.is_disabled("Correct")
    expect saved_plans(tab) == before
  }

  for date in ["2027-02-19", "2017-02-21"] {
    tab.type("Pinned date", date)
    expect tab.texts(css(".forecast")) == ["Everything would fit."] and tab.is_enabled("Correct")
  }
}

test "a new quote only counts once the recorded date is cleared" {
  tab = open_corrected_survey()
  quote(tab, "20")
  expect_corrected_survey(tab)
  tab.click("Clear the ready date")
  expect ready_status(tab) == "Expected to be ready on Feb 24"
  expect windows(tab) == ["Feb 4", "Mar 1 – Apr 25"]
}

test "a correction is forecast, and an expected ready date goes along with it" {
  tab = open_survey()
  expect tab.is_disabled("Correct") and tab.count(css(".forecast")) == 0
  tab.type("Pinned date", "2026-12-14")
  expect tab.texts(css(".forecast")) == ["The plan would miss by 3 days."]
  tab.click("Correct")
  expect verdict(tab) == "Nothing fits. The plan misses by 3 days."
  expect ready_status(tab) == "Expected to be ready on Dec 28, 2026"
}

test "Unpin clears both dates and says so, and Undo brings both back" {
  tab = open_corrected_survey()
  expect tab.is_visible("Unpin clears the ready date too.")
  tab.click("Unpin")
  expect tab.is_visible("The pin and the ready date are both cleared. Undo brings them back.")
  expect windows(tab) == ["Mar 1 or later", "Mar 15 or later"] and ready_status(tab) == ""
  tab.click("Undo")
  expect_corrected_survey(tab)
}

test "a conflict isn't said to be beyond any dates if correcting a pin would mend it" {
  var plan = plan_of(
    [Details { name: "Survey" }, Details { name: "Review" }, Details { name: "Permit" }],
    [Link { from: 1, to: 2 }, Link { from: 2, to: 3 }, Link { from: 1, to: 3, max_age: 15 }],
  )
  plan.set_pin(2, today + 10)
  plan.set_ready(2, today + 30)
  tab = open_plan(plan)
  expect tab.texts(css(".origin")) == ["Day 0 is the date of Survey."]
  select(tab, "Review")
  tab.type("Pinned date", "2027-03-16")
  expect tab.texts(css(".forecast")) == ["Everything would fit."]
}

test "a conflict is said to be beyond any dates if its days all count from one recorded date" {
  tab = open_corrected_survey()
  tab.click(css(".serves .requirement"))
  tab.type("Minimum wait", "61")
  tab.click("Save")
  expect tab.texts(css(".origin"))
    == ["No choice of dates would help. Day 0 is the date of Survey."]
}
