import test_tabs { BrowserTab, css }
import ./helpers { open_plan, pin, select, today, trail, verdict, windows }
import ./rules/helpers as plans { plan_of }
import ./rules/plan { Details, Link }

with test_tabs

// The survey was ordered on January 30, and is expected on February 13.
fn open_survey() -> BrowserTab {
  var plan = plan_of(
    [Details { name: "Survey", takes: 14 }, Details { name: "Permit" }],
    [Link { from: 1, to: 2, max_age: 60 }],
  )
  plan.set_pin(1, today - 30)
  tab = open_plan(plan)
  select(tab, "Survey")
  tab
}

fn record_ready(tab: BrowserTab, date: Str) {
  tab.type("Ready on", date)
  tab.click("Record")
}

fn quote(tab: BrowserTab, takes: Str) {
  tab.click("Edit step")
  tab.type("Days it takes", takes)
  tab.click("Save")
}

test "recording a ready date leaves the office's quote, and editing that leaves the date" {
  tab = open_survey()
  record_ready(tab, "2027-02-19")
  expect windows(tab) == ["Jan 30", "Mar 1 – Apr 20"]
  tab.click("Edit step")
  expect tab.value("Days it takes") == "14"
  tab.click("Cancel")
  quote(tab, "25")
  expect windows(tab) == ["Jan 30", "Mar 1 – Apr 20"]
}

test "pinning a step afresh doesn't carry its recorded ready date along" {
  tab = open_survey()
  record_ready(tab, "2027-02-19")
  tab.click("Unpin")
  pin(tab, "Survey", "2027-02-04")
  expect windows(tab) == ["Feb 4", "Mar 1 – Apr 19"]
}

fn ready_status(tab: BrowserTab) -> Text { tab.texts(css(".ready p > :first-child")).join("") }

test "the expected day itself can be recorded, and then corrected, and cleared" {
  tab = open_survey()
  expect ready_status(tab) == "Expected to be ready on Feb 13"
  expect not tab.is_visible("Clear the ready date")
  tab.click("Record")
  quote(tab, "20")
  expect ready_status(tab) == "Recorded as ready on Feb 13" and tab.is_disabled("Record")
  expect windows(tab)[1] == "Mar 1 – Apr 14"
  record_ready(tab, "2027-02-10")
  expect ready_status(tab) == "Recorded as ready on Feb 10" and windows(tab)[1] == "Mar 1 – Apr 11"
  tab.click("Clear the ready date")
  expect ready_status(tab) == "Expected to be ready on Feb 19"
  expect tab.value("Ready on") == "2027-02-19" and windows(tab)[1] == "Mar 1 – Apr 20"
}

test "a ready date is on the pinned day or in the 3,650 after it, and any other is told why not" {
  tab = open_survey()
  for (date, reason) in [
    ("2027-01-29", "The ready date, Jan 29, can’t be before the pin, Jan 30."),
    ("2027-01-30", ""),
    ("2037-01-27", ""),
    ("2037-01-28", "The ready date, Jan 28, 2037, can’t be over 3,650 days after the pin, Jan 30."),
    ("2200-01-01", "Give a date from 2000 to 2199."),
  ] {
    tab.type("Ready on", date)
    expect tab.texts(css(".forecast")).join("") == reason
      and tab.is_enabled("Record") == reason.is_empty()
  }
}

test "an expiry, a deadline and their reasons count from the recorded date" {
  tab = open_survey()
  record_ready(tab, "2027-03-04")
  expect tab.texts(css(".serves .expiry")) == ["so by May 3"]
  select(tab, "Permit")
  expect trail(tab, ".sooner")[1]
    == "Mar 4 | Permit | Survey took 33 days, until Mar 4, and Permit comes after that."
  expect trail(tab, ".later")[1]
    == "May 3 | Permit | Survey took 33 days, until Mar 4, and then can be at most 60 days old for Permit."
  select(tab, "Survey")
  tab.click("Edit step")
  tab.type("Ready by", "2027-03-02")
  tab.click("Save")
  expect verdict(tab) == "Nothing fits. The plan misses by 2 days."
  expect trail(tab, ".capping")
    == ["Jan 28 | Survey | Took 33 days, until Mar 4, and has to be ready by Mar 2."]
}
