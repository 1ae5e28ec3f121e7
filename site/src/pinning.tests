import test_tabs { BrowserTab }
import ./helpers { open_plan, pin, select, today, windows }
import ./rules/helpers as plans { plan_of }
import ./rules/plan { Link }

with test_tabs

// The survey was ordered on January 30, and is expected on February 13.
fn open_survey() -> BrowserTab {
  var plan = plan_of(
    [Details { name: "Survey", takes: 14 }, Details { name: "Permit" }],
    [Link { from: 1, to: 2, max_age: 60 }],
  )
  plan.set_pin(1, today - 30)
  tab = open_plan(plan)
  select(tab, "Survey")
  tab
}

fn record_ready(tab: BrowserTab, date: Str) {
  tab.type("Ready on", date)
  tab.click("Record")
}

fn quote(tab: BrowserTab, takes: Str) {
  tab.click("Edit step")
  tab.type("Days it takes", takes)
  tab.click("Save")
}

test "recording a ready date leaves the office's quote, and editing that leaves the date" {
  tab = open_survey()
  record_ready(tab, "2027-02-19")
  expect windows(tab) == ["Jan 30", "Mar 1 – Apr 20"]
  tab.click("Edit step")
  expect tab.value("Days it takes") == "14"
  tab.click("Cancel")
  quote(tab, "25")
  expect windows(tab) == ["Jan 30", "Mar 1 – Apr 20"]
}

test "pinning a step afresh doesn't carry its recorded ready date along" {
  tab = open_survey()
  record_ready(tab, "2027-02-19")
  tab.click("Unpin")
  pin(tab, "Survey", "2027-02-04")
  expect windows(tab) == ["Feb 4", "Mar 1 – Apr 19"]
}
