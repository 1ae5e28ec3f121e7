import test_tabs { css, open_tab }
import ./helpers { choose, first_windows, open_plan_name, pin, start_plan, windows }

with test_tabs

test "Undo doesn't reach from one plan into another" {
  tab = open_tab("/")
  pin(tab, "Soils report", "2027-03-10")
  start_plan(tab, "Elm Court")
  expect tab.is_disabled("Undo")
}

test "a plan is renamed, but not to a blank" {
  tab = open_tab("/")
  choose(tab, "Rename this plan…")
  tab.type("Name of the job", "   ")
  expect tab.is_disabled("Save")
  tab.type("Name of the job", " Alder Street ")
  tab.click("Save")
  expect open_plan_name(tab) == "Alder Street" and windows(tab) == first_windows
}

test "deleting a plan asks first, and the last one leaves a blank sheet" {
  tab = open_tab("/")
  choose(tab, "Delete this plan…")
  tab.click("Cancel")
  expect windows(tab) == first_windows
  choose(tab, "Delete this plan…")
  tab.click("Delete")
  expect open_plan_name(tab) == "Untitled plan" and tab.count(css(".step-card")) == 0
}
