import test_tabs { css, open_tab, role }
import ./helpers {
  add_step, first_windows, give_range, saved_plans, select, start_plan, verdict, windows,
}

with test_tabs

test "steps are added to a blank sheet, with and without a deadline" {
  tab = open_tab("/")
  start_plan(tab, "Elm Court")
  add_step(tab, "Survey", "10")
  expect verdict(tab) == "Everything fits. Nothing that’s still to do has a last day."
  add_step(tab, "Permit", "7", ready_by: "2027-03-08")
  expect windows(tab) == ["Mar 1 or later", "Mar 1 only"]
  expect tab.texts(css(".inspector h2")) == ["Permit"]
}

test "editing a step keeps what wasn't touched, and its pin" {
  tab = open_tab("/")
  select(tab, "Building permit")
  tab.click("Edit step")
  tab.type("Not before", "2027-07-01")
  tab.click("Save")
  expect windows(tab)[5..] == ["May 27 – Jul 14", "Jul 1 – Jul 19"]

  select(tab, "Boundary survey")
  tab.click("Edit step")
  tab.type("Name", "Site survey")
  tab.click("Filing")
  tab.click("Save")
  expect tab.texts(css(".step-card small"))[0] == "Filing takes 14 d"
  expect tab.texts(css(".step-card strong"))[0] == "Site survey" and windows(tab)[0] == "Feb 9"
}

test "a form forecasts its change, and changes nothing if it's closed" {
  tab = open_tab("/")
  select(tab, "Plan review")
  tab.click("Edit step")
  tab.type("Days it takes", "110")
  expect tab.texts(css("dialog .forecast")) == ["The plan would miss by 2 days."]
  tab.press("escape")
  expect windows(tab) == first_windows and tab.is_disabled("Undo")
  tab.click("Edit step")
  expect tab.value("Days it takes") == "45"
}

test "saving a form that wasn't changed leaves nothing to undo" {
  tab = open_tab("/")
  select(tab, "Plan review")
  tab.click("Edit step")
  tab.click("Save")
  expect not tab.is_visible(role(:dialog)) and tab.is_disabled("Undo")
}

test "days that aren't whole, and years that are half typed, stop the form" {
  tab = open_tab("/")
  for (takes, ready_by) in [
    ("1.5", ""), ("-1", ""), ("3651", ""), ("soon", ""), ("5", "0027-03-08"),
  ] {
    add_step(tab, "Survey", takes, ready_by: ready_by)
    expect tab.is_visible(role(:dialog))
    tab.click("Cancel")
  }

  expect windows(tab) == first_windows
}

test "a card shows its range, in which a blank is the days it takes, and Undo and Redo cover it" {
  tab = open_tab("/")
  give_range(tab, "Boundary survey", slowest: "25")
  expect tab.texts(css(".step-card small"))[0] == "Document 14 d (14–25)"
  give_range(tab, "Boundary survey", quickest: "0", slowest: "25")
  give_range(tab, "Boundary survey", quickest: "14", slowest: "14")
  expect tab.texts(css(".step-card small"))[0] == "Document takes 14 d"
  for button in ["Undo", "Undo", "Redo", "Edit step"] { tab.click(button) }
  expect tab.texts(css(".step-card small"))[0] == "Document 14 d (0–25)"
  expect tab.value("At quickest") == "0" and tab.value("At slowest") == "25"
  expect windows(tab) == first_windows
}

test "counts that are out of order are refused, with the reason and no forecast" {
  tab = open_tab("/")
  before = saved_plans(tab)
  for (quickest, slowest, reason) in [
    ("15", "25", "“At quickest” can’t be more than “Days it takes”, which is 14."),
    ("10", "13", "“At slowest” can’t be less than “Days it takes”, which is 14."),
  ] {
    give_range(tab, "Boundary survey", quickest: quickest, slowest: slowest)
    expect tab.texts(css("dialog output")) == [reason] and saved_plans(tab) == before
    tab.click("Cancel")
  }
}

test "a date that's half typed isn't taken for a blank, whatever she then clicks in the form" {
  set_time_limit(120s)
  label = each("Not before", "Ready by")
  tab = open_tab("/")
  before = saved_plans(tab)
  select(tab, "Building permit")
  tab.click("Edit step")
  tab.type(label, "2027-07-01")
  tab.press_in(label, "backspace")
  for control in ["Document", "Filing", "Event", "Name", "Days it takes", "Save"] {
    tab.click(control)
    expect saved_plans(tab) == before and tab.count(css("dialog input:invalid")) == 1
    expect not tab.is_visible(css("dialog output"))
  }

  tab.type(label, "")
  tab.click("Event")
  expect tab.texts(css("dialog output")) == ["Everything would fit."]
  tab.click("Save")
  expect tab.texts(css(".step-card small"))[6] == "Event takes 10 d"
}
