import test_tabs { BrowserTab, css, open_tab, role }
import ./helpers {
  clock_on, first_windows, open_cafe, open_stale_survey, pin, saved_plans, select, windows,
}

with test_tabs

test "Delete removes the selected step, and the keys undo and redo that" {
  tab = open_tab("/")
  tab.press("delete")
  expect windows(tab) == first_windows
  select(tab, "Zoning hearing")
  tab.press("delete")
  expect windows(tab).size == 6
  tab.press("ctrl+z")
  expect windows(tab) == first_windows
  tab.press("ctrl+shift+z")
  expect windows(tab).size == 6
}

test "keys that are typed in a date field aren't shortcuts" {
  tab = open_tab("/")
  select(tab, "Title report")
  for key in ["delete", "n", "e"] { tab.press_in("Date to pin", key) }
  expect windows(tab) == first_windows and not tab.is_visible(role(:dialog))
}

test "Escape lets go of a trial first, and then of the selection" {
  tab = open_tab("/")
  select(tab, "Title report")
  tab.press_in("Try a date for Title report", "right")
  expect windows(tab)[5] == "Apr 13"
  tab.press("escape")
  expect windows(tab) == first_windows and tab.is_visible(css(".inspector"))
  tab.press("escape")
  expect not tab.is_visible(css(".inspector"))
}

test "tidying lines the cards up as one step, and the shortcuts are listed" {
  tab = open_tab("/")
  tab.press("t")
  cards = tab.bounding_boxes(css(".step-card"))
  expect cards[0].y == cards[2].y and windows(tab) == first_windows
  tab.click("Undo")
  expect tab.is_disabled("Undo")
  tab.click("Keyboard shortcuts")
  expect tab.has_text(role(:dialog), "Tidy the board")
}

test "N opens a blank form for a step" {
  tab = open_tab("/")
  tab.press("n")
  expect tab.is_focused("Name") and tab.value("Name") == ""
}

test "Delete in the menu of plans doesn't remove the selected step behind it" {
  tab = open_tab("/")
  select(tab, "Boundary survey")
  tab.click(css(".plan-menu"))
  tab.press("delete")
  expect windows(tab) == first_windows
}

test "Enter that's held a little long tries a date, and doesn't pin it" {
  tab = open_tab("/")
  tab.focus("Try a date for Soils report")
  tab.key_down("enter")
  tab.key_repeat("enter")
  tab.key_up("enter")
  expect tab.is_visible("Pin it") and tab.is_disabled("Undo")
}

test "no shortcut reaches the plan from behind a menu or a dialog" {
  set_time_limit(120s)
  tab = open_tab("/")
  pin(tab, "Soils report", "2027-03-10")
  pin(tab, "Title report", "2027-06-01")
  tab.press("ctrl+z")
  before = saved_plans(tab)
  tab.click(each("Alder Street addition", "Keyboard shortcuts"))
  for key in ["delete", "ctrl+z", "ctrl+shift+z", "t", "n", "e"] {
    tab.press(key)
    expect saved_plans(tab) == before and tab.count(css("form:has(h2)")) == 0
  }

  tab.press("escape")
  tab.press("ctrl+z")
  expect windows(tab) == first_windows
}

test "removing a step frees the others, and Undo brings it back with its links and pin" {
  tab = open_tab("/")
  select(tab, "Boundary survey")
  tab.click("Remove step")
  tab.click("Remove")
  expect windows(tab)[..2] == ["Mar 1 – May 3", "Mar 11 – May 13"]
  tab.click("Undo")
  expect windows(tab) == first_windows
}

fn remove_selected(tab: BrowserTab, is_by_key: Bool) {
  if is_by_key { tab.press("delete") } else { tab.click("Remove step") }
}

fn question(tab: BrowserTab) -> List<Text> { tab.texts(css("dialog :is(h2, p)")) }

test "removing a pinned step asks first, by button or by key, and removing one that's only waited for doesn't" {
  set_time_limit(120s)
  is_by_key = each(false, true)
  tab = open_stale_survey()
  before = saved_plans(tab)
  select(tab, "Survey")
  remove_selected(tab, is_by_key)
  expect question(tab) == [
    "Remove “Survey”?",
    "Its pinned date goes with it. It can be at most 90 days old for Zoning and 90 days old for Permit. Those limits go too.",
  ]
  tab.press("delete")
  tab.click("Cancel")
  expect saved_plans(tab) == before and tab.is_disabled("Undo")

  select(tab, "Zoning")
  remove_selected(tab, is_by_key)
  expect tab.texts(css(".step-card strong")) == ["Survey", "Permit"]

  select(tab, "Survey")
  tab.click("Record")
  remove_selected(tab, is_by_key)
  expect question(tab)[1]
    == "Its pinned date and its ready date go with it. It can be at most 90 days old for Permit. That limit goes too."
  tab.click("Remove")
  expect tab.texts(css(".step-card strong")) == ["Permit"]

  pin(tab, "Permit", "2027-03-10")
  remove_selected(tab, is_by_key)
  expect question(tab) == ["Remove “Permit”?", "Its pinned date goes with it."]
}

test "removing a renewal asks first, since the office's limit goes with it"
    with Clock = clock_on("2027-01-11") {
  tab = open_cafe()
  for button in ["Renew Asbestos survey", "Add renewal"] { tab.click(button) }
  renewed = saved_plans(tab)
  tab.click("Remove step")
  expect question(tab) == [
    "Remove “Asbestos survey renewal”?",
    "It can be at most 90 days old for Alteration permit. That limit goes too.",
  ]
  tab.click("Cancel")
  expect saved_plans(tab) == renewed and tab.texts(css(".offer strong")) == ["Jan 11 – Mar 18"]
  expect tab.count(css(".step-card")) == 6 and tab.count(css(".wire-label")) == 6
  for button in ["Remove step", "Remove"] { tab.click(button) }
  expect tab.count(css(".step-card")) == 5 and tab.count(css(".wire-label")) == 4
  tab.click("Undo")
  expect saved_plans(tab) == renewed
}

test "a removal asks once about all the dates and limits that would go, and not if none would"
    with Clock = clock_on("2027-01-11") {
  (name, losses) = each(
    ("Soils report", "It can be at most 45 days old for Plan review. That limit goes too."),
    (
      "Boundary survey",
      "Its pinned date goes with it. It can be at most 60 days old for Zoning hearing and 180 days old for Building permit. Those limits go too.",
    ),
    ("Zoning hearing", ""),
    ("Building permit", ""),
  )
  tab = open_tab("/")
  select(tab, name)
  remove_selected(tab, each(false, true))
  if losses != "" {
    expect question(tab) == ["Remove “{name}”?", losses]
    tab.click("Remove")
  }

  names = tab.texts(css(".step-card strong"))
  expect names.size == 6 and not names.has(name) and tab.count(css("dialog")) == 0
}
