import test_tabs { css, open_tab, role }
import ./helpers { first_windows, select, title_link, trail, windows }

with test_tabs

test "a wire's label opens its terms, and a longer life opens the window sooner" {
  tab = open_tab("/")
  tab.click(title_link)
  tab.type("Minimum wait", "3")
  tab.type("Maximum age", "40")
  expect tab.texts(css(".reading"))
    == ["Building permit comes 3 to 40 days after Title report is ready."]
  tab.click("Save")
  expect windows(tab)[5] == "Apr 2 – Jul 11"
}

test "a blank maximum age means that it never expires, and zero doesn't" {
  tab = open_tab("/")
  tab.click(title_link)
  tab.type("Maximum age", "0")
  tab.click("Save")
  expect windows(tab)[5] == "May 12 – Jul 14"
  tab.click("Building permit comes at most 0 days after Title report is ready")
  tab.type("Maximum age", "")
  tab.click("Save")
  expect windows(tab)[5] == "Mar 1 – Jul 14"
}

test "an age that isn't a number is refused, and isn't taken for no limit" {
  tab = open_tab("/")
  tab.click(title_link)
  tab.type("Maximum age", "6 months")
  tab.click("Save")
  expect tab.is_visible(role(:dialog))
  tab.click("Cancel")
  expect windows(tab) == first_windows
}

test "a requirement is added from a step's details, but not to the step itself" {
  tab = open_tab("/")
  select(tab, "Soils report")
  tab.click("Add a requirement")
  expect tab.is_disabled("Save")
  tab.type("Earlier step", "Soils report")
  expect tab.is_disabled("Save")
  tab.type("Earlier step", "Boundary survey")
  tab.type("Minimum wait", "20")
  tab.click("Save")
  expect windows(tab)[3] == "Mar 15 – May 14"
  expect tab.texts(css(".needs .requirement small")) == ["at least 20 days after it’s ready"]
}

test "a pinned document shows the last day that it's good for each use" {
  tab = open_tab("/")
  select(tab, "Boundary survey")
  expect tab.texts(css(".serves b")) == ["Zoning hearing", "Building permit"]
  expect tab.texts(css(".serves .expiry")) == ["so by Apr 24", "so by Aug 22"]
}

test "a requirement that's moved onto another warns first, and one can be removed" {
  tab = open_tab("/")
  tab.click(title_link)
  tab.type("Earlier step", "Plan review")
  expect tab.has_text(css(".reading"), "This replaces")
  tab.click("Save")
  expect tab.count(css(".wire-label")) == 6 and windows(tab)[5] == "Mar 1 or later"
  tab.click("Building permit comes at most 30 days after Plan review is ready")
  tab.click("Remove")
  expect tab.count(css(".wire-label")) == 5
}

test "a wait that's longer than the age is a conflict that no date would mend" {
  tab = open_tab("/")
  tab.click(title_link)
  tab.type("Minimum wait", "31")
  expect tab.texts(css("dialog .forecast")) == ["The plan would miss by 1 day."]
  tab.click("Save")
  expect tab.texts(css(".conflict h2"))
    == ["Building permit can’t be before day 36, and can’t be after day 35."]
  expect tab.is_visible("No choice of dates would help. Day 0 is the date of Title report.")
  expect trail(tab, ".pushing")
    == ["day 36 | Building permit | Title report takes 5 days, and Building permit waits 31 more."]
}
