import test_tabs { css, open_tab }
import ./helpers { first_windows, pin, select, trail, verdict, windows }

with test_tabs

test "a step says why it can't be sooner or later" {
  tab = open_tab("/")
  select(tab, "Title report")
  expect tab.texts(css(".offer strong")) == ["Apr 12 – Jul 14"]
  expect trail(tab, ".sooner") == [
    "Mar 1 | Neighbor notice | Not pinned, so it can’t be before today.",
    "Mar 11 | Zoning hearing | Zoning hearing waits 10 days after Neighbor notice.",
    "Apr 2 | Plan review | Zoning hearing takes 7 days, and Plan review waits 15 more.",
    "May 17 | Building permit | Plan review takes 45 days, and Building permit comes after that.",
    "Apr 12 | Title report | Title report takes 5 days, and then can be at most 30 days old for Building permit.",
  ]
  expect trail(tab, ".later") == [
    "Jul 19 | Building permit | Takes 10 days, and has to be ready by Jul 29.",
    "Jul 14 | Title report | Title report takes 5 days, and Building permit comes after that.",
  ]
}

test "a real date in the past is pinned, and unpinned again" {
  tab = open_tab("/")
  pin(tab, "Neighbor notice", "2027-02-25")
  expect windows(tab)[..3] == ["Feb 9", "Feb 25", "Mar 7 – Mar 27"]
  expect tab.is_visible("Pinned, 4 days ago")
  tab.click("Unpin")
  expect windows(tab) == first_windows
}

test "a date outside the window gets a warning, and is pinned if she goes on" {
  tab = open_tab("/")
  select(tab, "Zoning hearing")
  tab.type("Date to pin", "2027-04-24")
  expect tab.texts(css(".forecast")) == ["Everything would fit."]
  tab.type("Date to pin", "2027-04-27")
  expect tab.texts(css(".forecast")) == ["The plan would miss by 3 days."]
  tab.click("Pin")
  expect verdict(tab) == "Nothing fits. The plan misses by 3 days."
  expect tab.texts(css(".step-card .when"))[..3] == ["Pinned Feb 9", "No window", "Pinned Apr 27"]
}

test "a blank date or a half typed year can't be pinned" {
  tab = open_tab("/")
  select(tab, "Soils report")
  expect tab.value("Date to pin") == "2027-03-01"
  for date in ["", "0027-03-05"] {
    tab.type("Date to pin", date)
    expect tab.is_disabled("Pin")
  }

  select(tab, "Plan review")
  expect tab.value("Date to pin") == "2027-04-02"
}

test "recording the day that a document really came moves its expiry, and not its pin" {
  tab = open_tab("/")
  select(tab, "Boundary survey")
  tab.type("Ready on", "2027-02-08")
  expect tab.is_disabled("Record")
  tab.type("Ready on", "2027-02-20")
  tab.click("Record")
  expect windows(tab)[..3] == ["Feb 9", "Mar 1 – Apr 11", "Mar 11 – Apr 21"]
}

test "the details follow a trial, and selecting another step ends it" {
  tab = open_tab("/")
  select(tab, "Title report")
  tab.type("Try a date for Plan review", "40")
  expect tab.texts(css(".inspector h2")) == ["Plan review"]
    and tab.value("Date to pin") == "2027-05-12"
  select(tab, "Title report")
  expect windows(tab) == first_windows
}

test "following a trail to another step shows that step from the top" {
  tab = open_tab("/")
  tab.resize(1280, 560)
  select(tab, "Title report")
  top = tab.bounding_box(css(".inspector h2")).y
  tab.click(css(".later button", text: "Building permit"))
  expect tab.texts(css(".inspector h2")) == ["Building permit"]
  expect tab.bounding_box(css(".inspector h2")).y == top
}
