import test_tabs { css, open_tab }
import ./helpers { open_cafe, pin, select, trail, verdict, windows }

with test_tabs

test "a stale survey shows both trails, the days missed, and no windows" {
  tab = open_cafe()
  expect verdict(tab) == "Nothing fits. The plan misses by 17 days."
  expect tab.texts(css(".stamp")) == ["Misses by 17 days"]
  expect tab.texts(css(".conflict h2"))
    == ["Alteration permit can’t be before Apr 12, and can’t be after Mar 26."]
  expect trail(tab, ".pushing") == [
    "Jan 30 | Landmarks review | Pinned to this date.",
    "Apr 12 | Alteration permit | Landmarks review takes 62 days, and Alteration permit waits 10 more.",
  ]
  expect trail(tab, ".capping") == [
    "Dec 16, 2026 | Asbestos survey | Pinned to this date.",
    "Mar 26 | Alteration permit | Asbestos survey takes 10 days, and then can be at most 90 days old for Alteration permit.",
  ]
  expect windows(tab) == []
}

test "just the conflicting chain is highlighted on the board" {
  tab = open_cafe()
  expect tab.texts(css(".step-card.blamed strong"))
    == ["Asbestos survey", "Landmarks review", "Alteration permit"]
  expect tab.texts(css(".wire-label.blamed")) == ["good 90 d", "wait 10 d"]
  expect tab.count(css(".wire.blamed")) == 2 and tab.texts(css(".stale")) == ["good 90 d"]
}

test "a step that's pinned in the past needs the ones before it pinned too" {
  tab = open_tab("/")
  pin(tab, "Zoning hearing", "2027-02-26")
  expect trail(tab, ".pushing")
    == ["Mar 1 | Neighbor notice | Not pinned, so it can’t be before today."]
  expect tab.texts(css(".stamp")) == ["Misses by 13 days"]

  // The notice's wait is to blame, and not its age.
  expect tab.count(css(".wire-label.blamed")) == 1 and tab.count(css(".stale")) == 0
  pin(tab, "Neighbor notice", "2027-02-16")
  expect windows(tab)[..3] == ["Feb 9", "Feb 16", "Feb 26"]
}

test "several conflicts are shown in turn, and mending the one that's shown goes back to the other" {
  tab = open_cafe()
  pin(tab, "Fit-out", "2027-06-02")
  expect verdict(tab) == "Nothing fits. There are 2 conflicts, and the worst misses by 17 days."
  expect trail(tab, ".capping")
    == ["May 30 | Fit-out | Takes 60 days, and has to be ready by Jul 29."]
  expect tab.texts(css(".step-card.blamed strong")) == ["Fit-out"]
  tab.click("Next conflict")
  expect tab.is_visible("Conflict 2 of 2") and tab.texts(css(".stamp")) == ["Misses by 17 days"]
  select(tab, "Fit-out")
  tab.click("Unpin")
  expect not tab.is_visible("Next conflict") and tab.texts(css(".stamp")) == ["Misses by 17 days"]
}
