import test_tabs { css, open_tab }
import ./helpers {
  add_step, begin_wire, open_cafe, open_stale_survey, pin, select, start_plan, trail, verdict,
  windows,
}

with test_tabs

test "a stale survey shows both trails, the days missed, and no windows" {
  tab = open_cafe()
  expect verdict(tab) == "Nothing fits. The plan misses by 17 days."
  expect tab.texts(css(".stamp")) == ["Misses by 17 days"]
  expect tab.texts(css(".conflict h2"))
    == ["Alteration permit can’t be before Apr 12, and can’t be after Mar 26."]
  expect trail(tab, ".pushing") == [
    "Jan 30 | Landmarks review | Pinned to this date.",
    "Apr 12 | Alteration permit | Landmarks review takes 62 days, and Alteration permit waits 10 more.",
  ]
  expect trail(tab, ".capping") == [
    "Dec 16, 2026 | Asbestos survey | Pinned to this date.",
    "Mar 26 | Alteration permit | Asbestos survey takes 10 days, and then can be at most 90 days old for Alteration permit.",
  ]
  expect windows(tab) == []
}

test "just the conflicting chain is highlighted on the board" {
  tab = open_cafe()
  expect tab.texts(css(".step-card.blamed strong"))
    == ["Asbestos survey", "Landmarks review", "Alteration permit"]
  expect tab.texts(css(".wire-label.blamed")) == ["good 90 d", "wait 10 d"]
  expect tab.count(css(".wire.blamed")) == 2 and tab.texts(css(".stale")) == ["good 90 d"]
}

test "a step that's pinned in the past needs the ones before it pinned too" {
  tab = open_tab("/")
  pin(tab, "Zoning hearing", "2027-02-26")
  expect trail(tab, ".pushing")
    == ["Mar 1 | Neighbor notice | Not pinned, so it can’t be before today."]
  expect tab.texts(css(".stamp")) == ["Misses by 13 days"]

  // The notice's wait is to blame, and not its age.
  expect tab.count(css(".wire-label.blamed")) == 1 and tab.count(css(".stale")) == 0
  pin(tab, "Neighbor notice", "2027-02-16")
  expect windows(tab)[..3] == ["Feb 9", "Feb 16", "Feb 26"]
}

test "several conflicts are shown in turn, and mending the one that's shown goes back to the other" {
  tab = open_cafe()
  pin(tab, "Fit-out", "2027-06-02")
  expect verdict(tab)
    == "Nothing fits. There are at least 2 conflicts, and the worst misses by 17 days."
  expect tab.is_visible("Conflict 1 of 2") and tab.texts(css(".stamp")) == ["Misses by 17 days"]
  tab.click("Next conflict")
  expect tab.is_visible("Conflict 2 of 2")
  expect trail(tab, ".capping")
    == ["May 30 | Fit-out | Takes 60 days, and has to be ready by Jul 29."]
  expect tab.texts(css(".step-card.blamed strong")) == ["Fit-out"]
  select(tab, "Fit-out")
  tab.click("Unpin")
  expect not tab.is_visible("Next conflict") and tab.texts(css(".stamp")) == ["Misses by 17 days"]
}

test "the top line and the forms count a requirement that's wired after the plan has broken" {
  tab = open_tab("/")
  start_plan(tab, "Elm Court")
  for (name, takes) in [("Notice", ""), ("Review", "60"), ("Hearing", ""), ("Permit", "")] {
    add_step(tab, name, takes)
  }

  pin(tab, "Notice", "2027-02-24")
  pin(tab, "Permit", "2027-03-21")
  for (from, to, wait, forecast) in [
    ("Notice", "Hearing", "30", "Everything would fit."),
    ("Hearing", "Permit", "", "The plan would miss by 5 days."),
    ("Review", "Hearing", "", "The plan would miss by 40 days."),
  ] {
    begin_wire(tab, from, to, wait: wait)
    expect tab.texts(css("dialog .forecast")) == [forecast]
    tab.click("Save")
  }

  expect verdict(tab) == "Nothing fits. The plan misses by 40 days."
  expect tab.texts(css(".stamp")) == ["Misses by 40 days"]
  expect tab.texts(css(".step-card.blamed strong")) == ["Review", "Hearing", "Permit"]

  // Forty days later is just enough.
  select(tab, "Permit")
  tab.click("Unpin")
  for (date, forecast) in [
    ("2027-04-29", "The plan would miss by 1 day."),
    ("2027-04-30", "Everything would fit."),
  ] {
    tab.type("Date to pin", date)
    expect tab.texts(css(".forecast")) == [forecast]
  }
}

test "the figure says “at least” when a worse conflict may not have been found" {
  tab = open_cafe()
  begin_wire(tab, "Insurance certificate", "Alteration permit", wait: "33", max_age: "30")
  expect tab.texts(css("dialog .forecast")) == ["The plan would miss by at least 17 days."]
  tab.click("Save")
  expect verdict(tab)
    == "Nothing fits. There are at least 2 conflicts, and the worst misses by at least 17 days."
}

test "the first conflict that's shown is the one that the top line gives" {
  tab = open_stale_survey()
  expect verdict(tab)
    == "Nothing fits. There are at least 2 conflicts, and the worst misses by 15 days."
  expect tab.texts(css(".stamp")) == ["Misses by 15 days"]
  tab.click("Next conflict")
  expect tab.texts(css(".stamp")) == ["Misses by 5 days"]
}

test "the panel keeps its place until the conflicts change, and then goes back to the worst" {
  tab = open_stale_survey()
  tab.click("Next conflict")
  tab.click("Tidy the board")
  expect tab.is_visible("Conflict 2 of 2")
  select(tab, "Survey")
  tab.click("Unpin")
  tab.click("Undo")
  expect tab.is_visible("Conflict 1 of 2") and tab.texts(css(".stamp")) == ["Misses by 15 days"]
}
