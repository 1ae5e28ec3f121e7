import test_tabs { BrowserTab, css, open_blank_tab, open_tab, role }
import ./helpers {
  clock_on, day, open_cafe, open_plan, saved_plans, select, title_link, verdict, windows,
}
import ./rules/plan { Details, Link }
import ./rules/sample_plans { plan_of }

with test_tabs

const insurance_link =
  "Alteration permit comes at most 30 days after Insurance certificate is ready"

const advice = "Give a whole number of days, from 0 to 3650."

test "every field for days says what it takes, and its form neither forecasts nor saves meanwhile" {
  set_time_limit(120s)
  (opener, label) = each(
    ("Add step", "Days it takes"),
    ("Add step", "At quickest"),
    ("Add step", "At slowest"),
    (insurance_link, "Minimum wait"),
    (insurance_link, "Maximum age"),
    ("Renew Asbestos survey", "Days it takes"),
  )
  tab = open_cafe()
  before = saved_plans(tab)
  tab.click(opener)
  if opener == "Add step" { tab.type("Name", "Bond") }
  if label == "At quickest" { tab.type("Days it takes", "3650") }
  for count in ["-1", "1.5", "3651", "soon"] {
    tab.type(label, count)
    tab.click(css("dialog .primary"))
    expect tab.texts(css(".field-error")) == [advice] and tab.is_focused(label)
    expect not tab.is_visible(css("dialog output")) and saved_plans(tab) == before
  }

  for count in ["0", "", "1,000", "3650"] {
    tab.type(label, count)
    expect not tab.is_visible(advice) and tab.is_visible(css("dialog output"))
  }

  tab.click(css("dialog .primary"))
  expect saved_plans(tab).contains(":3650")
}

fn expect_refused(tab: BrowserTab, label: Str, text: Str) {
  expect tab.value(label) == text and tab.texts(css(".field-error")) == [advice]
  expect not tab.is_visible(css("dialog :is(output, .reading)"))
}

test "a count that's refused stays when another kind is chosen, until she changes it"
    with Clock = clock_on("2027-01-11") {
  (label, text) = each(("Days it takes", "60 days"), ("At slowest", "90 days"))
  tab = open_tab("/")
  before = saved_plans(tab)
  select(tab, "Plan review")
  tab.click("Edit step")
  tab.type(label, text)
  for button in ["Document", "Save"] {
    tab.click(button)
    expect_refused(tab, label, text)
  }

  expect saved_plans(tab) == before
  tab.type(label, "")
  tab.type("Days it takes", "60")
  tab.click("Save")
  expect tab.texts(css(".step-card small"))[4] == "Document takes 60 d"
  expect windows(tab)[6] == "Apr 13 – May 31"
}

test "a maximum age that's refused stays when another later step is chosen" {
  tab = open_tab("/")
  before = saved_plans(tab)
  tab.click(title_link)
  tab.type("Maximum age", "30 days")
  tab.click("Later step")
  tab.type("Later step", "Plan review")
  expect_refused(tab, "Maximum age", "30 days")
  tab.click("Save")
  expect_refused(tab, "Maximum age", "30 days")
  expect saved_plans(tab) == before
}

test "whatever else she does in a form, a refused count stays, and nothing is forecast or saved" {
  set_time_limit(120s)
  (opener, label) = each(
    ("Edit step", "Days it takes"),
    ("Edit step", "At quickest"),
    ("Edit step", "At slowest"),
    (insurance_link, "Minimum wait"),
    (insurance_link, "Maximum age"),
    ("Renew Asbestos survey", "Days it takes"),
    ("Renew Asbestos survey", "At quickest"),
    ("Renew Asbestos survey", "At slowest"),
  )
  tab = open_cafe()
  before = saved_plans(tab)
  select(tab, "Asbestos survey")
  tab.click(opener)
  tab.type(label, "600 days")
  for control in tab.texts(css("dialog :is(label:has([type=checkbox]), .segmented button)")) {
    for _ in 0..2 {
      tab.click(role(if opener == "Edit step" { :button } else { :checkbox }, control))
      expect_refused(tab, label, "600 days")
    }
  }

  for (other, text) in [
    ("Name", "Bond"),
    ("Days it takes", "5"),
    ("At quickest", "4"),
    ("At slowest", "70"),
    ("Not before", "2027-03-02"),
    ("Ready by", "2027-09-01"),
    ("Earlier step", "Landmarks review"),
    ("Later step", "Fit-out"),
    ("Minimum wait", "2"),
    ("Maximum age", "80"),
  ] {
    if other == label or tab.count(role(:field, other)) == 0 { continue }
    tab.click(role(:field, other))
    tab.type(role(:field, other), text)
    expect_refused(tab, label, "600 days")
  }

  tab.press_in(label, "enter")
  tab.click(css("dialog .primary"))
  expect_refused(tab, label, "600 days")
  expect saved_plans(tab) == before
  tab.type(label, "5")
  tab.click(css("dialog .primary"))
  expect saved_plans(tab) != before
}

test "a count may be in any digits, and has a comma only if that isn't the page's decimal mark" {
  set_time_limit(120s)
  (language, thousand) =
    each(("en-US", "at most 1,000 days"), ("de", "at most 1,000 days"), ("en-DE", ""))
  tab = open_blank_tab()
  tab.set_language(language)
  tab.visit("/")
  tab.click(title_link)
  for (texts, terms) in [
    ("60| 60 |+60|060|６０|٦٠|\u{200e}60\u{a0}", "at most 60 days"),
    ("0|-0|−0", "at most 0 days"),
    ("|  ", "any time"),
    ("1,000", thousand),
    ("6 0|60.|60.0|6,0|0,060|,060|1.000|1,0000|6e1|+|−1|99999999999999999999", ""),
  ] {
    for text in texts.split('|') {
      tab.type("Maximum age", text)
      if terms == "" {
        expect_refused(tab, "Maximum age", text)
      } else {
        expect tab.texts(css(".reading"))
          == ["Building permit comes {terms} after Title report is ready."]
      }
    }
  }
}

test "a date after 2199 can't be pinned, or be a correction or a deadline"
    with Clock = clock_on("2027-01-11") {
  tab = open_tab("/")
  before = saved_plans(tab)
  select(tab, "Soils report")
  tab.type("Date to pin", "2200-01-01")
  expect tab.is_disabled("Pin") and tab.count(css(".forecast")) == 0

  select(tab, "Boundary survey")
  tab.type("Pinned date", "2200-01-01")
  expect tab.is_disabled("Correct")
  expect tab.texts(css(".forecast")) == ["Give a date from 2000 to 2199."]

  tab.click("Edit step")
  tab.type("Ready by", "2200-01-01")
  expect tab.count(css("dialog .forecast")) == 0
  tab.click("Save")
  expect tab.is_visible(role(:dialog)) and saved_plans(tab) == before
}

test "a step that takes 0 days has a blank in its own form and 0 in Renew, and both hold a range to it"
    with Clock = clock_on("2027-01-11") {
  (opener, takes, button, is_enabled) =
    each(("Edit step", "", "Save", true), ("Renew Insurance", "0", "Add renewal", false))
  var plan = plan_of(
    [Details { name: "Insurance" }, Details { name: "Permit", deadline: day("2027-02-01") }],
    [Link { from: 1, to: 2, max_age: 30 }],
  )
  plan.set_pin(1, day("2026-11-02"))
  tab = open_plan(plan)
  before = saved_plans(tab)
  expect verdict(tab) == "Nothing fits. The plan misses by 40 days."
  select(tab, "Insurance")
  tab.click(opener)
  expect tab.value("Days it takes") == takes
  tab.type("At quickest", "3")
  expect tab.texts(css("dialog output"))
    == ["“At quickest” can’t be more than “Days it takes”, which is 0."]
  expect tab.is_enabled(button) == is_enabled
  if is_enabled { tab.click(button) }
  expect tab.is_visible(role(:dialog)) and saved_plans(tab) == before
}
