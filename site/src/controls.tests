import test_tabs { BrowserTab, css, open_tab }
import ./helpers { clock_on, open_cafe, saved_plans, select, windows }

with test_tabs

const insurance_link =
  "Alteration permit comes at most 30 days after Insurance certificate is ready"

const advice = "Give a whole number of days, from 0 to 3650."

test "every field for days says what it takes, and its form neither forecasts nor saves meanwhile" {
  set_time_limit(120s)
  (opener, label) = each(
    ("Add step", "Days it takes"),
    ("Add step", "At quickest"),
    ("Add step", "At slowest"),
    (insurance_link, "Minimum wait"),
    (insurance_link, "Maximum age"),
    ("Renew Asbestos survey", "Days it takes"),
  )
  tab = open_cafe()
  before = saved_plans(tab)
  tab.click(opener)
  if opener == "Add step" { tab.type("Name", "Bond") }
  if label == "At quickest" { tab.type("Days it takes", "3650") }
  for count in ["-1", "1.5", "3651", "soon"] {
    tab.type(label, count)
    tab.click(css("dialog .primary"))
    expect tab.texts(css(".field-error")) == [advice] and tab.is_focused(label)
    expect not tab.is_visible(css("dialog output")) and saved_plans(tab) == before
  }

  for count in ["0", "", "1,000", "3650"] {
    tab.type(label, count)
    expect not tab.is_visible(advice) and tab.is_visible(css("dialog output"))
  }

  tab.click(css("dialog .primary"))
  expect saved_plans(tab).contains(":3650")
}

fn expect_refused(tab: BrowserTab, label: Str, text: Str) {
  expect tab.value(label) == text and tab.texts(css(".field-error")) == [advice]
  expect not tab.is_visible(css("dialog :is(output, .reading)"))
}

test "a count that's refused stays when another kind is chosen, until she changes it"
    with Clock = clock_on("2027-01-11") {
  (label, text) = each(("Days it takes", "60 days"), ("At slowest", "90 days"))
  tab = open_tab("/")
  before = saved_plans(tab)
  select(tab, "Plan review")
  tab.click("Edit step")
  tab.type(label, text)
  for button in ["Document", "Save"] {
    tab.click(button)
    expect_refused(tab, label, text)
  }

  expect saved_plans(tab) == before
  tab.type(label, "")
  tab.type("Days it takes", "60")
  tab.click("Save")
  expect tab.texts(css(".step-card small"))[4] == "Document takes 60 d"
  expect windows(tab)[6] == "Apr 13 – May 31"
}

test "so does a maximum age, when another later step is chosen" {
  tab = open_tab("/")
  before = saved_plans(tab)
  tab.click("Building permit comes at most 30 days after Title report is ready")
  tab.type("Maximum age", "30 days")
  tab.click("Later step")
  tab.type("Later step", "Plan review")
  expect_refused(tab, "Maximum age", "30 days")
  tab.click("Save")
  expect_refused(tab, "Maximum age", "30 days")
  expect saved_plans(tab) == before
}
