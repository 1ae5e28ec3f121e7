import test_tabs { css }
import ./helpers { open_cafe, saved_plans }

with test_tabs

const insurance_link =
  "Alteration permit comes at most 30 days after Insurance certificate is ready"

const advice = "Give a whole number of days, from 0 to 3650."

test "every field for days says what it takes, and its form neither forecasts nor saves meanwhile" {
  set_time_limit(120s)
  (opener, label) = each(
    ("Add step", "Days it takes"),
    ("Add step", "At quickest"),
    ("Add step", "At slowest"),
    (insurance_link, "Minimum wait"),
    (insurance_link, "Maximum age"),
    ("Renew Asbestos survey", "Days it takes"),
  )
  tab = open_cafe()
  before = saved_plans(tab)
  tab.click(opener)
  if opener == "Add step" { tab.type("Name", "Bond") }
  if label == "At quickest" { tab.type("Days it takes", "3650") }
  for count in ["-1", "1.5", "3651", "soon"] {
    tab.type(label, count)
    tab.click(css("dialog .primary"))
    expect tab.texts(css(".field-error")) == [advice] and tab.is_focused(label)
    expect not tab.is_visible(css("dialog output")) and saved_plans(tab) == before
  }

  for count in ["0", "", "1,000", "3650"] {
    tab.type(label, count)
    expect not tab.is_visible(advice) and tab.is_visible(css("dialog output"))
  }

  tab.click(css("dialog .primary"))
  expect saved_plans(tab).contains(":3650")
}
