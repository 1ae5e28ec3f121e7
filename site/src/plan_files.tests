import test_tabs { css, open_tab, wait }
import ./helpers { first_windows, open_plan_name, pin, upload, windows }

with test_tabs

test "a saved file opens in another browser with the same windows, beside the plan that's there" {
  tab = open_tab("/")
  pin(tab, "Plan review", "2027-05-12")
  tab.click("Save this plan as a file")

  other = open_tab("/", browser: "colleague")
  upload(other, tab.downloads()[0].body)
  expect windows(other) == windows(tab) and windows(other)[4] == "May 12"
  other.click(css(".plan-menu"))
  expect other.count(css("[role=menuitemradio]")) == 2
}

test "a file that isn't a plan is refused" {
  tab = open_tab("/")
  for text in [
    "",
    "[]",
    `{"name":"left-pad","version":"1.0"}`,
    `{"name":"Job","links":[{"from":1,"to":2}]}`,
  ] {
    expect not tab.is_visible(css(".toast"))
    upload(tab, text)
    expect tab.is_visible("That file isn’t a plan that was saved from this page.")
    wait(6s)
  }

  expect open_plan_name(tab) == "Alder Street addition" and windows(tab) == first_windows
}
