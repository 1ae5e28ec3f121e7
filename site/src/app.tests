import test_tabs { css, open_blank_tab, open_tab }
import ./helpers { open_cafe, verdict }

with test_tabs

test "on a phone, a conflict is repaired by touch, and nothing spills over the side" {
  tab = open_blank_tab()
  tab.add_touch_screen()
  tab.resize(360, 740)
  tab.visit("/")
  for target in [
    "See an example that needs a renewal",
    "Renew Asbestos survey",
    "Add renewal",
    "Close",
    "Dates",
  ] {
    expect not tab.overflows_horizontally(css("html"))
    tab.tap(target)
  }

  expect not tab.overflows_horizontally(css("html"))
  expect verdict(tab)
    == "Everything fits. Most pressing: Asbestos survey renewal, by May 6 (in 66 days)."
}

test "clicking and typing at random never breaks the page" {
  set_time_limit(120s)
  open_tab("/").run_random_steps(120)
}

test "nor does it break a plan that's in conflict" {
  set_time_limit(120s)
  open_cafe().run_random_steps(120)
}
