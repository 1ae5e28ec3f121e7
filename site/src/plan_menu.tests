import test_tabs { BrowserTab, css, open_blank_tab, open_tab, role }
import ./helpers {
  choose, first_windows, open_plan_name, pin, saved_plans, select, start_plan, store_plans, verdict,
  windows,
}

with test_tabs

test "pins, and which plan is open, outlast a reload" {
  tab = open_tab("/")
  pin(tab, "Soils report", "2027-03-10")
  start_plan(tab, "Elm Court")
  tab.reload()
  expect open_plan_name(tab) == "Elm Court"
  expect verdict(tab) == "A blank sheet. Add the first step."
  expect tab.is_visible("Each step’s window will show here.")
  choose(tab, "Alder Street addition")
  expect windows(tab)[3] == "Mar 10"
}

test "a pin is saved in the one area that outlasts a crash of the browser" {
  tab = open_tab("/")
  pin(tab, "Soils report", "2027-03-10")
  expect (tab.stored(:unsent, "permit-plans") else "").contains(`"pin":20887`)
}

test "Undo doesn't reach from one plan into another" {
  tab = open_tab("/")
  pin(tab, "Soils report", "2027-03-10")
  start_plan(tab, "Elm Court")
  expect tab.is_disabled("Undo")
}

test "a plan is renamed, but not to a blank" {
  tab = open_tab("/")
  choose(tab, "Rename this plan…")
  tab.type("Name of the job", "   ")
  expect tab.is_disabled("Save")
  tab.type("Name of the job", " Alder Street ")
  tab.click("Save")
  expect open_plan_name(tab) == "Alder Street" and windows(tab) == first_windows
}

test "deleting a plan asks first, and the last one leaves a blank sheet" {
  tab = open_tab("/")
  choose(tab, "Delete this plan…")
  tab.click("Cancel")
  expect windows(tab) == first_windows
  choose(tab, "Delete this plan…")
  tab.click("Delete")
  expect open_plan_name(tab) == "Untitled plan" and tab.count(css(".step-card")) == 0
}

test "two tabs keep each other's pins, and neither can undo the other's" {
  (first, second) = (open_tab("/"), open_tab("/"))
  pin(first, "Soils report", "2027-03-10")
  pin(second, "Neighbor notice", "2027-03-03")
  for tab in [first, second] {
    expect windows(tab)[1] == "Mar 3" and windows(tab)[3] == "Mar 10"
  }

  expect first.is_disabled("Undo")
  start_plan(second, "Elm Court")
  expect open_plan_name(first) == "Alder Street addition"
}

test "a pin that this tab hasn't heard of yet survives its next change, and its Undo" {
  tab = open_tab("/")
  pin(tab, "Soils report", "2027-03-10")
  saved = saved_plans(tab)
  store_plans(tab, saved.replace(`"pin":20887`, `"pin":20888`), is_heard: false)
  tab.click("Undo")
  expect windows(tab)[3] == "Mar 11"
  store_plans(tab, saved.replace(`"pin":20887`, `"pin":20889`), is_heard: false)
  pin(tab, "Neighbor notice", "2027-03-03")
  expect windows(tab)[1] == "Mar 1 – Apr 14" and windows(tab)[3] == "Mar 12"
  tab.click("Pin")
  expect windows(tab)[1] == "Mar 3" and windows(tab)[3] == "Mar 12"
}

// Has another tab pin a date, and saves that as if this one hadn't heard of it yet.
fn pin_unheard(tab: BrowserTab, name: Str, date: Str) {
  other = open_tab("/", browser: "other")
  pin(other, name, date)
  store_plans(tab, saved_plans(other), is_heard: false)
}

test "pinning a step that another tab has just pinned leaves that date where it is" {
  tab = open_tab("/")
  select(tab, "Soils report")
  tab.type("Date to pin", "2027-03-20")
  pin_unheard(tab, "Soils report", "2027-03-10")
  tab.click("Pin")
  expect windows(tab)[3] == "Mar 10"
  expect tab.is_visible("Another tab has changed this plan, so check it and try again.")
}

test "a tried date isn't pinned once another tab's pin has taken it off offer" {
  tab = open_tab("/")
  tab.type("Try a date for Zoning hearing", "44")
  pin_unheard(tab, "Neighbor notice", "2027-03-01")
  tab.click("Pin it")
  expect windows(tab)[1..3] == ["Mar 1", "Mar 11 – Mar 31"]
  expect tab.is_visible("Another tab has changed this plan, so check it and try again.")
}

test "saved plans that can't be read are reported, and kept" {
  tab = open_tab("/")
  store_plans(tab, `{"jobs":[],"next_id":2}`)
  tab.reload()
  expect tab.has_text(role(:alert), "couldn’t be read")
  pin(tab, "Soils report", "2027-03-10")
  expect tab.stored(:unsent, "permit-plans.unread") == `{"jobs":[],"next_id":2}`
}

test "so are those that an earlier version of the page saved" {
  tab = open_blank_tab()
  tab.store(:local, "permit-plans", `{"jobs":[],"next_id":2}`)
  tab.visit("/")
  expect tab.has_text(role(:alert), "couldn’t be read")
  pin(tab, "Soils report", "2027-03-10")
  expect tab.stored(:local, "permit-plans") == `{"jobs":[],"next_id":2}`
}

test "plans that an earlier version saved are carried over once, and left where they were" {
  other = open_tab("/", browser: "other")
  pin(other, "Soils report", "2027-03-10")
  tab = open_blank_tab()
  tab.store(:local, "permit-plans", saved_plans(other))
  tab.visit("/")
  expect saved_plans(tab) == saved_plans(other)
  pin(tab, "Neighbor notice", "2027-03-03")
  tab.reload()
  expect windows(tab)[1] == "Mar 3" and windows(tab)[3] == "Mar 10"
  expect tab.stored(:local, "permit-plans") == saved_plans(other)
}

test "when the browser can't save, the page says so and keeps the work while it's open" {
  tab = open_tab("/")
  tab.set_storage_full(true)
  pin(tab, "Soils report", "2027-03-10")
  expect tab.has_text(css("#notices"), "save")
  pin(tab, "Neighbor notice", "2027-03-03")
  expect windows(tab)[1] == "Mar 3" and windows(tab)[3] == "Mar 10"
}

test "a form closes when another tab deletes its plan, so it can't change the next one" {
  (first, second) = (open_tab("/"), open_tab("/"))
  first.click("Add step")
  expect first.is_visible(role(:dialog))
  choose(second, "Delete this plan…")
  second.click("Delete")
  expect not first.is_visible(role(:dialog))
}
