// What the page keeps in the browser, and what it makes of what it finds there.
import test_tabs { TabStorageArea, css, open_blank_tab, open_tab, role }
import ./helpers {
  choose, open_plan_name, pin, ready_status, saved_plans, select, start_plan, store_plans, upload,
  verdict, windows,
}

with test_tabs

test "pins, and which plan is open, outlast a reload" {
  tab = open_tab("/")
  pin(tab, "Soils report", "2027-03-10")
  start_plan(tab, "Elm Court")
  tab.reload()
  expect open_plan_name(tab) == "Elm Court"
  expect verdict(tab) == "A blank sheet. Add the first step."
  expect tab.is_visible("Each step’s window will show here.")
  choose(tab, "Alder Street addition")
  expect windows(tab)[3] == "Mar 10"
}

test "a pin is saved in the one area that outlasts a crash of the browser" {
  tab = open_tab("/")
  pin(tab, "Soils report", "2027-03-10")
  expect (tab.stored(:unsent, "permit-plans") else "").contains(`"pin":20887`)
}

test "when the browser can't save, the page says so and keeps the work while it's open" {
  tab = open_tab("/")
  tab.set_storage_full(true)
  pin(tab, "Soils report", "2027-03-10")
  expect tab.has_text(css("#notices"), "save")
  pin(tab, "Neighbor notice", "2027-03-03")
  expect windows(tab)[1] == "Mar 3" and windows(tab)[3] == "Mar 10"
}

test "saved plans that can't be read are reported, and kept" {
  tab = open_tab("/")
  store_plans(tab, `{"jobs":[],"next_id":2}`)
  tab.reload()
  expect tab.has_text(role(:alert), "couldn’t be read")
  pin(tab, "Soils report", "2027-03-10")
  expect tab.stored(:unsent, "permit-plans.unread") == `{"jobs":[],"next_id":2}`
}

test "an earlier version's plans that can't be read are reported, and kept" {
  tab = open_blank_tab()
  tab.store(:local, "permit-plans", `{"jobs":[],"next_id":2}`)
  tab.visit("/")
  expect tab.has_text(role(:alert), "couldn’t be read")
  pin(tab, "Soils report", "2027-03-10")
  expect tab.stored(:local, "permit-plans") == `{"jobs":[],"next_id":2}`
}

test "saved plans that can't be read are saved as a file, unchanged, whichever version kept them" {
  area = each(TabStorageArea.unsent, TabStorageArea.local)
  text = "\u{feff} \{\"jobs\": [\r\n\t\"Harbor café 🏗\" "
  tab = open_tab("/")
  expect not tab.is_visible("Save them as a file")
  tab.store(:unsent, "permit-plans", none, is_heard: false)
  tab.store(:local, "permit-plans", "older", is_heard: false)
  tab.store(area, "permit-plans", text, is_heard: false)
  tab.reload()
  tab.click("Save them as a file")
  file = tab.downloads()[0]
  expect file.name == "Unreadable plans.txt" and file.body == text.bytes
  expect tab.stored(area, "permit-plans") == text
}

test "plans that an earlier version saved are carried over once, and left where they were" {
  other = open_tab("/", browser: "other")
  pin(other, "Soils report", "2027-03-10")
  tab = open_blank_tab()
  tab.store(:local, "permit-plans", saved_plans(other))
  tab.visit("/")
  expect saved_plans(tab) == saved_plans(other)
  pin(tab, "Neighbor notice", "2027-03-03")
  tab.reload()
  expect windows(tab)[1] == "Mar 3" and windows(tab)[3] == "Mar 10"
  expect tab.stored(:local, "permit-plans") == saved_plans(other)
}

// The page wrote this before it kept ready dates, once February 19 had been recorded.
const older_plan = `{"name":"Test","steps":[{"id":1,"details":{"name":"Survey","kind":"document","takes":20},"spot":{"x":0,"y":0},"pin":20848},{"id":2,"details":{"name":"Permit","kind":"document","takes":0},"spot":{"x":300,"y":0}}],"links":[{"from":1,"to":2,"wait":0,"max_age":60}]}`

test "an older plan or file has the same pins and windows, and no ready date recorded" {
  (tab, other) = (open_tab("/"), open_tab("/", browser: "colleague"))
  store_plans(tab, `{"jobs":[{"id":1,"plan":` + older_plan + `}],"next_id":2}`)
  tab.reload()
  upload(other, older_plan)
  for opened in [tab, other] {
    select(opened, "Survey")
    expect windows(opened) == ["Jan 30", "Mar 1 – Apr 20"]
    expect ready_status(opened) == "Expected to be ready on Feb 19"
  }
}
