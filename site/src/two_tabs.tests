// Two tabs that are open on the same plans. following.tests goes through each form's fields.
import json
import test_tabs { BrowserTab, css, open_tab, role }
import ./helpers {
  Form, add_step, choose, first_windows, give_range, open_form, open_plan_name, pin, saved_binder,
  saved_plans, select, select_title_report, start_plan, store_plans, title_link, verdict, windows,
}

with test_tabs

test "two tabs keep each other's pins, and neither can undo the other's" {
  (first, second) = (open_tab("/"), open_tab("/"))
  pin(first, "Soils report", "2027-03-10")
  pin(second, "Neighbor notice", "2027-03-03")
  for tab in [first, second] {
    expect windows(tab)[1] == "Mar 3" and windows(tab)[3] == "Mar 10"
  }

  expect first.is_disabled("Undo")
  start_plan(second, "Elm Court")
  expect open_plan_name(first) == "Alder Street addition"
}

test "renaming a step keeps the ready date that another tab recorded meanwhile" {
  (tab, other) = (open_tab("/"), open_tab("/"))
  select(tab, "Boundary survey")
  tab.click("Edit step")
  tab.type("Name", "Site survey")
  select(other, "Boundary survey")
  other.type("Ready on", "2027-02-20")
  other.click("Record")
  tab.click("Save")
  expect other.texts(css(".timeline .name"))[0] == "Site survey"
  expect windows(other)[2] == "Mar 11 – Apr 21"
}

test "an open form keeps a range that another tab has given its step" {
  (tab, other) = (open_tab("/"), open_tab("/"))
  select(tab, "Plan review")
  tab.click("Edit step")
  tab.type("Days it takes", "50")
  give_range(other, "Plan review", quickest: "30", slowest: "75")
  tab.click("Save")
  expect other.is_visible("50 d (30–75)")
}

test "a correction that's been typed is held to the ready date that another tab records" {
  (tab, other) = (open_tab("/"), open_tab("/"))
  select(tab, "Boundary survey")
  tab.type("Pinned date", "2027-02-21")
  expect tab.is_enabled("Correct")
  select(other, "Boundary survey")
  other.type("Ready on", "2027-02-20")
  other.click("Record")
  expect tab.value("Pinned date") == "2027-02-21" and tab.value("Ready on") == "2027-02-20"
  expect tab.is_disabled("Correct")
}

test "a date that's been typed stays when another tab moves the start of its window" {
  (tab, other) = (open_tab("/"), open_tab("/"))
  select(tab, "Title report")
  tab.type("Date to pin", "2027-06-01")
  other.click(title_link)
  other.type("Maximum age", "10")
  other.click("Save")
  expect tab.texts(css(".offer strong")) == ["May 2 – Jul 14"]
  tab.click("Pin")
  expect windows(tab)[5] == "Jun 1"
}

// A tab that's frozen in the background doesn't hear of what another saves.
fn miss(tab: BrowserTab, other: BrowserTab) {
  store_plans(tab, saved_plans(other), is_heard: false)
}

test "pinning a step that another tab has just pinned leaves that date where it is" {
  (tab, other) = (open_tab("/"), open_tab("/", browser: "other"))
  select(tab, "Soils report")
  tab.type("Date to pin", "2027-03-20")
  pin(other, "Soils report", "2027-03-10")
  miss(tab, other)
  tab.click("Pin")
  expect windows(tab)[3] == "Mar 10"
  expect tab.is_visible("Another tab has changed this plan, so check it and try again.")
}

test "a tried date isn't pinned once another tab's pin has taken it off offer" {
  (tab, other) = (open_tab("/"), open_tab("/", browser: "other"))
  tab.type("Try a date for Zoning hearing", "44")
  pin(other, "Neighbor notice", "2027-03-01")
  miss(tab, other)
  tab.click("Pin it")
  expect windows(tab)[1..3] == ["Mar 1", "Mar 11 – Mar 31"]
  expect tab.is_visible("Another tab has changed this plan, so check it and try again.")
}

test "a pin that this tab hasn't heard of yet survives its next change, and its Undo" {
  tab = open_tab("/")
  pin(tab, "Soils report", "2027-03-10")
  saved = saved_plans(tab)
  store_plans(tab, saved.replace(`"pin":20887`, `"pin":20888`), is_heard: false)
  tab.click("Undo")
  expect windows(tab)[3] == "Mar 11"
  store_plans(tab, saved.replace(`"pin":20887`, `"pin":20889`), is_heard: false)
  pin(tab, "Neighbor notice", "2027-03-03")
  expect windows(tab)[1] == "Mar 1 – Apr 14" and windows(tab)[3] == "Mar 12"
  tab.click("Pin")
  expect windows(tab)[1] == "Mar 3" and windows(tab)[3] == "Mar 12"
}

test "a date that the form says would fit isn't pinned once another tab has ruled it out" {
  (tab, other) = (open_tab("/"), open_tab("/", browser: "other"))
  select(tab, "Zoning hearing")
  tab.type("Date to pin", "2027-04-24")
  pin(other, "Neighbor notice", "2027-03-01")
  miss(tab, other)
  expect tab.texts(css(".forecast")) == ["Everything would fit."]
  tab.click("Pin")
  expect verdict(tab).starts_with("Everything fits.")
  expect tab.texts(css(".forecast")) == ["The plan would miss by 24 days."]
}

test "removing a step doesn't remove the one that another tab has put in its place" {
  (tab, other) = (open_tab("/"), open_tab("/", browser: "other"))
  select(tab, "Building permit")
  select(other, "Building permit")
  other.click("Remove step")
  add_step(other, "Bond", "3")
  miss(tab, other)
  tab.click("Remove step")
  expect tab.texts(css(".timeline .name")).has("Bond")
}

test "a yes doesn't remove the step that another tab has put in the place of the one asked about" {
  (tab, other) = (open_tab("/"), open_tab("/"))
  pin(tab, "Building permit", "2027-06-01")
  tab.click("Remove step")
  select(other, "Building permit")
  other.click("Remove step")
  other.click("Remove")
  add_step(other, "Bond", "3")
  pin(other, "Bond", "2027-03-05")
  before = saved_plans(other)
  tab.click("Remove")
  expect saved_plans(tab) == before
  expect tab.is_visible("Another tab has changed this plan, so check it and try again.")
}

test "a tab that she comes back to shows what was saved while she was away" {
  (tab, other) = (open_tab("/"), open_tab("/", browser: "other"))
  tab.hide()
  pin(other, "Neighbor notice", "2027-03-01")
  miss(tab, other)
  tab.show()
  expect windows(tab)[1..3] == ["Mar 1", "Mar 11 – Mar 31"]
}

// Each way to change a plan, as the buttons to press once the boundary survey is selected.
const changes: List<List<Text>> = [
  ["Unpin"],
  ["Open Zoning hearing", "Remove step"],
  ["Open Soils report", "Remove step", "Remove"],
  ["Remove step", "Remove"],
  ["Record"],
  ["Correct"],
  ["Clear the ready date"],
  ["Open Soils report", "Pin"],
  ["Try a date for Soils report", "Pin it"],
  ["Edit step", "Filing", "Save"],
  [title_link, "Remove"],
  ["Alder Street addition", "Rename this plan…", "Save"],
  ["Tidy the board"],
  ["Undo"],
]

test "no change is made to a plan that she hasn't seen, and a form stays open to try again" {
  set_time_limit(120s)
  buttons = changes[each(0..14)]
  (tab, other) = (open_tab("/"), open_tab("/", browser: "other"))
  pin(tab, "Title report", "2027-06-01")
  select(tab, "Boundary survey")
  tab.click("Record")
  tab.type("Pinned date", "2027-02-08")
  tab.type("Ready on", "2027-02-20")
  for button in buttons[..buttons.size - 1] { tab.click(button) }
  had_form = tab.is_visible(css("dialog form"))

  add_step(other, "Bond", "3")
  miss(tab, other)
  tab.click(buttons[buttons.size - 1])
  expect saved_plans(tab) == saved_plans(other)
  expect tab.is_visible("Another tab has changed this plan, so check it and try again.")
  expect tab.count(css(".step-card")) == 8 and tab.is_visible(css("dialog form")) == had_form
}

test "a step that's removed by mistake can be brought back after work on another plan" {
  (tab, other) = (open_tab("/"), open_tab("/"))
  select(tab, "Boundary survey")
  tab.press("delete")
  tab.click("Remove")
  start_plan(other, "Elm Court")
  tab.press("ctrl+z")
  expect windows(tab) == first_windows
}

test "a form closes when another tab deletes its plan, so it can't change the next one" {
  (first, second) = (open_tab("/"), open_tab("/"))
  first.click("Add step")
  expect first.is_visible(role(:dialog))
  choose(second, "Delete this plan…")
  second.click("Delete")
  expect not first.is_visible(role(:dialog))
}

test "a new name for a plan that another tab deletes isn't given to the next one" {
  tab = open_tab("/")
  start_plan(tab, "Elm")
  other = open_tab("/")
  choose(tab, "Rename this plan…")
  tab.type("Name of the job", "Elm Court")
  choose(other, "Delete this plan…")
  other.click("Delete")
  tab.press("enter")
  expect open_plan_name(other) == "Alder Street addition"
}

// What takes the place of a plan or a step may have steps with the same ids.
test "no form or selection outlives the plan or the step that it was for" {
  set_time_limit(120s)
  (form, is_whole_plan) = each(
    (Form.step, true),
    (Form.link, true),
    (Form.plan_name, true),
    (Form.step, false),
    (Form.link, false),
  )
  tab = open_tab("/")
  select_title_report(tab)
  open_form(tab, form)
  expect tab.count(css("dialog, .inspector")) == 2

  first = saved_plans(tab)
  var binder = saved_binder(tab)
  var plan = binder.job(1).plan
  if is_whole_plan {
    _ = binder.add(plan)
    binder.remove(1)
  } else {
    plan.remove_step(6)
    binder.replace(1, plan)
  }

  for saved in [json.encode(binder), first] {
    store_plans(tab, saved)
    expect tab.count(css("dialog, .inspector")) == 0
  }
}

test "a requirement can't be moved to a step that another tab has removed" {
  (tab, other) = (open_tab("/"), open_tab("/"))
  tab.click(title_link)
  tab.type("Earlier step", "Soils report")
  select(other, "Soils report")
  other.press("delete")
  other.click("Remove")
  expect tab.is_disabled("Save")
  other.press("ctrl+z")
  expect tab.is_disabled("Save")
}
