import test_tabs { BrowserTab, css, open_tab }
import ./helpers {
  come_back, late_review, open_plan, saved_plans, select, span, store_plans, trail, typed, upload,
  verdict, windows,
}
import ./rules/plan { Details, quoted }
import ./rules/sample_plans { plan_of, today }

with test_tabs

fn open_marked_review(deadline: Int) -> BrowserTab {
  tab = open_plan(late_review(deadline))
  select(tab, "Review")
  tab.click("Still waiting")
  tab
}

test "a marked step can't be ready before today, and the conflict says so" {
  tab = open_marked_review(12)
  expect verdict(tab) == "Nothing fits. The plan misses by 8 days. Review is 15 days overdue."
  expect trail(tab, ".pushing") == [
    "Jan 15 | Review | Pinned to this date.",
    "Mar 11 | Permit | Review is marked “Still waiting”, so it takes 45 days, until today, and Permit waits 10 more.",
  ]
  tab.click("Still waiting")
  expect windows(tab) == ["Jan 15", span(0, 2)] and not saved_plans(tab).contains("waiting")
  tab.click("Undo")
  expect verdict(come_back(tab, 1))
    == "Nothing fits. The plan misses by 9 days. Review is 16 days overdue."
}

test "a marked step's own deadline and its expiry count from today" {
  tab = open_marked_review(40)
  tab.click(css(".serves .requirement"))
  tab.type("Maximum age", "20")
  tab.click("Save")
  expect tab.texts(css(".expiry")) == ["so by Mar 21"] and windows(tab)[1] == span(10, 20)
  tab.click("Edit step")
  tab.type("Ready by", typed(-2))
  tab.click("Save")
  expect trail(tab, ".capping") == [
    "Jan 13 | Review | Is marked “Still waiting”, so it takes 45 days, until today, and has to be ready by Feb 27.",
  ]
}

test "a mark outlasts a correction of the pin, Undo and Redo, a reload and a file" {
  tab = open_marked_review(40)
  tab.click("Undo")
  expect not tab.is_checked("Still waiting")
  tab.click("Redo")
  tab.type("Pinned date", typed(-44))
  tab.click("Correct")
  tab.reload()
  tab.click("Save this plan as a file")
  other = open_tab("/", browser: "colleague")
  upload(other, tab.downloads()[0].body)
  for opened in [tab, other] {
    select(opened, "Review")
    expect opened.is_checked("Still waiting") and windows(opened) == ["Jan 16", span(10, 30)]
  }
}

test "recording or unpinning clears the mark for good" {
  tab = open_marked_review(40)
  (clearing, going_back) = each(("Record", "Clear the ready date"), ("Unpin", "Pin"))
  tab.click(clearing)
  expect not tab.is_visible("Still waiting")
  tab.click(going_back)
  expect not tab.is_checked("Still waiting")
}

fn questions(tab: BrowserTab) -> List<Text> { tab.texts(css(".questions b")) }

test "the sidebar asks of just the pinned steps that take time and were expected before today" {
  var plan = plan_of(
    [
      Details { name: "Due yesterday", quote: quoted(9, slowest: 30) },
      Details { name: "Due today", quote: quoted(10, quickest: 2) },
      Details { name: "Instant" },
      Details { name: "Usually instant", quote: quoted(0, slowest: 1) },
      Details { name: "Recorded", quote: quoted(5) },
      Details { name: "Not pinned", quote: quoted(5) },
    ],
    [],
  )
  for id in 1..=5 { plan.set_pin(id, today - 10) }
  plan.set_ready(5, today - 3)
  expect questions(open_plan(plan)) == ["Due yesterday", "Usually instant"]
}

test "a step counts as having come until she answers, and either answer ends the question" {
  tab = open_plan(late_review(12))
  expect questions(tab) == ["Review"] and windows(tab) == ["Jan 15", span(0, 2)]
  tab.click("Still waiting")
  expect questions(tab) == [] and tab.texts(css(".stamp")) == ["Misses by 8 days"]
  tab.press("ctrl+z")
  tab.type("Ready on", typed(-9))
  tab.click("Record")
  expect questions(tab) == [] and windows(tab) == ["Jan 15", span(1, 2)]
}

test "the top line and a forecast name the step that's most overdue, and each card has its own days" {
  var plan = plan_of(
    [
      Details { name: "Survey", quote: quoted(1, slowest: 8) },
      Details { name: "Title", quote: quoted(5) },
    ],
    [],
  )
  for id in 1..=2 {
    plan.set_pin(id, today - 10)
    plan.set_waiting(id, true)
  }

  tab = open_plan(plan)
  expect verdict(tab) == "It fits for now. Title is 5 days overdue. Every date is pinned."
  expect tab.texts(css(".strip")) == ["2 days overdue", "5 days overdue"]
  select(tab, "Title")
  tab.type("Pinned date", typed(-5))
  expect tab.texts(css(".forecast"))
    == ["Everything would fit, but nothing is safe while Survey is overdue."]
}

test "Enter on “Still waiting” doesn't answer the question, and Space does" {
  tab = open_plan(late_review(15, slowest: 39))
  before = saved_plans(tab)
  tab.press_in("Record", "tab")
  expect tab.is_focused("Still waiting")
  tab.press("enter")
  expect saved_plans(tab) == before and questions(tab) == ["Review"]
  tab.press("space")
  expect verdict(tab) == "Nothing fits. The plan misses by 5 days. Review is 6 days overdue."
}

test "Enter after a click on “Still waiting” leaves the mark, and Enter in “Ready on” records" {
  tab = open_plan(late_review(40, slowest: 39))
  select(tab, "Review")
  tab.click("Still waiting")
  tab.press("enter")
  expect verdict(tab).contains("Review is 6 days overdue.")
  expect tab.is_checked("Still waiting") and not saved_plans(tab).contains("\"ready\"")
  tab.type("Ready on", typed(-3))
  tab.press("enter")
  expect tab.is_visible("Recorded as ready on Feb 26") and not saved_plans(tab).contains("waiting")
  expect windows(tab)[1] == span(7, 30)
}

// The name of each control that Tab reaches in the sidebar.
fn sidebar_controls(tab: BrowserTab) -> List<Text> {
  var names = List<Text>()
  tab.press_in(css("aside"), "tab")
  while tab.count(css("aside :focus-within")) > 0 {
    name = tab.name_of(css("aside :is(input, button):focus-within"))
    if not names.has(name) { names.push(name) }
    tab.press("tab")
  }

  names
}

// A claim says which form can record a date, but not which of its controls the browser sends it
// from.
test "of all the sidebar's controls, only “Ready on” and Record let a key record a ready date" {
  set_time_limit(120s)
  (is_selected, is_marked) = each((false, false), (true, false), (true, true))
  var plan = late_review(40)
  plan.set_waiting(1, is_marked)
  tab = open_plan(plan)
  before = saved_plans(tab)
  if is_selected { select(tab, "Review") }

  var recorders = List<Text>()
  for name in sidebar_controls(tab) {
    for key in ["enter", "shift+enter", "space"] {
      tab.press_in(name, key)
      if saved_plans(tab).contains("\"ready\"") { recorders.push("{key} on {name}") }
      store_plans(tab, before)
      tab.reload()
      if is_selected { select(tab, "Review") }
    }
  }

  expect recorders == [
    "enter on Ready on",
    "shift+enter on Ready on",
    "enter on Record",
    "shift+enter on Record",
    "space on Record",
  ]
}
