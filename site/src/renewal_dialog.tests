import test_tabs { BrowserTab, css, open_tab }
import ./helpers {
  add_step, begin_wire, clock_on, day, give_range, open_cafe, open_plan, open_stale_survey, outlook,
  pin, saved_plans, select, september_survey, verdict, windows,
}
import ./rules/plan { Details, Link, Spot, quoted }
import ./rules/sample_plans { plan_of, today }

with test_tabs

test "a renewal repairs the café's plan as it said it would, and moves no pin" {
  tab = open_cafe()
  expect tab.texts(css(".outlook"))
    == ["That would repair the plan. Its window would be Mar 1 – May 6."]
  tab.click("Renew Asbestos survey")
  tab.type("Days it takes", "3")
  expect tab.texts(css("dialog .outlook"))
    == ["That would repair the plan. Its window would be Mar 1 – May 13."]
  tab.click("Add renewal")
  expect tab.texts(css(".timeline .name"))[2] == "Asbestos survey renewal"
  expect windows(tab) == [
    "Dec 16, 2026", "Jan 30", "Mar 1 – May 13", "Mar 11 – May 14", "Apr 12 – May 16",
    "Apr 26 – May 30",
  ]
  expect tab.count(css(".blamed")) == 0
  tab.click("Undo")
  expect verdict(tab) == "Nothing fits. The plan misses by 17 days."
}

test "an extension's window closes when the original expires" {
  tab = open_cafe()
  tab.click("Renew Asbestos survey")
  tab.click("It has to be asked for before the original expires")
  tab.click("Add renewal")
  expect windows(tab)[2] == "Mar 1 – Mar 26"
}

test "a renewal that's too slow says so, and one that serves nothing can't be added" {
  tab = open_cafe()
  tab.click("Renew Asbestos survey")
  tab.type("Days it takes", "80")
  expect tab.texts(css("dialog .outlook")) == ["The plan would still miss by 4 days."]
  tab.click("Use it for Alteration permit")
  expect tab.is_disabled("Add renewal")
}

test "one renewal can serve several steps" {
  tab = open_tab("/")
  pin(tab, "Zoning hearing", "2027-05-01")
  tab.click("Renew Boundary survey")
  tab.click("Use it for Building permit")
  tab.click("Add renewal")
  expect tab.texts(css(".serves b")) == ["Zoning hearing", "Building permit"]
  select(tab, "Boundary survey")
  expect tab.texts(css(".serves b")) == ["Boundary survey renewal"]
}

test "no renewal is offered for a conflict in which nothing goes stale" {
  tab = open_tab("/")
  pin(tab, "Building permit", "2027-07-21")
  expect tab.count(css(".repair")) == 0
    and tab.has_text(css(".conflict"), "a renewal wouldn’t help")
}

test "a renewal that mends one conflict of two says that it would help" {
  tab = open_cafe()
  pin(tab, "Fit-out", "2027-06-02")
  expect tab.texts(css(".outlook")) == ["That would help, but the plan would still miss by 3 days."]
}

test "a renewal that leaves fewer conflicts but a worse one isn't said to help" {
  tab = open_tab("/")
  select(tab, "Boundary survey")
  tab.click("Unpin")
  pin(tab, "Boundary survey", "2026-10-01")
  expect verdict(tab)
    == "Nothing fits. There are at least 2 conflicts, and the worst misses by 87 days."
  tab.click("Renew Boundary survey")
  expect tab.is_checked("Use it for Building permit")
  tab.type("Days it takes", "200")
  expect tab.texts(css("dialog .outlook")) == ["The plan would still miss by 127 days."]
  tab.click("Add renewal")
  expect verdict(tab) == "Nothing fits. The plan misses by 127 days."
}

// The review went stale 30 days ago, and the soils report that it needed did 100 days ago.
fn open_stale_review() -> BrowserTab {
  var plan = plan_of(
    [
      Details { name: "Soils report", quote: quoted(10) },
      Details { name: "Plan review", quote: quoted(30) },
      Details { name: "Permit", quote: quoted(10), deadline: today + 60 },
    ],
    [Link { from: 1, to: 2, max_age: 90 }, Link { from: 2, to: 3, max_age: 120 }],
  )
  plan.set_pin(1, today - 200)
  plan.set_pin(2, today - 180)
  open_plan(plan)
}

test "a new review isn't said to repair the plan while the report that it needs is stale" {
  tab = open_stale_review()
  expect verdict(tab) == "Nothing fits. The plan misses by 30 days."
  expect tab.texts(css(".outlook"))
    == ["The plan would still miss by 100 days. It would fit if Soils report weren’t needed again."]
}

const soils_need = "It needs Soils report again, at most 90 days after that’s ready"

test "a need is ticked at first, and the renewal goes without it once it's unticked" {
  tab = open_stale_review()
  tab.click("Renew Plan review")
  expect tab.is_checked(soils_need) and tab.value("Days it takes") == "30"
  expect outlook(tab)
    == "The plan would still miss by 100 days. It would fit if Soils report weren’t needed again."
  tab.click(soils_need)
  expect outlook(tab) == "That would repair the plan. Its window would be Mar 1 – Mar 21."
  tab.click("Add renewal")
  expect tab.texts(css(".needs b")) == ["Plan review"]
  expect tab.texts(css(".offer strong")) == ["Mar 1 – Mar 21"]
}

test "a need that's kept can be renewed in its turn, and the original keeps its own" {
  tab = open_stale_review()
  tab.click("Renew Plan review")
  tab.click("Add renewal")
  expect verdict(tab) == "Nothing fits. The plan misses by 100 days."
  tab.click("Renew Soils report")
  expect tab.is_checked("Use it for Plan review renewal")
    and not tab.is_checked("Use it for Plan review")
  tab.click("Add renewal")
  (names, dates) = (tab.texts(css(".timeline .name")), windows(tab))
  expect List.filled_by(names.size, i => "{names[i]}: {dates[i]}").sorted() == [
    "Permit: Apr 10 – Apr 20",
    "Plan review renewal: Mar 11 – Mar 21",
    "Plan review: Sep 2, 2026",
    "Soils report renewal: Mar 1 – Mar 11",
    "Soils report: Aug 13, 2026",
  ]
  tab.click("Open Plan review")
  expect tab.texts(css(".needs b")) == ["Soils report"]
}

test "a renewal's forecast names every ticked need, and only if the plan would fit without them" {
  set_time_limit(120s)
  (tab, other) = (open_stale_review(), open_tab("/"))
  tab.click("Renew Plan review")

  // These are wired while the form is open. Only the one with a maximum age gets a box.
  for (name, max_age) in [("Title", "30"), ("Fee", "")] {
    add_step(other, name, "")
    pin(other, name, "2026-09-01")
    begin_wire(other, name, "Plan review", max_age: max_age)
    other.click("Save")
  }

  expect tab.count(css("dialog input[type=checkbox]")) == 4
  expect outlook(tab)
    .ends_with("151 days. It would fit if Soils report and Title weren’t needed again.")
  tab.click(soils_need)
  expect outlook(tab).ends_with("151 days. It would fit if Title weren’t needed again.")
  tab.type("Days it takes", "51")
  expect outlook(tab) == "The plan would still miss by 151 days."
}

test "one renewal is suggested for both uses of a stale survey, on either conflict" {
  tab = open_stale_survey()
  if each(false, true) { tab.click("Next conflict") }
  expect tab.texts(css(".outlook"))
    == ["That would repair the plan. Its window would be Mar 1 or later."]
  tab.click("Renew Survey")
  expect tab.is_checked("Use it for Zoning") and tab.is_checked("Use it for Permit")
  tab.click("Add renewal")
  expect windows(tab).sorted()
    == ["Mar 1 or later", "Mar 16 or later", "Mar 6 or later", "Nov 21, 2026"]
}

test "a use that the original is still good for is left with it" {
  tab = open_stale_survey(permit_age: 180)
  expect verdict(tab) == "Nothing fits. The plan misses by 5 days."
  tab.click("Renew Survey")
  expect tab.is_checked("Use it for Zoning") and not tab.is_checked("Use it for Permit")
  expect outlook(tab) == "That would repair the plan. Its window would be Mar 1 – May 10."
}

test "a renewal starts with its original's range, and a repair says whether it's safe" {
  tab = open_stale_review()
  give_range(tab, "Plan review", quickest: "20", slowest: "55")
  expect verdict(tab) == "Nothing fits. The plan misses by 30 days."
    and tab.count(css(".strip")) == 0
  tab.click("Renew Plan review")
  expect tab.value("At quickest") == "20" and tab.value("At slowest") == "55"
  expect outlook(tab).ends_with(
    "It would fit if Soils report weren’t needed again, but a safe schedule would miss by 5 days."
  )
  tab.click(soils_need)
  expect outlook(tab)
    == "That would repair the plan, but a safe schedule would miss by 5 days. Its window would be Mar 1 – Mar 21."
  tab.type("At slowest", "29")
  expect tab.is_disabled("Add renewal")
    and tab.texts(css("dialog output"))
      == ["“At slowest” can’t be less than “Days it takes”, which is 30."]
  tab.type("At slowest", "40")
  expect outlook(tab)
    == "That would repair the plan, and a safe schedule would remain. Its window would be Mar 1 – Mar 21, and its safe one Mar 1 – Mar 11."
  tab.click("Add renewal")
  expect tab.texts(css(".safe-offer b")) == ["Safe Mar 1 – Mar 11"]
    and tab.is_visible("30 d (20–40)")
}

test "a repair isn't called safe while a step is overdue, and of two that tie the first is named"
    with Clock = clock_on("2027-01-11") {
  var plan = september_survey()
  for (name, x) in [("Title", 300), ("Bond", 0)] {
    id = plan.add_step(Details { name, quote: quoted(5) }, Spot { x, y: 140 })
      else panic("there's room")
    plan.set_pin(id, day("2027-01-01"))
    plan.set_waiting(id, true)
  }

  tab = open_plan(plan)
  expect verdict(tab) == "Nothing fits. The plan misses by 32 days. Title is 5 days overdue."
  expect tab.texts(css(".repair > *")) == [
    "Renew Survey",
    "That would repair the plan, but nothing is safe while Title is overdue. Its window would be Jan 11 – Feb 16.",
  ]
}

test "a full plan says that a renewal can't be added, and is left alone if she tries"
    with Clock = clock_on("2027-01-11") {
  set_time_limit(120s)
  var plan = september_survey()
  for i in 0..78 {
    _ = plan.add_step(
      Details { name: "Step {i + 1}" },
      Spot { x: i % 10 * 290, y: 140 + i / 10 * 120 },
    )
  }

  tab = open_plan(plan)
  before = saved_plans(tab)
  expect tab.texts(css(".outlook"))
    == ["It can’t be added, since the plan is full or the original has changed."]
  for button in ["Renew Survey", "Add renewal"] { tab.click(button) }
  expect tab.is_visible("The renewal couldn’t be added.")
  expect tab.count(css("dialog")) == 0 and saved_plans(tab) == before
}
