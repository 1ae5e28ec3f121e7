// What the page tests share. Their clock begins on `today`, Monday, March 1, 2027. That constant
// doesn't follow `clock_on`, so a test that sets the clock gives its dates by `day`.
import clock { FakeClock }
import json
import test_tabs { BrowserTab, css, open_tab }
import time
import ./rules/binder { Binder }
import ./rules/plan { Day, Days, Details, Link, Plan, day_of, quoted }
import ./rules/sample_plans { plan_of, today }

fn parsed(text: Str) -> time.Date { time.Date.parse(text) else panic("that's no date") }

pub fn day(text: Str) -> Day { day_of(parsed(text)) else panic("that's out of range") }

pub fn clock_on(text: Str) -> FakeClock {
  FakeClock { ms: (parsed(text).start_of_day() + 9h).ms() }
}

// The windows of the Alder Street addition, worked out by hand.
pub const first_windows: List<Text> = [
  "Feb 9", "Mar 1 – Apr 14", "Mar 11 – Apr 24", "Mar 1 – May 14", "Apr 2 – Jun 4",
  "Apr 12 – Jul 14", "May 17 – Jul 19",
]

// The label of its title report's wire.
pub const title_link = "Building permit comes at most 30 days after Title report is ready"

pub fn windows(tab: BrowserTab) -> List<Text> { tab.texts(css(".timeline .dates")) }

pub fn verdict(tab: BrowserTab) -> Text { tab.texts(css(".verdict")).join("") }

pub fn to_do(tab: BrowserTab) -> List<Text> { tab.texts(css(".to-do b, .to-do small")) }

pub fn saved_plans(tab: BrowserTab) -> Text {
  tab.stored(:unsent, "permit-plans") else panic("nothing is saved")
}

// Saves plans where the page does, as another tab would. A tab that's frozen in the background
// doesn't hear of that.
pub fn store_plans(tab: BrowserTab, text: Str, is_heard: Bool = true) {
  tab.store(:unsent, "permit-plans", text, is_heard: is_heard)
}

pub fn saved_binder(tab: BrowserTab) -> Binder {
  json.try_decode<Binder>(saved_plans(tab)) else panic("the saved plans can't be read")
}

pub fn card(name: Str) -> Text { css(".face[aria-label='{name}']") }

pub fn select(tab: BrowserTab, name: Str) { tab.click(card(name)) }

// It's found by its row in Alder Street's timeline, since another tab may have renamed it.
pub fn select_title_report(tab: BrowserTab) { tab.click(css(".timeline li:nth-child(6) .name")) }

pub fn pin(tab: BrowserTab, name: Str, date: Str) {
  select(tab, name)
  tab.type("Date to pin", date)
  tab.click("Pin")
}

pub fn ready_status(tab: BrowserTab) -> Text { tab.texts(css(".ready p > :first-child")).join("") }

pub fn outlook(tab: BrowserTab) -> Text { tab.texts(css("dialog .outlook")).join("") }

// Each stop of a trail, as its date, its step and its requirement.
pub fn trail(tab: BrowserTab, selector: Str) -> List<Text> {
  (days, names, reasons) = (
    tab.texts(css("{selector} .day")),
    tab.texts(css("{selector} li button")),
    tab.texts(css("{selector} small")),
  )
  List.filled_by(days.size, i => "{days[i]} | {names[i]} | {reasons[i]}")
}

pub fn choose(tab: BrowserTab, item: Str) {
  tab.click(css(".plan-menu"))
  tab.click(css("[role^=menuitem]", text: item))
}

pub type Form = step | link | renewal | plan_name

// Opens a form for the selected step, its wire, its renewal or its plan.
pub fn open_form(tab: BrowserTab, form: Form) {
  match form {
    :step => tab.press("e")
    :link => tab.click(css(".serves .requirement"))
    :renewal => tab.click(css(".repair button"))
    :plan_name => choose(tab, "Rename this plan…")
  }
}

pub fn open_plan_name(tab: BrowserTab) -> Text { tab.texts(css(".plan-menu")).join("") }

pub fn start_plan(tab: BrowserTab, name: Str) {
  choose(tab, "New plan…")
  tab.type("Name of the job", name)
  tab.click("Save")
}

// A test can't write to the page's storage until the page has been visited, so it's loaded twice.
pub fn open_plan(plan: Plan, browser: Str = "tab") -> BrowserTab {
  tab = open_tab("/", browser: browser)
  store_plans(tab, json.encode(Binder(plan)), is_heard: false)
  tab.reload()
  tab
}

// The survey was ready 95 days ago, so it's 5 days too old for the zoning.
pub fn open_stale_survey(permit_age: Days = 90) -> BrowserTab {
  var plan = plan_of(
    [
      Details { name: "Survey", quote: quoted(5) },
      Details { name: "Zoning", quote: quoted(10) },
      Details { name: "Permit" },
    ],
    [
      Link { from: 1, to: 2, max_age: 90 },
      Link { from: 1, to: 3, max_age: permit_age },
      Link { from: 2, to: 3 },
    ],
  )
  plan.set_pin(1, today - 100)
  open_plan(plan)
}

pub fn open_cafe() -> BrowserTab {
  tab = open_tab("/")
  choose(tab, "Example: Harbor café")
  tab
}

pub fn add_step(tab: BrowserTab, name: Str, takes: Str, ready_by: Str = "") {
  tab.click("Add step")
  tab.type("Name", name)
  tab.type("Days it takes", takes)
  tab.type("Ready by", ready_by)
  tab.click("Save")
}

// Leaves the form open, so that its forecast can be read.
pub fn begin_wire(tab: BrowserTab, from: Str, to: Str, wait: Str = "", max_age: Str = "") {
  select(tab, to)
  tab.click("Add a requirement")
  tab.type("Earlier step", from)
  tab.type("Minimum wait", wait)
  tab.type("Maximum age", max_age)
}

pub fn upload(tab: BrowserTab, contents: [u8]) {
  tab.add_file("plan.json", "application/json", contents)
  tab.type(css("input[type=file]"), "plan.json")
}

pub fn give_range(tab: BrowserTab, name: Str, quickest: Str = "", slowest: Str = "") {
  select(tab, name)
  tab.click("Edit step")
  tab.type("At quickest", quickest)
  tab.type("At slowest", slowest)
  tab.click("Save")
}

const months: List<Text> = [
  "Jan", "Feb", "Mar", "Apr", "May", "Jun", "Jul", "Aug", "Sep", "Oct", "Nov", "Dec",
]

pub fn spelled(day: Int) -> Text {
  date = time.Date.from_day_number(day)
  year = if date.year == 2027 { "" } else { ", {date.year}" }
  "{months[date.month - 1]} {date.day}{year}"
}

// A window whose ends are these many days from today.
pub fn span(first: Int, last: Int) -> Text { "{spelled(today + first)} – {spelled(today + last)}" }

// The same for a date that's typed.
pub fn typed(days: Int) -> Text { "{time.Date.from_day_number(today + days)}" }

// The review was expected 15 days ago.
pub fn late_review(deadline: Int, slowest: Days? = none) -> Plan {
  var plan = plan_of(
    [
      Details { name: "Review", quote: quoted(30, slowest: slowest) },
      Details { name: "Permit", quote: quoted(10), deadline: today + deadline },
    ],
    [Link { from: 1, to: 2, wait: 10 }],
  )
  plan.set_pin(1, today - 45)
  plan
}

// On January 11, 2027, the survey is 32 days too old for the permit.
pub fn september_survey() -> Plan {
  var plan = plan_of(
    [
      Details { name: "Survey", quote: quoted(10) },
      Details { name: "Permit", deadline: day("2027-02-26") },
    ],
    [Link { from: 1, to: 2, max_age: 90 }],
  )
  plan.set_pin(1, day("2026-09-01"))
  plan.set_ready(1, day("2026-09-11"))
  plan
}

// The tab is closed meanwhile, since its clock would tick every second.
pub fn come_back(tab: BrowserTab, days_later: Int) -> BrowserTab {
  tab.close()
  test_tabs.wait(24h * days_later)
  open_tab("/")
}

// The permit needs the survey to be at most 30 days old, and has to be ready in 100.
pub fn ranged_survey(not_before: Day? = today + 60) -> Plan {
  plan_of(
    [
      Details { name: "Survey", quote: quoted(14, quickest: 10, slowest: 25) },
      Details { name: "Permit", quote: quoted(10, slowest: 20), not_before, deadline: today + 100 },
    ],
    [Link { from: 1, to: 2, max_age: 30 }],
  )
}

pub fn strips(tab: BrowserTab) -> List<Text> { tab.texts(css(".step-card .strip")) }

// The title's window closes first, but the soils report's safe one does.
pub fn open_title_and_soils() -> BrowserTab {
  open_plan(
    plan_of(
      [
        Details { name: "Title", quote: quoted(10), deadline: today + 30 },
        Details { name: "Soils", quote: quoted(10, slowest: 40), deadline: today + 50 },
      ],
      [],
    )
  )
}
