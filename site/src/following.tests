// What an open form's fields hold while the plan changes under them.
import json
import random
import test_tabs { BrowserTab, css, open_tab }
import ./helpers {
  Form, clock_on, open_form, open_plan, open_stale_survey, outlook, saved_plans, select,
  select_title_report, september_survey, store_plans, verdict,
}
import ./rules/binder { Binder }
import ./rules/plan { Details, Link, Plan, quoted }
import ./rules/sample_plans { plan_of, today }

with test_tabs

// Every field that begins with a saved value, and a text to give it for Alder Street's title
// report. A step's kind is a button, so it has none. The Renew form has the first four too.
table Field  | form: Form | label: Str        | text: Str {
  name       | :step      | "Name"            | "Title search"
  quickest   | :step      | "At quickest"     | "4"
  takes      | :step      | "Days it takes"   | "8"
  slowest    | :step      | "At slowest"      | "12"
  kind       | :step      | "Filing"          | ""
  not_before | :step      | "Not before"      | "2027-05-01"
  deadline   | :step      | "Ready by"        | "2027-07-01"
  wait       | :link      | "Minimum wait"    | "3"
  max_age    | :link      | "Maximum age"     | "20"
  plan_name  | :plan_name | "Name of the job" | "Elm Court"
}

fn enter(tab: BrowserTab, field: Field) {
  if field == :kind { tab.click(field.label) } else { tab.type(field.label, field.text) }
}

fn save_field(tab: BrowserTab, field: Field) {
  select_title_report(tab)
  open_form(tab, field.form)
  enter(tab, field)
  tab.click("Save")
}

test "a form that's open across another tab's edit saves what it would have if opened after it" {
  set_time_limit(120s)
  theirs = Field.all[each(0..10)]
  hers = Field.all.filter(field => field.form == theirs.form and field != theirs)
  (tab, other, alone) = (open_tab("/"), open_tab("/"), open_tab("/", browser: "alone"))

  select_title_report(tab)
  open_form(tab, theirs.form)
  for field in hers { enter(tab, field) }
  save_field(other, theirs)
  tab.click("Save")

  for field in [theirs] + hers { save_field(alone, field) }
  expect saved_plans(tab) == saved_plans(alone)
}

// Each field holds its number here or one of the next two, so the tabs often pick the same one.
fn least_choices() -> Map<Field, Int> {
  pairs: List<(Field, Int)> = [
    (:name, 1), (:quickest, 1), (:takes, 10), (:slowest, 20), (:wait, 1), (:max_age, 30),
  ]
  Map.of(pairs, pair => pair)
}

// The survey is stale whichever the choices are.
fn survey_plan(choices: Map<Field, Int>) -> Plan {
  var plan = plan_of(
    [
      Details {
        name: "Survey {choices[:name]}",
        quote: quoted(choices[:takes], quickest: choices[:quickest], slowest: choices[:slowest]),
      },
      Details { name: "Permit", deadline: today + 40 },
    ],
    [Link { from: 1, to: 2, wait: choices[:wait], max_age: choices[:max_age] }],
  )
  plan.set_pin(1, today - 100)
  plan
}

fn spelling(form: Form, field: Field, choice: Int) -> Text {
  if field != :name { return "{choice}" }
  if form == :renewal { "Survey {choice} renewal" } else { "Survey {choice}" }
}

test "a field follows another tab until she changes it, and its form goes by what it shows" {
  set_time_limit(120s)
  (form, seed) = (each(Form.step, Form.link, Form.renewal), each(0..2))
  least = least_choices()
  fields = least.keys().filter(field => (field.form == :link) == (form == :link))
  var rng = random.new(seed)
  var stored = least_choices()
  var typed = Map<Field, Text>()
  tab = open_plan(survey_plan(stored))
  select(tab, "Survey 1")
  open_form(tab, form)

  for turn in 0..40 {
    field = fields[rng.below(fields.size)]
    choice = least[field] + (stored[field] - least[field] + 1 + rng.below(2)) % 3
    if rng.chance(0.15) {
      typed[field] = spelling(form, field, choice)
      tab.type(field.label, spelling(form, field, choice))
    } else {
      stored[field] = choice
      store_plans(tab, json.encode(Binder(survey_plan(stored))))
    }

    expect fields.map(each => tab.value(each.label))
      == fields.map(each => typed.get(each) else spelling(form, each, stored[each]))
  }

  // The same form is opened afterward in another browser, and given what this one shows.
  alone = open_plan(survey_plan(stored), browser: "alone")
  select(alone, "Survey {stored[:name]}")
  open_form(alone, form)
  for field in fields { alone.type(field.label, tab.value(field.label)) }
  expect tab.texts(css("dialog output")) == alone.texts(css("dialog output"))
  for opened in [tab, alone] { opened.click(css("dialog .primary")) }
  expect saved_plans(tab) == saved_plans(alone) and tab.count(css("dialog")) == 0
}

test "a refused count stays when another tab changes the one that's saved" {
  (form, field) =
    each((Form.step, Field.takes), (Form.renewal, Field.slowest), (Form.link, Field.max_age))
  var stored = least_choices()
  tab = open_plan(survey_plan(stored))
  select(tab, "Survey 1")
  open_form(tab, form)
  tab.type(field.label, "60 days")
  stored[field] += 1
  store_plans(tab, json.encode(Binder(survey_plan(stored))))
  expect tab.value(field.label) == "60 days" and tab.count(css("dialog output")) == 0
}

test "a real date's field follows again once its date is saved, so Undo puts it back" {
  (label, button) = each(("Pinned date", "Correct"), ("Ready on", "Record"))
  tab = open_tab("/")
  select(tab, "Boundary survey")
  before = tab.value(label)
  tab.type(label, "2027-02-12")
  for target in [button, "Undo"] { tab.click(target) }
  expect tab.value(label) == before
}

// The first tab has the Renew form open, and the second is on the same plan.
fn begin_renewing_survey() -> (BrowserTab, BrowserTab) {
  tab = open_plan(september_survey())
  tab.click("Renew Survey")
  (tab, open_tab("/"))
}

fn edit_survey(tab: BrowserTab, entries: [(Str, Str)]) {
  tab.click(css(".step-card:nth-of-type(1) .face"))
  tab.click("Edit step")
  for (label, text) in entries { tab.type(label, text) }
  tab.click("Save")
}

test "the Renew form takes the days that another tab gives the original, and goes by them"
    with Clock = clock_on("2027-01-11") {
  (tab, other) = begin_renewing_survey()
  edit_survey(other, [("Days it takes", "60")])
  expect tab.value("Days it takes") == "60"
  expect outlook(tab) == "The plan would still miss by 14 days."
  tab.click("Add renewal")
  expect tab.texts(css(".step-card small"))[2] == "Document takes 60 d"
  expect verdict(tab) == "Nothing fits. The plan misses by 14 days."
}

test "the Renew form takes the range that another tab gives the original"
    with Clock = clock_on("2027-01-11") {
  (tab, other) = begin_renewing_survey()
  edit_survey(other, [("At slowest", "60")])
  expect tab.value("Days it takes") == "10" and tab.value("At slowest") == "60"
  expect outlook(tab)
    == "That would repair the plan, but a safe schedule would miss by 14 days. Its window would be Jan 11 – Feb 16."
}

test "days that she has typed in the Renew form stay, while its name follows another tab"
    with Clock = clock_on("2027-01-11") {
  (tab, other) = begin_renewing_survey()
  tab.type("Days it takes", "5")
  edit_survey(other, [("Days it takes", "60"), ("Name", "Site survey")])
  expect tab.value("Days it takes") == "5" and tab.value("Name") == "Site survey renewal"
  expect outlook(tab) == "That would repair the plan. Its window would be Jan 11 – Feb 21."
}

test "the Renew form's ticks stay as they are when another tab's edit changes what would be suggested" {
  (tab, other) = (open_stale_survey(permit_age: 180), open_tab("/"))
  tab.click("Renew Survey")
  tab.click("It has to be asked for before the original expires")
  other.click("Permit comes at most 180 days after Survey is ready")
  other.type("Maximum age", "90")
  for button in ["Save", "Renew Survey"] { other.click(button) }
  expect other.is_checked("Use it for Permit")
  expect tab.is_checked("Use it for Zoning") and not tab.is_checked("Use it for Permit")
  expect tab.is_checked("It has to be asked for before the original expires")
}

test "the Renew form still speaks of a repair once another tab has made the plan fit"
    with Clock = clock_on("2027-01-11") {
  (tab, other) = begin_renewing_survey()
  other.click("Permit comes at most 90 days after Survey is ready")
  other.type("Maximum age", "180")
  other.click("Save")
  expect verdict(tab).starts_with("Everything fits.")
  expect outlook(tab) == "That would repair the plan. Its window would be Jan 11 – Feb 16."
  tab.type("Days it takes", "60")
  expect outlook(tab) == "The plan would still miss by 14 days."
}
