// What an open form's fields hold while the plan changes under them.
import json
import random
import test_tabs { BrowserTab, css, open_tab }
import ./helpers { open_plan, saved_plans, select, store_plans }
import ./rules/binder { Binder }
import ./rules/plan { Details, Link, Plan }
import ./rules/sample_plans { plan_of, today }

with test_tabs

// Each field has few choices, so that the two tabs often pick the same one.
table Field | label: Str      | least: Int {
  name      | "Name"          | 1
  quickest  | "At quickest"   | 1
  takes     | "Days it takes" | 10
  slowest   | "At slowest"    | 20
  wait      | "Minimum wait"  | 1
  max_age   | "Maximum age"   | 30
}

type Form = step | renewal | link

// `choices` has one for each Field. The survey is stale whichever they are.
fn survey_plan(choices: [Int]) -> Plan {
  var plan = plan_of(
    [
      Details {
        name: "Survey {choices[0]}",
        quickest: choices[1],
        takes: choices[2],
        slowest: choices[3],
      },
      Details { name: "Permit", deadline: today + 40 },
    ],
    [Link { from: 1, to: 2, wait: choices[4], max_age: choices[5] }],
  )
  plan.set_pin(1, today - 100)
  plan
}

fn spelling(form: Form, field: Field, choice: Int) -> Text {
  if field != :name { return "{choice}" }
  if form == :renewal { "Survey {choice} renewal" } else { "Survey {choice}" }
}

fn open_form(tab: BrowserTab, form: Form, name: Str) {
  select(tab, name)
  match form {
    :step => tab.click("Edit step")
    :renewal => tab.click("Renew {name}")
    :link => tab.click(css(".serves .requirement"))
  }
}

test "a field follows another tab until she changes it, and its form goes by what it shows" {
  set_time_limit(120s)
  (form, seed) = (each(Form.step, Form.link, Form.renewal), each(0..2))
  fields = Field.all.filter(field => (field is :wait | :max_age) == (form == :link))
  var rng = random.new(seed)
  var stored = Field.all.map(field => field.least)
  var typed = Map<Field, Text>()
  tab = open_plan(survey_plan(stored))
  open_form(tab, form, "Survey 1")

  for turn in 0..40 {
    field = fields[rng.below(fields.size)]
    choice = field.least + (stored[Int(field)] - field.least + 1 + rng.below(2)) % 3
    if rng.chance(0.15) {
      typed[field] = spelling(form, field, choice)
      tab.type(field.label, spelling(form, field, choice))
    } else {
      stored[Int(field)] = choice
      store_plans(tab, json.encode(Binder(survey_plan(stored))))
    }

    expect fields.map(each => tab.value(each.label))
      == fields.map(each => typed.get(each) else spelling(form, each, stored[Int(each)]))
  }

  // The same form is opened afterward in another browser, and given what this one shows.
  alone = open_plan(survey_plan(stored), browser: "alone")
  open_form(alone, form, "Survey {stored[0]}")
  for field in fields { alone.type(field.label, tab.value(field.label)) }
  expect tab.texts(css("dialog output")) == alone.texts(css("dialog output"))
  for opened in [tab, alone] { opened.click(css("dialog .primary")) }
  expect saved_plans(tab) == saved_plans(alone) and tab.count(css("dialog")) == 0
}

test "a refused count stays when another tab changes the one that's saved" {
  (form, field) =
    each((Form.step, Field.takes), (Form.renewal, Field.slowest), (Form.link, Field.max_age))
  var stored = Field.all.map(each => each.least)
  tab = open_plan(survey_plan(stored))
  open_form(tab, form, "Survey 1")
  tab.type(field.label, "60 days")
  stored[Int(field)] += 1
  store_plans(tab, json.encode(Binder(survey_plan(stored))))
  expect tab.value(field.label) == "60 days" and tab.count(css("dialog output")) == 0
}

test "a real date's field follows again once its date is saved, so Undo puts it back" {
  (label, button) = each(("Pinned date", "Correct"), ("Ready on", "Record"))
  tab = open_tab("/")
  select(tab, "Boundary survey")
  before = tab.value(label)
  tab.type(label, "2027-02-12")
  for target in [button, "Undo"] { tab.click(target) }
  expect tab.value(label) == before
}
