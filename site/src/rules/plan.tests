const origin = Spot { x: 0, y: 0 }

fn three_steps() -> Plan {
  var plan = Plan("Garage")
  for name in ["Survey", "Review", "Permit"] { _ = plan.add_step(Details { name }, origin) }
  plan.wire(Link { from: 1, to: 2 })
  plan.wire(Link { from: 2, to: 3 })
  plan.wire(Link { from: 1, to: 3, max_age: 90 })
  plan
}

test "wiring two steps again replaces their link" {
  var plan = three_steps()
  plan.wire(Link { from: 1, to: 2, wait: 5 })
  expect plan.links.size == 3 and plan.link(1, 2)?.wait == 5
}

test "a step can't be wired to itself, or to one that isn't there" {
  var plan = three_steps()
  plan.wire(Link { from: 2, to: 2 })
  plan.wire(Link { from: 2, to: 4 })
  expect plan == three_steps()
}

test "removing a step takes its links with it" {
  var plan = three_steps()
  plan.remove_step(2)
  expect plan.links == [Link { from: 1, to: 3, max_age: 90 }]
}

test "a full plan takes no more steps" {
  var plan = Plan("Tower")
  for _ in 0..max_steps {
    expect plan.add_step(Details { name: "Step" }, origin) is not none
  }

  expect plan.add_step(Details { name: "Step" }, origin) is none
}

test "a saved plan reads back, unless a link names a step that isn't there" {
  saved = json.encode(three_steps())
  expect json.try_decode<Plan>(saved) == three_steps()
  expect json.try_decode<Plan>(saved.replace(`"to":2`, `"to":7`)) is none
}

test "dates run from 2000 to 2199" {
  for text in ["2000-01-01", "2199-12-31"] {
    expect time.Date.parse(text) is some(date) and date_of(day_of(date)) == date
  }

  for text in ["1999-12-31", "2200-01-01"] {
    expect time.Date.parse(text) is some(date) and day_of(date) is none
  }
}

test "a file's ready date is refused if it has no pin, or doesn't go with its pin" {
  var plan = three_steps()
  plan.set_pin(1, 20_000)
  plan.set_ready(1, 20_010)
  saved = json.encode(plan)
  expect json.try_decode<Plan>(saved) == plan and plan.steps[0].ready == 20_010
  for pin in ["null", "20011", "16359"] {
    expect json.try_decode<Plan>(saved.replace(`"pin":20000`, `"pin":` + pin)) is none
  }
}

test "a file's range is refused if it's out of order" {
  var plan = three_steps()
  plan.set_details(1, Details { name: "Survey", quote: quoted(14, quickest: 10, slowest: 25) })
  saved = json.encode(plan)
  expect json.try_decode<Plan>(saved) == plan
  for takes in ["9", "26"] {
    expect json.try_decode<Plan>(saved.replace(`"takes":14`, `"takes":` + takes)) is none
  }
}

test "a step's three counts are saved beside its other details, where a strict reader takes no others" {
  var plan = Plan("Garage")
  _ = plan.add_step(
    Details { name: "Survey", quote: quoted(14, quickest: 10, slowest: 25), deadline: 20_900 },
    origin,
  )
  saved = `{"name":"Garage","steps":[{"id":1,"details":{"name":"Survey","kind":"document","takes":14,"quickest":10,"slowest":25,"deadline":20900},"spot":{"x":0,"y":0}}],"links":[]}`
  expect json.encode(plan) == saved and json.decode_strict<Plan>(saved) == plan
  expect json.decode_strict<Plan>(saved.replace("slowest", "latest")) fails json.Error { .. }
}
