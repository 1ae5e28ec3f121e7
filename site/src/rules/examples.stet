// Three made-up jobs, dated from the day that they're opened. Their numbers are no real office's.
import ./plan { Day, Details, Link, Plan, Spot, StepId, quoted }

pub table Example | title: Str {
  addition        | "Alder Street addition"
  cafe            | "Harbor café"
  townhouse       | "Mill Lane townhouse"
}

pub fn Example.plan(self, today: Day) -> Plan {
  match self {
    :addition => addition(today)
    :cafe => cafe(today)
    :townhouse => townhouse(today)
  }
}

fn place(edit plan: Plan, x: Int, y: Int, details: Details) -> StepId {
  plan.add_step(details, Spot { x, y }) else panic("an example is too large")
}

fn addition(today: Day) -> Plan {
  var plan = Plan(Example.addition.title)
  survey = place(edit plan, 0, 0, Details { name: "Boundary survey", quote: quoted(14) })
  notice = place(edit plan, 0, 140, Details { name: "Neighbor notice", kind: :event })
  hearing =
    place(edit plan, 290, 110, Details { name: "Zoning hearing", kind: :event, quote: quoted(7) })
  soils = place(edit plan, 290, 240, Details { name: "Soils report", quote: quoted(21) })
  review =
    place(edit plan, 580, 110, Details { name: "Plan review", kind: :filing, quote: quoted(45) })
  title = place(edit plan, 580, 240, Details { name: "Title report", quote: quoted(5) })
  permit = place(edit plan, 870, 60, Details {
    name: "Building permit",
    kind: :filing,
    quote: quoted(10),
    deadline: Day.of(today + 150),
  })

  plan.wire(Link { from: survey, to: hearing, max_age: 60 })
  plan.wire(Link { from: survey, to: permit, max_age: 180 })
  plan.wire(Link { from: notice, to: hearing, wait: 10, max_age: 30 })
  plan.wire(Link { from: hearing, to: review, wait: 15 })
  plan.wire(Link { from: soils, to: review, max_age: 45 })
  plan.wire(Link { from: review, to: permit, max_age: 60 })
  plan.wire(Link { from: title, to: permit, max_age: 30 })
  plan.set_pin(survey, Day.of(today - 20))
  plan
}

fn cafe(today: Day) -> Plan {
  var plan = Plan(Example.cafe.title)
  survey = place(edit plan, 0, 110, Details { name: "Asbestos survey", quote: quoted(10) })
  review =
    place(edit plan, 290, 0, Details { name: "Landmarks review", kind: :filing, quote: quoted(62) })
  insurance =
    place(edit plan, 290, 240, Details { name: "Insurance certificate", quote: quoted(2) })
  permit = place(edit plan, 580, 110, Details {
    name: "Alteration permit",
    kind: :filing,
    quote: quoted(14),
  })

  work = place(edit plan, 870, 110, Details {
    name: "Fit-out",
    kind: :event,
    quote: quoted(60),
    deadline: Day.of(today + 150),
  })

  plan.wire(Link { from: survey, to: review })
  plan.wire(Link { from: survey, to: permit, max_age: 90 })
  plan.wire(Link { from: review, to: permit, wait: 10 })
  plan.wire(Link { from: insurance, to: permit, max_age: 30 })
  plan.wire(Link { from: permit, to: work, max_age: 180 })
  plan.set_pin(survey, Day.of(today - 75))
  plan.set_pin(review, Day.of(today - 30))
  plan
}

// Its offices quote ranges, so it has safe windows.
fn townhouse(today: Day) -> Plan {
  var plan = Plan(Example.townhouse.title)
  survey = place(edit plan, 0, 0, Details {
    name: "Site survey",
    quote: quoted(14, quickest: 10, slowest: 25),
  })

  review = place(edit plan, 290, 0, Details {
    name: "Design review",
    kind: :filing,
    quote: quoted(40, quickest: 30, slowest: 70),
  })

  title = place(edit plan, 290, 140, Details {
    name: "Title report",
    quote: quoted(5, quickest: 2, slowest: 12),
  })

  permit = place(edit plan, 580, 70, Details {
    name: "Building permit",
    kind: :filing,
    quote: quoted(10, slowest: 20),
    deadline: Day.of(today + 150),
  })

  plan.wire(Link { from: survey, to: review, max_age: 45 })
  plan.wire(Link { from: review, to: permit, wait: 5, max_age: 60 })
  plan.wire(Link { from: title, to: permit, max_age: 30 })
  plan
}
