// Short ways to write plans, for the tests of the rules.
import ./plan { Day, Days, Details, Link, Plan, Spot }

// January 8, 2027.
pub const today: Day = 20_826

pub fn plan_of(steps: [Details], links: [Link]) -> Plan {
  var plan = Plan("Test")
  for i, details in steps { _ = plan.add_step(details, Spot { x: i * 300, y: 0 }) }
  for link in links { plan.wire(link) }
  plan
}

// The survey is ready 10 days after it's ordered, and the permit is filed from 35 days after that.
pub fn garage(review_takes: Days = 30, deadline: Day? = today + 100) -> Plan {
  plan_of(
    [
      Details { name: "Survey", takes: 10 },
      Details { name: "Review", kind: :filing, takes: review_takes },
      Details { name: "Permit", kind: :filing, takes: 7, deadline },
    ],
    [
      Link { from: 1, to: 2 },
      Link { from: 2, to: 3, wait: 5 },
      Link { from: 1, to: 3, max_age: 60 },
    ],
  )
}

// Generated plans have three steps and small numbers, so that their requirements often collide.
pub type Few = Int where 0 <= it <= 3
pub type Near = Int where -2 <= it <= 9
pub type Which = Int where 1 <= it <= 3

pub type Stroke =
  | takes(Which, Few)
  | pin(Which, Near)
  | not_before(Which, Near)
  | deadline(Which, Near)
  | wait(Which, Which, Few)
  | max_age(Which, Which, Few)

pub fn small_plan(strokes: [Stroke]) -> Plan {
  var steps = List.filled(3, Details { name: "Step" }), links = List<Link>()
  for stroke in strokes {
    match stroke {
      :takes(id, days) => steps[id - 1].takes = days
      :not_before(id, day) => steps[id - 1].not_before = today + day
      :deadline(id, day) => steps[id - 1].deadline = today + day
      :wait(from, to, wait) => links.push(Link { from, to, wait })
      :max_age(from, to, max_age) => links.push(Link { from, to, wait: max_age / 2, max_age })
      :pin(_, _) => {}
    }
  }

  var plan = plan_of(steps, links)
  for stroke in strokes {
    if stroke is :pin(id, day) { plan.set_pin(id, today + day) }
  }

  plan
}
