// Short ways to write plans, and generated ones, for the tests of the rules and of the page.
import format { Flat }
import random
import ./plan { Day, Days, Details, Kind, Link, Plan, Spot, quoted }

// Monday, March 1, 2027, which is also the day that a page test's clock begins on.
pub const today: Day = 20_878

pub fn plan_of(steps: [Details], links: [Link]) -> Plan {
  var plan = Plan("Test")
  for i, details in steps { _ = plan.add_step(details, Spot { x: i * 300, y: 0 }) }
  for link in links { plan.wire(link) }
  plan
}

// The survey is ready 10 days after it's ordered, and the permit is filed from 35 days after that.
pub fn garage(review_takes: Days = 30, deadline: Day? = today + 100) -> Plan {
  plan_of(
    [
      Details { name: "Survey", quote: quoted(10) },
      Details { name: "Review", kind: :filing, quote: quoted(review_takes) },
      Details { name: "Permit", kind: :filing, quote: quoted(7), deadline },
    ],
    [
      Link { from: 1, to: 2 },
      Link { from: 2, to: 3, wait: 5 },
      Link { from: 1, to: 3, max_age: 60 },
    ],
  )
}

// These generated plans have three steps and small numbers, so that their requirements often
// collide.
pub type Few = Int where 0 <= it <= 3
pub type Near = Int where -2 <= it <= 9
pub type Which = Int where 1 <= it <= 3

pub type Stroke =
  | takes(Which, Few)
  | pin(Which, Near)
  | ready(Which, Near, Few)
  | waiting(Which, Few)
  | not_before(Which, Near)
  | deadline(Which, Near)
  | wait(Which, Which, Few)
  | max_age(Which, Which, Few)

pub fn small_plan(strokes: [Stroke]) -> Plan {
  var steps = List.filled(3, Details { name: "Step" }), links = List<Link>()
  for stroke in strokes {
    match stroke {
      :takes(id, days) => steps[id - 1].quote = quoted(days)
      :not_before(id, day) => steps[id - 1].not_before = today + day
      :deadline(id, day) => steps[id - 1].deadline = today + day
      :wait(from, to, wait) => links.push(Link { from, to, wait })
      :max_age(from, to, max_age) => links.push(Link { from, to, wait: max_age / 2, max_age })
      :pin(_, _) | :ready(_, _, _) | :waiting(_, _) => {}
    }
  }

  var plan = plan_of(steps, links)
  for stroke in strokes {
    if stroke is :pin(id, day) { plan.set_pin(id, today + day) }
    if stroke is :ready(id, day, took) {
      plan.set_pin(id, today + day)
      plan.set_ready(id, today + day + took)
    }

    if stroke is :waiting(id, days) {
      plan.set_pin(id, today + days - 2)
      plan.set_waiting(id, true)
    }
  }

  plan
}

// A plan that's drawn around a hidden schedule, and so fits unless it has `slips`: requirements
// that are tighter than that schedule allows. Its ids, its list and its cards are in three
// different orders, so that a mix-up between them shows.
pub fn drawn_plan(seed: Int, size: Size, slips: Size, marks: F64 = 0.0) -> Plan {
  var rng = random.new(seed), plan = Plan("Drawn"), days = List<Int>()
  count = 3 * size
  var slipped = List.filled_by(count, i => if i < slips { rng.between(10, 90) } else { 0 })
  rng.shuffle(edit slipped)

  for i in 0..size {
    (day, takes) = (today + rng.between(-30, 200), rng.below(3) * rng.below(20))
    var details = Details { name: "Step {i + 1}", kind: Kind.all[i % 3], quote: quoted(takes) }
    if rng.chance(0.15) { details.not_before = day - rng.below(20) }
    if rng.chance(0.25) { details.deadline = day + takes + rng.below(30) - slipped[i] }

    // A step that's added and removed again leaves a gap in the ids.
    spot = Spot { x: rng.below(5) * 290, y: i * 120 }
    gap = if i < size - 1 and rng.chance(0.4) { plan.add_step(details, spot) } else { none }
    id = plan.add_step(details, spot) else panic("there's room")
    if gap is some(removed) { plan.remove_step(removed) }
    if day < today or rng.chance(0.25) { plan.set_pin(id, day) }
    days.push(day)
  }

  for slip in slipped[size..] {
    (a, b) = (rng.below(size), rng.below(size))
    (from, to) = if days[a] <= days[b] { (a, b) } else { (b, a) }
    age = days[to] - days[from] - plan.steps[from].quote().takes
    if age < 0 and slip == 0 { continue }

    var link = Link { from: plan.steps[from].id, to: plan.steps[to].id }
    is_stale = rng.chance(0.5)
    link.wait = max(0, age - rng.below(40) + if is_stale { -slip } else { slip })
    if is_stale { link.max_age = max(link.wait, age + rng.below(20) - slip) }
    plan.wire(link)
  }

  // Half of the pinned steps have their ready dates recorded, and quotes that no longer count.
  for step in copy plan.steps {
    if step.pin is some(pin) and rng.chance(0.5) {
      plan.set_ready(step.id, pin + step.quote().takes)
      plan.set_details(step.id, Details { ..step.details, quote: quoted(rng.below(60)) })
    }
  }

  // She's still waiting for some of the others, which may cost the plan its hidden schedule.
  for step in copy plan.steps { plan.set_waiting(step.id, rng.chance(marks)) }

  plan
}

// Thirty plans of 2 to `most_steps` steps. A third of them have no slips, and the rest have a few.
// The last ten have marks.
pub fn drawn_plans(seed: Int, most_steps: Size) -> List<Plan> {
  var rng = random.new(seed), plans = List<Plan>()
  for i in 0..30 {
    size = 2 + rng.below(most_steps - 1)
    plans.push(
      drawn_plan(
        rng.below(1 << 40),
        size,
        i % 3 * (1 + size / 2),
        marks: if i < 20 { 0.0 } else { 0.7 },
      )
    )
  }

  plans
}

// Gives most steps a range, whose ends are up to `spread` days from the days that it takes.
pub fn with_ranges(take plan: Plan, seed: Int, spread: Size) -> Plan {
  var rng = random.new(seed)
  for step in copy plan.steps {
    var quote = step.quote()
    if rng.chance(0.7) { quote.quickest = max(0, quote.takes - 1 - rng.below(spread)) }
    if rng.chance(0.7) { quote.slowest = quote.takes + 1 + rng.below(spread) }
    plan.set_details(step.id, Details { ..step.details, quote: Flat(quote) })
  }

  plan
}
