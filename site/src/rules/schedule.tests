import ./model
import ./plan { Details, Link, Spot, max_days, max_steps, quoted }
import ./sample_plans { Stroke, drawn_plan, drawn_plans, garage, plan_of, small_plan, today }

// Each window's ends, in days from today.
fn ends(plan: Plan) -> List<(Int, Int?)> {
  :workable(windows) = solve(plan, today) else return []
  windows.map(window => (window.earliest - today, window.latest.map(day => day - today)))
}

fn misses(plan: Plan) -> List<Int> {
  :impossible(impasse) = solve(plan, today) else return []
  impasse.conflicts.map(conflict => conflict.miss())
}

test "windows run from today to the deadline" {
  expect ends(garage()) == [(0, some(48)), (10, some(58)), (45, some(93))]
}

test "with no deadline there's no latest date" {
  expect ends(garage(deadline: none)) == [(0, none), (10, none), (45, none)]
}

test "pinning the permit late means that the survey can be ordered too early" {
  var plan = garage()
  plan.set_pin(3, today + 90)
  expect ends(plan) == [(20, some(45)), (30, some(55)), (90, some(90))]
}

test "a survey that was pinned in the past puts a limit on the permit" {
  var plan = garage()
  plan.set_pin(1, today - 20)
  expect ends(plan) == [(-20, some(-20)), (0, some(15)), (35, some(50))]
}

test "a document is still good on its last day" {
  expect misses(garage(review_takes: 55)) == []
  expect misses(garage(review_takes: 56)) == [1]
}

test "separate conflicts are each reported" {
  expect misses(garage(review_takes: 70, deadline: today + 80)) == [15, 12]
}

test "conflicts that tie stay in the order that they were found" {
  plan = plan_of(
    [2, 7, 2, 7].map(takes => Details { name: "Step", quote: quoted(takes), deadline: today }),
    [],
  )
  :impossible(impasse) = solve(plan, today) else panic("the plan is workable")
  expect impasse.conflicts.map(conflict => conflict.chain.limits[0].to) == [1, 3, 0, 2]
}

test "steps that wait for each other conflict, unless the waits are nothing" {
  steps = [Details { name: "Hen" }, Details { name: "Egg" }]
  expect misses(plan_of(steps, [Link { from: 1, to: 2 }, Link { from: 2, to: 1 }])) == []
  expect misses(plan_of(steps, [Link { from: 1, to: 2, wait: 3 }, Link { from: 2, to: 1 }])) == [3]
}

test "an empty plan is workable" { expect solve(Plan("Empty"), today) == :workable([]) }

fn ready_day(step: Step, day: Int) -> Int {
  expected = day + step.details.quote.value.takes
  step.ready else if step.is_waiting { max(expected, today) } else { expected }
}

// The model reads the brief's rules straight off the plan, and shares no code with the solver.
fn model_allows(plan: Plan, days: [Int]) -> Bool {
  for i, step in plan.steps {
    if step.pin is some(pin) and days[i] != pin { return false }
    if step.pin is none and days[i] < today { return false }
    if step.details.not_before is some(first) and days[i] < first { return false }
    if step.details.deadline is some(last) and ready_day(step, days[i]) > last { return false }
  }

  plan.links.all(link => {
    age = days[link.to - 1] - ready_day(plan.steps[link.from - 1], days[link.from - 1])
    age >= link.wait and age <= (link.max_age else age)
  })
}

// No step of a small plan needs to be more than 21 days off, so 33 leaves room for those after it.
fn model_days(plan: Plan) -> List<Set<Int>> {
  var found = List.filled(3, Set<Int>())
  for a in today - 2..=today + 33 {
    for b in today - 2..=today + 33 {
      for c in today - 2..=today + 33 {
        if not model_allows(plan, [a, b, c]) { continue }
        for i, day in [a, b, c] { found[i].add(day) }
      }
    }
  }

  found
}

test "windows agree with trying every schedule" (strokes: List<Stroke>) {
  set_time_limit(120s)
  plan = small_plan(strokes)
  found = model_days(plan)
  :workable(windows) = solve(plan, today) else {
    expect found[0].is_empty()
    return
  }

  for i, window in windows {
    for day in today - 2..=today + 21 {
      expect found[i].has(day) == (window.earliest <= day <= (window.latest else day))
    }
  }
}

test "a conflict names nothing needless, and goes away with just the days it misses by" (
  strokes: List<Stroke>,
) {
  :impossible(impasse) = solve(small_plan(strokes), today) else return
  for conflict in impasse.conflicts {
    limits = conflict.chain.limits
    expect Set.of(limits.map(limit => limit.from)).size == limits.size
    for i in 0..limits.size {
      var eased = copy limits
      eased[i].most += conflict.miss() - 1
      expect add_all(eased, 4).1.size == 1
      eased[i].most += 1
      expect add_all(eased, 4).1.is_empty()
    }
  }
}

fn expect_as_model(plan: Plan) {
  :workable(windows) = solve(plan, today) else {
    expect not model.fits(plan, today)
    return
  }

  expect windows.size == plan.steps.size
  for i, window in windows {
    expect model.fits_with(plan, today, i, window.earliest)
    expect not model.fits_with(plan, today, i, window.earliest - 1)
    expect model.fits_with(plan, today, i, window.latest else 10_000_000)
    if window.latest is some(latest) { expect not model.fits_with(plan, today, i, latest + 1) }
  }
}

test "windows agree with pushing steps later, on plans of up to 12 steps" (seed: Int) {
  set_time_limit(120s)
  for plan in drawn_plans(seed, 12) { expect_as_model(plan) }
}

test "windows agree with pushing steps later, on plans of 80 steps" {
  set_time_limit(120s)
  for slips in [0, 2, 40] { expect_as_model(drawn_plan(slips, max_steps, slips)) }
}

test "the drawn plans are a mix of those that fit, and those with one conflict or several" {
  counts = (drawn_plans(1, 12) + drawn_plans(2, 12)).map(plan => min(misses(plan).size, 2))
  for count in 0..=2 { expect counts.count(each => each == count) >= 5 }
}

// Every count is as large as it can be.
fn longest_plan() -> Plan {
  var plan = Plan("Cathedral")
  for _ in 0..max_steps {
    id = plan.add_step(Details { name: "Step", quote: quoted(max_days) }, Spot { x: 0, y: 0 })
      else panic("there's room")
    if id > 1 {
      plan.wire(Link { from: id - 1, to: id, wait: max_days, max_age: max_days })
    }
  }

  plan
}

test "the longest plan is counted to the day, from one end of the calendar to the other" {
  var plan = longest_plan()
  plan.set_pin(1, 84_005)
  last = 84_005 + 79 * 7300 - today
  expect ends(plan).last() == (last, some(last))
  plan.set_pin(80, 10_957)
  expect misses(plan) == [84_005 + 79 * 7300 - 10_957]
}

// The review isn't ready for 60 days and the permit is pinned in 20, so it's 40 days too early.
// The notice alone would make it 5.
fn early_permit(links: [Link]) -> Plan {
  var plan = plan_of(
    [
      Details { name: "Notice" },
      Details { name: "Review", quote: quoted(60) },
      Details { name: "Hearing" },
      Details { name: "Permit" },
      Details { name: "Appeal" },
    ],
    links,
  )
  plan.set_pin(1, today - 5)
  plan.set_pin(4, today + 20)
  plan.set_pin(5, today + 30)
  plan
}

const hearing_links: List<Link> = [
  Link { from: 1, to: 3, wait: 30 },
  Link { from: 3, to: 4 },
  Link { from: 2, to: 3 },
]

fn figure(plan: Plan) -> (Int, Bool)? {
  :impossible(impasse) = solve(plan, today) else return none
  (impasse.miss, impasse.is_exact)
}

test "a conflict counts the requirements that were wired after it, in whatever order" {
  for order in [[0, 1, 2], [0, 2, 1], [1, 0, 2], [1, 2, 0], [2, 0, 1], [2, 1, 0]] {
    expect figure(early_permit(order.map(i => hearing_links[i]))) == (40, true)
  }

  expect misses(early_permit(hearing_links)) == [40]
}

test "the worst conflict is found even when it runs through two others" {
  // With the appeal, the review misses by 30 days and the notice by 5, and neither is the worst.
  plan = early_permit([Link { from: 3, to: 5 }] + hearing_links)
  expect misses(plan) == [40, 30, 5]
  expect figure(plan) == (40, true)
}

test "the figure isn't called exact if one of several conflicts would remain on any dates" {
  expect figure(garage(review_takes: 70)) == (15, true)
  expect figure(garage(review_takes: 70, deadline: today + 80)) == (15, false)
}

test "the plan's figure is its worst loop's, or else is no more than that" (seed: Int) {
  set_time_limit(120s)
  for plan in drawn_plans(seed, 7) {
    :impossible(impasse) = solve(plan, today) else continue
    worst = model.worst_loop(plan, today)
    expect misses(plan).max() == impasse.miss
    if impasse.is_exact { expect impasse.miss == worst } else { expect impasse.miss <= worst }
  }
}

test "if later dates would mend a plan, its figure is just how much later" (seed: Int) {
  set_time_limit(120s)
  for plan in drawn_plans(seed, 12) {
    late = model.days_late(plan, today) else continue
    expect figure(plan) == if late > 0 { some((late, true)) } else { none }
  }
}
