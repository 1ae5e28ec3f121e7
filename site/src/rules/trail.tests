import ./plan { Plan }
import ./sample_plans { Stroke, drawn_plans, garage, small_plan, today }
import ./schedule { solve }

fn first_squeeze(plan: Plan) -> Squeeze {
  :impossible(impasse) = solve(plan, today) else panic("the plan is workable")
  squeeze(impasse.conflicts[0], plan.steps.size)
}

fn places(stops: [Stop], origin: Int) -> List<(Int, Int)> {
  stops.map(stop => (Int(stop.position), stop.day - origin))
}

test "a stale survey is told in dates" {
  var plan = garage()
  plan.set_pin(1, today - 40)
  found = first_squeeze(plan)
  expect found.position == 2 and found.origin is none
  expect places(found.pushing, today) == [(1, 0), (2, 35)]
  expect places(found.capping, today) == [(0, -40), (2, 30)]
}

test "a conflict that no date would mend is counted from the document" {
  found = first_squeeze(garage(review_takes: 70))
  expect found.position == 2 and found.origin == 0
  expect places(found.pushing, 0) == [(1, 10), (2, 85)]
  expect places(found.capping, 0) == [(2, 70)]
}

fn expect_whole_trails(plan: Plan) {
  :impossible(impasse) = solve(plan, today) else return
  for conflict in impasse.conflicts {
    found = squeeze(conflict, plan.steps.size)
    stops = found.pushing + found.capping
    expect found.pushing.last()?.position == found.position
    expect found.capping.last()?.position == found.position
    expect stops.all(stop => stop.position < plan.steps.size)
    expect stops.size == conflict.chain.limits.size
    expect conflict.chain.limits.all(limit => stops.any(stop => stop.limit == limit))
  }
}

test "both trails of any conflict end at the same step, and hold all its limits" (
  strokes: List<Stroke>,
) {
  expect_whole_trails(small_plan(strokes))
}

test "both trails end at the same step and hold all the limits, on plans of up to 12 steps" (
  seed: Int,
) {
  set_time_limit(120s)
  for plan in drawn_plans(seed, 12) { expect_whole_trails(plan) }
}
