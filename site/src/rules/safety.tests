import ./model
import ./plan { max_steps }
import ./sample_plans { Stroke, drawn_plan, drawn_plans, small_plan, today, with_ranges }

// Tries every number of days that each step may take, and shares no code with the solver.
fn model_calls_safe(plan: Plan, days: [Int]) -> Bool {
  for i, step in plan.steps {
    (details, quote) = (step.details, step.details.quote.value)
    if days[i] != (step.pin.map(pin => Int(pin)) else max(days[i], today)) { return false }
    if details.not_before is some(first) and days[i] < first { return false }
    for takes in (quote.quickest else quote.takes)..=(quote.slowest else quote.takes) {
      var ready: Int = step.ready else (days[i] + takes)
      if step.is_waiting and ready < today { ready = today }
      if details.deadline is some(last) and ready > last { return false }
      for link in plan.links {
        age = days[link.to - 1] - ready
        if link.from == step.id and not (link.wait <= age <= (link.max_age else age)) {
          return false
        }
      }
    }
  }

  true
}

// A step of these plans holds up the next by at most 7 days, so 33 leaves room for two after the
// 19th.
test "safe windows agree with trying every schedule, against every day of every range" (
  strokes: List<Stroke>,
  seed: Int,
) {
  set_time_limit(120s)
  plan = with_ranges(small_plan(strokes), seed, 1)
  var found = List.filled(3, Set<Int>())
  for a in today - 2..=today + 33 {
    for b in today - 2..=today + 33 {
      for c in today - 2..=today + 33 {
        if not model_calls_safe(plan, [a, b, c]) { continue }
        for i, day in [a, b, c] { found[i].add(day) }
      }
    }
  }

  :workable(windows) = solve(plan, today, basis: :safe) else {
    expect found[0].is_empty()
    return
  }

  for i, window in windows {
    for day in today - 2..=today + 19 { expect found[i].has(day) == window.offers(day) }
  }
}

fn expect_as_model(plan: Plan) {
  match solve(plan, today, basis: :safe) {
    :workable(windows) => for i, window in windows {
      last = window.latest else 10_000_000
      for day in [window.earliest - 1, window.earliest, last, last + 1] {
        expect model.fits_with(plan, today, i, day, is_safe: true) == window.offers(day)
      }
    }
    :impossible(impasse) => {
      expect not model.fits(plan, today, is_safe: true)
      if model.days_late(plan, today, is_safe: true) is some(days) { expect impasse.miss == days }
    }
  }
}

test "safe windows and figures agree with pushing steps later, on plans of up to 12 steps" (
  seed: Int,
) {
  set_time_limit(120s)
  for plan in drawn_plans(seed, 12) { expect_as_model(with_ranges(plan, seed, 8)) }
}

test "safe windows and figures agree with pushing steps later, on plans of 80 steps" {
  set_time_limit(120s)
  for seed in 0..3 {
    expect_as_model(with_ranges(drawn_plan(seed, max_steps, 0), seed, 1))
  }
}

test "a safe schedule misses by its worst loop, or else by at least the figure" (seed: Int) {
  set_time_limit(120s)
  for plan in drawn_plans(seed, 7).map(drawn => with_ranges(drawn, seed, 20)) {
    :impossible(impasse) = solve(plan, today, basis: :safe) else continue
    worst = model.worst_loop(plan, today, is_safe: true)
    if impasse.is_exact { expect impasse.miss == worst } else { expect impasse.miss <= worst }
  }
}

test "ranges change no ordinary window or conflict" (seed: Int) {
  set_time_limit(120s)
  for plan in drawn_plans(seed, 7) {
    expect solve(with_ranges(plan, seed, 20), today) == solve(plan, today)
  }
}

test "of the drawn plans that fit, some are safe and some aren't" {
  fitting = (drawn_plans(1, 12) + drawn_plans(2, 12)).filter(plan => model.fits(plan, today))
  safe = fitting.count(plan => model.fits(with_ranges(plan, 1, 8), today, is_safe: true))
  expect 5 <= safe <= fitting.size - 5
}
