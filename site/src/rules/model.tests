// Slow, plain answers that are read straight off a plan. They share no code with the solver.
import ./plan { Plan, Quote, Step, StepId }

fn place_of(plan: Plan, id: StepId) -> Size {
  plan.steps.find_where(step => step.id == id) else panic("a link names no step")
}

// A step that's made to slip past its pin takes its ready day with it.
fn ready_after(step: Step, today: Int, takes: Int) -> Int {
  pin = step.pin else return takes
  ready: Int = step.ready else (pin + takes)
  (if step.is_waiting and ready < today { today } else { ready }) - pin
}

// Every number of days that the step has to be allowed to take.
fn turnarounds(step: Step, today: Int, is_safe: Bool) -> List<Int> {
  Quote { takes, quickest, slowest } = step.details.quote.value
  (first, last) = if is_safe { (quickest else takes, slowest else takes) } else { (takes, takes) }
  List.filled_by(last - first + 1, more => ready_after(step, today, first + more))
}

fn first_days(plan: Plan, today: Int) -> List<Int> {
  plan.steps.map(
    step => max(step.pin.map(day => Int(day)) else today, step.details.not_before else 0)
  )
}

// Pushes steps later until every wait and age is met. It's none if that would go on forever.
fn pushed(plan: Plan, today: Int, is_safe: Bool, take days: List<Int>) -> List<Int>? {
  wires = plan.links.map(link => (link, place_of(plan, link.from), place_of(plan, link.to)))
  for _ in 0..=plan.steps.size {
    before = copy days
    for (link, from, to) in wires {
      for takes in turnarounds(plan.steps[from], today, is_safe) {
        days[to] = max(days[to], days[from] + takes + link.wait)
        if link.max_age is some(age) { days[from] = max(days[from], days[to] - age - takes) }
      }
    }

    if days == before { return days }
  }

  none
}

// The most days that any step is past its pin, or is ready after its deadline.
fn lateness(plan: Plan, today: Int, is_safe: Bool, days: [Int]) -> Int {
  var most = 0
  for i, step in plan.steps {
    if step.pin is some(pin) { most = max(most, days[i] - pin) }
    if step.details.deadline is some(last) {
      for takes in turnarounds(step, today, is_safe) { most = max(most, days[i] + takes - last) }
    }
  }

  most
}

pub fn fits(plan: Plan, today: Int, is_safe: Bool = false) -> Bool {
  pushed(plan, today, is_safe, first_days(plan, today)) is some(days)
    and lateness(plan, today, is_safe, days) == 0
}

// Whether it fits with the step at `position` on `day`.
pub fn fits_with(plan: Plan, today: Int, position: Size, day: Int, is_safe: Bool = false) -> Bool {
  var start = first_days(plan, today)
  start[position] = max(start[position], day)
  pushed(plan, today, is_safe, start) is some(days)
    and days[position] == day
    and lateness(plan, today, is_safe, days) == 0
}

// The most days that a pin or a deadline has to be overrun by. It's none if the waits and ages
// contradict each other, so that no overrun would do.
pub fn days_late(plan: Plan, today: Int, is_safe: Bool = false) -> Int? {
  lateness(plan, today, is_safe, try pushed(plan, today, is_safe, first_days(plan, today)))
}

// The most days that any loop of requirements misses by, found by walking every one.
pub fn worst_loop(plan: Plan, today: Int, is_safe: Bool = false) -> Int {
  var worst = 0
  for start, day in first_days(plan, today) {
    worst = max(worst, worst_beyond(plan, today, is_safe, [start], 0, day))
  }

  worst
}

// The last step of `path` is at least `days` after its first, which can't be before `first_day`.
fn worst_beyond(
  plan: Plan,
  today: Int,
  is_safe: Bool,
  path: [Size],
  days: Int,
  first_day: Int,
) -> Int {
  step = plan.steps[path[path.size - 1]]
  var worst = 0, moves = List<(StepId, Int)>()
  if step.pin is some(pin) { worst = max(worst, first_day + days - pin) }
  if step.details.deadline is some(last) {
    for takes in turnarounds(step, today, is_safe) {
      worst = max(worst, first_day + days + takes - last)
    }
  }

  for link in plan.links {
    takes = turnarounds(plan.steps[place_of(plan, link.from)], today, is_safe)
    if link.from == step.id { moves.push((link.to, takes[takes.size - 1] + link.wait)) }
    if link.to == step.id and link.max_age is some(age) { moves.push((link.from, -takes[0] - age)) }
  }

  for (id, more) in moves {
    next = place_of(plan, id)
    if next == path[0] { worst = max(worst, days + more) }
    if not path.has(next) {
      worst = max(worst, worst_beyond(plan, today, is_safe, path + [next], days + more, first_day))
    }
  }

  worst
}
