// Works out the window of every step in a plan, or else the conflicts that leave it with none.
import ./chain { Chain, Limit, Schedule, chain_binds, overruns_add_up }
import ./network { Network, Window }
import ./plan { Day, Plan, Step }
import ./requirements { calendar_point, is_stated, is_workable, limits_of }

// A loop of limits that would have a point come before itself.
pub type Conflict { pub readonly chain: Chain }
  claim @chain.from == @chain.to and @chain.most < 0

pub fn Conflict.miss(self) -> Int {
  claim result > 0

  // Whatever dates are chosen, the days over these limits, less any to spare, come to just this.
  claim every schedule: Schedule {
    @chain.limits.sum(limit => schedule.overrun(limit)) == result
  } by {
    overruns_add_up(@chain.limits, @chain.from, @chain.to, schedule)
  }

  -@chain.most
}

pub fn worst_miss(conflicts: [Conflict]) -> Int {
  conflicts.map(conflict => conflict.miss()).max() else 0
}

pub type Outcome = workable(windows: List<Window>) | impossible(conflicts: List<Conflict>)

pub spec fn can_fall_on(plan: Plan, today: Day, position: Size, day: Int) -> Bool {
  any schedule: Schedule {
    is_workable(plan, today, schedule) and schedule.day_of(position) == day
  }
}

pub fn solve(plan: Plan, today: Day) -> Outcome {
  // Every date in a window leaves a workable schedule, and no date outside it does.
  claim if result is :workable(windows) {
    windows.size == plan.steps.size and every i, window in windows {
      every day: Int { window.offers(day) == can_fall_on(plan, today, i, day) }
    }
  }

  // No window is empty, so a plan is only called workable if it is.
  claim if result is :workable(windows) {
    every window in windows { window.offers(window.earliest) }
  }

  // A plan is only called impossible if it is, and its conflicts are made of its own requirements.
  claim if result is :impossible(conflicts) {
    not conflicts.is_empty()
      and (every conflict in conflicts {
        every limit in conflict.chain.limits { is_stated(plan, today, limit) }
      })
      and every schedule: Schedule { not is_workable(plan, today, schedule) }
  }

  limits = limits_of(plan, today)
  (network, conflicts) = add_all(limits, calendar_point(plan) + 1)
  if conflicts.is_empty() {
    return :workable(List.filled_by(plan.steps.size, point => network.window(point)))
  }

  prove every schedule: Schedule {
    if schedule.keeps(limits) { false }
  } by {
    chain_binds(conflicts[0].chain, schedule)
  }

  :impossible(conflicts)
}

// A limit that conflicts is left out, so that the conflicts beyond it are found too.
fn add_all(limits: [Limit], size: Size) -> (Network, List<Conflict>) {
  proved require every limit in limits { limit.from < size and limit.to < size }
  claim result.0.size == size and if result.1.is_empty() { result.0.limits == limits }
  claim every conflict in result.1 { conflict.chain.is_made_of(limits) }

  var network = Network(size), conflicts = List<Conflict>()
  for limit in limits {
    invariant every kept in network.limits { limits.has(kept) }

    if network.add(limit) is some(chain) { conflicts.push(Conflict { chain }) }
  }

  (network, conflicts)
}

// A pinned step is offered its own date, and no other.
pub proof fn pins_stay_put(plan: Plan, today: Day, position: Size) {
  require position < plan.steps.size
  claim if plan.steps[position].pin is some(pinned)
      and solve(plan, today) returns :workable(windows) {
    every day: Int { windows[position].offers(day) == (day == pinned) }
  }
}

// The harm that must never happen is that she pins a date that was offered, and the plan breaks.
pub proof fn offers_are_safe(plan: Plan, pinned: Plan, today: Day, position: Size, day: Day) {
  require position < plan.steps.size
  require pinned.links == plan.links and pinned.steps.size == plan.steps.size
  require every i, step in plan.steps {
    pinned.steps[i] == if i == position { Step { ..step, pin: day } } else { step }
  }

  claim if solve(plan, today) returns :workable(windows) and windows[position].offers(day) {
    if solve(pinned, today) returns outcome { outcome is :workable(_) }
  }

  // The schedule that had the step on that day still works once it's pinned there.
  prove if can_fall_on(plan, today, position, day) { can_fall_on(pinned, today, position, day) }
}
