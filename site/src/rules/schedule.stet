// Works out the window of every step in a plan, or else the conflicts that leave it with none.
import ./chain { Chain, Limit, Schedule, chain_binds, is_simple, max_points, overruns_add_up }
import ./network { Network, Window, grid_is_tightest }
import ./plan { Day, Plan, Step }
import ./requirements { Basis, calendar_point, is_stated, is_workable, limits_of, suits_link }

part proofs/schedule

// A loop of limits that would have a point come before itself. It passes no point twice, so none of
// its limits could be spared.
pub type Conflict { pub readonly chain: Chain }
  claim @chain.from == @chain.to and @chain.most < 0 and is_simple(@chain.limits)

pub fn Conflict.miss(self) -> Int {
  claim result > 0 and result == -@chain.most

  // Whatever dates are chosen, the days over these limits, less any to spare, come to just this.
  claim every schedule: Schedule {
    @chain.limits.sum(limit => schedule.overrun(limit)) == result
  } by {
    overruns_add_up(@chain.limits, @chain.from, @chain.to, schedule)
  }

  -@chain.most
}

pub spec fn is_worst_of(conflicts: [Conflict], days: Int) -> Bool {
  (any conflict in conflicts { -conflict.chain.most == days })
    and every conflict in conflicts { -conflict.chain.most <= days }
}

pub spec fn is_worst_first(conflicts: [Conflict]) -> Bool {
  every later in 0..conflicts.size {
    every earlier in 0..later { conflicts[earlier].chain.most <= conflicts[later].chain.most }
  }
}

fn worst_miss(conflicts: [Conflict]) -> Int {
  claim is_worst_of(conflicts, result) or (conflicts.is_empty() and result == 0)

  conflicts.map(conflict => conflict.miss()).max() else 0
}

// `miss` is the figure for the whole plan, which is that of its worst conflict. If it isn't exact,
// a worse one may not have been found.
pub data Impasse { conflicts: List<Conflict>, miss: Int, is_exact: Bool }

pub type Outcome = workable(windows: List<Window>) | impossible(Impasse)

pub spec fn can_fall_on(plan: Plan, today: Day, basis: Basis, position: Size, day: Int) -> Bool {
  any schedule: Schedule {
    is_workable(plan, today, basis, schedule) and schedule.day_of(position) == day
  }
}

pub spec fn Conflict.belongs_to(self, plan: Plan, today: Day, basis: Basis) -> Bool {
  every limit in @chain.limits { is_stated(plan, today, basis, limit) }
}

pub fn solve(plan: Plan, today: Day, basis: Basis = :expected) -> Outcome {
  // Every plan gets an answer.
  claim never panics
  claim terminates

  // Every date in a window leaves a workable schedule, and no date outside it does.
  claim if result is :workable(windows) {
    windows.size == plan.steps.size and every i, window in windows {
      every day: Int {
        window.offers(day) == can_fall_on(plan, today, basis, i, day)
      }
    }
  }

  // No window is empty, so a plan is only called workable if it is.
  claim if result is :workable(windows) {
    every window in windows { window.offers(window.earliest) }
  }

  // A plan is only called impossible if it is, and its conflicts are made of its own requirements.
  claim if result is :impossible(impasse) {
    not impasse.conflicts.is_empty()
      and (every conflict in impasse.conflicts { conflict.belongs_to(plan, today, basis) })
      and every schedule: Schedule { not is_workable(plan, today, basis, schedule) }
  }

  // The plan's figure is that of the worst conflict that's shown.
  claim if result is :impossible(impasse) { is_worst_of(impasse.conflicts, impasse.miss) }

  // No conflict is listed before a worse one.
  claim if result is :impossible(impasse) { is_worst_first(impasse.conflicts) }

  // If it's called exact, the plan has no worse conflict, whether shown or not.
  claim if result is :impossible(impasse) and impasse.is_exact {
    every conflict: Conflict {
      if conflict.belongs_to(plan, today, basis) { -conflict.chain.most <= impasse.miss }
    }
  }

  // It's exact unless there are several conflicts, and the waits and ages can't be met on any
  // dates.
  claim if result is :impossible(impasse) and not impasse.is_exact {
    impasse.conflicts.size > 1 and every schedule: Schedule {
      not (every link in plan.links { suits_link(plan, today, basis, link, schedule) })
    }
  }

  limits = limits_of(plan, today, basis)
  (network, refused) = add_all(limits, calendar_point(plan) + 1)
  if refused.is_empty() {
    return :workable(List.filled_by(plan.steps.size, point => network.window(point)))
  }

  impasse = impasse_of(limits, network, refused)
  prove every schedule: Schedule {
    if schedule.keeps(limits) { false }
  } by {
    chain_binds(impasse.conflicts[0].chain, schedule)
  }

  // The sort is stable, so conflicts that tie stay in the order that they were found.
  :impossible(Impasse {
    ..impasse,
    conflicts: impasse.conflicts.sorted_by(conflict => conflict.chain.most),
  })
}

// A limit that conflicts is left out and returned, so that the conflicts beyond it are found too.
fn add_all(limits: [Limit], size: Size) -> (Network, List<Limit>) {
  proved require size <= max_points and are_within(limits, size)
  claim result.0.size == size and if result.1.is_empty() { result.0.limits == limits }
  claim is_split(limits, result.0.limits, result.1)
  claim every limit in result.1 { result.0.rules_out(limit, 0) }

  var network = Network(size), refused = List<Limit>()
  for limit in limits {
    if not network.add(limit) { refused.push(limit) }
  }

  (network, refused)
}

fn impasse_of(limits: [Limit], network: Network, refused: [Limit]) -> Impasse {
  proved require are_within(limits, network.size) and is_split(limits, network.limits, refused)
  proved require not refused.is_empty() and every limit in refused { network.rules_out(limit, 0) }
  claim is_worst_of(result.conflicts, result.miss)
  claim every conflict in result.conflicts { conflict.chain.is_made_of(limits) }
  claim if result.is_exact { has_none_worse(limits, result.miss) }
  claim if not result.is_exact {
    result.conflicts.size > 1 and has_undated_conflict(limits, network.size - 1)
  }

  // These are measured only now, since a limit that arrived later may have made one worse.
  var conflicts = conflicts_with(network, refused)
  miss = worst_miss(conflicts)

  // A loop leaves each point once, so it can't hold two limits that begin at the same one.
  point = refused[0].from
  if refused.all(limit => limit.from == point) {
    proof none_is_worse(limits, network, refused, point, miss)
    return Impasse { conflicts, miss, is_exact: true }
  }

  // Otherwise the worst loop may run through several that were left out. So let every pin and
  // deadline slip, and see which is overrun the most. That finds it, unless the waits and ages
  // contradict each other on any dates, and then there's no quick way to.
  calendar = network.size - 1
  due = limits.filter(limit => limit.from == calendar)
  (slipping, left_out) = add_all(limits.filter(limit => limit.from != calendar), network.size)
  overrun = conflicts_with(slipping, due)
  if overrun.max_by(conflict => conflict.miss()) is some(worst) and worst.miss() > miss {
    conflicts.push(worst)
  }

  impasse = Impasse { conflicts, miss: worst_miss(conflicts), is_exact: left_out.is_empty() }
  prove if impasse.is_exact { has_none_worse(limits, impasse.miss) } by {
    none_is_worse(limits, slipping, due, calendar, impasse.miss)
  }

  prove if not impasse.is_exact { has_undated_conflict(limits, calendar) } by {
    is_undated(limits, slipping, left_out[0])
  }

  impasse
}

// The worst conflict of each limit that has one.
fn conflicts_with(network: Network, limits: [Limit]) -> List<Conflict> {
  proved require are_within(limits, network.size)
  claim every conflict in result { conflict.chain.is_made_of(network.limits + limits) }
  claim if every limit in limits { network.rules_out(limit, 0) } { result.size == limits.size }
  claim every limit in limits { is_measured(network, limit, result) }

  var conflicts = List<Conflict>()
  for limit in limits {
    if network.loop_against(limit) is some(chain) { conflicts.push(Conflict { chain }) }
  }

  conflicts
}

// A pinned step is offered its own date, and no other.
pub proof fn pins_stay_put(plan: Plan, today: Day, basis: Basis, position: Size) {
  require position < plan.steps.size
  claim if plan.steps[position].pin is some(pinned)
      and solve(plan, today, basis: basis) is :workable(windows) {
    every day: Int { windows[position].offers(day) == (day == pinned) }
  }
}

// She's never offered a day on which a document that she has recorded is stale, or its wait isn't
// over, whatever its pin and its quote are. Nor does a plan fit if it came after its deadline.
pub proof fn ready_dates_count(
  plan: Plan,
  today: Day,
  basis: Basis,
  source: Size,
  target: Size,
  day: Int,
) {
  require source < plan.steps.size and target < plan.steps.size
  claim if plan.steps[source].ready is some(ready)
      and solve(plan, today, basis: basis) is :workable(windows)
      and windows[target].offers(day) {
    ready <= (plan.steps[source].details.deadline else ready) and every link in plan.links {
      if link.joins(plan.steps[source].id, plan.steps[target].id) {
        day >= ready + link.wait and if link.max_age is some(age) { day <= ready + age }
      }
    }
  }

  prove if solve(plan, today, basis: basis) is :workable(windows) and windows[target].offers(day) {
    can_fall_on(plan, today, basis, target, day)
  }

  prove every link in plan.links {
    if can_fall_on(plan, today, basis, target, day)
        and plan.steps[source].ready is some(ready)
        and link.joins(plan.steps[source].id, plan.steps[target].id)
        and link.max_age is some(age) {
      day <= ready + age
    }
  }
}

// The harm that must never happen is that she pins a date that was offered, and the plan breaks.
pub proof fn offers_are_workable(
  plan: Plan,
  pinned: Plan,
  today: Day,
  basis: Basis,
  position: Size,
  day: Day,
) {
  require position < plan.steps.size
  require pinned.links == plan.links and pinned.steps.size == plan.steps.size
  require every i, step in plan.steps {
    pinned.steps[i] == if i == position { Step { ..step, pin: day } } else { step }
  }

  claim if solve(plan, today, basis: basis) is :workable(windows)
      and windows[position].offers(day) {
    solve(pinned, today, basis: basis) is :workable(_)
  }

  // The schedule that had the step on that day still works once it's pinned there.
  prove if can_fall_on(plan, today, basis, position, day) {
    can_fall_on(pinned, today, basis, position, day)
  }
}
