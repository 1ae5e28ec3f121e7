// Every requirement in a plan comes down to one shape: a limit on how many days one point in time
// may come after another. Limits that are joined end to end add up, and that's a chain.

// What a limit stands for in the plan, from the hardest to change to the easiest.
pub type Cause = pin | today | not_before | wait | deadline | max_age

// These are both well above what a plan can need. They're here to show that no total overflows.
pub const max_points = 1000
const max_reach = 100_000

pub type Reach = Int where -max_reach <= it <= max_reach

// The point `to` is at most `most` days after the point `from`. A minimum is the same thing read
// backward: "b is at least 5 days after a" is a limit of -5 from b to a.
pub data Limit { from: Size, to: Size, most: Reach, cause: Cause }

// A day for each point. Its numbers have no bounds, so a claim about every schedule leaves none
// out.
pub spec data Schedule { days: List<Int> }

// The point after the last is day zero of the calendar, so a fixed date is a limit like any other.
pub spec fn Schedule.day_of(self, point: Size) -> Int { @days.get(point) else 0 }

// The days by which a schedule goes over a limit, which is negative if it has some to spare.
pub spec fn Schedule.overrun(self, limit: Limit) -> Int {
  @day_of(limit.to) - @day_of(limit.from) - limit.most
}

pub spec fn Schedule.keeps(self, limits: [Limit]) -> Bool {
  every limit in limits { @overrun(limit) <= 0 }
}

// Each limit begins where the one before it ended.
pub spec fn leads(limits: [Limit], from: Size, to: Size) -> Bool {
  if limits.is_empty() { return from == to }
  limits[0].from == from
    and limits[limits.size - 1].to == to
    and every i in 1..limits.size { limits[i - 1].to == limits[i].from }
}

// No point is left twice.
pub spec fn is_simple(limits: [Limit]) -> Bool {
  every later in 0..limits.size {
    every earlier in 0..later { limits[earlier].from != limits[later].from }
  }
}

pub type Chain {
  pub readonly from: Size,
  pub readonly to: Size,
  pub readonly most: Int,
  pub readonly limits: List<Limit>,
}
  claim leads(@limits, @from, @to)
  claim @most == @limits.sum(limit => limit.most)
  claim @limits.size <= 2 * max_points
    and -max_reach * @limits.size <= @most <= max_reach * @limits.size

pub fn Chain.empty(point: Size) -> Chain { Chain { from: point, to: point, most: 0, limits: [] } }

pub fn Chain.of(limit: Limit) -> Chain {
  Chain { from: limit.from, to: limit.to, most: limit.most, limits: [limit] }
}

pub fn Chain.then(self, next: Chain) -> Chain {
  proved require @to == next.from and @limits.size + next.limits.size <= 2 * max_points
  claim result.from == @from and result.to == next.to and result.most == @most + next.most
  claim result.limits == @limits + next.limits

  Chain { from: @from, to: next.to, most: @most + next.most, limits: @limits + next.limits }
}

pub spec fn Chain.is_made_of(self, limits: [Limit]) -> Bool {
  every limit in @limits { limits.has(limit) }
}

// It never comes back to a point that it has left.
pub spec fn Chain.is_direct(self) -> Bool {
  is_simple(@limits) and every limit in @limits { limit.from != @to }
}

// A schedule that keeps each limit of a chain keeps their total.
pub proof fn chain_binds(chain: Chain, schedule: Schedule) {
  require schedule.keeps(chain.limits)
  claim schedule.day_of(chain.to) - schedule.day_of(chain.from) <= chain.most

  overruns_add_up(chain.limits, chain.from, chain.to, schedule)
}

// Along a chain, the days of the points in the middle cancel out.
pub proof fn overruns_add_up(limits: [Limit], from: Size, to: Size, schedule: Schedule) {
  require leads(limits, from, to)
  claim limits.sum(limit => schedule.overrun(limit))
    == schedule.day_of(to) - schedule.day_of(from) - limits.sum(limit => limit.most)

  if limits.last() is some(last) {
    overruns_add_up(limits[..limits.size - 1], from, last.from, schedule)
  }
}
