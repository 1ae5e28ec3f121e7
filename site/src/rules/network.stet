// A set of limits that can all be kept, with the tightest chain between every two points.
import ./chain { Chain, Limit, Schedule, chain_binds, is_simple, leads, max_points }

part proofs/network

// Row `from` and column `to` hold the tightest chain from one to the other, if there's any.
type Grid = List<List<Chain?>>

pub type Network { pub readonly size: Size, pub readonly limits: List<Limit>, grid: Grid }
  claim @size <= max_points and is_square(@grid, @size)
  claim every from in 0..@size {
    every to in 0..@size { is_chain_between(@grid[from][to], from, to, @limits) }
  }
  claim every point in 0..@size { most_of(@grid[point][point]) == some(0) }
  claim has_no_shortcut(@grid, @size)
  claim every limit in @limits {
    limit.from < @size and limit.to < @size and is_within(@grid[limit.from][limit.to], limit.most)
  }

spec fn is_square(grid: Grid, size: Size) -> Bool {
  grid.size == size and every row in grid { row.size == size }
}

spec fn is_chain_between(cell: Chain?, from: Int, to: Int, limits: [Limit]) -> Bool {
  chain = cell else return true
  chain.from == from and chain.to == to and chain.is_made_of(limits) and chain.is_direct()
}

spec fn most_of(cell: Chain?) -> Int? { cell?.most }

spec fn is_within(cell: Chain?, days: Int) -> Bool { cell is some(chain) and chain.most <= days }

// Going by way of a third point is never tighter.
spec fn has_no_shortcut(grid: Grid, size: Size) -> Bool {
  require is_square(grid, size)

  every from in 0..size {
    every via in 0..size {
      every to in 0..size {
        if grid[from][via] is some(first) and grid[via][to] is some(second) {
          is_within(grid[from][to], first.most + second.most)
        }
      }
    }
  }
}

pub fn Network.new(size: Size) -> Network {
  proved require size <= max_points
  claim result.size == size and result.limits.is_empty()

  grid: Grid = List.filled_by(size, from => {
    List.filled_by(size, to => if from == to { some(Chain.empty(from)) } else { none })
  })

  Network { size, limits: [], grid }
}

// The days that a point may take, and the chains to and from the calendar that set each end.
// `latest` is none if nothing limits how late it may be.
pub type Window {
  pub readonly earliest: Int,
  pub readonly latest: Int?,
  pub readonly from_below: Chain,
  pub readonly from_above: Chain?,
}
  claim @earliest == -@from_below.most and @latest == @from_above?.most

pub fn Window.offers(self, day: Int) -> Bool { @earliest <= day <= (@latest else day) }

// The last point is the calendar's day zero, and each of the others has a day it can't come before.
pub spec fn is_grounded(limits: [Limit], calendar: Int) -> Bool {
  every point in 0..calendar {
    any limit in limits { limit.from == point and limit.to == calendar }
  }
}

pub spec fn can_put(limits: [Limit], count: Int, point: Size, day: Int) -> Bool {
  any schedule: Schedule {
    schedule.days.size == count and schedule.keeps(limits) and schedule.day_of(point) == day
  }
}

pub fn Network.window(self, point: Size) -> Window {
  proved require point < @size - 1 and is_grounded(@limits, @size - 1)
  claim every day: Int {
    result.offers(day) == can_put(@limits, @size - 1, point, day)
  }

  calendar = @size - 1
  from_below = @grid[point][calendar] else panic("every point has a chain to the calendar")
  from_above = @grid[calendar][point]
  window = Window { earliest: -from_below.most, latest: from_above?.most, from_below, from_above }

  prove every day: Int { window.offers(day) == can_put(@limits, calendar, point, day) } by {
    if window.offers(day) {
      inside_works(self, point, day)
    } else {
      outside_fails(self, point, day)
    }
  }

  window
}

// The limits that are kept can't have `to` more than `days` after `from`.
pub spec fn Network.holds_within(self, from: Size, to: Size, days: Int) -> Bool {
  from < @size and to < @size and is_within(@grid[from][to], days)
}

pub spec fn Network.tightest(self, from: Size, to: Size) -> Chain {
  require from < @size and to < @size

  @grid[from][to] else Chain.empty(from)
}

// It would miss by more than `days`.
pub spec fn Network.rules_out(self, limit: Limit, days: Int) -> Bool {
  @holds_within(limit.to, limit.from, -limit.most - days - 1)
}

// The chain from a limit's end back to its start, if that's too tight for the limit to be kept.
fn Network.chain_against(self, limit: Limit) -> read Chain? {
  proved require limit.from < @size and limit.to < @size

  if @grid[limit.to][limit.from] is some(back) and limit.most + back.most < 0 { return back }
  none
}

// If a limit contradicts the others, this is the loop that it misses by the most in. The loop
// begins with that limit, and would have a point come before itself.
pub fn Network.loop_against(self, limit: Limit) -> Chain? {
  proved require limit.from < @size and limit.to < @size
  claim (result is not none) == @rules_out(limit, 0)
  claim if result is some(found) {
    found.from == found.to and found.most < 0 and not @rules_out(limit, -found.most)
  }

  claim if result is some(found) {
    is_simple(found.limits) and found.is_made_of(@limits + [limit])
  }

  proof chains_are_short(self)
  Chain.of(limit).then(try @chain_against(limit))
}

// Adds a limit. Returns false, and leaves it out, if it contradicts the others.
pub fn Network.add(edit self, limit: Limit) -> Bool {
  proved require limit.from < @size and limit.to < @size
  claim @size == old @size
  claim result == not (old self).rules_out(limit, 0)
  claim @limits == if result { old @limits + [limit] } else { old @limits }
  claim every other: Limit {
    if (old self).rules_out(other, 0) { @rules_out(other, 0) }
  }

  if @chain_against(limit) is not none { return false }
  prove every from in 0..@size {
    every to in 0..@size {
      is_direct_if_tighter(@grid[from][to], @grid[from][limit.from], limit, @grid[limit.to][to])
    }
  } by {
    tighter_is_direct(self, limit, from, to)
  }

  proof chains_are_short(self)
  tighten(edit @grid, limit)
  @limits.push(limit)
  true
}

// The cell, or the chain through `limit` if that's tighter.
spec fn is_tighter_of(now: Chain?, was: Chain?, head: Chain?, limit: Limit, tail: Chain?) -> Bool {
  if head is some(first) and tail is some(last) {
    most = first.most + limit.most + last.most
    if not is_within(was, most) {
      return now is some(chain)
        and chain.most == most
        and chain.from == first.from
        and chain.to == last.to
        and chain.limits == first.limits + [limit] + last.limits
    }
  }

  now == was
}

// A chain that's tighter than before has to go through the new limit, and does so only once.
fn tighten(edit grid: Grid, limit: Limit) {
  proved require is_square(grid, grid.size) and limit.from < grid.size and limit.to < grid.size
  proved require every row in grid {
    if row[limit.from] is some(head) { head.to == limit.from and head.limits.size < max_points }
  }

  proved require every cell in grid[limit.to] {
    if cell is some(tail) { tail.from == limit.to and tail.limits.size < max_points }
  }

  claim is_square(grid, (old grid).size)
  claim every from in 0..grid.size {
    every to in 0..grid.size {
      is_tighter_of(
        grid[from][to],
        (old grid)[from][to],
        (old grid)[from][limit.from],
        limit,
        (old grid)[limit.to][to],
      )
    }
  }

  tails = copy grid[limit.to]
  for from in 0..grid.size { tighten_row(edit grid[from], limit, tails) }
}

fn tighten_row(edit row: List<Chain?>, limit: Limit, tails: [Chain?]) {
  proved require row.size == tails.size and limit.from < row.size
  proved require if row[limit.from] is some(head) {
    head.to == limit.from and head.limits.size < max_points
  }

  proved require every cell in tails {
    if cell is some(tail) { tail.from == limit.to and tail.limits.size < max_points }
  }

  claim row.size == tails.size
  claim every to in 0..row.size {
    is_tighter_of(row[to], (old row)[to], (old row)[limit.from], limit, tails[to])
  }

  head = (row[limit.from] else return).then(Chain.of(limit))
  for to, cell in tails {
    tail = cell else continue
    if row[to] is some(known) and known.most <= head.most + tail.most { continue }
    row[to] = head.then(tail)
  }
}
