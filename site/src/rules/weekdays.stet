// The days to suggest for acting on a step, given that offices are shut at the weekend. No window
// changes, and holidays aren't allowed for.
import ./agenda { Entry, to_do }
import ./network { Window }
import ./plan { Day, Plan }
import ./requirements { Basis }
import ./schedule { can_fall_on, solve }

// Day 2 is Saturday, January 3, 1970.
spec fn is_weekend(day: Int) -> Bool { (day - 2) % 7 == 0 or (day - 3) % 7 == 0 }

spec fn has_weekday(window: Window) -> Bool {
  any day: Int { window.offers(day) and not is_weekend(day) }
}

// From 0 for a Monday to 6 for a Sunday.
fn days_since_monday(day: Int) -> Int { (day + 3).floor_mod(7) }

// The day that "Most pressing" and the to-do list count to. It's none if the window has no end.
pub fn last_day_to_act(window: Window) -> Int? {
  claim (result is none) == (window.latest is none)

  // It's the window's last weekday, or its last day if it has no weekday.
  claim if result is some(last) and has_weekday(window) {
    window.offers(last) and not is_weekend(last) and every day: Int {
      if window.offers(day) and day > last { is_weekend(day) }
    }
  }

  claim if not has_weekday(window) { result == window.latest }

  latest = try window.latest
  weekday = match days_since_monday(latest) {
    5 => latest - 1
    6 => latest - 2
    else => latest
  }

  prove not is_weekend(weekday)
  if window.offers(weekday) { weekday } else { latest }
}

// The day that "Date to pin" starts at.
pub fn first_day_to_act(window: Window) -> Int {
  // It's the window's first weekday, or its first day if it has no weekday.
  claim if has_weekday(window) {
    window.offers(result) and not is_weekend(result) and every day: Int {
      if window.offers(day) and day < result { is_weekend(day) }
    }
  }

  claim if not has_weekday(window) { result == window.earliest }

  weekday = match days_since_monday(window.earliest) {
    5 => window.earliest + 2
    6 => window.earliest + 1
    else => window.earliest
  }

  prove not is_weekend(weekday)
  if window.offers(weekday) { weekday } else { window.earliest }
}

// The harm that must never happen is that she's pointed to a day that has gone, or to one that
// breaks the plan, or on the safe basis leaves it unsafe.
pub proof fn days_to_act_work(plan: Plan, today: Day, basis: Basis, position: Size) {
  require position < plan.steps.size and plan.steps[position].pin is none
  claim if solve(plan, today, basis: basis) is :workable(windows) {
    first = first_day_to_act(windows[position])
    last = last_day_to_act(windows[position]) else first
    today <= first <= last
      and can_fall_on(plan, today, basis, position, first)
      and can_fall_on(plan, today, basis, position, last)
  }

  prove every day: Int {
    if can_fall_on(plan, today, basis, position, day) { day >= today }
  }
}

// Nor may she lose a step by waiting for the day that "Most pressing" gives. Every step on the list
// still has a day left then, which is a weekday if it ever had one.
pub proof fn nothing_is_due_sooner(all: [Entry], row: Size, offered: Int) {
  spec listed = to_do(all)

  require row < listed.size and listed[row].window.offers(offered)

  claim if last_day_to_act(listed[0].window) is some(given) {
    any day: Int {
      day >= given
        and listed[row].window.offers(day)
        and (is_weekend(offered) or not is_weekend(day))
    }
  } else {
    listed[row].window.latest is none
  }

  // That day is the step's own last day to act, if it has one.
  if last_day_to_act(listed[0].window) is some(given) {
    spec window = listed[row].window
    if last_day_to_act(window) is some(last) {
      prove last >= given and window.offers(last) and (is_weekend(offered) or not is_weekend(last))
    } else {
      spec start = max(given, offered)
      spec day = if is_weekend(start) { start + 2 } else { start }
      prove day >= given and window.offers(day) and not is_weekend(day)
    }
  }
}
