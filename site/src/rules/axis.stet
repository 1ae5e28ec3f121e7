// The stretch of the calendar that the timeline shows.
import time
import ./agenda { Entry }
import ./plan { Day }

// A date that was pinned long ago is left off the edge, so that it doesn't squeeze what's to come.
const most_past_days = 120
const least_future_days = 45
const most_ticks = 9

pub data Axis { first: Int, last: Int } where first < last

pub fn axis_for(entries: [Entry], today: Day) -> Axis {
  start = entries.map(entry => entry.window.earliest).min() else today
  end = entries.map(entry => last_day_shown(entry, today)).max() else today
  first = start.clamp(today - most_past_days, today)
  last = max(end, today + least_future_days)
  margin = (last - first) / 30 + 1
  Axis { first: first - margin, last: last + margin }
}

// A window with no end gets a month, so that there's something to drag along.
fn last_day_shown(entry: Entry, today: Day) -> Int {
  ready = (entry.window.latest else (entry.window.earliest + 30)) + entry.step.turnaround(today)
  max(ready, entry.step.details.deadline else ready)
}

// How far along the axis a day begins, in percent.
pub fn Axis.percent(self, day: Int) -> F64 { F64(day - @first) * 100.0 / F64(@last + 1 - @first) }

// The first days of months, spaced out so that there are only a few.
pub fn Axis.ticks(self) -> List<time.Date> {
  (first, last) = (time.Date.from_day_number(@first), time.Date.from_day_number(@last))
  (first_month, last_month) = (first.year * 12 + first.month, last.year * 12 + last.month - 1)
  needed = (last_month - first_month + 1).ceil_div(most_ticks)
  gap = [1, 2, 3, 6].first_where(months => months >= needed) else (needed.ceil_div(12) * 12)

  var ticks = List<time.Date>()
  for month in first_month..=last_month {
    if month % gap == 0 and time.Date.of(month / 12, month % 12 + 1, 1) is some(date) {
      ticks.push(date)
    }
  }

  ticks
}

expect Axis { first: 20_826, last: 20_909 }.ticks().map(date => "{date}")
  == ["2027-02-01", "2027-03-01", "2027-04-01"]

expect Axis { first: 20_826, last: 21_826 }.ticks().map(date => date.month) == [7, 1, 7, 1, 7]
expect Axis { first: 10, last: 19 }.percent(15) == 50.0
