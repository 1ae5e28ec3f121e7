// A plan's dates as rows, for the table and for a spreadsheet.
import csv
import fields
import time { Date }
import ./agenda { Entry }
import ./plan { Day, Plan, StepId }

pub data DateRow {
  id: StepId,
  name: Text,
  earliest: Date,
  latest: Date?,
  leeway: Int?,  // The days between those two.
  pinned: Date?,
  good_through: Date?,
}

pub DateRow is fields.Fields

pub fn date_row(plan: Plan, entry: Entry, today: Day) -> DateRow {
  (step, window) = (entry.step, entry.window)
  DateRow {
    id: step.id,
    name: step.details.name,
    earliest: Date.from_day_number(window.earliest),
    latest: date_of(window.latest),
    leeway: window.latest.map(day => day - window.earliest),
    pinned: date_of(step.pin),
    good_through: date_of(plan.good_through(step, today)),
  }
}

fn date_of(day: Int?) -> Date? { day.map(number => Date.from_day_number(number)) }

// It begins with a byte-order mark, without which Excel garbles accents.
pub fn to_csv(rows: [DateRow]) -> Text {
  var writer = csv.Writer.for_people(',')
  writer.write_row(["Step", "Earliest", "Latest", "Days of leeway", "Pinned", "Good through"])
  for row in rows {
    leeway = row.leeway.map(days => "{days}") else ""
    writer.write_row([
      row.name,
      cell(row.earliest),
      cell(row.latest),
      leeway,
      cell(row.pinned),
      cell(row.good_through),
    ])
  }

  "\u{feff}{writer.take_text()}"
}

fn cell(date: Date?) -> Text { date.map(known => "{known}") else "" }
