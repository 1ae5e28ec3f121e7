// A plan's dates as rows, for the table and for a spreadsheet.
import csv
import fields
import time { Date }
import ./agenda { Entry }
import ./plan { Day, Plan, StepId, date_of }
import ./safety { Safety }

pub data DateRow {
  id: StepId,
  name: Text,
  earliest: Date,
  latest: Date?,
  leeway: Int?,  // The days between those two.
  pinned: Date?,
  good_through: Date?,
  safe_earliest: Date?,
  safe_latest: Date?,
}

pub DateRow is fields.Fields

pub fn date_row(plan: Plan, entry: Entry, safety: Safety?, today: Day) -> DateRow {
  (step, window) = (entry.step, entry.window)
  safe = safety?.entry(step.id)
  DateRow {
    id: step.id,
    name: step.details.name,
    earliest: Date.from_day_number(window.earliest),
    latest: date_of(window.latest),
    leeway: window.latest.map(day => day - window.earliest),
    pinned: date_of(step.pin),
    good_through: date_of(plan.good_through(step, today)),
    safe_earliest: date_of(safe?.window.earliest),
    safe_latest: date_of(safe?.window.latest),
  }
}

// It begins with a byte-order mark, without which Excel garbles accents. `why_not_safe` stands in
// for a safe window that's missing, and without it there are no columns for those.
pub fn to_csv(rows: [DateRow], why_not_safe: Text?) -> Text {
  var writer = csv.Writer.for_people(',')
  var titles: List<Text> = [
    "Step", "Earliest", "Latest", "Days of leeway", "Pinned", "Good through",
  ]
  if why_not_safe is not none { titles += ["Safe from", "Safe through"] }
  writer.write_row(titles)
  for row in rows {
    leeway = row.leeway.map(days => "{days}") else ""
    var cells: List<Text> = [
      row.name,
      cell(row.earliest),
      cell(row.latest),
      leeway,
      cell(row.pinned),
      cell(row.good_through),
    ]
    if why_not_safe is some(reason) {
      cells.push(if row.safe_earliest is none { reason } else { cell(row.safe_earliest) })
      cells.push(cell(row.safe_latest))
    }

    writer.write_row(cells)
  }

  "\u{feff}{writer.take_text()}"
}

fn cell(date: Date?) -> Text { date.map(known => "{known}") else "" }
