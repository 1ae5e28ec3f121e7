// The same windows as the timeline, in a table to sort or take away.
import browser
import icons { Icon }
import locale
import time
import extra/data_table { column }
import ./clock
import ./desk
import ./rules/date_sheet { date_row, to_csv }
import ./words

live rows =
  desk.standing.entries.map(entry => date_row(desk.plan, entry, desk.standing.safety, clock.today))

live why_not_safe = desk.standing.safety.map(words.why_not_safe)

pub view DatesTable() {
  live safe_columns: List<data_table.Column> = if desk.standing.safety is none {
    []
  } else {
    [column("safe_earliest", "Safe from"), column("safe_latest", "Safe through")]
  }

  live columns: List<data_table.Column> = [
    column("name", "Step"), column("earliest", "Earliest"), column("latest", "Latest"),
    column("leeway", "Days of leeway"), column("pinned", "Pinned"),
    column("good_through", "Good through"),
  ]
  live table = data_table.table(@rows, row => "{row.id}", @columns + @safe_columns, is_paged: false)

  <data_table.Table table={@table} label="Dates" class="dates-table">
    view cell(row, field) {
      match field {
        "name" => <button class="link" on.click={desk.select(row.id)}>{row.name}</button>
        "earliest" => "{locale.date(row.earliest)}"
        "latest" => <DateCell date={row.latest} blank="No limit"/>
        "pinned" => <DateCell date={row.pinned}/>
        "good_through" => <DateCell date={row.good_through}/>
        "safe_earliest" => if row.safe_earliest is none {
          <span class="not-safe">{@why_not_safe else ""}</span>
        } else {
          <span class="safe"><DateCell date={row.safe_earliest}/></span>
        }
        "safe_latest" => if row.safe_earliest is not none {
          <span class="safe"><DateCell date={row.safe_latest} blank="No limit"/></span>
        }
        else => "{@table.cell_text(row, field)}"
      }
    }
  </data_table.Table>
}

view DateCell(date: time.Date?, blank: Str = "") {
  if date is some(known) { {locale.date(known)} } else { <span class="muted">{blank}</span> }
}

pub view DownloadDates() {
  <button
    class="small"
    on.click={Files.download(File([to_csv(@rows, @why_not_safe)], "{desk.plan.name}.csv"))}
  >
    <Icon name={icons.download}/>"Download CSV"
  </button>
}
