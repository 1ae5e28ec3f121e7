// The same windows as the timeline, in a table to sort or take away.
import browser
import icons { Icon }
import locale
import time
import extra/data_table { column }
import ./clock
import ./desk
import ./rules/date_sheet { date_row, to_csv }

live rows = desk.entries.map(entry => date_row(desk.plan, entry, clock.today))

pub view DatesTable() {
  live columns = [
    column("name", "Step"), column("earliest", "Earliest"), column("latest", "Latest"),
    column("leeway", "Days of leeway"), column("pinned", "Pinned"),
    column("good_through", "Good through"),
  ]
  live table = data_table.table(@rows, row => "{row.id}", @columns, is_paged: false)

  <data_table.Table table={@table} label="Dates" class="dates-table">
    view cell(row, field) {
      match field {
        "name" => <button class="link" on.click={desk.select(row.id)}>{row.name}</button>
        "earliest" => "{locale.date(row.earliest)}"
        "latest" => <DateCell date={row.latest} blank="No limit"/>
        "pinned" => <DateCell date={row.pinned}/>
        "good_through" => <DateCell date={row.good_through}/>
        else => "{@table.cell_text(row, field)}"
      }
    }
  </data_table.Table>
}

view DateCell(date: time.Date?, blank: Str = "") {
  if date is some(known) { {locale.date(known)} } else { <span class="muted">{blank}</span> }
}

pub view DownloadDates() {
  <button class="small" on.click={Files.download(File([to_csv(@rows)], "{desk.plan.name}.csv"))}>
    <Icon name={icons.download}/>"Download CSV"
  </button>
}
