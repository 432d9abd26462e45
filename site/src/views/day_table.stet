import browser
import icons { Icon }
import extra/data_table { column }
import ../rules/calendar { Day, date_of, short_date, weekday_date }
import ../rules/day_rows { DayRow, rows_for }
import ../rules/on_the_week { change_in_words }
import ../rules/outlook { Outlook }

pub view DayTable(name: Str, outlook: Outlook) {
  var query = data_table.Query { page_size: 10 }

  live rows = rows_for(outlook)
  live columns = [
    column("date", "Date"),
    column("reported", "Reported"),
    column("estimate", "Estimate"),
    column("estimate_low", "Likely range", sortable: false),
    column("status", "Status"),
    column("change_on_week", "On the week"),
    column("last_checked", "Last checked"),
  ]
  live table = data_table.table(
    @rows,
    row => "{row.date}",
    @columns,
    @query,
    default_sort: "-date",
    on.query: @query = value,
  )

  fn download() {
    Files.download(File([day_rows.to_csv(@rows)], "{name} as of {date_of(outlook.morning)}.csv"))
  }

  <section id="days" class="panel">
    <header>
      <h2>"Day by day"</h2>
      <button class="ghost small" on.click={download()}>
        <Icon name={icons.download}/>"Download the table"
      </button>
    </header>
    <data_table.Table table={@table} label="Day by day" cards={false} class="pin-first">
      view cell(row, field) {
        <Cell row={row} field={field} morning={outlook.morning}/>
      }
    </data_table.Table>
    <data_table.Footer table={@table}/>
  </section>
}

view Cell(row: DayRow, field: Text, morning: Day) {
  match field {
    "date" => "{weekday_date(row.date.day_number(), morning)}"
    "reported" => "{row.reported.with_commas()}"
    "estimate" => if row.estimate is some(likely) {
      <span class="estimated">"≈ {likely.with_commas()}"</span>
    }
    "estimate_low" => if row.estimate_low is some(low) and row.estimate_high is some(high) {
      <span class="estimated">"{low.with_commas()}–{high.with_commas()}"</span>
    }
    "status" => "{row.status}"
    "change_on_week" => if row.change_on_week is some(percent) { "{change_in_words(percent)}" }
    else => "{short_date(row.last_checked.day_number(), morning)}"
  }
}
