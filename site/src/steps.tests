// Steps that several page tests share. Their clock starts on Monday, March 1, 2027, unless they
// provide another.
import clock { FakeClock }
import test_tabs { BrowserTab, css, open_tab }
import ./rules/archive
import ./rules/calendar { Day }
import ./rules/closed_days { ClosedDays }
import ./rules/helpers { marked }
import ./rules/logbook { Edition }

pub fn pick(tab: BrowserTab, item: Str) {
  tab.click("Logs")
  tab.click(item)
}

pub fn start_log(tab: BrowserTab, name: Str) {
  pick(tab, "Start a new log…")
  tab.type("What’s being counted?", name)
  tab.click("Start the log")
}

// Each figure is a date's label and what's typed for it.
pub fn enter(tab: BrowserTab, figures: [(Str, Str)]) {
  tab.click(css(".enter"))
  for (date, count) in figures { tab.type(date, count) }
  tab.click("Save the figures")
}

// What the chart says of each of its days, from left to right.
pub fn charted(tab: BrowserTab) -> List<Text> {
  List.filled_by(tab.count(css("#chart .day")), i => {
    tab.attribute(css("#chart .day:nth-of-type({i + 1})"), "data-tip") else ""
  })
}

pub fn import_rows(tab: BrowserTab, rows: Str) {
  pick(tab, "Import past figures…")
  tab.type("What’s being counted?", "Floods")
  tab.paste("Rows of CSV", rows)
  tab.click("Import the rows")
}

// Opens a log of these editions, whose closed days were changed on these mornings.
pub fn open_log(
  editions: [Edition],
  changes: [(Int, ClosedDays)] = [],
  browser: Str = "tab",
) -> BrowserTab {
  tab = open_tab("/", browser: browser)
  import_rows(tab, archive.to_csv(marked(editions, changes)))
  tab
}

pub fn shown_morning(tab: BrowserTab) -> Text { tab.texts(css(".slider strong"))[0] }

// The cells of a row in "Day by day".
pub data TableRow {
  date: Text,
  reported: Text,
  estimate: Text,
  range: Text,
  status: Text,
  on_the_week: Text,
  last_checked: Text,
}

// The rows on the table's open page, from top to bottom.
pub fn table_rows(tab: BrowserTab) -> List<TableRow> {
  tab.texts(css("#days tbody :is(td, th)")).chunks(7).map(cells => {
    [date, reported, estimate, range, status, on_the_week, last_checked] =
      cells else panic("a row has seven cells")
    TableRow { date, reported, estimate, range, status, on_the_week, last_checked }
  })
}

// The same rows, with a bar between their cells.
pub fn table_lines(tab: BrowserTab) -> List<Text> {
  table_rows(tab).map(
    it => [
      it.date,
      it.reported,
      it.estimate,
      it.range,
      it.status,
      it.on_the_week,
      it.last_checked,
    ].join("|")
  )
}

// A clock that starts at 09:00 on this day.
pub fn morning_of(day: Day) -> FakeClock { FakeClock { ms: (Int(day) * 24 + 9) * 3_600_000 } }

pub fn backup_rows(tab: BrowserTab) -> List<Text> {
  pick(tab, "Download a backup (CSV)")
  file = tab.downloads().last() else panic("the backup was downloaded")
  file.text().lines()[1..].map(row => "{row}")
}
