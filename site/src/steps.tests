// Steps that several page tests share. Their clock starts on Monday, March 1, 2027, unless they
// provide another.
import clock { FakeClock }
import test_tabs { BrowserTab, css, open_tab }
import ./rules/archive
import ./rules/calendar { Day }
import ./rules/helpers { log_of }
import ./rules/logbook { Edition }

pub fn pick(tab: BrowserTab, item: Str) {
  tab.click("Logs")
  tab.click(item)
}

pub fn start_log(tab: BrowserTab, name: Str) {
  pick(tab, "Start a new log…")
  tab.type("What’s being counted?", name)
  tab.click("Start the log")
}

// Each figure is a date's label and what's typed for it.
pub fn enter(tab: BrowserTab, figures: [(Str, Str)]) {
  tab.click(css(".enter"))
  for (date, count) in figures { tab.type(date, count) }
  tab.click("Save the figures")
}

// What the chart says of each of its days, from left to right.
pub fn charted(tab: BrowserTab) -> List<Text> {
  List.filled_by(tab.count(css("#chart .day")), i => {
    tab.attribute(css("#chart .day:nth-of-type({i + 1})"), "data-tip") else ""
  })
}

pub fn import_rows(tab: BrowserTab, rows: Str) {
  pick(tab, "Import past figures…")
  tab.type("What’s being counted?", "Floods")
  tab.paste("Rows of CSV", rows)
  tab.click("Import the rows")
}

// Opens a log of these editions, in which day 0 is January 1, 2027.
pub fn open_log(editions: [Edition], browser: Str = "tab") -> BrowserTab {
  tab = open_tab("/", browser: browser)
  import_rows(tab, archive.to_csv(log_of(editions)).replace("1970-", "2027-"))
  tab
}

// A clock that starts at 09:00 on this day.
pub fn morning_of(day: Day) -> FakeClock { FakeClock { ms: (Int(day) * 24 + 9) * 3_600_000 } }

pub fn backup_rows(tab: BrowserTab) -> List<Text> {
  pick(tab, "Download a backup (CSV)")
  file = tab.downloads().last() else panic("the backup was downloaded")
  file.text().lines()[1..].map(row => "{row}")
}
