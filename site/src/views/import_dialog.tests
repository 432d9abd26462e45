import test_tabs { css, open_tab }
import ../rules/helpers { nov }
import ../steps { charted, import_rows, morning_of, pick, start_log }

with test_tabs

test "a backup has the whole log, wherever the slider is, and can be imported" {
  tab = open_tab("/")
  chart = charted(tab)
  tab.type("Morning", "2")
  pick(tab, "Download a backup (CSV)")
  backup = tab.downloads()[0]
  expect backup.name == "Storm damage claims.csv"
  tab.add_file("Restored.csv", "text/csv", backup.body)
  pick(tab, "Import past figures…")
  tab.drop_files(css(".drop-zone"), ["Restored.csv"])
  expect tab.is_visible("Restored, as of Sunday, Feb 28, 2027") and tab.count(css("dialog")) == 0
  expect charted(tab) == chart
}

test "a bad row is named, and nothing is imported until it's mended" {
  tab = open_tab("/")
  import_rows(tab, "morning,date,count\n2027-02-02,2027-02-01,5\n2027-03-02,2027-02-01,9")
  expect tab.is_visible("Nothing was imported. Line 3: 2027-03-02 hasn’t happened yet.")
  tab.type("Rows of CSV", tab.value("Rows of CSV").replace("03-02", "02-03"))
  tab.click("Import the rows")
  expect charted(tab) == ["Mon, Feb 1: 9 reported, not firm"]
  tab.click("Logs")
  expect tab.texts(css("[role=menuitemradio]")) == ["Floods", "The sample"]
}

test "a file that isn't text is refused" {
  tab = open_tab("/")
  tab.add_file("claims.xlsx", "application/zip", [0xff, 0xfe, 0x80])
  pick(tab, "Import past figures…")
  tab.drop_files(css(".drop-zone"), ["claims.xlsx"])
  expect tab.is_visible("That file isn’t text. Save it as CSV first.")
}

test "rows without the three columns are refused" {
  tab = open_tab("/")
  import_rows(tab, "morning,day,count\n2026-11-29,2026-11-28,5")
  expect tab.is_visible(
    "Nothing was imported. The first line has to name the columns morning, date and count."
  )
}

test "a file of over 5 MB is refused" {
  set_time_limit(120s)
  tab = open_tab("/")
  tab.add_file("claims.csv", "text/csv", "x".repeat(5_000_001).bytes)
  pick(tab, "Import past figures…")
  tab.type(css("input[type=file]"), "claims.csv")
  expect tab.is_visible("That file is over 5 MB. Keep just the recent dates from each morning.")
}

test "rows may be parted by semicolons, and the log needs no name"
    with Clock = morning_of(nov(30)) {
  tab = open_tab("/")
  pick(tab, "Import past figures…")
  tab.paste("Rows of CSV", "morning;date;count\n2026-11-29;2026-11-28;1,204")
  tab.click("Import the rows")
  expect tab.is_visible("Imported log, as of Sunday, Nov 29, 2026")
  expect charted(tab) == ["Sat, Nov 28: 1,204 reported, not firm"]
}

test "an import fills an empty log, and never replaces one that has figures" {
  tab = open_tab("/")
  start_log(tab, "Fires")
  tab.click("Import old bulletins")
  tab.paste("Rows of CSV", example)
  tab.click("Import the rows")
  import_rows(tab, "morning,date,count\n2027-02-02,2027-02-01,5")
  tab.click("Logs")
  expect tab.texts(css("[role=menuitemradio]")) == ["Fires", "Floods", "The sample"]
  tab.click("Fires")
  expect charted(tab) == ["Mon, Jan 4: 97 reported, not firm", "Tue, Jan 5: 51 reported, not firm"]
}
