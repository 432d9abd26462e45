import test_tabs { BrowserTab, css, open_tab, wait }
import ../rules/helpers { dec, jan, nov }
import ../rules/offices { steady_office }
import ../steps {
  backup_rows, enter, import_rows, morning_of, open_log, pick, start_log, table_lines,
}

with test_tabs

const why_locked =
  "This tab can’t change your logs until it’s reloaded, since one of its saves failed."

fn rename_log(tab: BrowserTab) {
  pick(tab, "Rename this log…")
  tab.type("What’s being counted?", "Flood claims")
  tab.click("Rename")
}

fn close_sundays(tab: BrowserTab) {
  pick(tab, "Closed days…")
  tab.click("Sunday")
  tab.click("Save the closed days")
}

// The last two rows of the backup that a new tab gives.
fn last_saved() -> List<Text> {
  tab = open_tab("/")
  rows = backup_rows(tab)
  tab.close()
  rows.last_items(2)
}

test "a tab whose save has failed leaves another's figures, and works again once it's reloaded"
    with Clock = morning_of(jan(8)) {
  set_time_limit(120s)
  failed = open_log(steady_office(jan(7), first_day: dec(28)))
  wait(1s)
  failed.set_storage_full(true)
  enter(failed, [("Thu, Jan 7", "81")])
  wait(1s)
  failed.set_storage_full(false)
  enter(open_tab("/"), [("Thu, Jan 7", "80"), ("Wed, Jan 6", "160")])
  others: List<Text> = ["2027-01-08,2027-01-06,160", "2027-01-08,2027-01-07,80"]
  wait(24h)

  enter(failed, [("Fri, Jan 8", "82")])
  expect last_saved() == others
  expect failed.has_text(css("dialog .alert"), why_locked) and failed.value("Fri, Jan 8") == "82"
  failed.click("Close")
  rename_log(failed)
  expect last_saved() == others
  close_sundays(failed)
  expect last_saved() == others
  failed.click("Cancel")
  start_log(failed, "Fires")
  expect last_saved() == others
  expect backup_rows(failed).last() == "2027-01-08,2027-01-07,81"

  failed.reload()
  expect backup_rows(failed).last_items(2) == others and not failed.screen().contains(why_locked)
  enter(failed, [("Fri, Jan 8", "82")])
  expect last_saved() == [others[1], "2027-01-09,2027-01-08,82"]
}

// Every way in which the page changes a saved log.
type Change = figures | closed_days | rename | start | import_log | delete

fn make(tab: BrowserTab, change: Change) {
  match change {
    :figures => enter(tab, [("Sun, Feb 28", "81")])
    :closed_days => close_sundays(tab)
    :rename => rename_log(tab)
    :start => start_log(tab, "Hail")
    :import_log => import_rows(tab, "morning,date,count\n2027-02-02,2027-02-01,5")
    :delete => {
      pick(tab, "Delete this log…")
      tab.click("Delete")
    }
  }

  wait(1s)
}

// Saves a log of one figure, as another tab would.
fn store_log(tab: BrowserTab, name: Str, count: Int) {
  edition = `{"morning":20877,"figures":[{"day":20876,"count":` + "{count}" + "}]}"
  tab.store_file("logs/{name}", `{"name":"` + name + `","log":{"editions":[` + edition + "]}}")
  wait(1s)
}

fn stored_logs(tab: BrowserTab) -> List<Text?> {
  ["Fires", "Storms"].map(name => tab.stored_file("logs/{name}")?.text())
}

// With Fires open, this change couldn't be saved. Another tab has since saved to both logs.
fn after_failing(change: Change) -> BrowserTab {
  tab = open_tab("/")
  store_log(tab, "Fires", 5)
  pick(tab, "Fires")
  tab.set_storage_full(true)
  make(tab, change)
  tab.set_storage_full(false)
  store_log(tab, "Fires", 160)
  store_log(tab, "Storms", 80)
  tab
}

fn says_why(tab: BrowserTab) -> Bool {
  tab.texts(css("dialog .alert, .toast")).any(it => it.contains(why_locked))
}

test "whichever save has failed, no later change reaches what another tab has saved" {
  set_time_limit(120s)

  // Deleting needs no room, so it can't be the one that fails.
  tab = after_failing(each(Change.all.filter(it => it is not :delete)))
  before = stored_logs(tab)
  pick(tab, "Storms")
  expect not says_why(tab)
  make(tab, each(Change.all))
  expect stored_logs(tab) == before
  expect says_why(tab)
}

test "undoing a save that has failed leaves what another tab has saved" {
  tab = after_failing(:figures)
  before = stored_logs(tab)
  tab.click("Undo")
  wait(1s)
  expect stored_logs(tab) == before
  expect says_why(tab)
}

test "a locked tab says so, and refuses yesterday's form without a question" {
  tab = after_failing(:rename)
  expect tab.texts(css("main .alert"))
    == ["{why_locked} To keep what wasn’t saved, download a backup first."]
  tab.click("Enter today’s figures")
  tab.type("Sun, Feb 28", "12")
  wait(24h)
  tab.click("Save the figures")
  expect says_why(tab) and tab.count(css("dialog")) == 1
}

test "a locked tab can still change the sample, which is never saved" {
  tab = after_failing(:rename)
  pick(tab, "The sample")
  make(tab, :figures)
  expect tab.is_visible("Storm damage claims, as of Monday, Mar 1, 2027") and not says_why(tab)
}

test "a locked tab tells of a form's own faults first" {
  tab = after_failing(:rename)
  enter(tab, [])
  expect tab.texts(css("dialog .alert")) == ["Enter at least one figure."]
  for (typed, why) in [("4.5", "Mend the marked figures first."), ("81", why_locked)] {
    tab.type("Sun, Feb 28", typed)
    tab.click("Save the figures")
    expect tab.texts(css("dialog .alert")) == ["Nothing was saved. {why}"]
  }
}

test "a saved log opens, and one that breaks the rules is only counted"
    with Clock = morning_of(nov(30)) {
  tab = open_tab("/")
  tab.store_file(
    "logs/floods",
    `{"name":"Floods","log":{"editions":[{"morning":20786,"figures":[{"day":20785,"count":80}]}],"markings":[{"morning":20787,"closed":{"weekdays":["sunday"],"closures":[{"first":20783,"last":20784}]}}]}}`,
  )
  tab.store_file(
    "logs/fires",
    `{"name":"Fires","log":{"editions":[{"morning":20786,"figures":[{"day":20787,"count":80}]}]}}`,
  )
  tab.reload()
  expect tab.is_visible("1 saved log couldn’t be read.")
  pick(tab, "Floods")
  expect tab.is_visible("Floods, as of Monday, Nov 30, 2026")
  expect table_lines(tab) == ["Sat, Nov 28|80|||Not firm||Nov 29"]
  expect tab.texts(css("#pace p")) == [
    "Nothing has been learned yet. Keep entering each date until its figure has held still for at least three open days. It takes seven such dates.",
  ]
}
