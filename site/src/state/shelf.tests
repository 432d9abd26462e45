import test_tabs { BrowserTab, css, open_tab, wait }
import ../rules/helpers { dec, steady_office }
import ../steps { backup_rows, enter, morning_of, open_log, pick, start_log }

with test_tabs

const refusal =
  "This tab can’t change your logs until it’s reloaded, since one of its saves failed."

fn jan(day: Int) -> Int { dec(31 + day) }

fn rename_log(tab: BrowserTab) {
  pick(tab, "Rename this log…")
  tab.type("What’s being counted?", "Flood claims")
  tab.click("Rename")
}

fn close_sundays(tab: BrowserTab) {
  pick(tab, "Closed days…")
  tab.click("Sunday")
  tab.click("Save the closed days")
}

// The last two rows of the backup that a new tab gives.
fn last_saved() -> List<Text> {
  tab = open_tab("/")
  rows = backup_rows(tab)
  tab.close()
  rows.last_items(2)
}

test "a tab whose save has failed leaves another's figures, and works again once it's reloaded"
    with Clock = morning_of(jan(8)) {
  set_time_limit(120s)
  failed = open_log(steady_office(jan(7)))
  wait(1s)
  failed.set_storage_full(true)
  enter(failed, [("Thu, Jan 7", "81")])
  wait(1s)
  failed.set_storage_full(false)
  enter(open_tab("/"), [("Thu, Jan 7", "80"), ("Wed, Jan 6", "160")])
  others: List<Text> = ["2027-01-08,2027-01-06,160", "2027-01-08,2027-01-07,80"]
  wait(24h)

  enter(failed, [("Fri, Jan 8", "82")])
  expect last_saved() == others
  expect failed.has_text(css("dialog .alert"), refusal) and failed.value("Fri, Jan 8") == "82"
  failed.click("Close")
  rename_log(failed)
  expect last_saved() == others
  close_sundays(failed)
  expect last_saved() == others
  failed.click("Cancel")
  start_log(failed, "Fires")
  expect last_saved() == others
  expect backup_rows(failed).last() == "2027-01-08,2027-01-07,81"

  failed.reload()
  expect backup_rows(failed).last_items(2) == others and not failed.screen().contains(refusal)
  enter(failed, [("Fri, Jan 8", "82")])
  expect last_saved() == [others[1], "2027-01-09,2027-01-08,82"]
}
