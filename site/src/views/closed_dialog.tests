import test_tabs { BrowserTab, css, open_tab, wait }
import ../rules/archive
import ../rules/helpers { dec, log_of, nov }
import ../rules/offices { holiday_office, weekday_office }
import ../steps {
  enter, import_rows, morning_of, open_log, pick, shown_morning, start_log, table_lines,
}

with test_tabs, Clock = morning_of(nov(24))

const only_delay = "The recent dip is probably only reporting delay"
const false_fall = "The count fell 45% in the week to Nov 28"

fn add_closure(tab: BrowserTab, first: Str, last: Str) {
  tab.click("Add a closure")
  number = tab.count(css(".closure"))
  tab.type("First date of closure {number}", first)
  tab.type("Last date of closure {number}", last)
}

fn save(tab: BrowserTab) { tab.click("Save the closed days") }

fn mark_weekends(tab: BrowserTab) {
  pick(tab, "Closed days…")
  for weekday in ["Saturday", "Sunday"] { tab.click(weekday) }
  save(tab)
}

fn headline(tab: BrowserTab) -> Text { tab.texts(css("h1"))[0] }

fn words(tab: BrowserTab) -> List<Text> {
  tab.texts(css("#dateline, h1, aside p, .panel, .legend"))
}

test "ticking weekends changes today's view, and not yesterday's" {
  tab = open_log(weekday_office(nov(24)))
  expect table_lines(tab)[1] == "Sun, Nov 22|100|≈ 125|125–200|Too early to call||Nov 24"
  tab.click("Previous morning")
  yesterday = words(tab)
  mark_weekends(tab)
  expect shown_morning(tab) == "Tue, Nov 24" and headline(tab) == only_delay
  expect tab.texts(css("#pace li")) == [
    "After 1 open day 50% (50–50)",
    "After 2 open days 80% (80–80)",
    "After 3 open days settled",
  ]
  expect table_lines(tab)[..5] == [
    "Mon, Nov 23|100|≈ 200|200–200|Probably delay||Nov 24",
    "Sun, Nov 22|100|≈ 200|200–200|Probably delay||Nov 24",
    "Sat, Nov 21|100|≈ 200|200–200|Probably delay||Nov 24",
    "Fri, Nov 20|160|≈ 200|200–200|Probably delay||Nov 24",
    "Thu, Nov 19|200|||Firm|level|Nov 24",
  ]
  expect tab.texts(css("#record li"))[0] == "Nov 13 ≈ 125 firm at 200"
  tab.click("Previous morning")
  expect words(tab) == yesterday
  tab.click("Correct today’s figures")
  dates = tab.texts(css(".line label"))
  expect dates.size == 20 and dates[0] == "Mon, Nov 23" and dates[19] == "Wed, Nov 4"
}

// The views of the last three mornings, newest first.
fn last_mornings(tab: BrowserTab) -> List<List<Text>> {
  List.filled_by(3, _ => {
    seen = words(tab)
    tab.click("Previous morning")
    seen
  })
}

test "each change has a morning of its own, even after a reload or an import"
    with Clock = morning_of(dec(1)) {
  set_time_limit(120s)
  tab = open_log(holiday_office(nov(30)))
  pick(tab, "Closed days…")
  add_closure(tab, "2026-11-26", "2026-11-29")
  save(tab)
  expect shown_morning(tab) == "Tue, Dec 1" and headline(tab) == only_delay
  expect tab.texts(css("#firm-note, #recent-note")) == [
    "Figures are firm through Nov 24. Reports for Nov 25–29 are still coming in.",
    "The last seven firm days averaged 199. Late reports should lift Nov 25 to about that level or above. The office was closed on Nov 26–29.",
  ]
  expect table_lines(tab)[0] == "Sun, Nov 29|0|||Office closed||Nov 30"
  expect tab.is_visible("Enter today’s figures")
  first_of_december = words(tab)
  tab.click("Next day")
  expect tab.has_text(
    css("#versions"),
    "There’s no estimate. The office was closed, so its reports are still waiting.",
  )

  wait(24h)
  pick(tab, "Closed days…")
  expect tab.value("Last date of closure 1") == "2026-11-29"
  tab.click("Remove closure 1")
  save(tab)
  wait(24h)
  pick(tab, "Closed days…")
  save(tab)
  expect shown_morning(tab) == "Wed, Dec 2" and tab.count(css("dialog")) == 0
  seen = last_mornings(tab)
  expect seen[0].has(false_fall) and seen[1] == first_of_december and seen[2].has(false_fall)

  tab.reload()
  expect last_mornings(tab) == seen
  pick(tab, "Download a backup (CSV)")
  other = open_tab("/", browser: "other")
  import_rows(other, tab.downloads()[0].text())
  expect last_mornings(other) == seen
}

test "impossible closed days are refused, and no other log is affected"
    with Clock = morning_of(nov(30)) {
  set_time_limit(120s)
  tab = open_log(holiday_office(nov(30)))
  pick(tab, "Rename this log…")
  tab.type("What’s being counted?", "Fires")
  tab.click("Rename")
  import_rows(tab, archive.to_csv(log_of(holiday_office(nov(30)))))
  before = words(tab)

  pick(tab, "Closed days…")
  for weekday in Weekday.all { tab.click(weekday.label) }
  save(tab)
  expect tab.is_visible(
    "Nothing was saved. The office has to be open on at least one day of the week."
  )
  for weekday in Weekday.all { tab.click(weekday.label) }
  for (first, last, why) in [
    ("2026-11-29", "2026-11-26", "A closure can’t end before it starts. Mend closure 1."),
    ("2026-12-01", "2027-01-30", "A closure can’t last over 60 days. Mend closure 1."),
    ("2026-12-01", "", "Closure 1 needs a first and a last date."),
  ] {
    expect tab.count(css(".alert")) == 0
    add_closure(tab, first, last)
    save(tab)
    expect tab.texts(css(".alert")) == ["Nothing was saved. {why}"]
    tab.click("Remove closure 1")
  }

  tab.click("Cancel")
  expect words(tab) == before

  pick(tab, "Closed days…")
  add_closure(tab, "2026-12-01", "2027-01-29")
  tab.click("Add a closure")
  save(tab)
  expect shown_morning(tab) == "Mon, Nov 30" and headline(tab) == false_fall
  expect tab.has_text(css("#pace"), "After 2 open days")
  pick(tab, "Closed days…")
  add_closure(tab, "2026-11-26", "2026-11-28")
  add_closure(tab, "2026-11-28", "2026-11-29")
  tab.click("Remove closure 1")
  expect tab.value("First date of closure 1") == "2026-11-26"
  save(tab)
  expect headline(tab) == only_delay and tab.has_text(css("aside"), "closed on Nov 26–29.")
  pick(tab, "Fires")
  expect headline(tab) == false_fall and not tab.screen().contains("open day")
}

test "a log without figures has no closed days, and the sample's aren't kept" {
  tab = open_tab("/")
  mark_weekends(tab)
  expect tab.has_text(css("#pace"), "open day")
  tab.reload()
  expect not tab.has_text(css("#pace"), "open day")
  start_log(tab, "Floods")
  tab.click("Logs")
  expect tab.is_visible("Rename this log…") and not tab.is_visible("Closed days…")
}

test "closed days outlast the undoing of a log's only figures" {
  tab = open_tab("/")
  start_log(tab, "Floods")
  enter(tab, [("Sun, Nov 22", "5")])
  mark_weekends(tab)
  tab.click("Undo")
  expect headline(tab) == "Floods"
  wait(24h)
  enter(tab, [("Sun, Nov 22", "5")])
  tab.click("Previous morning")
  expect shown_morning(tab) == "Tue, Nov 24" and tab.count(css("#chart .day")) == 0
  expect tab.texts(css("#firm-note")) == ["No day is firm yet."]
}

test "a save just after midnight goes to the new day" {
  tab = open_log(weekday_office(nov(24)))
  wait(15h - 30s)
  tab.reload()
  wait(40s)
  mark_weekends(tab)
  expect shown_morning(tab) == "Wed, Nov 25"
}

test "two tabs can't undo each other's closed days unseen" {
  (first, second) = (open_log(weekday_office(nov(24))), open_tab("/"))
  pick(first, "Closed days…")
  mark_weekends(second)
  expect first.is_checked("Sunday")
  first.click("Friday")
  save(first)
  pick(second, "Closed days…")
  expect ["Friday", "Saturday", "Sunday"].all(weekday => second.is_checked(weekday))
  pick(first, "Delete this log…")
  first.click("Delete")
  expect second.count(css("dialog")) == 0
}
