import test_tabs { BrowserTab, css, open_blank_tab, open_tab, wait }
import ../rules/helpers { jan, nov, oct }
import ../rules/offices { office, steady_office }
import ../steps {
  backup_rows, charted, enter, import_rows, morning_of, open_log, pick, start_log, table_lines,
}

with test_tabs

fn new_log() -> BrowserTab {
  tab = open_tab("/")
  start_log(tab, "Floods")
  tab
}

fn remarks(tab: BrowserTab) -> List<Text> {
  tab.texts(css(".remark")).filter(it => not it.is_empty())
}

test "the next morning's revisions leave the first morning as it was" {
  tab = new_log()
  enter(tab, [("Sun, Feb 28", "40"), ("Sat, Feb 27", "1,200")])
  wait(24h)
  enter(tab, [("Mon, Mar 1", "0"), ("Sun, Feb 28", "90")])
  tab.reload()
  expect charted(tab) == [
    "Sat, Feb 27: 1,200 reported, not firm",
    "Sun, Feb 28: 90 reported, not firm",
    "Mon, Mar 1: 0 reported, not firm",
  ]
  tab.click("Previous morning")
  expect charted(tab)
    == ["Sat, Feb 27: 1,200 reported, not firm", "Sun, Feb 28: 40 reported, not firm"]
}

test "a correction takes the place of today's figure, and can be undone" {
  tab = new_log()
  enter(tab, [("Sun, Feb 28", "400")])
  expect tab.is_visible("Correct today’s figures")
  enter(tab, [("Sun, Feb 28", "40")])
  expect charted(tab) == ["Sun, Feb 28: 40 reported, not firm"]
  tab.click("Undo")
  expect charted(tab) == ["Sun, Feb 28: 400 reported, not firm"]
}

test "a figure that's saved again unchanged isn't shown as corrected" {
  tab = new_log()
  enter(tab, [("Sun, Feb 28", "400"), ("Sat, Feb 27", "50")])
  enter(tab, [("Sun, Feb 28", "40"), ("Sat, Feb 27", "50")])
  expect tab.texts(css("#versions li")) == ["On Mar 1 50", "On Mar 1 50"]
  tab.click("Next day")
  expect tab.texts(css("#versions li")) == ["On Mar 1 corrected 400", "On Mar 1 40"]
}

test "an empty form or a bad figure saves nothing" {
  tab = new_log()
  enter(tab, [])
  expect tab.is_visible("Enter at least one figure.")
  tab.type("Sun, Feb 28", "12")
  tab.type("Sat, Feb 27", "4.5")
  tab.click("Save the figures")
  expect tab.is_visible("Nothing was saved. Mend the marked figures first.")
  expect remarks(tab) == ["Use a whole number, under a billion"]
  tab.click("Close")
  expect charted(tab).is_empty()
}

test "a half-filled form outlasts Escape, and doesn't follow to another log" {
  tab = new_log()
  tab.click("Enter today’s figures")
  tab.type("Sun, Feb 28", "12")
  tab.press("escape")
  tab.click("Enter today’s figures")
  expect tab.value("Sun, Feb 28") == "12"
  tab.press("escape")
  pick(tab, "The sample")
  tab.click("Enter today’s figures")
  expect tab.value("Sun, Feb 28") == ""
}

fn half_filled() -> BrowserTab {
  tab = new_log()
  tab.click("Enter today’s figures")
  tab.type("Sun, Feb 28", "12")
  wait(1s)
  tab
}

test "a half-filled form outlasts a look at another log" {
  tab = half_filled()
  tab.press("escape")
  pick(tab, "The sample")
  pick(tab, "Floods")
  tab.click("Enter today’s figures")
  expect tab.value("Sun, Feb 28") == "12"
}

test "the browser asks before a reload loses a half-filled form" {
  tab = half_filled()
  tab.reload()
  expect tab.browser_messages() == ["Leave site?"]
}

test "a form doesn't go on into the sample when another tab deletes its log" {
  tab = half_filled()
  other = open_tab("/")
  pick(other, "Delete this log…")
  other.click("Delete")
  wait(1s)
  expect tab.is_visible("Start your own log") and tab.count(css("dialog")) == 0
}

type Detour = save_in_sample | save_in_new_log | import_log | rename | next_day
type Ending = leave | save | erase

test "typed figures stay with their log, and the browser asks just while they're unsaved" {
  set_time_limit(120s)
  (detour, ending) = (each(Detour.all), each(Ending.all))
  tab = half_filled()
  tab.press("escape")
  var name = "Floods"
  match detour {
    :save_in_sample => {
      pick(tab, "The sample")
      enter(tab, [("Sat, Feb 27", "7")])
    }
    :save_in_new_log => {
      start_log(tab, "Fires")
      enter(tab, [("Sat, Feb 27", "7")])
    }
    :import_log => import_rows(tab, "morning,date,count\n2027-02-02,2027-02-01,5")
    :rename => {
      name = "Flood claims"
      pick(tab, "Rename this log…")
      tab.type("What’s being counted?", name)
      tab.click("Rename")
    }
    :next_day => wait(24h)
  }

  pick(tab, name)
  tab.click(css(".enter"))
  expect [tab.value("Sun, Feb 28"), tab.value("Sat, Feb 27")] == ["12", ""]
  match ending {
    :leave => tab.press("escape")
    :save => {
      tab.click("Save the figures")
      if detour is :next_day { tab.click("Save as today’s") }
    }
    :erase => tab.type("Sun, Feb 28", "")
  }

  wait(1s)
  tab.reload()
  expect tab.browser_messages().has("Leave site?") == (ending is :leave)
  expect charted(tab).has("Sun, Feb 28: 12 reported, not firm") == (ending is :save)
}

test "a form that's open over midnight keeps its dates, and is saved to the new morning" {
  tab = new_log()
  tab.click("Enter today’s figures")
  tab.type("Sun, Feb 28", "12")
  wait(24h)
  tab.click("Save the figures")
  tab.click("Save as today’s")
  expect tab.is_visible("Floods, as of Tuesday, Mar 2, 2027")
  expect charted(tab) == ["Sun, Feb 28: 12 reported, not firm"]
}

const question = "You began these figures on Mar 1. Are they still the latest today?"

// An office has 200 a day from January 24, and a fifth of that by the next morning. Monday's
// figures have been typed and not saved, and it's now Tuesday.
fn mondays_form_on_tuesday() -> BrowserTab {
  tab = open_log(office(List.filled(35, 200), percents: [20], days_back: 14, first_day: jan(24)))
  tab.click("Enter today’s figures")
  tab.type("Sun, Feb 28", "40")
  tab.type("Sat, Feb 27", "200")
  tab.click("Close")
  wait(24h)
  tab.click("Enter today’s figures")
  tab
}

test "yesterday's form isn't saved without a question, and so isn't a fall" {
  tab = mondays_form_on_tuesday()
  tab.click("Save the figures")
  expect tab.texts(css("h1")) == ["The recent dip is probably only reporting delay"]
  expect tab.is_visible(question)
}

test "yesterday's form asks at each try, and is saved to today's morning once it's confirmed" {
  tab = mondays_form_on_tuesday()
  tab.click("Save the figures")
  if each(true, false) { tab.click("Keep editing") } else { tab.press("escape") }
  expect not tab.is_visible(question) and tab.is_visible("Floods, as of Sunday, Feb 28, 2027")
  expect [tab.value("Sun, Feb 28"), tab.value("Sat, Feb 27")] == ["40", "200"]

  tab.type("Sun, Feb 28", "200")
  tab.click("Save the figures")
  expect tab.is_visible(question)
  tab.click("Save as today’s")
  enter(tab, [("Sat, Feb 27", "201")])
  pick(tab, "Download a backup (CSV)")
  expect tab.downloads()[0].text().lines().last_items(4) == [
    "2027-02-28,2027-02-27,40",
    "2027-03-02,2027-02-27,200",
    "2027-03-02,2027-02-28,200",
    "2027-03-02,2027-02-27,201",
  ]
}

test "the question names the first day, however long ago that was" {
  tab = open_tab("/")
  tab.click("Enter today’s figures")
  fill(tab, each(Filling.by_column, :as_unchanged))
  wait(24h)
  tab.type("Sun, Feb 28", "9")
  wait(24h)
  tab.click("Save the figures")
  expect tab.is_visible(question)
}

test "a question that's answered after midnight backdates nothing" {
  tab = half_filled()
  wait(24h)
  tab.click("Save the figures")
  wait(24h)
  tab.click("Save as today’s")
  expect tab.is_visible("Floods, as of Wednesday, Mar 3, 2027")
}

test "yesterday's form is refused without a question if a figure can't be read" {
  tab = half_filled()
  tab.type("Sat, Feb 27", "4.5")
  wait(24h)
  tab.click("Save the figures")
  expect tab.is_visible("Nothing was saved. Mend the marked figures first.")
  expect not tab.is_visible(question)
}

test "yesterday's form is refused without a question if the log has a later morning" {
  tab = open_tab("/")
  march_3 = `{"morning":20880,"figures":[{"day":20879,"count":5}]}`
  tab.store_file("logs/ahead", `{"name":"Floods","log":{"editions":[` + march_3 + "]}}")
  wait(1s)
  pick(tab, "Floods")
  tab.click("Enter today’s figures")
  tab.type("Sun, Feb 28", "12")
  wait(24h)
  tab.click("Save the figures")
  expect tab.is_visible("This device’s date is earlier than the figures’. Check its clock.")
  expect not tab.is_visible(question)
}

test "the question goes when another tab deletes the log, and nothing goes into the sample" {
  tab = half_filled()
  wait(24h)
  tab.click("Save the figures")
  expect tab.is_visible(question)
  other = open_tab("/")
  pick(other, "Delete this log…")
  other.click("Delete")
  wait(1s)
  expect tab.count(css("dialog")) == 0
  expect tab.is_visible("Storm damage claims, as of Sunday, Feb 28, 2027")
}

type Filling = by_typing | by_column | by_dates | as_unchanged | from_bulletin

fn fill(tab: BrowserTab, filling: Filling) {
  match filling {
    :by_typing => tab.type("Sat, Feb 27", "7")
    :by_column => tab.paste("Sat, Feb 27", "7\n8")
    :by_dates => tab.paste("Sat, Feb 27", "2027-02-26 8")
    :as_unchanged => tab.click("Mark the rest unchanged")
    :from_bulletin => tab.click("Fill in the sample’s bulletin")
  }
}

type Monday = left_blank | filled | filled_and_erased_on_tuesday

test "however a form is filled, it asks just when it has held figures since an earlier day" {
  set_time_limit(120s)
  (filling, monday) = (each(Filling.all), each(Monday.all))
  tab = open_tab("/")
  tab.click("Enter today’s figures")
  tab.click("Add today’s date")
  if monday is not :left_blank { fill(tab, filling) }
  wait(24h)
  if monday is :filled_and_erased_on_tuesday {
    for date in tab.texts(css(".line label")) {
      if not tab.value(date).is_empty() { tab.type(date, "") }
    }
  }

  fill(tab, filling)
  tab.click("Save the figures")
  expect tab.is_visible(question) == (monday is :filled)
  expect tab.has_text(css("#dateline"), "Tuesday, Mar 2") == (monday is not :filled)
}

test "a pasted column runs down the form, and each change is shown" {
  tab = new_log()
  tab.click("Enter today’s figures")
  tab.paste("Sat, Feb 27", "10\nn/a\n")
  expect tab.is_visible("Nothing was pasted. “n/a” isn’t a count.")
  tab.paste("Sat, Feb 27", "10\n20\n30\n")
  tab.click("Save the figures")
  tab.click("Correct today’s figures")
  tab.paste("Sun, Feb 28", "2027-02-26\t19\n2027-02-27\t15")
  tab.click("Mark the rest unchanged")
  expect remarks(tab) == ["+5", "Lower than before", "Unchanged"]
}

const newest_dates: [Str; 4] = ["Sun, Feb 28", "Sat, Feb 27", "Fri, Feb 26", "Thu, Feb 25"]

// What the first four fields hold after a paste in the first, if 5 had been typed in the second.
fn after_pasting(text: Str) -> List<Text> {
  tab = new_log()
  tab.click("Enter today’s figures")
  tab.type("Sat, Feb 27", "5")
  tab.paste("Sun, Feb 28", text)
  newest_dates.map(date => tab.value(date))
}

test "one pasted figure stays in its field" {
  expect after_pasting("1,204") == ["1,204", "5", "", ""]
}

test "a single pasted line goes to its date" {
  expect after_pasting("2027-02-26 97") == ["", "5", "97", ""]
}

test "a pasted column's only figure goes to its own row" {
  expect after_pasting("\n\n97\n") == ["", "", "97", ""]
}

test "a blank line among dated ones erases nothing" {
  expect after_pasting("2027-02-26 97\n\n2027-02-25 80") == ["", "5", "97", "80"]
}

test "the last pasted date can have a blank count" {
  expect after_pasting("2027-02-26\t97\n2027-02-25\t\n") == ["", "5", "97", ""]
}

test "two pasted columns aren't taken for one count" {
  tab = new_log()
  tab.click("Enter today’s figures")
  tab.paste("Sun, Feb 28", "2027-02-27,15\n2027-02-26,97,120")
  expect newest_dates.map(date => tab.value(date)) == ["", "", "", ""]
  expect tab.is_visible("Nothing was pasted. “97,120” could be one count or two.")
}

test "rows can be added for today and for older dates" {
  tab = new_log()
  tab.click("Enter today’s figures")
  tab.click("Add today’s date")
  tab.click("Add an earlier week")
  tab.type("Mon, Mar 1", "1")
  tab.type("Mon, Feb 8", "8")
  tab.click("Save the figures")
  expect charted(tab) == ["Mon, Feb 8: 8 reported, not firm", "Mon, Mar 1: 1 reported, not firm"]
}

test "a figure for today is too young to estimate" with Clock = morning_of(nov(30)) {
  tab = open_log(steady_office(nov(30)))
  tab.click("Correct today’s figures")
  tab.click("Add today’s date")
  tab.type("Mon, Nov 30", "5")
  tab.click("Save the figures")
  expect table_lines(tab)[0] == "Mon, Nov 30|5|||Too early to call||Nov 30"
  expect tab.texts(css("h1")) == ["Delay probably explains part of the recent dip"]
  tab.click(css("#chart .day:nth-of-type(49)"))
  expect tab.texts(css("#versions > p"))[0]
    .starts_with("There’s no estimate. Too few settled days were checked at this age.")
}

// The form's dates from top to bottom, without their weekdays.
fn listed(tab: BrowserTab) -> List<Text> { tab.texts(css(".line label")).map(it => "{it[5..]}") }

fn november(newest: Int, oldest: Int) -> List<Text> {
  List.filled_by(newest - oldest + 1, back => "Nov {newest - back}")
}

fn filled_in(tab: BrowserTab) -> List<Text> {
  tab.texts(css(".line label")).map(date => tab.value(date)).filter(it => not it.is_empty())
}

test "after the desk has been away, a column is refused until the form has all its dates"
    with Clock = morning_of(nov(30)) {
  tab = open_log(steady_office(nov(9)))
  tab.click("Enter today’s figures")
  expect listed(tab) == november(29, 16) + november(8, 7)
  column = ([100, 200, 240] + List.filled(18, 250)).map(count => "{count}")
  for size in [21, 15] {
    tab.paste("Sun, Nov 29", column[..size].join("\n"))
    expect tab.is_visible("Nothing was pasted. The form has no row for Nov 15.")
    expect filled_in(tab).is_empty()
  }

  tab.paste("Sun, Nov 29", column[..14].join("\n"))
  expect filled_in(tab) == column[..14] and tab.count(css("dialog .alert")) == 0
  tab.click("Add an earlier week")
  expect listed(tab) == november(29, 7)
  tab.paste("Sun, Nov 29", column.join("\n"))
  tab.click("Save the figures")
  expect backup_rows(tab).filter(row => row.starts_with("2026-11-30,"))
    == List.filled_by(21, i => "2026-11-30,2026-11-{(9 + i).zero_pad(2)},{column[20 - i]}")
}

test "an earlier week is the newest that the form lacks, even above an old date"
    with Clock = morning_of(nov(30)) {
  var editions = steady_office(nov(29))
  for edit saved in editions {
    if saved.morning > oct(6) { saved.figures.retain(it => it.day != oct(5)) }
  }

  tab = open_log(editions)
  tab.click("Enter today’s figures")
  expect listed(tab) == november(29, 16) + ["Oct 5"]
  tab.click("Add an earlier week")
  expect listed(tab) == november(29, 9) + ["Oct 5"]
  tab.click("Add an earlier week")
  expect listed(tab) == november(29, 2) + ["Oct 5"]
}

test "a total beside dated lines is refused, and a blank line isn't"
    with Clock = morning_of(nov(30)) {
  tab = open_log(steady_office(nov(29)))
  tab.click("Enter today’s figures")
  counts = [80, 160, 192, 200, 200, 200, 200].map(count => "{count}")
  week = List.filled_by(7, back => "2026-11-{29 - back}\t{counts[back]}").join("\n")
  is_first = each(false, true)
  tab.paste("Sun, Nov 29", if is_first { "\t1,232\n{week}" } else { "{week}\n\t1,232" })
  expect filled_in(tab).is_empty()
  expect tab.is_visible("Nothing was pasted. “1,232” has no date.")

  tab.paste("Sun, Nov 29", if is_first { "\t\n{week}" } else { "{week}\n\t" })
  expect filled_in(tab) == counts and tab.value("Mon, Nov 23") == "200"
}

test "of several faults among dated lines, the same one is told in any order"
    with Clock = morning_of(nov(30)) {
  tab = open_log(steady_office(nov(30)))
  tab.click("Correct today’s figures")
  lines = each("2026-11-29,97,120\n1232", "1232\n2026-11-29,97,120")
  tab.paste("Sun, Nov 29", lines)
  expect tab.is_visible("Nothing was pasted. “97,120” could be one count or two.")
  tab.paste("Sun, Nov 29", "{lines}\n2026-11-28,n/a")
  expect tab.is_visible("Nothing was pasted. “n/a” isn’t a count.")
}

test "a column is refused for its first fault, and can be pasted below a gap"
    with Clock = morning_of(nov(30)) {
  tab = open_log(steady_office(nov(9)))
  tab.click("Enter today’s figures")
  for (field, column, why) in [
    ("Mon, Nov 16", "7\nn/a", "The form has no row for Nov 15."),
    ("Mon, Nov 16", "n/a\n7", "“n/a” isn’t a count."),
    ("Sun, Nov 8", "7\n8\n9", "There are more figures than rows."),
  ] {
    tab.paste(field, column)
    expect tab.is_visible("Nothing was pasted. {why}")
  }

  tab.paste("Sun, Nov 8", "7\n8")
  expect [tab.value("Sun, Nov 8"), tab.value("Sat, Nov 7")] == ["7", "8"]
}

test "a pasted date with last year's number shows that year" with Clock = morning_of(jan(5)) {
  tab = new_log()
  tab.click("Enter today’s figures")
  tab.paste("Mon, Jan 4", "2026-01-04 80")
  expect tab.texts(css(".line label")).last() == "Sun, Jan 4, 2026"
  expect ["Sun, Jan 4, 2026", "Mon, Jan 4", "Thu, Dec 31"].map(date => tab.value(date))
    == ["80", "", ""]
}

test "two tabs with open forms both get their figures in" {
  first = new_log()
  second = open_tab("/")
  first.click("Enter today’s figures")
  first.type("Sun, Feb 28", "1")
  enter(second, [("Sat, Feb 27", "2")])
  first.click("Save the figures")
  expect charted(first).size == 2 and charted(second) == charted(first)
}

test "saving from a past morning goes to today, and Undo goes back" {
  tab = open_tab("/")
  tab.type("Morning", "3")
  tab.click("Enter today’s figures")
  tab.click("Fill in the sample’s bulletin")
  tab.click("Save the figures")
  expect tab.is_visible("Storm damage claims, as of Monday, Mar 1, 2027")
    and charted(tab).size == 49
  tab.click("Undo")
  expect tab.is_visible("Storm damage claims, as of Sunday, Feb 28, 2027")
}

test "Enter goes down a row, and then to the button" {
  tab = new_log()
  tab.click("Enter today’s figures")
  tab.type("Sun, Feb 28", "12")
  tab.press("enter")
  expect tab.is_focused("Sat, Feb 27")
  tab.press_in("Mon, Feb 15", "enter")
  expect tab.is_focused("Save the figures") and charted(tab).is_empty()
}

// The page reads the clock once a minute, and will next do so half a minute after midnight.
fn new_log_just_before_midnight() -> BrowserTab {
  tab = open_blank_tab()
  wait(15h - 30s)  // A test starts at 09:00.
  tab.visit("/")
  start_log(tab, "Floods")
  wait(28s)
  tab
}

test "a save just after midnight isn't backdated" {
  tab = new_log_just_before_midnight()
  tab.click("Enter today’s figures")
  tab.type("Sun, Feb 28", "12")
  wait(3s)
  expect tab.is_visible("Figures as of Monday, Mar 1, 2027")
  tab.click("Save the figures")
  expect tab.is_visible(question)
  tab.click("Save as today’s")
  expect tab.is_visible("Floods, as of Tuesday, Mar 2, 2027")
}

test "figures that are begun just after midnight aren't taken for yesterday's" {
  tab = new_log_just_before_midnight()
  enter(tab, [("Sat, Feb 27", "5")])
  tab.click("Correct today’s figures")
  wait(3s)
  filling = each(Filling.by_typing, :by_column, :as_unchanged)
  fill(tab, filling)
  expect tab.value("Sat, Feb 27") == if filling is :as_unchanged { "5" } else { "7" }
  tab.click("Save the figures")
  expect tab.is_visible("Floods, as of Tuesday, Mar 2, 2027")
}

test "a save can't be undone once midnight has passed" {
  tab = new_log_just_before_midnight()
  enter(tab, [("Sun, Feb 28", "12")])
  wait(3s)
  tab.click("Undo")
  expect tab.is_visible("That can no longer be undone.")
  expect tab.is_visible("Floods, as of Monday, Mar 1, 2027")
  expect charted(tab) == ["Sun, Feb 28: 12 reported, not firm"]
}

test "Undo leaves both saves if another tab has saved since" {
  first = new_log()
  second = open_tab("/")
  enter(first, [("Sun, Feb 28", "1")])
  enter(second, [("Sat, Feb 27", "2")])
  first.click("Undo")
  expect first.is_visible("That can no longer be undone.")
  expect charted(first)
    == ["Sat, Feb 27: 2 reported, not firm", "Sun, Feb 28: 1 reported, not firm"]
}
