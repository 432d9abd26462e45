import test_tabs { BrowserTab, css, open_blank_tab, open_tab }
import ./rules/calendar { short_date, weekday_date }
import ./rules/helpers { jan, nov }
import ./rules/logbook { max_count }
import ./rules/offices { office }
import ./steps { charted, enter, morning_of, open_log, pick, start_log, table_lines }

with test_tabs

test "a first visit shows the sample's dip, and the note can be copied" {
  tab = open_tab("/")
  expect tab.texts(css("h1")) == ["The recent dip is probably only reporting delay"]
  expect tab.count(css("#chart .day")) == 48
  tab.click("Copy the note")
  copied = tab.copied() else ""
  expect tab.texts(css("#dateline, h1, aside p")).count(part => copied.contains(part)) == 5
}

// The dates are a Monday, New Year's Day and the day after a leap day.
test "README.md's example runs as shown on any date" {
  today = each(nov(30), jan(1), jan(1) + 425)
  with Clock = morning_of(today) {
    tab = open_tab("/")
    tab.click("Enter today’s figures")
    tab.click("Fill in the sample’s bulletin")
    tab.click("Save the figures")
    expect tab.texts(css("h1")) == ["The recent dip is probably only reporting delay"]
    expect tab.has_text(
      css("#firm-note"),
      "Figures are firm through {short_date(today - 6, today)}.",
    )
    expect tab.has_text(css("#recent-note"), "The last seven firm days averaged 200.")
    expect table_lines(tab)[0]
      .starts_with("{weekday_date(today - 1, today)}|64|≈ 269|217–328|Probably delay|")
  }
}

test "a phone gets three weeks, and nothing sticks out" {
  tab = open_tab("/")
  tab.resize(360, 740)
  expect tab.count(css("#chart .day")) == 21
  expect not tab.overflows_horizontally(css("html"))
  tab.click("Enter today’s figures")
  expect not tab.overflows_horizontally(css(".lines"))
}

test "three years of the largest counts can be shown" {
  set_time_limit(120s)
  editions = office(List.filled(1100, max_count), percents: [1, 50], days_back: 14)
  tab = open_log(editions)
  tab.click("Previous morning")
  expect tab.texts(css(".count-label")) == ["0", "200M", "400M", "600M", "800M", "1000M"]
  expect tab.texts(css("#days .estimated"))[0] == "≈ 999,999,900"
}

fn open_in(zone: Str) -> BrowserTab {
  tab = open_blank_tab()
  tab.set_time_zone(zone)
  tab.visit("/")
  tab
}

test "a device whose date has gone back can't rewrite the past" {
  a_day_ahead = open_in("Pacific/Kiritimati")
  start_log(a_day_ahead, "Floods")
  enter(a_day_ahead, [("Fri, Feb 26", "10")])
  tab = open_in("Pacific/Pago_Pago")
  enter(tab, [("Fri, Feb 26", "20")])
  expect tab.is_visible("This device’s date is earlier than the figures’. Check its clock.")
  tab.click("Close")
  expect charted(tab) == ["Fri, Feb 26: 10 reported, not firm"]
}

test "a device whose date has gone back can't change the closed days" {
  a_day_ahead = open_in("Pacific/Kiritimati")
  start_log(a_day_ahead, "Floods")
  enter(a_day_ahead, [("Fri, Feb 26", "10")])
  tab = open_in("Pacific/Pago_Pago")
  pick(tab, "Closed days…")
  tab.click("Sunday")
  tab.click("Save the closed days")
  expect tab.is_visible(
    "Nothing was saved. This device’s date is earlier than the log’s last morning. Check its clock."
  )
  pick(a_day_ahead, "Closed days…")
  expect not a_day_ahead.is_checked("Sunday")
}

test "random use doesn't break the page" {
  set_time_limit(120s)
  open_tab("/").run_random_steps(150)
}
