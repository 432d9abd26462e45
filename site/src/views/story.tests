import test_tabs { css, wait }
import ../rules/helpers { dec, edition, jan, last_seasons_dates, nov, oct, weekends }
import ../rules/offices {
  last_season, office, quick_office, steady_office, thanksgiving, with_total,
}
import ../steps { charted, enter, morning_of, open_log, pick, table_lines, table_rows }

with test_tabs

test "a past morning looks just as it would if the log had ended there" {
  set_time_limit(120s)
  editions = office(List.filled(18, 100) + List.filled(6, 5000), first_day: jan(1))
    + [edition(jan(26), [(jan(3), 900)])]
  mornings = each(3, 18)
  (then, now) = (open_log(editions[..mornings]), open_log(editions, browser: "other"))
  now.type("Morning", "{mornings - 1}")
  shown = css("hgroup, aside, #chart text, .panel")
  expect now.texts(shown) == then.texts(shown)
  expect charted(now) == charted(then) and charted(now).size == mornings
}

test "a fall is announced only once its days are firm" {
  tab = open_log(office(List.filled(18, 100) + [25, 25, 25, 25], first_day: jan(1)))
  expect tab.texts(css("#trend-note"))
    == ["On firm days the count fell 22%: 700 for Jan 7–13, then 549 for Jan 14–20."]
  tab.type("Morning", "19")
  expect tab.texts(css("h1")) == ["It’s too early to call the recent dip"]
  expect not tab.screen().contains("fell")
}

test "a rise is given its percentage, and isn't the headline" with Clock = morning_of(nov(30)) {
  tab = open_log(with_total(steady_office(nov(30)), 300, day => day >= nov(21)))
  expect tab.texts(css("h1, #trend-note")) == [
    "The recent dip is probably only reporting delay",
    "On firm days the count rose 49%: 1,400 for Nov 14–20, then 2,088 for Nov 21–27.",
  ]
  expect table_rows(tab)[2..4].map(row => "{row.date}|{row.on_the_week}")
    == ["Fri, Nov 27|up 44%", "Thu, Nov 26|up 50%"]
}

test "the note and the table both round half a percent away from 0"
    with Clock = morning_of(nov(30)) {
  (total, headline, trend, change) = each(
    (175, "The count fell 13% in the week to Nov 29", "fell 13%", "down 13%"),
    (225, "The latest figures are firm", "rose 13%", "up 13%"),
  )
  tab = open_log(with_total(steady_office(nov(30), percents: []), total, day => day >= nov(23)))
  expect tab.texts(css("h1")) == [headline]
  expect tab.texts(css("#trend-note"))[0].starts_with("On firm days the count {trend}")
  expect table_rows(tab)[..7].all(row => row.on_the_week == change)
}

test "a real fall heads the page, the copied note and the downloaded chart" {
  tab = open_log(quick_office(dec(4), later_total: 100))
  headline = "The count fell 50% in the week to Dec 2"
  expect tab.texts(css("h1")) == [headline]
  expect tab.has_text(
    css("#recent-note"),
    "Late reports should lift Dec 3 to about that level or above.",
  )
  tab.click("Copy the note")
  expect (tab.copied() else "").starts_with(
    "Floods, as of Friday, Dec 4, 2026: {headline}. Figures"
  )
  tab.click("Download the chart")
  expect tab.downloads()[0].text().contains(">{headline}</text>")
}

test "last season's fall is given its year, until the slider goes back to it"
    with Clock = morning_of(nov(30)) {
  tab = open_log(last_season())
  enter(tab, [("Sun, Nov 29", "120")])
  headline = "The count fell 50% in the week to Nov 22, 2025"
  expect tab.texts(css("h1, #firm-note, #trend-note")) == [
    headline,
    "Figures are firm through Nov 22, 2025. Reports for Nov 23–24, 2025 and Nov 29 are still coming in.",
    "On firm days the count fell 50%: 1,400 for Nov 9–15, 2025, then 696 for Nov 16–22, 2025.",
  ]
  tab.click("Copy the note")
  expect (tab.copied() else "").starts_with("Floods, as of Monday, Nov 30, 2026: {headline}. ")
  tab.click("Download the chart")
  expect tab.downloads()[0].text().contains(">{headline}</text>")
  expect table_rows(tab)[..2].map(row => "{row.date}|{row.last_checked}")
    == ["Sun, Nov 29|Nov 30", "Mon, Nov 24, 2025|Nov 25, 2025"]

  tab.click("Previous morning")
  expect tab.texts(css("h1")) == ["The count fell 50% in the week to Nov 22"]
}

test "a date has its year once it's over 300 days old" with Clock = morning_of(oct(1) - 13) {
  tab = open_log(last_season())
  if each(false, true) {
    wait(24h)
    enter(tab, [("Fri, Sep 18", "120")])
    expect tab.texts(css("h1")) == ["The count fell 50% in the week to Nov 22, 2025"]
  } else {
    enter(tab, [("Thu, Sep 17", "120")])
    expect tab.texts(css("h1")) == ["The count fell 50% in the week to Nov 22"]
  }
}

test "everywhere but on the axis, a date has its year just when it's over 300 days old" {
  set_time_limit(120s)

  // The mornings are in 2026, on July 20, August 29, September 14 and September 30.
  morning = oct(1) - each(73, 33, 17, 1)
  tab = open_log(last_season(), changes: [(morning, weekends())])
  tab.click(css("#chart .day:nth-of-type(40)"))
  axis = tab.texts(css(".day-label"))
  expect axis[..2] == ["Oct 13", "Oct 20"]
  shown = tab.screen().replace(axis.join(" "), "")
  dates = last_seasons_dates("{shown} {charted(tab).join(" ")}")
  expect dates.size > 80
  expect dates.filter(((day, has_year)) => has_year != (morning - day > 300)).is_empty()
}

test "a holiday's mornings are kept and shown, and its zeros aren't firm" {
  tab = open_log(thanksgiving(dec(1)))
  expect not tab.screen().contains("No figure has changed")
  tab.click("Previous morning")
  expect tab.texts(css("#dateline, #firm-note, #trend-note")) == [
    "Floods, as of Monday, Nov 30, 2026",
    "Figures are firm through Nov 24. Reports for Nov 25–29 are still coming in. No figure has changed since Nov 26.",
    "On firm days the count shows no clear change: 1,400 for Nov 11–17, then 1,394 for Nov 18–24.",
  ]
  expect charted(tab).last_items(4)[0] == "Thu, Nov 26: 0 reported, not firm"
  expect table_lines(tab)[..6] == [
    "Sun, Nov 29|0|||Too early to call||Nov 30",
    "Sat, Nov 28|0|||Too early to call||Nov 30",
    "Fri, Nov 27|0|||Too early to call||Nov 30",
    "Thu, Nov 26|0|||Too early to call||Nov 30",
    "Wed, Nov 25|170|≈ 200|200–200|Probably delay||Nov 30",
    "Tue, Nov 24|194|||Firm|down 3%|Nov 30",
  ]
  tab.click("Next day")
  expect tab.has_text(css("#versions"), "It was entered only on mornings when no figure changed.")
  expect tab.texts(css("#versions li"))
    == ["On Nov 27 0", "On Nov 28 0", "On Nov 29 0", "On Nov 30 0"]
  pick(tab, "Download a backup (CSV)")
  expect tab.downloads()[0].text().lines().has("2026-11-30,2026-11-29,0")
}
