import test_tabs { BrowserTab, css, open_tab, wait }
import ../rules/helpers { dec, edition, jan, last_seasons_dates, nov, oct, shut, weekends }
import ../rules/offices {
  entered_as, last_season, office, quick_office, thanksgiving, uneven_office, weekday_office,
}
import ../steps { charted, enter, morning_of, open_log, pick, table_lines, table_rows }

with test_tabs

// The counts at the bottom and the top of a shape, measured against the drawn axis of 0 to 200.
fn measured(tab: BrowserTab, selector: Str) -> (Int, Int) {
  grid = tab.bounding_boxes(css("#chart .grid")).map(line => line.y + line.height / 2.0)
  per_pixel = 200.0 / (grid[0] - grid[4])
  shape = tab.bounding_box(css("#chart {selector}"))
  ends = [shape.y + shape.height, shape.y].map(
    y => ((grid[0] - y) * per_pixel).round().to_int_clamped(-999, 999)
  )
  (ends[0], ends[1])
}

test "bars are as tall as their reported counts, and estimates are hatched above them" {
  tab = open_log(uneven_office())
  tab.resize(1280, 1000)
  expect tab.texts(css(".count-label")) == ["0", "50", "100", "150", "200"]
  expect tab.texts(css(".day-label"))[..2] == ["Jan 4", "Jan 11"]
  expect tab.texts(css(".zone-label")) == ["Last firm day: Jan 18"]
  expect tab.count(css("#chart .ink-firm")) == 18 and tab.count(css("#chart .ink-estimate")) == 2
  expect measured(tab, ".day:nth-of-type(18) .ink-firm") == (0, 96)
  expect measured(tab, ".day:nth-of-type(20) .ink-incomplete") == (0, 60)
  expect measured(tab, ".day:nth-of-type(20) .ink-estimate") == (60, 150)
  expect measured(tab, ".day:nth-of-type(20) .ink-range") == (120, 200)
  expect measured(tab, ".level") == (99, 99)
  expect tab.attribute(css(".day:nth-of-type(20) .ink-estimate"), "fill") == "url(#hatching)"
  expect tab.attribute(css("#chart pattern"), "id") == "hatching"
  expect tab.attribute(css(".day:nth-of-type(20) .ink-estimate"), "stroke-dasharray") == "3 2"
  expect charted(tab).last() == "Wed, Jan 20: 60 reported, estimated to settle near 150"

  columns = tab.bounding_boxes(css(".backdrop"))
  label = tab.bounding_boxes(css(".day-label"))[0]
  expect columns[3].x < label.x + label.width / 2.0 < columns[4].x
  expect (tab.bounding_box(css(".zone")).x - columns[18].x).abs() < 1.0
}

test "a past morning looks just as it would if the log had ended there" {
  set_time_limit(120s)
  editions = office(List.filled(18, 100) + List.filled(6, 5000), first_day: jan(1))
    + [edition(jan(26), [(jan(3), 900)])]
  mornings = each(3, 18)
  (then, now) = (open_log(editions[..mornings]), open_log(editions, browser: "other"))
  now.type("Morning", "{mornings - 1}")
  shown = css("hgroup, aside, #chart text, .panel")
  expect now.texts(shown) == then.texts(shown)
  expect charted(now) == charted(then) and charted(now).size == mornings
}

test "a fall is announced only once its days are firm" {
  tab = open_log(office(List.filled(18, 100) + [25, 25, 25, 25], first_day: jan(1)))
  expect tab.texts(css("#trend-note"))
    == ["On firm days the count fell 22%: 700 for Jan 7–13, then 549 for Jan 14–20."]
  tab.type("Morning", "19")
  expect tab.texts(css("h1")) == ["It’s too early to call the recent dip"]
  expect not tab.screen().contains("fell")
}

test "a real fall heads the page, the copied note and the downloaded chart" {
  tab = open_log(quick_office(dec(4), later_total: 100))
  headline = "The count fell 50% in the week to Dec 2"
  expect tab.texts(css("h1")) == [headline]
  expect tab.has_text(
    css("#recent-note"),
    "Late reports should lift Dec 3 to about that level or above.",
  )
  tab.click("Copy the note")
  expect (tab.copied() else "").starts_with(
    "Floods, as of Friday, Dec 4, 2026: {headline}. Figures"
  )
  tab.click("Download the chart")
  expect tab.downloads()[0].text().contains(">{headline}</text>")
}

test "last season's fall is given its year, until the slider goes back to it"
    with Clock = morning_of(nov(30)) {
  tab = open_log(last_season())
  enter(tab, [("Sun, Nov 29", "120")])
  headline = "The count fell 50% in the week to Nov 22, 2025"
  expect tab.texts(css("h1, #firm-note, #trend-note")) == [
    headline,
    "Figures are firm through Nov 22, 2025. Reports for Nov 23–24, 2025 and Nov 29 are still coming in.",
    "On firm days the count fell 50%: 1,400 for Nov 9–15, 2025, then 696 for Nov 16–22, 2025.",
  ]
  tab.click("Copy the note")
  expect (tab.copied() else "").starts_with("Floods, as of Monday, Nov 30, 2026: {headline}. ")
  tab.click("Download the chart")
  expect tab.downloads()[0].text().contains(">{headline}</text>")
  expect table_rows(tab)[..2].map(row => "{row.date}|{row.last_checked}")
    == ["Sun, Nov 29|Nov 30", "Mon, Nov 24, 2025|Nov 25, 2025"]

  tab.click("Previous morning")
  expect tab.texts(css("h1")) == ["The count fell 50% in the week to Nov 22"]
}

test "a date has its year once it's over 300 days old" with Clock = morning_of(oct(1) - 13) {
  tab = open_log(last_season())
  if each(false, true) {
    wait(24h)
    enter(tab, [("Fri, Sep 18", "120")])
    expect tab.texts(css("h1")) == ["The count fell 50% in the week to Nov 22, 2025"]
  } else {
    enter(tab, [("Thu, Sep 17", "120")])
    expect tab.texts(css("h1")) == ["The count fell 50% in the week to Nov 22"]
  }
}

test "everywhere but on the axis, a date has its year just when it's over 300 days old" {
  set_time_limit(120s)

  // The mornings are in 2026, on July 20, August 29, September 14 and September 30.
  morning = oct(1) - each(73, 33, 17, 1)
  tab = open_log(last_season(), changes: [(morning, weekends())])
  tab.click(css("#chart .day:nth-of-type(40)"))
  axis = tab.texts(css(".day-label"))
  expect axis[..2] == ["Oct 13", "Oct 20"]
  shown = tab.screen().replace(axis.join(" "), "")
  dates = last_seasons_dates("{shown} {charted(tab).join(" ")}")
  expect dates.size > 80
  expect dates.filter(((day, has_year)) => has_year != (morning - day > 300)).is_empty()
}

test "a holiday's mornings are kept and shown, and its zeros aren't firm" {
  tab = open_log(thanksgiving(dec(1)))
  expect not tab.screen().contains("No figure has changed")
  tab.click("Previous morning")
  expect tab.texts(css("#dateline, #firm-note, #trend-note")) == [
    "Floods, as of Monday, Nov 30, 2026",
    "Figures are firm through Nov 24. Reports for Nov 25–29 are still coming in. No figure has changed since Nov 26.",
    "On firm days the count shows no clear change: 1,400 for Nov 11–17, then 1,394 for Nov 18–24.",
  ]
  expect charted(tab).last_items(4)[0] == "Thu, Nov 26: 0 reported, not firm"
  expect table_lines(tab)[..6] == [
    "Sun, Nov 29|0|||Too early to call||Nov 30",
    "Sat, Nov 28|0|||Too early to call||Nov 30",
    "Fri, Nov 27|0|||Too early to call||Nov 30",
    "Thu, Nov 26|0|||Too early to call||Nov 30",
    "Wed, Nov 25|170|≈ 200|200–200|Probably delay||Nov 30",
    "Tue, Nov 24|194|||Firm|down 3%|Nov 30",
  ]
  tab.click("Next day")
  expect tab.has_text(css("#versions"), "It was entered only on mornings when no figure changed.")
  expect tab.texts(css("#versions li"))
    == ["On Nov 27 0", "On Nov 28 0", "On Nov 29 0", "On Nov 30 0"]
  pick(tab, "Download a backup (CSV)")
  expect tab.downloads()[0].text().lines().has("2026-11-30,2026-11-29,0")
}

test "a day that has just been cut shows its lower figure, and says why it isn't firm" {
  tab = open_log(entered_as(quick_office(nov(30)), nov(25), 20, nov(30), nov(30)))
  expect tab.texts(css("h1")) == ["The recent dip is probably only reporting delay"]
  expect charted(tab)[31] == "Wed, Nov 25: 20 reported, not firm"
  expect table_lines(tab)[4] == "Wed, Nov 25|20|||Not firm||Nov 30"
  tab.click(css("#chart .day:nth-of-type(32)"))
  expect tab.has_text(
    css("#versions"),
    "There’s no estimate. Its last revision was a sharp cut, so it needs another check.",
  )
}

test "the learned shares are listed" {
  expect open_log(uneven_office()).texts(css("#pace li")) == [
    "After 1 day 40% (30–50)",
    "After 2 days 80% (80–80)",
    "After 3 days 96% (96–96)",
    "After 4 days settled",
  ]
}

test "every version of a day is listed, even one that was corrected" {
  tab = open_log(uneven_office() + [edition(jan(21), [(jan(19), 44)])])
  expect tab.texts(css("#versions li"))
    == ["On Jan 20 20", "On Jan 21 corrected 40", "On Jan 21 44", "Estimate ≈ 55"]
  tab.click("Next day")
  expect tab.has_text(css("#versions"), "It’s likely to settle between 120 and 200.")
  tab.click(css("#chart .day:nth-of-type(18)"))
  expect tab.is_visible("Every version of Mon, Jan 18")
  expect tab.texts(css("#versions li")) == ["On Jan 19 40", "On Jan 20 80", "On Jan 21 96"]
  tab.click("Previous morning")
  expect tab.texts(css("#versions li")) == ["On Jan 19 40", "On Jan 20 80", "Estimate ≈ 100"]
  tab.type("Morning", "0")
  expect tab.is_visible("Every version of Fri, Jan 1")
}

test "earlier estimates are checked as they were first made" {
  tab = open_log(entered_as(uneven_office(), jan(15), 70, jan(20), jan(21)))

  // Jan 16 began at 30 when 40% was usual, so it was put at 75, in a range from 60 to 100. Jan 15
  // has been revised to below its range of 80 to 133.
  expect tab.texts(css("#record li")) == [
    "Jan 13 ≈ 100 firm at 100",
    "Jan 14 ≈ 100 firm at 100",
    "Jan 15 ≈ 100 firm at 70",
    "Jan 16 ≈ 75 firm at 100",
    "Jan 17 ≈ 100 firm at 100",
    "Jan 18 ≈ 100 firm at 96",
  ]
  expect tab.texts(css("#record p")) == [
    "First estimates missed the firm count by 10 on average, and first figures by 56. The likely range was right for 5 of 6.",
  ]
  expect tab.attribute(css("#record li:nth-child(4) .solid"), "style") == "width: 30%;"
  expect tab.attribute(css("#record li:nth-child(4) .hatched"), "style") == "width: 45%;"
}

test "the downloaded chart keeps estimates hatched, and says which days are firm" {
  tab = open_log(uneven_office())
  tab.click("Download the chart")
  svg = tab.downloads()[0].text()

  // Zero is at y = 430, and a count is 1.5 high. Jan 20 has 60 reported, and an estimate of 150.
  expect svg.contains(
    "stroke-dasharray='none'><rect x='421.0' y='340.0' width='14.3' height='90.0'/>"
  )
  hatched = svg.lines().last_where(line => line.starts_with("<g fill='url(#hatching)'")) else ""
  expect hatched.contains("<rect x='421.0' y='205.0' width='14.3' height='135.0'/>")
  expect svg.contains(`<pattern id="hatching"`)
  expect svg.contains("Figures are firm through Jan 18.")
}

test "a long note is wrapped in the downloaded chart" {
  var editions = thanksgiving(nov(30))
  checked_once = [11, 13, 15, 17, 19].map(day => nov(day))
  for edit saved in editions {
    yesterday = saved.morning - 1
    saved.figures.retain(it => it.day == yesterday or not checked_once.has(it.day))
  }

  tab = open_log(editions)
  tab.click("Download the chart")
  svg = tab.downloads()[0].text()
  expect svg.contains(`viewBox="0 0 1000 528"`)
  expect svg.contains("No figure has</text><text x='30' y='506'>changed since Nov 26.</text>")
}

test "the panels' bars are as long as their figures" {
  tab = open_log(uneven_office())
  tab.click("Next day")

  // Jan 20 has 60 of an estimated 150, and Jan 18 is firm at 96 on a scale of 100.
  expect tab.attribute(css("#pace li:first-child .solid"), "style") == "width: 40%;"
  expect tab.attribute(css("#versions li:last-child .solid"), "style") == "width: 40%;"
  expect tab.attribute(css("#versions .hatched"), "style") == "width: 60%;"
  expect tab.attribute(css("#record li:last-child .tick"), "style") == "left: 96%;"
}

test "the panels set each estimate apart, and draw only a firm figure as firm" {
  tab = open_log(uneven_office())
  expect tab.texts(css("#versions .estimated")) == ["≈ 50"]
  expect tab.count(css("#versions .hatched")) == 1 and tab.count(css("#versions .firm")) == 0
  expect tab.texts(css("#record .estimated"))
    == ["≈ 100", "≈ 100", "≈ 100", "≈ 75", "≈ 100", "≈ 100"]
  expect tab.count(css("#record .hatched")) == 6

  tab.click("Previous day")
  expect tab.has_text(css("#versions"), "It’s firm at 96.")
  expect tab.count(css("#versions :is(.estimated, .hatched)")) == 0
  expect tab.count(css("#versions .firm")) == 1
    and tab.count(css("#versions li:last-child .firm")) == 1
}

test "an age at which slow days just miss 95% isn't shown as firm" {
  var editions = office(List.filled(16, 1000), percents: [98], days_back: 5, first_day: jan(1))
  editions[0].figures[0].count = 949
  editions[1].figures[1].count = 949
  tab = open_log(editions)
  expect tab.texts(css("#pace li")) == ["After 1 day 98% (94–98)", "After 2 days settled"]
  expect tab.count(css("#pace .firm")) == 1 and tab.count(css("#pace li:last-child .firm")) == 1
  expect table_lines(tab)[0] == "Sat, Jan 16|980|≈ 1,000|1,000–1,033|Still growing||Jan 17"
}

test "closed dates are shaded past both ends of the axis, and have their own average" {
  tab = open_log(weekday_office(nov(24), weekend_total: 80), changes: [(nov(24), weekends())])
  tab.resize(1280, 1000)
  expect tab.texts(css(".legend li")).last() == "Office closed"

  // The chart begins on Tuesday, October 6.
  (columns, shading) =
    (tab.bounding_boxes(css(".backdrop")), tab.bounding_boxes(css("#chart .shading")))
  expect shading.size == 14
  for i, wash in shading {
    column = columns[4 + i / 2 * 7 + i % 2]
    expect (wash.x - column.x).abs() < 1.0 and (wash.width - column.width).abs() < 1.0
    expect wash.y < column.y - 5.0 and wash.y + wash.height > column.y + column.height + 5.0
  }

  expect [5, 4, 3, 2, 1].map(nth => measured(tab, ":nth-last-child({nth} of .level)").0)
    == [200, 80, 200, 80, 200]
  tab.click("Previous morning")
  expect tab.count(css(".shading")) == 0 and not tab.is_visible("Office closed")
}

test "the downloaded chart has shading and its legend just when a date on its axis is closed" {
  tab = open_log(weekday_office(nov(24)), changes: [
    (nov(23), shut([(nov(30), nov(30))])),
    (nov(24), shut([(nov(23), nov(30))])),
  ])
  tab.click("Download the chart")
  tab.click("Previous morning")
  tab.click("Download the chart")
  expect not tab.is_visible("Office closed")
  [shaded, plain] = tab.downloads().map(it => it.text()) else panic("there were two downloads")

  // The last of 49 columns ends at x = 970, and the axis runs from y = 130 to 430.
  expect shaded.contains(
    "'crispEdges'>\n<rect x='951.63' y='112.0' width='18.37' height='327.0'/></g>"
  )
  expect shaded.contains(">Office closed</text>")
  expect not plain.contains("closed")
}
