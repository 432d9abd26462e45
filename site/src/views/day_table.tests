import test_tabs { BrowserTab, css }
import ../rules/helpers { nov, oct }
import ../rules/offices { entered_as, steady_office, swinging_office, uneven_office }
import ../steps { open_log, table_lines, table_rows }

with test_tabs

test "the table has the newest day first, and sets estimates apart" {
  tab = open_log(uneven_office())
  expect table_lines(tab)[..3] == [
    "Wed, Jan 20|60|≈ 150|120–200|Probably delay||Jan 21",
    "Tue, Jan 19|40|≈ 50|50–50|Too early to call||Jan 21",
    "Mon, Jan 18|96|||Firm|down 4%|Jan 21",
  ]
  expect tab.texts(css("#days .estimated")) == ["≈ 150", "120–200", "≈ 50", "50–50"]
}

test "the download is of the morning that's shown" {
  tab = open_log(uneven_office())
  tab.click("Download the table")
  tab.type("Morning", "0")
  tab.click("Download the table")
  [latest, earliest] = tab.downloads() else panic("there were two downloads")
  expect latest.text().lines().last() == "2027-01-20,60,150,120,200,Probably delay,2027-01-21,"
  expect latest.text().lines()[1] == "2027-01-01,100,,,,Firm,2027-01-08,"
  expect earliest.name == "Floods as of 2027-01-02.csv"
  expect earliest.text().lines() == [
    "date,reported,estimate,estimate_low,estimate_high,status,last_checked,change_on_week",
    "2027-01-01,30,,,,Not firm,2027-01-02,",
  ]
}

// Each row's date and what it says under "On the week", on the page of the table that's shown.
fn on_the_week(tab: BrowserTab) -> List<Text> {
  table_rows(tab).map(row => "{row.date}|{row.on_the_week}")
}

test "each date is set against a week before, as of the morning that's shown" {
  tab = open_log(swinging_office())
  expect tab.texts(css("#days thead th"))[4..] == ["Status", "On the week", "Last checked"]
  expect on_the_week(tab) == [
    "Mon, Nov 23|level",
    "Sun, Nov 22|level",
    "Sat, Nov 21|down 4%",
    "Fri, Nov 20|level",
    "Thu, Nov 19|level",
    "Wed, Nov 18|down 80%",
    "Tue, Nov 17|up 1%",
    "Mon, Nov 16|down 11%",
    "Sun, Nov 15|level",
    "Sat, Nov 14|up 4%",
  ]
  tab.click("Previous morning")
  expect on_the_week(tab)[1] == "Sat, Nov 21|level"
  expect on_the_week(tab)[8..] == ["Sat, Nov 14|level", "Fri, Nov 13|up 1,900%"]
}

test "a date that's half in isn't compared until it's firm" {
  usual = steady_office(nov(25), percents: [50], first_day: oct(5))
  half_in = entered_as(usual, nov(23), 200, nov(24), nov(24))
  tab = open_log(entered_as(half_in, nov(23), 400, nov(25), nov(25)))
  expect on_the_week(tab)[..2] == ["Tue, Nov 24|", "Mon, Nov 23|up 100%"]
  tab.click("Previous morning")
  expect on_the_week(tab)[..2] == ["Mon, Nov 23|", "Sun, Nov 22|level"]
  expect tab.texts(css("#versions :is(h2, p)")) == [
    "Every version of Mon, Nov 23",
    "It’s likely to settle between 400 and 400. Pick any bar in the chart to follow that day instead.",
  ]
  tab.click("Download the table")
  expect tab.downloads()[0].text().lines().last()
    == "2026-11-23,200,400,400,400,Still growing,2026-11-24,"
}

test "an extra digit is behind no comparison, for its own date or a week later" {
  tab = open_log(entered_as(steady_office(nov(30)), nov(16), 2000, nov(30), nov(30)))
  tab.type("Rows per page", "25")
  expect [27, 23, 22, 16].map(day => on_the_week(tab)[29 - day])
    == ["Fri, Nov 27|down 4%", "Mon, Nov 23|", "Sun, Nov 22|level", "Mon, Nov 16|"]
}

test "the change on the week sorts as a number" {
  tab = open_log(swinging_office())
  tab.click("On the week")
  expect on_the_week(tab)[..3]
    == ["Thu, Nov 5|down 100%", "Fri, Nov 6|down 95%", "Wed, Nov 18|down 80%"]
  tab.click("On the week")
  expect on_the_week(tab)[..3]
    == ["Fri, Nov 13|up 1,900%", "Wed, Nov 4|up 400%", "Mon, Nov 9|up 12%"]
}

test "the download ends with the change on the week, as a plain number" {
  tab = open_log(swinging_office())
  tab.click("Download the table")
  lines = tab.downloads()[0].text().lines()
  for line in [
    "2026-11-09,224,,,,Firm,2026-11-24,12",
    "2026-11-11,1004,,,,Firm,2026-11-24,0",
    "2026-11-12,200,,,,Firm,2026-11-24,",
    "2026-11-13,200,,,,Firm,2026-11-24,1900",
    "2026-11-16,200,,,,Firm,2026-11-24,-11",
  ] {
    expect lines.has(line)
  }
}
