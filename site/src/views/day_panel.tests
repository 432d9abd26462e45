import test_tabs { BrowserTab, css }
import ../rules/helpers { edition, jan, nov }
import ../rules/offices { entered_as, office, quick_office, swinging_office, uneven_office }
import ../steps { charted, open_log, table_lines, table_rows }

with test_tabs

const hint = " Pick any bar in the chart to follow that day instead."

fn panel_text(tab: BrowserTab) -> Text { tab.texts(css("#versions > p"))[0] }

// Picks a day by its place in the chart, from 1 on the left.
fn follow(tab: BrowserTab, place: Int) -> Text {
  tab.click(css("#chart .day:nth-of-type({place})"))
  panel_text(tab)
}

test "a day's panel sets it against a week before, if there's a comparison to give" {
  tab = open_log(swinging_office())
  expect panel_text(tab) == "It’s firm at 200. That’s level with Mon, Nov 16.{hint}"

  // The chart's last day is November 23.
  eve_of_november = tab.count(css("#chart .day")) - 23
  expect [9, 16, 11, 13, 12].map(day => follow(tab, eve_of_november + day)) == [
    "It’s firm at 224. That’s up 12% on Mon, Nov 2.{hint}",
    "It’s firm at 200. That’s down 11% on Mon, Nov 9.{hint}",
    "It’s firm at 1,004. That’s level with Wed, Nov 4.{hint}",
    "It’s firm at 200. That’s up 1,900% on Fri, Nov 6.{hint}",
    "It’s firm at 200.{hint}",
  ]
}

test "a panel doesn't call a day down while it's still growing" {
  tab = open_log(uneven_office())
  expect follow(tab, 20) == "It’s likely to settle between 120 and 200.{hint}"
  expect follow(tab, 18) == "It’s firm at 96. That’s down 4% on Mon, Jan 11.{hint}"
}

test "the table, its download and the panels give the same comparison for every date" {
  set_time_limit(120s)
  totals = [100, 0, 100, 5] + List.filled(6, 100) + [200, 199, 0] + List.filled(6, 100) + [900]
  tab = open_log(entered_as(office(totals, first_day: jan(1)), jan(16), 10, jan(21), jan(21)))
  tab.type("Morning", each("18", "19"))
  tab.type("Rows per page", "25")
  tab.click("Download the table")
  numbers = tab.downloads()[0].text().lines()[1..].map(line => line.cut_last(',').1 else "?")
  rows = table_rows(tab).reversed()
  expect rows.size == numbers.size and rows.size >= 19
  for i, row in rows {
    (cell, panel) = (row.on_the_week, follow(tab, i + 1))
    if cell.is_empty() {
      expect numbers[i] == "" and not panel.contains("That’s")
    } else if cell == "level" {
      expect numbers[i] == "0" and panel.contains(" That’s level with {rows[i - 7].date}. ")
    } else {
      expect numbers[i]
        == cell.replace("up ", "").replace("down ", "-").replace(",", "").replace("%", "")
      expect panel.contains(" That’s {cell} on {rows[i - 7].date}. ")
    }
  }
}

test "every version of a day is listed, even one that was corrected" {
  tab = open_log(uneven_office() + [edition(jan(21), [(jan(19), 44)])])
  expect tab.texts(css("#versions li"))
    == ["On Jan 20 20", "On Jan 21 corrected 40", "On Jan 21 44", "Estimate ≈ 55"]
  tab.click("Next day")
  expect tab.has_text(css("#versions"), "It’s likely to settle between 120 and 200.")
  tab.click(css("#chart .day:nth-of-type(18)"))
  expect tab.is_visible("Every version of Mon, Jan 18")
  expect tab.texts(css("#versions li")) == ["On Jan 19 40", "On Jan 20 80", "On Jan 21 96"]
  tab.click("Previous morning")
  expect tab.texts(css("#versions li")) == ["On Jan 19 40", "On Jan 20 80", "Estimate ≈ 100"]
  tab.type("Morning", "0")
  expect tab.is_visible("Every version of Fri, Jan 1")
}

test "a day that has just been cut shows its lower figure, and says why it isn't firm" {
  tab = open_log(entered_as(quick_office(nov(30)), nov(25), 20, nov(30), nov(30)))
  expect tab.texts(css("h1")) == ["The recent dip is probably only reporting delay"]
  expect charted(tab)[31] == "Wed, Nov 25: 20 reported, not firm"
  expect table_lines(tab)[4] == "Wed, Nov 25|20|||Not firm||Nov 30"
  tab.click(css("#chart .day:nth-of-type(32)"))
  expect tab.has_text(
    css("#versions"),
    "There’s no estimate. Its last revision was a sharp cut, so it needs another check.",
  )
}
