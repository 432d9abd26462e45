import test_tabs { css }
import ../rules/helpers { jan }
import ../rules/offices { entered_as, uneven_office }
import ../steps { open_log }

with test_tabs

test "earlier estimates are checked as they were first made" {
  tab = open_log(entered_as(uneven_office(), jan(15), 70, jan(20), jan(21)))

  // Jan 16 began at 30 when 40% was usual, so it was put at 75, in a range from 60 to 100. Jan 15
  // has been revised to below its range of 80 to 133.
  expect tab.texts(css("#record li")) == [
    "Jan 13 ≈ 100 firm at 100",
    "Jan 14 ≈ 100 firm at 100",
    "Jan 15 ≈ 100 firm at 70",
    "Jan 16 ≈ 75 firm at 100",
    "Jan 17 ≈ 100 firm at 100",
    "Jan 18 ≈ 100 firm at 96",
  ]
  expect tab.texts(css("#record p")) == [
    "First estimates missed the firm count by 10 on average, and first figures by 56. The likely range was right for 5 of 6.",
  ]
  expect tab.attribute(css("#record li:nth-child(4) .solid"), "style") == "width: 30%;"
  expect tab.attribute(css("#record li:nth-child(4) .hatched"), "style") == "width: 45%;"
}
