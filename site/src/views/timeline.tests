import test_tabs { css, open_tab, wait }
import ../steps { shown_morning }

with test_tabs

test "the slider and its buttons move among the mornings" {
  tab = open_tab("/")
  expect shown_morning(tab) == "Sun, Feb 28" and tab.is_disabled("Next morning")
  tab.type("Morning", "0")
  expect tab.is_visible("Storm damage claims, as of Tuesday, Jan 12, 2027")
  expect tab.is_visible("No day is firm yet.") and tab.is_disabled("Previous morning")
  tab.click("Next morning")
  expect shown_morning(tab) == "Wed, Jan 13" and tab.count(css("#chart .day")) == 2
  tab.click("Latest")
  tab.click("Previous morning")
  expect shown_morning(tab) == "Sat, Feb 27"
}

test "a replay starts from the first morning, can be paused, and stops at the last" {
  tab = open_tab("/")
  tab.click("Replay")
  wait(1s)
  tab.click("Pause")
  wait(5s)
  expect shown_morning(tab) == "Thu, Jan 14"
  tab.click("Replay")
  expect shown_morning(tab) == "Thu, Jan 14"
  wait(30s)
  expect shown_morning(tab) == "Sun, Feb 28" and tab.is_visible("Replay")
}

test "moving the slider stops a replay" {
  tab = open_tab("/")
  tab.click("Replay")
  tab.type("Morning", "10")
  wait(5s)
  expect shown_morning(tab) == "Fri, Jan 22"
}
