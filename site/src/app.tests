import test_tabs { css, open_tab }

with test_tabs

test "a first visit shows the sample's dip, and the note can be copied" {
  tab = open_tab("/")
  expect tab.texts(css("h1")) == ["The recent dip is probably only reporting delay"]
  expect tab.count(css("#chart .day")) == 48
  tab.click("Copy the note")
  copied = tab.copied() else ""
  expect tab.texts(css("#dateline, h1, aside p")).count(part => copied.contains(part)) == 5
}

test "a phone gets three weeks, and nothing sticks out" {
  tab = open_tab("/")
  tab.resize(360, 740)
  expect tab.count(css("#chart .day")) == 21
  expect not tab.overflows_horizontally(css("html"))
  tab.click("Enter today’s figures")
  expect not tab.overflows_horizontally(css(".lines"))
}
