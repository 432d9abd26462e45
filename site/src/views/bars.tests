import test_tabs { css }
import ../rules/offices { uneven_office }
import ../steps { open_log }

with test_tabs

test "the panels' bars are as long as their figures" {
  tab = open_log(uneven_office())
  tab.click("Next day")

  // Jan 20 has 60 of an estimated 150, and Jan 18 is firm at 96 on a scale of 100.
  expect tab.attribute(css("#pace li:first-child .solid"), "style") == "width: 40%;"
  expect tab.attribute(css("#versions li:last-child .solid"), "style") == "width: 40%;"
  expect tab.attribute(css("#versions .hatched"), "style") == "width: 60%;"
  expect tab.attribute(css("#record li:last-child .tick"), "style") == "left: 96%;"
}

test "the panels set each estimate apart, and draw only a firm figure as firm" {
  tab = open_log(uneven_office())
  expect tab.texts(css("#versions .estimated")) == ["≈ 50"]
  expect tab.count(css("#versions .hatched")) == 1 and tab.count(css("#versions .firm")) == 0
  expect tab.texts(css("#record .estimated"))
    == ["≈ 100", "≈ 100", "≈ 100", "≈ 75", "≈ 100", "≈ 100"]
  expect tab.count(css("#record .hatched")) == 6

  tab.click("Previous day")
  expect tab.has_text(css("#versions"), "It’s firm at 96.")
  expect tab.count(css("#versions :is(.estimated, .hatched)")) == 0
  expect tab.count(css("#versions .firm")) == 1
    and tab.count(css("#versions li:last-child .firm")) == 1
}
