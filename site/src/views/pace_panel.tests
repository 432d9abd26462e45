import test_tabs { css }
import ../rules/helpers { jan }
import ../rules/offices { office, uneven_office }
import ../steps { open_log, table_lines }

with test_tabs

test "the learned shares are listed" {
  expect open_log(uneven_office()).texts(css("#pace li")) == [
    "After 1 day 40% (30–50)",
    "After 2 days 80% (80–80)",
    "After 3 days 96% (96–96)",
    "After 4 days settled",
  ]
}

test "an age at which slow days just miss 95% isn't shown as firm" {
  var editions = office(List.filled(16, 1000), percents: [98], days_back: 5, first_day: jan(1))
  editions[0].figures[0].count = 949
  editions[1].figures[1].count = 949
  tab = open_log(editions)
  expect tab.texts(css("#pace li")) == ["After 1 day 98% (94–98)", "After 2 days settled"]
  expect tab.count(css("#pace .firm")) == 1 and tab.count(css("#pace li:last-child .firm")) == 1
  expect table_lines(tab)[0] == "Sat, Jan 16|980|≈ 1,000|1,000–1,033|Still growing||Jan 17"
}
