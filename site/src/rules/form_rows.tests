import ./draft { Draft }
import ./helpers { edition, log_of, marked, nov, shut, weekends }
import ./offices { office, weekday_office }

test "it asks for two weeks, and for older days that aren't firm" {
  today = Outlook(log_of([edition(5, [(4, 10)])]), 30)
  expect Draft().rows(today) == [29, 28, 27, 26, 25, 24, 23, 22, 21, 20, 19, 18, 17, 16, 4]
}

test "at a slow office, it asks for a week past the settling age" {
  percents = List.filled_by(11, age => 8 * (age + 1))
  slow = office(List.filled(40, 100), percents: percents, days_back: 19)
  today = Outlook(log_of(slow), 41)
  expect today.learned?.settling_age() == 12
  expect Draft().rows(today) == List.filled_by(19, back => Day(40 - back))
}

test "the form goes back 14 open days, and has the closed dates among them" {
  log = marked(weekday_office(nov(24)), [(nov(24), weekends())])
  expect Draft().rows(Outlook(log, nov(24))) == List.filled_by(20, i => nov(23 - i))

  // Monday, November 9 is 14 open days old, and so is the weekend before it.
  expect Draft().rows(Outlook(log, nov(27))).last() == nov(7)
  expect Draft().rows(Outlook(log, nov(30)))[..2] == [nov(29), nov(28)]
}

test "a day that never became firm is asked for until it's 130 open days old" {
  log = marked([edition(1, [(0, 5)])], [(1, shut([(10, 69)]))])
  expect Draft().rows(Outlook(log, 190)).last() == 0
  expect Draft().rows(Outlook(log, 191)).last() == 177
}
