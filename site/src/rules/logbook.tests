import ./helpers { edition, log_of, shut, weekends }

test "a morning can be corrected, but not once a later one is in the log" {
  var log = Logbook()
  expect log.add(edition(5, [(4, 10)]))
  expect log.add(edition(5, [(4, 11)]))
  expect log.add(edition(8, [(4, 30)]))
  expect not log.add(edition(5, [(4, 12)]))
  expect log.mornings() == [5, 8]
  expect log.entered_by(4).is_empty()
  expect log.entered_by(5) == [edition(5, [(4, 10)]), edition(5, [(4, 11)])]
}

test "a saved log that breaks the rules isn't read" {
  good = `{"editions":[{"morning":5,"figures":[{"day":4,"count":1}]},{"morning":6,"figures":[]}]}`
  expect json.try_decode<Logbook>(good) is not none
  expect json.try_decode<Logbook>(good.replace(`"day":4`, `"day":6`)) is none
  expect json.try_decode<Logbook>(good.replace(`"morning":6`, `"morning":4`)) is none
}

test "only today's last save can be taken back" {
  (first, second) = (edition(5, [(4, 10)]), edition(5, [(4, 11)]))
  var log = Logbook { editions: [first, second] }
  expect not log.take_back(first, 5)
  expect not log.take_back(second, 6)
  expect log.take_back(second, 5)
  expect log.editions == [first]
}

test "a log that was saved before there were closed days is read" {
  saved = `{"editions":[{"morning":5,"figures":[{"day":4,"count":1}]}]}`
  expect json.try_decode<Logbook>(saved) == log_of([edition(5, [(4, 1)])])
}

test "closed days add a morning just when they change" {
  var log = log_of([edition(5, [(4, 10)])])
  expect log.mark(Marking { morning: 6, closed: ClosedDays.always_open() })
  expect log.mark(Marking { morning: 7, closed: weekends() })
  expect log.mark(Marking { morning: 8, closed: weekends() })
  expect log.add(edition(9, [(4, 20)]))
  expect log.mark(Marking { morning: 9, closed: shut([(1, 2)]) })
  expect log.mark(Marking { morning: 10, closed: weekends() })
  expect log.mark(Marking { morning: 10, closed: shut([(1, 2)]) })
  expect log.mornings() == [5, 7, 9, 10]
  expect closed_after(log.markings) == shut([(1, 2)])
}

test "nothing is saved or undone before a morning on which the closed days changed" {
  var log = log_of([edition(5, [(4, 10)])])
  expect not log.mark(Marking { morning: 4, closed: weekends() })
  expect log.mark(Marking { morning: 7, closed: weekends() })
  before = log
  expect not log.add(edition(6, [(4, 11)]))
  expect not log.mark(Marking { morning: 6, closed: each(weekends(), shut([(1, 2)])) })
  expect not log.take_back(edition(5, [(4, 10)]), 5)
  expect log == before
}

test "undoing today's figures leaves today's closed days" {
  var log = log_of([edition(4, [(3, 10)]), edition(5, [(4, 10)])])
  expect log.mark(Marking { morning: 5, closed: weekends() })
  expect log.take_back(edition(5, [(4, 10)]), 5)
  expect log.mornings() == [4, 5] and closed_after(log.markings) == weekends()
}
