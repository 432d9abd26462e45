import ./helpers { edition }

test "a morning can be corrected, but not once a later one is in the log" {
  var log = Logbook()
  expect log.add(edition(5, [(4, 10)]))
  expect log.add(edition(5, [(4, 11)]))
  expect log.add(edition(8, [(4, 30)]))
  expect not log.add(edition(5, [(4, 12)]))
  expect log.mornings() == [5, 8]
  expect log.entered_by(4).is_empty()
  expect log.entered_by(5) == [edition(5, [(4, 10)]), edition(5, [(4, 11)])]
}

test "a saved log that breaks the rules isn't read" {
  good = `{"editions":[{"morning":5,"figures":[{"day":4,"count":1}]},{"morning":6,"figures":[]}]}`
  expect json.try_decode<Logbook>(good) is not none
  expect json.try_decode<Logbook>(good.replace(`"day":4`, `"day":6`)) is none
  expect json.try_decode<Logbook>(good.replace(`"morning":6`, `"morning":4`)) is none
}

test "only today's last save can be taken back" {
  (first, second) = (edition(5, [(4, 10)]), edition(5, [(4, 11)]))
  var log = Logbook { editions: [first, second] }
  expect not log.take_back(first, 5)
  expect not log.take_back(second, 6)
  expect log.take_back(second, 5)
  expect log.editions == [first]
}
