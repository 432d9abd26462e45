import ./helpers { edition, log_of, office, usual_percents }

test "the incomplete days are estimated at their true totals" {
  totals = List.filled(17, 100) + [200, 300, 50]
  outlook = Outlook(log_of(office(totals, usual_percents)), 20)
  expect outlook.readings[16..].map(it => it.reported) == [100, 192, 240, 20]
  expect outlook.readings[..18].all(it => it.is_firm())
  expect outlook.readings[18..].filter_map(it => it.estimate()?.likely) == [300, 50]
}

test "a past morning doesn't use what was learned later" {
  log = log_of(office(List.filled(20, 100), usual_percents))
  early = Outlook(log, 8)
  expect early.readings.map(it => it.reported) == [100, 100, 100, 100, 100, 96, 80, 40]
  expect early.readings.all(it => it.standing == :unknown(:still_learning))
}

test "a figure that nobody has checked doesn't become firm by waiting" {
  editions = office(List.filled(20, 100), usual_percents) + [edition(40, [(39, 40)])]
  stale = Outlook(log_of(editions), 40).reading_for(19) else panic("day 19 has a figure")
  expect stale.reported == 40 and stale.estimate()?.likely == 100
}

test "silent weekends don't stop the other days from being estimated" {
  var editions = office(List.filled(31, 100), usual_percents)
  for day in 0..31 {
    if day % 7 >= 5 { editions[day].figures[min(day, 6)].count = 0 }
  }

  log = log_of(editions)
  expect Outlook(log, 31).readings[30].estimate()?.likely == 100
  expect Outlook(log, 28).readings[27].standing == :unknown(:too_little_in)
}
