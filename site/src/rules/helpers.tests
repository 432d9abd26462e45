import ./calendar { Day }
import ./closed_days { ClosedDays, Closure }
import ./logbook { Edition, Figure, Logbook, Marking }
import ./outlook { Outlook }

// Each figure is a day and its count.
pub fn edition(morning: Day, figures: [(Int, Int)]) -> Edition {
  Edition { morning, figures: figures.map(((day, count)) => Figure { day, count }) }
}

// The editions of an office that has reported `percents[0]` of a day's total by the next morning,
// `percents[1]` by the one after, and so on. The totals are for day 0 onward.
pub fn office(totals: [Int], percents: [Int]) -> List<Edition> {
  var editions = List<Edition>()
  for morning in 1..=totals.size {
    var figures = List<Figure>()
    for day in max(0, morning - percents.size)..morning {
      figures.push(Figure { day, count: totals[day] * percents[morning - day - 1] / 100 })
    }

    editions.push(Edition { morning, figures })
  }

  editions
}

pub const usual_percents = [40, 80, 96, 100, 100, 100, 100]

pub fn log_of(editions: [Edition]) -> Logbook {
  var log = Logbook()
  for next in editions {
    if not log.add(next) { panic("the editions are out of order") }
  }

  log
}

// The outlook on the morning after the last total, at the usual pace.
pub fn outlook_for(totals: [Int]) -> Outlook {
  Outlook(log_of(office(totals, usual_percents)), totals.size)
}

// Twenty mornings, whose last three days will total 100, 50 and 150. Two days began slowly and two
// quickly, which gives the newest day's estimate a range.
pub fn uneven_office() -> List<Edition> {
  var editions = office(List.filled(18, 100) + [50, 150], usual_percents)
  for (day, first_count) in [(0, 30), (1, 50), (2, 50), (15, 30)] {
    editions[day].figures[min(day, 6)].count = first_count
  }

  editions
}

// Dates in November and December of 2026.
pub fn nov(day: Int) -> Day { 20_757 + day }
pub fn dec(day: Int) -> Day { nov(30 + day) }

pub const quick_percents = [85, 97]

// An office that has 200 claims a day from October 25, 2026, and `later_total` from November 26.
// Each morning has the 21 dates before it, and a day is complete once it's older than `percents`.
pub fn claims_office(percents: [Int], last_morning: Day, later_total: Int = 200) -> List<Edition> {
  first_day = nov(1) - 7
  var editions = List<Edition>()
  for morning in first_day + 1..=last_morning {
    var figures = List<Figure>()
    for day in max(first_day, morning - 21)..morning {
      total = if day < nov(26) { 200 } else { later_total }
      figures.push(Figure { day, count: total * (percents.get(morning - day - 1) else 100) / 100 })
    }

    editions.push(Edition { morning, figures })
  }

  editions
}

// On the mornings from `first` to `last`, each date repeats the morning before, or is 0 if it's
// new.
pub fn frozen(take editions: List<Edition>, first: Day, last: Day) -> List<Edition> {
  eve = editions.last_where(it => it.morning < first) else panic("the office has been open")
  at_closing = Map.of(eve.figures, figure => (figure.day, figure.count))
  for edit closed in editions {
    if closed.morning < first or closed.morning > last { continue }
    for edit figure in closed.figures { figure.count = at_closing.get(figure.day) else 0 }
  }

  editions
}

// The quick office, shut on the mornings of November 27 to 30.
pub fn thanksgiving(last_morning: Day) -> List<Edition> {
  frozen(claims_office(quick_percents, last_morning), nov(27), nov(30))
}

// On the mornings from `first` to `last`, this day is entered as `count`.
pub fn entered_as(
  take editions: List<Edition>,
  day: Day,
  count: Int,
  first: Day,
  last: Day,
) -> List<Edition> {
  for edit saved in editions {
    if saved.morning < first or saved.morning > last { continue }
    for edit figure in saved.figures {
      if figure.day == day { figure.count = count }
    }
  }

  editions
}

pub const never_closed = ClosedDays.always_open()

pub fn weekends() -> ClosedDays {
  ClosedDays([:saturday, :sunday], []) catch _ { panic("five weekdays are open") }
}

// Each closure is its first day and its last.
pub fn shut(closures: [(Int, Int)]) -> ClosedDays {
  ClosedDays([], closures.map(((first, last)) => Closure(first, last))) catch e {
    panic("{e.reason}")
  }
}

// A log of these editions, whose closed days were changed on these mornings.
pub fn marked(editions: [Edition], changes: [(Int, ClosedDays)]) -> Logbook {
  var log = Logbook(), added = 0
  for (morning, closed) in changes {
    while editions.get(added) is some(next) and next.morning <= morning {
      if not log.add(next) { panic("the editions are out of order") }
      added += 1
    }

    if not log.mark(Marking { morning, closed }) { panic("the changes are out of order") }
  }

  for next in editions[added..] {
    if not log.add(next) { panic("the editions are out of order") }
  }

  log
}

// A plain model of a figure's age.
pub fn open_days_between(closed: ClosedDays, day: Int, morning: Int) -> Int {
  List.filled_by(morning - day, i => Day(day + i)).count(it => not closed.has(it))
}

// An office whose reports move only on open days. A date has `percents[n]` of its total in after n
// of them, and then all. Each morning has the 21 dates before it.
pub fn closing_office(
  closed: ClosedDays,
  first_day: Day,
  last_morning: Day,
  percents: [Int],
  closed_total: Int = 200,
) -> List<Edition> {
  var editions = List<Edition>()
  for morning in first_day + 1..=last_morning {
    var figures = List<Figure>()
    for day in max(first_day, morning - 21)..morning {
      total = if closed.has(day) { closed_total } else { 200 }
      percent = percents.get(open_days_between(closed, day, morning)) else 100
      figures.push(Figure { day, count: total * percent / 100 })
    }

    editions.push(Edition { morning, figures })
  }

  editions
}

pub fn oct(day: Int) -> Day { nov(day - 31) }

// It opens on Monday, October 5, and neither it nor the desk works at weekends.
pub fn weekday_office(last_morning: Day, weekend_total: Int = 200) -> List<Edition> {
  closing_office(weekends(), oct(5), last_morning, [0, 50, 80], closed_total: weekend_total)
    .filter(it => not weekends().has(it.morning))
}

pub fn long_weekend() -> ClosedDays { shut([(nov(26), nov(29))]) }

// The quick office, if both it and the desk are away from November 26 to 29.
pub fn holiday_office(last_morning: Day) -> List<Edition> {
  closing_office(long_weekend(), oct(25), last_morning, [0] + quick_percents)
    .filter(it => not long_weekend().has(it.morning))
}

// An office that reports each day all at once, from October 5 to the morning of November 24. A day
// has 200 unless it's listed here. October 20 is never entered, and November 14 ends up revised.
pub fn swinging_office() -> List<Edition> {
  var editions = closing_office(never_closed, oct(5), nov(24), [])
  for edit saved in editions { saved.figures.retain(it => it.day != oct(20)) }
  for (day, count) in [(4, 1000), (5, 0), (6, 10), (9, 224), (10, 199), (11, 1004)] {
    editions = entered_as(editions, nov(day), count, nov(day), nov(24))
  }

  entered_as(editions, nov(14), 208, nov(24), nov(24))
}

// An office that has 200 a day, with 80, 160 and 192 in after one, two and three days.
pub fn steady_office(last_morning: Day, first_day: Day = oct(1)) -> List<Edition> {
  closing_office(never_closed, first_day, last_morning, [0, 40, 80, 96])
}

pub fn jan(day: Int) -> Day { dec(31 + day) }

// That office from October 1 to the morning of November 25, 2025, with its counts halved from
// November 16.
pub fn last_season() -> List<Edition> {
  var editions = steady_office(nov(25) - 365, first_day: oct(1) - 365)
  for edit saved in editions {
    for edit figure in saved.figures {
      if figure.day >= nov(16) - 365 { figure.count /= 2 }
    }
  }

  editions
}

// From just before last season's first date is over 300 days old, until after its last one is.
pub type SummerMorning = Day where 20_660 <= it <= 20_720

// Each October or November date in the text is taken to be of 2025. This gives them as numbers,
// each with whether its year follows. A span goes by its first date.
pub fn last_seasons_dates(text: Str) -> List<(Day, Bool)> {
  words = text.words().list()
  var found = List<(Day, Bool)>()
  for at, month in words {
    if month != "Oct" and month != "Nov" { continue }
    days = words[at + 1]
    number = days[..days.bytes.skip(0, digits)].to_int() else panic("a number follows a month")
    year = words.get(if days.ends_with("–Nov") { at + 3 } else { at + 2 }) else ""
    day = if month == "Oct" { oct(number) } else { nov(number) }
    found.push((day - 365, year.starts_with("2025")))
  }

  found
}

const digits = ascii_set("0123456789")
