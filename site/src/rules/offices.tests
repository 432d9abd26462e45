// Made-up offices for the tests. They all come from `office`.
import ./calendar { Day }
import ./closed_days { ClosedDays }
import ./helpers { jan, long_weekend, never_closed, nov, oct, open_days_between, seen_on, weekends }
import ./logbook { Edition, Figure }
import ./outlook { Outlook }

const usual_percents = [40, 80, 96]
pub const quick_percents = [85, 97]

pub type Percent = Int where 0 <= it <= 100

// Generated percents, put in the order in which an office would reach them.
pub fn rising(arrivals: [Percent]) -> List<Int> { arrivals.map(it => Int(it)).sorted() }

// An office has these totals from `first_day` on, and an edition on the morning after each, which
// lists the `days_back` dates before it. A date has nothing in until an open day has passed. It has
// `percents[0]` of its total after one, `percents[1]` after two, and so on, and then all of it.
pub fn office(
  totals: [Int],
  percents: [Int] = usual_percents,
  days_back: Int = 7,
  first_day: Day = 0,
  closed: ClosedDays = never_closed,
) -> List<Edition> {
  var editions = List<Edition>()
  for morning in first_day + 1..=first_day + totals.size {
    var figures = List<Figure>()
    for day in max(first_day, morning - days_back)..morning {
      age = open_days_between(closed, day, morning)
      percent = if age == 0 { 0 } else { percents.get(age - 1) else 100 }
      figures.push(Figure { day, count: totals[day - first_day] * percent / 100 })
    }

    editions.push(Edition { morning, figures })
  }

  editions
}

// The usual office's outlook on the morning after its last total.
pub fn outlook_for(totals: [Int]) -> Outlook { seen_on(totals.size, office(totals)) }

// It has 200 a day, and each morning lists the 21 dates before it.
pub fn steady_office(
  last_morning: Day,
  percents: [Int] = usual_percents,
  first_day: Day = oct(1),
  closed: ClosedDays = never_closed,
) -> List<Edition> {
  totals = List.filled(last_morning - first_day, 200)
  office(totals, percents: percents, days_back: 21, first_day: first_day, closed: closed)
}

// These dates of a steady office have this total in place of 200.
pub fn with_total(
  take editions: List<Edition>,
  total: Int,
  is_changed: fn(Day) -> Bool,
) -> List<Edition> {
  for edit saved in editions {
    for edit figure in saved.figures {
      if is_changed(figure.day) { figure.count = figure.count * total / 200 }
    }
  }

  editions
}

// On the mornings from `first` to `last`, each date repeats the morning before, or is 0 if it's
// new.
pub fn frozen(take editions: List<Edition>, first: Day, last: Day) -> List<Edition> {
  eve = editions.last_where(it => it.morning < first) else panic("the office has been open")
  at_closing = Map.of(eve.figures, figure => (figure.day, figure.count))
  for edit saved in editions {
    if saved.morning < first or saved.morning > last { continue }
    for edit figure in saved.figures { figure.count = at_closing.get(figure.day) else 0 }
  }

  editions
}

// On the mornings from `first` to `last`, this day is entered as `count`.
pub fn entered_as(
  take editions: List<Edition>,
  day: Day,
  count: Int,
  first: Day,
  last: Day,
) -> List<Edition> {
  for edit saved in editions {
    if saved.morning < first or saved.morning > last { continue }
    for edit figure in saved.figures {
      if figure.day == day { figure.count = count }
    }
  }

  editions
}

// January 1 to 20, whose last three days will total 100, 50 and 150. Two days began slowly and two
// quickly, which gives the newest day's estimate a range.
pub fn uneven_office() -> List<Edition> {
  var editions = office(List.filled(18, 100) + [50, 150], first_day: jan(1))
  for (day, first_count) in [(0, 30), (1, 50), (2, 50), (15, 30)] {
    editions[day].figures[min(day, 6)].count = first_count
  }

  editions
}

// A steady office that opens on October 25, and has `later_total` a day from November 26.
pub fn quick_office(last_morning: Day, later_total: Int = 200) -> List<Edition> {
  editions = steady_office(last_morning, percents: quick_percents, first_day: oct(25))
  with_total(editions, later_total, day => day >= nov(26))
}

// The quick office, shut on the mornings of November 27 to 30.
pub fn thanksgiving(last_morning: Day) -> List<Edition> {
  frozen(quick_office(last_morning), nov(27), nov(30))
}

// The quick office, if both it and the desk are away from November 26 to 29.
pub fn holiday_office(last_morning: Day) -> List<Edition> {
  steady_office(last_morning, percents: quick_percents, first_day: oct(25), closed: long_weekend())
    .filter(it => not long_weekend().has(it.morning))
}

// It opens on Monday, October 5, and neither it nor the desk works at weekends.
pub fn weekday_office(last_morning: Day, weekend_total: Int = 200) -> List<Edition> {
  closed = weekends()
  editions = steady_office(last_morning, percents: [50, 80], first_day: oct(5), closed: closed)
  with_total(editions, weekend_total, day => closed.has(day))
    .filter(it => not closed.has(it.morning))
}

// An office that reports each day all at once, from October 5 to the morning of November 24. A day
// has 200 unless it's listed here. October 20 is never entered, and November 14 ends up revised.
pub fn swinging_office() -> List<Edition> {
  var editions = steady_office(nov(24), percents: [], first_day: oct(5))
  for edit saved in editions { saved.figures.retain(it => it.day != oct(20)) }
  for (day, count) in [(4, 1000), (5, 0), (6, 10), (9, 224), (10, 199), (11, 1004)] {
    editions = entered_as(editions, nov(day), count, nov(day), nov(24))
  }

  entered_as(editions, nov(14), 208, nov(24), nov(24))
}

// The steady office from October 1 to the morning of November 25, 2025, with its counts halved from
// November 16.
pub fn last_season() -> List<Edition> {
  editions = steady_office(nov(25) - 365, first_day: oct(1) - 365)
  with_total(editions, 100, day => day >= nov(16) - 365)
}
