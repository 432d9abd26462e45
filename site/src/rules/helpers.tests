import ./calendar { Day }
import ./logbook { Edition, Figure, Logbook }
import ./outlook { Outlook }

// Each figure is a day and its count.
pub fn edition(morning: Day, figures: [(Int, Int)]) -> Edition {
  Edition { morning, figures: figures.map(((day, count)) => Figure { day, count }) }
}

// The editions of an office that has reported `percents[0]` of a day's total by the next morning,
// `percents[1]` by the one after, and so on. The totals are for day 0 onward.
pub fn office(totals: [Int], percents: [Int]) -> List<Edition> {
  var editions = List<Edition>()
  for morning in 1..=totals.size {
    var figures = List<Figure>()
    for day in max(0, morning - percents.size)..morning {
      figures.push(Figure { day, count: totals[day] * percents[morning - day - 1] / 100 })
    }

    editions.push(Edition { morning, figures })
  }

  editions
}

pub const usual_percents = [40, 80, 96, 100, 100, 100, 100]

pub fn log_of(editions: [Edition]) -> Logbook {
  var log = Logbook()
  for next in editions {
    if not log.add(next) { panic("the editions are out of order") }
  }

  log
}

// The outlook on the morning after the last total, at the usual pace.
pub fn outlook_for(totals: [Int]) -> Outlook {
  Outlook(log_of(office(totals, usual_percents)), totals.size)
}

// Twenty mornings, whose last three days will total 100, 50 and 150. Two days began slowly and two
// quickly, which gives the newest day's estimate a range.
pub fn uneven_office() -> List<Edition> {
  var editions = office(List.filled(18, 100) + [50, 150], usual_percents)
  for (day, first_count) in [(0, 30), (1, 50), (2, 50), (15, 30)] {
    editions[day].figures[min(day, 6)].count = first_count
  }

  editions
}
