import ./calendar { Day }
import ./closed_days { ClosedDays, Closure }
import ./logbook { Edition, Figure, Logbook, Marking }
import ./outlook { Outlook }

// Each figure is a day and its count.
pub fn edition(morning: Day, figures: [(Int, Int)]) -> Edition {
  Edition { morning, figures: figures.map(((day, count)) => Figure { day, count }) }
}

pub fn log_of(editions: [Edition]) -> Logbook { marked(editions, []) }

pub fn seen_on(morning: Day, editions: [Edition]) -> Outlook { Outlook(log_of(editions), morning) }

// Dates from October 2026 to January 2027.
pub fn oct(day: Int) -> Day { nov(day - 31) }
pub fn nov(day: Int) -> Day { 20_757 + day }
pub fn dec(day: Int) -> Day { nov(30 + day) }
pub fn jan(day: Int) -> Day { dec(31 + day) }

pub const never_closed = ClosedDays.always_open()

pub fn weekends() -> ClosedDays {
  ClosedDays([:saturday, :sunday], []) catch _ { panic("five weekdays are open") }
}

// Each closure is its first day and its last.
pub fn shut(closures: [(Int, Int)]) -> ClosedDays {
  ClosedDays([], closures.map(((first, last)) => Closure(first, last))) catch e {
    panic("{e.reason}")
  }
}

pub fn long_weekend() -> ClosedDays { shut([(nov(26), nov(29))]) }

// A log of these editions, whose closed days were changed on these mornings.
pub fn marked(editions: [Edition], changes: [(Int, ClosedDays)]) -> Logbook {
  var log = Logbook(), added = 0
  for (morning, closed) in changes {
    while editions.get(added) is some(next) and next.morning <= morning {
      if not log.add(next) { panic("the editions are out of order") }
      added += 1
    }

    if not log.mark(Marking { morning, closed }) { panic("the changes are out of order") }
  }

  for next in editions[added..] {
    if not log.add(next) { panic("the editions are out of order") }
  }

  log
}

// A plain model of a figure's age.
pub fn open_days_between(closed: ClosedDays, day: Int, morning: Int) -> Int {
  List.filled_by(morning - day, i => Day(day + i)).count(it => not closed.has(it))
}

// From just before last season's first date is over 300 days old, until after its last one is.
pub type SummerMorning = Day where 20_660 <= it <= 20_720

// Each October or November date in the text is taken to be of 2025. This gives them as numbers,
// each with whether its year follows. A span goes by its first date.
pub fn last_seasons_dates(text: Str) -> List<(Day, Bool)> {
  words = text.words().list()
  var found = List<(Day, Bool)>()
  for at, month in words {
    if month != "Oct" and month != "Nov" { continue }
    days = words[at + 1]
    number = days[..days.bytes.skip(0, digits)].to_int() else panic("a number follows a month")
    year = words.get(if days.ends_with("–Nov") { at + 3 } else { at + 2 }) else ""
    day = if month == "Oct" { oct(number) } else { nov(number) }
    found.push((day - 365, year.starts_with("2025")))
  }

  found
}

const digits = ascii_set("0123456789")
