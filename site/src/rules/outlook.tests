import ./archive
import ./calendar { Weekday }
import ./closed_days { Closure }
import ./day_rows { DayRow, rows_for }
import ./helpers { edition, log_of, marked, never_closed, open_days_between }
import ./note { Note, note_for }
import ./offices { Percent, office, rising, steady_office }
import ./revisions { Revision, revisions_of }
import ./track_record { Check, checks_for }

test "the incomplete days are estimated at their true totals" {
  totals = List.filled(17, 100) + [200, 300, 50]
  outlook = Outlook(log_of(office(totals)), 20)
  expect outlook.readings[16..].map(it => it.reported) == [100, 192, 240, 20]
  expect outlook.readings[..18].all(it => it.is_firm())
  expect outlook.readings[18..].filter_map(it => it.estimate()?.likely) == [300, 50]
}

test "a past morning doesn't use what was learned later" {
  log = log_of(office(List.filled(20, 100)))
  early = Outlook(log, 8)
  expect early.readings.map(it => it.reported) == [100, 100, 100, 100, 100, 96, 80, 40]
  expect early.readings.all(it => it.standing == :unknown(:still_learning))
}

test "a figure that nobody has checked doesn't become firm by waiting" {
  editions = office(List.filled(20, 100)) + [edition(40, [(39, 40)])]
  stale = Outlook(log_of(editions), 40).reading_for(19) else panic("day 19 has a figure")
  expect stale.reported == 40 and stale.estimate()?.likely == 100
}

test "silent weekends don't stop the other days from being estimated" {
  var editions = office(List.filled(31, 100))
  for day in 0..31 {
    if day % 7 >= 5 { editions[day].figures[min(day, 6)].count = 0 }
  }

  log = log_of(editions)
  expect Outlook(log, 31).readings[30].estimate()?.likely == 100
  expect Outlook(log, 28).readings[27].standing == :unknown(:too_little_in)
}

type ClosingDay = Int where 0 <= it <= 50
type DaysShut = Int where 1 <= it <= 20

data Habits { weekdays: [Weekday?; 3], closures: [(ClosingDay, DaysShut)?; 2] }

fn Habits.closed(self) -> ClosedDays {
  var closures = List<Closure>()
  for (first, days) in @closures.filter_map(it => it) {
    closures.push(Closure(first, first + days - 1))
  }

  ClosedDays(@weekdays.filter_map(it => it), closures)
}

test "no marked closure makes an incomplete day firm, an estimate wrong or a steady count fall" (
  habits: Habits,
  arrivals: [Percent; 3],
  is_desk_away: Bool,
) {
  closed = habits.closed()
  editions = steady_office(90, percents: rising(arrivals), first_day: 0, closed: closed)
    .filter(it => not (is_desk_away and closed.has(it.morning)))
  log = marked(editions, [(1, closed)])
  for morning in log.mornings() {
    outlook = Outlook(log, morning)
    expect outlook.trend?.direction != :fell
    expect outlook.readings.all(it => it.reported >= 190 or not it.is_firm())
    expect outlook.readings.filter_map(it => it.estimate()).all(it => 196 <= it.likely <= 200)
  }

  expect Outlook(log, 90).learned is not none
}

// A plain model: each figure is moved to the morning on which it would have had its age if the
// office never shut, where it corrects any earlier one of that age.
fn as_if_never_closed(editions: [Edition], closed: ClosedDays) -> List<Edition> {
  var moved = List<Edition>()
  for saved in editions {
    for figure in saved.figures {
      age = open_days_between(closed, figure.day, saved.morning)
      if age > 0 or not closed.has(figure.day) {
        moved.push(edition(figure.day + age, [(figure.day, figure.count)]))
      }
    }
  }

  moved.sorted_by(it => it.morning)
}

test "the shares are those of the last figure of each age" (habits: Habits, noise: [Percent; 11]) {
  // This office takes no notice of its closed days, and has same-day figures too.
  editions = List.filled_by(
    60,
    morning => edition(morning, List.filled_by(min(morning + 1, 14), age => {
      (
        Int(morning - age),
        if age < 3 { 1 + age * 300 + noise[(morning * 3 + age) % 11] } else { 1000 },
      )
    })),
  )

  closed = habits.closed()
  expect Outlook(marked(editions, [(59, closed)]), 59).learned
    == delays.learn(histories(as_if_never_closed(editions, closed), never_closed))
}

type Age = Int where 0 <= it <= 4
type Step = enter(Age, Percent) | mark(Habits) | next_morning | undo
type Steps = List<Step> where it.size <= 10

// All that a morning's page is drawn from.
data View {
  closed: ClosedDays,
  learned: Delays?,
  readings: List<Reading>,
  note: Note,
  rows: List<DayRow>,
  checks: List<Check>,
  versions: List<List<Revision>>,
}

fn view_of(log: Logbook, morning: Day) -> View {
  outlook = Outlook(log, morning)
  View {
    closed: outlook.closed,
    learned: outlook.learned,
    readings: outlook.readings,
    note: note_for(outlook),
    rows: rows_for(outlook),
    checks: checks_for(outlook),
    versions: outlook.readings.map(it => revisions_of(outlook, it.day)),
  }
}

test "no save changes an earlier morning's view, and a backup restores them all" (steps: Steps) {
  var log = log_of(office(List.filled(20, 100))), today = 20
  var views = Map<Day, View>()
  for step in steps {
    match step {
      :enter(age, count) => expect log.add(edition(today, [(today - age, count)]))
      :mark(habits) => expect log.mark(Marking { morning: today, closed: habits.closed() })
      :undo => _ = log.take_back(log.editions.last() else continue, today)
      :next_morning => {
        views[today] = view_of(log, today)
        today += 1
      }
    }
  }

  views[today] = view_of(log, today)
  restored = archive.from_csv(archive.to_csv(log), today)
  expect restored.mornings() == log.mornings()
  for morning, seen in views {
    expect view_of(log, morning) == seen and view_of(restored, morning) == seen
    expect Outlook(log, today).back_on(morning).readings == Outlook(log, morning).readings
  }
}
