import ./helpers { log_of }
import ./logbook { Edition }
import ./offices { Percent, entered_as, frozen, office, outlook_for, rising }
import ./outlook { Outlook }

expect direction_of(1000, 900) == :fell
expect direction_of(1000, 901) == :unclear
expect direction_of(1000, 1100) == :rose
expect direction_of(10, 7) == :unclear
expect direction_of(60, 40) == :unclear  // The gap is exactly twice the root of the sum.
expect direction_of(60, 39) == :fell
expect direction_of(0, 0) == :unclear
expect direction_of(6_999_999_993, 0) == :fell

test "it compares the last two firm weeks" {
  totals = [900] + List.filled(7, 200) + List.filled(7, 100) + [500, 500]
  expect outlook_for(totals).trend == Trend {
    earlier: Week { first: 1, last: 7, total: 1400 },
    later: Week { first: 8, last: 14, total: 696 },
    direction: :fell,
  }
}

test "a missing day isn't counted as zero" {
  readings = outlook_for(List.filled(24, 100)).readings
  expect firm_trend(readings.filter(it => it.day != 16))?.later
    == Week { first: 9, last: 15, total: 700 }
  expect firm_trend(readings.filter(it => it.day != 10)) is none
}

test "a count that never falls is never said to, however late it arrives" (
  arrivals: [Percent; 9],
  rises: [u8; 30],
) {
  totals = List.filled_by(30, day => 1000 + rises[..day].sum(rise => Int(rise)))
  log = log_of(office(totals, percents: rising(arrivals), days_back: 21))
  for morning in log.mornings() { expect Outlook(log, morning).trend?.direction != :fell }

  expect Outlook(log, 30).trend is not none
}

test "a count that halves is said to fall, but only from days that have 95% in" (
  arrivals: [Percent; 9],
) {
  totals = List.filled(24, 1000) + List.filled(16, 500)
  log = log_of(office(totals, percents: rising(arrivals), days_back: 21))
  for morning in log.mornings() {
    trend = Outlook(log, morning).trend else continue
    Week { first, last, total } = trend.later
    expect total * 100 >= totals[first..last + 1].sum() * 95
    if last < 24 { expect trend.direction != :fell }
    if 25 <= last <= 34 { expect trend.direction == :fell }
  }

  expect announces_a_fall(log.editions)
}

type EarlyDay = Int where 0 <= it <= 29
type LowCount = Int where 0 <= it < 1000

test "no slip in a day that was firm makes a steady count fall, if it's mended the next morning" (
  arrivals: [Percent; 4],
  day: EarlyDay,
  slip: LowCount,
) {
  editions = office(List.filled(37, 1000), percents: rising(arrivals), days_back: 40)
  log = log_of(entered_as(editions, day, slip, 35, 35))
  expect Outlook(log, 34).reading_for(day)?.standing == :firm
  for morning in 35..=37 { expect Outlook(log, morning).trend?.direction == :unclear }

  expect Outlook(log, 37).reading_for(day)?.standing == :firm
}

fn announces_a_fall(editions: [Edition]) -> Bool {
  log = log_of(editions)
  log.mornings().any(morning => Outlook(log, morning).trend?.direction == :fell)
}

// On one weekday, the count gets no higher than `early_count` until it's `delay` days old.
fn with_slow_weekday(
  take editions: List<Edition>,
  weekday: Int,
  early_count: Int,
  delay: Int,
) -> List<Edition> {
  for edit edition in editions {
    morning = edition.morning
    for edit figure in edition.figures {
      if figure.day % 7 == weekday and morning - figure.day < delay {
        figure.count = min(figure.count, early_count)
      }
    }
  }

  editions
}

fn prompt_office(days: Int) -> List<Edition> {
  office(List.filled(days, 1000), percents: [], days_back: 14)
}

test "one slow day in each week isn't taken for a fall" {
  editions = with_slow_weekday(prompt_office(45), each(0..7), 50, 3)

  // The log may have begun with one day, or with two weeks of them.
  expect not announces_a_fall(editions[each(0, 13)..])
}

test "a weekday that's six days late isn't a fall in a log's third week" {
  log = log_of(with_slow_weekday(prompt_office(17), 6, 50, 6))
  expect Outlook(log, 17).trend?.direction != :fell
}

test "a weekday that has always been 13 days late isn't firm at a twentieth of its total" {
  log = log_of(with_slow_weekday(prompt_office(60), 6, 50, 13))
  expect Outlook(log, 60).readings.all(it => it.reported == 1000 or not it.is_firm())
}

type Weekday = Int where 0 <= it <= 6

// The form asks for two weeks of dates, so any editor would see this much delay.
type DaysLate = Int where 2 <= it <= 14

// Five weeks are enough to have seen each late weekday grow, several times.
test "late weekdays never make a steady count fall, and aren't firm early once they're known" (
  arrivals: [Percent; 2],
  late: (Weekday, DaysLate, Percent),
  also_late: (Weekday, DaysLate, Percent)?,
  first_morning: DaysLate?,
) {
  var editions = office(List.filled(49, 1000), percents: rising(arrivals), days_back: 21)
  for (weekday, delay, early) in [late, also_late else late] {
    editions = with_slow_weekday(editions, weekday, early * 10, delay)
  }

  log = log_of(editions.filter(it => it.morning >= (first_morning else 1)))
  for morning in log.mornings() {
    outlook = Outlook(log, morning)
    expect outlook.trend?.direction != :fell
    if morning >= 35 {
      expect outlook.readings.all(it => it.reported >= 950 or not it.is_firm())
    }
  }

  expect Outlook(log, 49).trend is not none
}

test "an office that closes for a week isn't taken for a fall" {
  editions = office(List.filled(50, 1000), percents: [24, 46, 66, 81, 91, 97], days_back: 20)
  expect not announces_a_fall(frozen(editions, 31, 37))
}
