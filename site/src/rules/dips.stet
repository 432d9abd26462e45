// Looks at the days since the last firm one, where a chart of reported counts nearly always sags.
import ./calendar { Day }
import ./closed_days { ClosedDays }
import ./reading { Reading }
import ./rounding

// There's no case for a decline, since these days are too incomplete to show one.
pub table Cause | label: Str {
  delay         | "Probably delay"
  unclear       | "Too early to call"
  closure       | "Office closed"
}

pub data Dip { day: Day, cause: Cause }

// The average of the last seven firm days, or one for each kind if some were open and some closed.
pub type Level = shared(Int) | by_kind(open: Int, closed: Int)

pub fn Level.of(self, is_closed: Bool) -> Int {
  match self {
    :shared(average) => average
    :by_kind(open, closed) => if is_closed { closed } else { open }
  }
}

// The latest of the seven firm days is `last_firm`.
pub data Recent { last_firm: Day, level: Level, dips: List<Dip> }

// No whole number is nearer to their mean.
spec fn is_average_of(average: Int, days: [Reading]) -> Bool {
  days.size > 0 and (average * days.size - days.sum(it => Int(it.reported))).abs() * 2 <= days.size
}

spec fn is_level_of(level: Level, week: [Reading], closed: ClosedDays) -> Bool {
  match level {
    :shared(average) => is_average_of(average, week)
      and (week.all(it => closed.has(it.day)) or not week.any(it => closed.has(it.day)))
    :by_kind(when_open, when_closed) => is_average_of(
      when_open,
      week.filter(it => not closed.has(it.day)),
    ) and is_average_of(when_closed, week.filter(it => closed.has(it.day)))
  }
}

spec fn level_for(day: Day, level: Level, closed: ClosedDays) -> Int {
  match level {
    :shared(average) => average
    :by_kind(_, when_closed) if closed.has(day) => when_closed
    :by_kind(when_open, _) => when_open
  }
}

pub fn find_dips(readings: [Reading], closed: ClosedDays) -> Recent? {
  spec firm_days = readings.filter(it => it.standing is :firm)
  claim (result is none) == (firm_days.size < 7)
  claim if result is some(recent) and firm_days.size >= 7 {
    firm_days.last()?.day == recent.last_firm
      and is_level_of(recent.level, firm_days[firm_days.size - 7..], closed)
  }

  // The dips are just the later days that are more than a tenth below their own level.
  claim if result is some(Recent { last_firm, level, dips }) {
    low = readings.filter(
      it => it.day > last_firm and it.reported * 10 < level_for(it.day, level, closed) * 9
    )
    dips.size == low.size and every i, dip in dips {
      dip.day == low[i].day
        and (dip.cause is :closure) == (low[i].standing is :unknown(:waiting))
        and (dip.cause is :delay)
          == (low[i].standing is :growing(estimate)
            and estimate.likely * 10 >= level_for(dip.day, level, closed) * 9)
    }
  }

  firm = readings.filter(it => it.is_firm())
  if firm.size < 7 { return none }
  week = firm[firm.size - 7..]
  (last_firm, level) = (week[6].day, level_among(week, closed))
  low_days =
    readings.filter(it => it.day > last_firm and is_low(it.reported, level.of(closed.has(it.day))))
  Recent {
    last_firm,
    level,
    dips: low_days.map(it => Dip {
      day: it.day,
      cause: cause_of(it, level.of(closed.has(it.day))),
    }),
  }
}

fn level_among(week: [Reading], closed: ClosedDays) -> Level {
  claim is_level_of(result, week, closed)

  open_days = week.filter(it => not closed.has(it.day))
  shut_days = week.filter(it => closed.has(it.day))
  if open_days.is_empty() or shut_days.is_empty() { return :shared(average_of(week)) }
  :by_kind(average_of(open_days), average_of(shut_days))
}

fn average_of(days: [Reading]) -> Int {
  claim is_average_of(result, days)

  rounding.average(days.map(it => Int(it.reported)))
}

fn is_low(count: Int, level: Int) -> Bool { count * 10 < level * 9 }

fn cause_of(reading: Reading, level: Int) -> Cause {
  // A dip is put down to delay just when its estimate reaches nine tenths of the level.
  claim (result is :delay)
    == (reading.standing is :growing(estimate) and estimate.likely * 10 >= level * 9)
  claim (result is :closure) == (reading.standing is :unknown(:waiting))

  if reading.is_waiting() { return :closure }
  estimate = reading.estimate() else return :unclear
  if is_low(estimate.likely, level) { :unclear } else { :delay }
}

pub fn Recent.days_with(self, cause: Cause) -> List<Day> {
  @dips.filter(dip => dip.cause == cause).map(dip => dip.day)
}

pub fn Recent.cause_for(self, day: Day) -> Cause? {
  @dips.first_where(dip => dip.day == day)?.cause
}
