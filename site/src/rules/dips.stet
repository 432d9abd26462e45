// Looks at the days since the last firm one, where a chart of reported counts nearly always sags.
import ./calendar { Day }
import ./reading { Reading }

// There's no case for a decline, since these days are too incomplete to show one.
pub table Cause | label: Str {
  delay         | "Probably delay"
  unclear       | "Too early to call"
}

pub data Dip { day: Day, cause: Cause }

// `level` is the average of the last seven firm days, the latest of which is `last_firm`.
pub data Recent { last_firm: Day, level: Int, dips: List<Dip> }

pub fn find_dips(readings: [Reading]) -> Recent? {
  spec firm_days = readings.filter(it => it.standing is :firm)
  claim (result is none) == (firm_days.size < 7)
  claim if result is some(recent) and firm_days.size >= 7 {
    total = firm_days[firm_days.size - 7..].sum(it => Int(it.reported))
    firm_days.last()?.day == recent.last_firm and (recent.level * 7 - total).abs() <= 3
  }

  // The dips are just the later days that are more than a tenth below the level.
  claim if result is some(Recent { last_firm, level, dips }) {
    low = readings.filter(it => it.day > last_firm and it.reported * 10 < level * 9)
    dips.size == low.size and every i, dip in dips {
      dip.day == low[i].day
        and (dip.cause is :delay)
          == (low[i].standing is :growing(estimate) and estimate.likely * 10 >= level * 9)
    }
  }

  firm = readings.filter(it => it.is_firm())
  if firm.size < 7 { return none }
  week = firm[firm.size - 7..]
  (last_firm, level) = (week[6].day, (week.sum(it => Int(it.reported)) + 3) / 7)
  low_days = readings.filter(it => it.day > last_firm and is_low(it.reported, level))
  Recent {
    last_firm,
    level,
    dips: low_days.map(it => Dip { day: it.day, cause: cause_of(it, level) }),
  }
}

fn is_low(count: Int, level: Int) -> Bool { count * 10 < level * 9 }

fn cause_of(reading: Reading, level: Int) -> Cause {
  // A dip is put down to delay just when its estimate reaches nine tenths of the level.
  claim (result is :delay)
    == (reading.standing is :growing(estimate) and estimate.likely * 10 >= level * 9)

  estimate = reading.estimate() else return :unclear
  if is_low(estimate.likely, level) { :unclear } else { :delay }
}

pub fn Recent.days_with(self, cause: Cause) -> List<Day> {
  @dips.filter(dip => dip.cause == cause).map(dip => dip.day)
}

pub fn Recent.cause_for(self, day: Day) -> Cause? {
  @dips.first_where(dip => dip.day == day)?.cause
}
