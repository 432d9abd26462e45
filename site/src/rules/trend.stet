// This is the only place that can announce a decline. It compares two whole weeks, so that quiet
// weekends cancel out.
import ./calendar { Day }
import ./reading { Reading }

pub type Direction = fell | rose | unclear

pub data Week { first: Day, last: Day, total: Int }
pub data Trend { earlier: Week, later: Week, direction: Direction }

spec fn starts_a_fortnight(days: [Reading], start: Int) -> Bool {
  0 <= start <= days.size - 14
    and every i in start..start + 14 { days[i].day == days[start].day + i - start }
}

// The week has the dates of these seven days, and its total is what was reported for them.
spec fn is_week_from(week: Week, days: [Reading], start: Int) -> Bool {
  0 <= start <= days.size - 7
    and week.first == days[start].day
    and week.last == week.first + 6
    and week.total == days[start..start + 7].sum(it => Int(it.reported))
}

spec fn halves_the_last_fortnight(trend: Trend, days: [Reading]) -> Bool {
  any start in 0..days.size {
    starts_a_fortnight(days, start)
      and is_week_from(trend.earlier, days, start)
      and is_week_from(trend.later, days, start + 7)
      and every later in start + 1..days.size { not starts_a_fortnight(days, later) }
  }
}

// The change is at least a tenth, and over twice the square root of the two totals' sum.
pub spec fn is_clear_change(earlier: Int, later: Int) -> Bool {
  gap = (later - earlier).abs()
  gap * 10 >= earlier and gap * gap > 4 * (earlier + later)
}

// Compares the halves of the latest fourteen firm days in a row.
pub fn firm_trend(readings: [Reading]) -> Trend? {
  spec firm = readings.filter(it => it.standing is :firm)
  claim (result is not none) == any start in 0..firm.size { starts_a_fortnight(firm, start) }
  claim if result is some(trend) {
    halves_the_last_fortnight(trend, firm) and trend.later.first == trend.earlier.last + 1
  }

  claim if result is some(Trend { earlier, later, direction }) {
    is_clear = is_clear_change(earlier.total, later.total)
    (direction is :fell) == (is_clear and later.total < earlier.total)
      and (direction is :rose) == (is_clear and later.total > earlier.total)
  }

  // After a fall, the later week is still the lower if it had only 95% of its reports in.
  claim if result is some(trend) and trend.direction is :fell {
    trend.later.total * 100 < trend.earlier.total * 95
  }

  last_fortnight(readings.filter(it => it.standing is :firm))
}

fn last_fortnight(firm: [Reading]) -> Trend? {
  for start in reverse 0..firm.size - 13 {
    if not is_unbroken(firm[start..start + 14]) { continue }
    (earlier, later) = (week_from(firm, start), week_from(firm, start + 7))
    return Trend { earlier, later, direction: direction_of(earlier.total, later.total) }
  }

  none
}

fn is_unbroken(days: [Reading]) -> Bool {
  for i, reading in days {
    if reading.day != days[0].day + i { return false }
  }

  true
}

fn week_from(firm: [Reading], start: Size) -> Week {
  total = firm[start..start + 7].sum(it => Int(it.reported))
  Week { first: firm[start].day, last: firm[start + 6].day, total }
}

// A change has to be a tenth or more. It also has to be twice what chance alone typically puts
// between two counts, which is the square root of their sum. So 9 after 10 is no story.
fn direction_of(earlier: Int, later: Int) -> Direction {
  gap = (later - earlier).abs()
  if gap == 0 or gap * 10 < earlier or gap <= 4 * (earlier + later) / gap { return :unclear }
  if later < earlier { :fell } else { :rose }
}

// However low a day that isn't firm may be, the trend is what it would be without that day.
pub proof fn incomplete_days_have_no_say(
  before: List<Reading>,
  day: Reading,
  after: List<Reading>,
  with_it: List<Reading>,
  without_it: List<Reading>,
) {
  require day.standing is not :firm
  require with_it == before + [day] + after and without_it == before + after
  claim firm_trend(with_it) == firm_trend(without_it)
}
