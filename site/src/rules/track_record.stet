// Checks the estimates of earlier mornings against the days that have since become firm.
import ./calendar { Day }
import ./history { entered_for }
import ./logbook { Count }
import ./outlook { Outlook }
import ./reading { Estimate, Reading }
import ./revisions { revisions_of }
import ./rounding { average }

const days_checked = 7

// A day's first figure, the estimate that was made from it that morning, and its firm count.
pub data Check { key day: Day, first: Count, estimate: Estimate, firm: Count }

// How a day stood on the first morning that it was entered.
spec fn as_first_seen(outlook: Outlook, day: Day) -> Reading? {
  first = try entered_for(day, outlook.editions, outlook.closed).first()
  if first.morning > outlook.morning { return none }
  outlook.back_on(first.morning).readings.last_where(it => it.day == day)
}

pub fn checks_for(outlook: Outlook) -> List<Check> {
  claim every check in result {
    as_first_seen(outlook, check.day)
        == Reading { day: check.day, reported: check.first, standing: :growing(check.estimate) }
      and outlook.readings.has(Reading { day: check.day, reported: check.firm, standing: :firm })
  }

  // None of the last seven firm days is left out if it had an estimate, however poor that was.
  spec firm_days = outlook.readings.filter(it => it.standing is :firm)
  claim every now in firm_days[max(0, firm_days.size - 7)..] {
    if as_first_seen(outlook, now.day)?.standing is some(:growing(_)) {
      result.any(it => it.day == now.day)
    }
  }

  firm = outlook.readings.filter(it => it.is_firm())
  firm[max(0, firm.size - days_checked)..].filter_map(it => check_day(outlook, it))
}

fn check_day(outlook: Outlook, now: Reading) -> Check? {
  spec first_seen = as_first_seen(outlook, now.day)
  claim if result is some(check) {
    first_seen
        == Reading { day: check.day, reported: check.first, standing: :growing(check.estimate) }
      and check.day == now.day
      and check.firm == now.reported
  } else {
    first_seen?.standing is not some(:growing(_))
  }

  first_morning = try revisions_of(outlook, now.day).first()?.morning
  then = try outlook.back_on(first_morning).reading_for(now.day)
  Check { day: now.day, first: then.reported, estimate: try then.estimate(), firm: now.reported }
}

pub fn summary(checks: [Check]) -> Text {
  if checks.is_empty() {
    return "When a day that had an estimate becomes firm, the two are compared here."
  }

  estimate_miss = average(checks.map(it => (it.estimate.likely - it.firm).abs()))
  first_miss = average(checks.map(it => (it.first - it.firm).abs()))
  in_range = checks.count(it => it.estimate.low <= it.firm <= it.estimate.high)
  "First estimates missed the firm count by {estimate_miss.with_commas()} on average, and first figures by {first_miss.with_commas()}. "
    + "The likely range was right for {in_range} of {checks.size}."
}
