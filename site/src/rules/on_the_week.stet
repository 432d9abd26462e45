// Sets a date's reported count against that of a week before. The table, its download and a day's
// panel all take their comparison from here.
import ./calendar { Day, weekday_date }
import ./history { ends_in_a_cut, entered_for }
import ./logbook { Count }
import ./outlook { Outlook }
import ./reading { Reading }
import ./rounding { percent_gap }
import ./silence { heeded }

const days_in_week = 7

// It's the whole number nearest to the change as a share of `earlier`. A half goes away from 0.
spec fn is_percent_change(percent: Int, earlier: Int, later: Int) -> Bool {
  gap = (later - earlier).abs()
  (2 * percent.abs() - 1) * earlier <= 200 * gap < (2 * percent.abs() + 1) * earlier
    and (percent == 0 or (percent < 0) == (later < earlier))
}

// The change as a percentage of the earlier count, which is below 0 for a fall.
pub fn change_on_week(outlook: Outlook, later: Reading) -> Int? {
  // Nothing is said on the strength of a day that may still grow, or that needs another check.
  claim (result is not none) == any earlier in outlook.readings {
    earlier.day == later.day - 7
      and earlier.reported > 0
      and earlier.standing is :firm
      and later.standing is :firm
  }

  claim every earlier in outlook.readings {
    if earlier.day == later.day - 7 and result is some(percent) {
      is_percent_change(percent, earlier.reported, later.reported)
    }
  }

  // A day that has just been cut is never compared.
  claim if outlook.readings.has(later) and result is not none {
    every shown in outlook.readings {
      if shown.day == later.day or shown.day == later.day - 7 {
        not ends_in_a_cut(entered_for(shown.day, heeded(outlook.editions), outlook.closed))
      }
    }
  }

  earlier = try week_before(outlook, later.day)
  if earlier.reported == 0 or not earlier.is_firm() or not later.is_firm() { return none }
  percent_change(earlier.reported, later.reported)
}

// The table asks this for every date, so it can't be a scan.
fn week_before(outlook: Outlook, day: Day) -> Reading? {
  wanted = day - days_in_week
  found = try outlook.readings.get(outlook.readings.partition_point(it => it.day < wanted))
  if found.day == wanted { found } else { none }
}

// The gap is rounded before it gets its sign, so that half a percent down is "down 1%".
fn percent_change(earlier: Count, later: Count) -> Int {
  proved require earlier > 0
  claim is_percent_change(result, earlier, later)

  size = percent_gap(earlier, later)
  if later < earlier { -size } else { size }
}

pub fn change_in_words(percent: Int) -> Text {
  claim result.starts_with("down") == (percent < 0) and result.starts_with("up") == (percent > 0)

  if percent == 0 { return "level" }
  direction = if percent > 0 { "up" } else { "down" }
  "{direction} {percent.abs().with_commas()}%"
}

pub fn change_sentence(percent: Int, day: Day, morning: Day) -> Text {
  link = if percent == 0 { "with" } else { "on" }
  "That’s {change_in_words(percent)} {link} {weekday_date(day - days_in_week, morning)}."
}
