// Sets a date's reported count against that of a week before. The table, its download and a day's
// panel all take their comparison from here.
import ./calendar { Day, weekday_date }
import ./logbook { Count }
import ./outlook { Outlook }
import ./reading { Reading }

const days_in_week = 7

// The change as a percentage of the earlier count, which is below 0 for a fall.
pub fn change_on_week(outlook: Outlook, later: Reading) -> Int? {
  earlier = try week_before(outlook, later.day)
  if earlier.reported == 0 { return none }
  percent = percent_change(earlier.reported, later.reported)

  // Late reports may yet close the gap, and a sharp cut may be a dropped digit.
  if percent < 0 and not later.is_firm() { return none }
  if percent != 0 and (earlier.is_cut or later.is_cut) { return none }
  percent
}

// The table asks this for every date, so it can't be a scan.
fn week_before(outlook: Outlook, day: Day) -> Reading? {
  wanted = day - days_in_week
  found = try outlook.readings.get(outlook.readings.partition_point(it => it.day < wanted))
  if found.day == wanted { found } else { none }
}

// The gap is rounded before it gets its sign, so that half a percent down is "down 1%".
fn percent_change(earlier: Count, later: Count) -> Int {
  size = ((later - earlier).abs() * 200 / earlier + 1) / 2
  if later < earlier { -size } else { size }
}

pub fn change_in_words(percent: Int) -> Text {
  if percent == 0 { return "level" }
  direction = if percent > 0 { "up" } else { "down" }
  "{direction} {percent.abs().with_commas()}%"
}

pub fn change_sentence(percent: Int, day: Day) -> Text {
  link = if percent == 0 { "with" } else { "on" }
  "That’s {change_in_words(percent)} {link} {weekday_date(day - days_in_week)}."
}
