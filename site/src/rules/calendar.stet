import json { Json }
import time

// Days are numbered from January 1, 1970, so that a span of them is a subtraction.
pub type Day = time.DayNumber

pub table Weekday | label: Str {
  monday          | "Monday"
  tuesday         | "Tuesday"
  wednesday       | "Wednesday"
  thursday        | "Thursday"
  friday          | "Friday"
  saturday        | "Saturday"
  sunday          | "Sunday"
}

pub Weekday is Json

// Day 0 was a Thursday.
pub fn weekday_of(day: Day) -> Weekday { Weekday.all[(day + 3).floor_mod(7)] }

pub fn date_of(day: Day) -> time.Date { time.Date.from_day_number(day) }

// The chart's axis has no room for a year. Anywhere else, name a date as it's seen from a morning.
pub fn month_and_day(day: Day) -> Text {
  date = date_of(day)
  "{time.month_names[date.month - 1].first_bytes(3)} {date.day}"
}

// Without its year, such a date could pass for a recent one.
fn needs_year(day: Day, morning: Day) -> Bool { morning - day > 300 }

fn with_year(day: Day) -> Text { "{month_and_day(day)}, {date_of(day).year}" }

pub fn short_date(day: Day, morning: Day) -> Text {
  claim result
    == if day < morning - 300 {
      "{month_and_day(day)}, {date_of(day).year}"
    } else {
      month_and_day(day)
    }

  if needs_year(day, morning) { with_year(day) } else { month_and_day(day) }
}

pub fn weekday_date(day: Day, morning: Day) -> Text {
  "{weekday_of(day).label.first_bytes(3)}, {short_date(day, morning)}"
}

pub fn full_date(day: Day) -> Text { "{weekday_of(day).label}, {with_year(day)}" }

// Names a rising list of days, and joins neighbors into spans, as in "Jan 2 and Jan 4–6".
pub fn list_days(days: [Day], morning: Day) -> Text {
  var spans = List<Text>(), start = 0
  for at, day in days {
    if days.get(at + 1) is some(next) and next == day + 1 { continue }
    spans.push(span(days[start], day, morning))
    start = at + 1
  }

  last = spans.pop() else return ""
  if spans.is_empty() { last } else { "{spans.join(", ")} and {last}" }
}

// Its first date decides whether a span has its year.
pub fn span(first: Day, last: Day, morning: Day) -> Text {
  claim if first < morning - 300 { result.ends_with(", {date_of(last).year}") }

  if first == last { return short_date(first, morning) }
  (from, to) = (date_of(first), date_of(last))
  start = if from.year == to.year { month_and_day(first) } else { short_date(first, morning) }
  end = if from.year_month() == to.year_month() { "{to.day}" } else { month_and_day(last) }
  if needs_year(first, morning) { "{start}–{end}, {to.year}" } else { "{start}–{end}" }
}

expect weekday_date(0, 300) == "Thu, Jan 1" and weekday_date(0, 301) == "Thu, Jan 1, 1970"
expect short_date(400, 0) == "Feb 5"
expect full_date(20_826) == "Friday, Jan 8, 2027"
expect list_days([], 0) == ""
expect list_days([1, 3, 4, 5], 6) == "Jan 2 and Jan 4–6"
expect list_days([0, 2, 30, 31], 32) == "Jan 1, Jan 3 and Jan 31–Feb 1"
expect list_days([0, 2, 3, 30, 31], 303) == "Jan 1, 1970, Jan 3–4, 1970 and Jan 31–Feb 1"
expect span(30, 31, 331) == "Jan 31–Feb 1, 1970"
expect span(20_451, 20_457, 20_751) == "Dec 29–Jan 4"
expect span(20_451, 20_457, 20_752) == "Dec 29, 2025–Jan 4, 2026"

test "weekdays agree with the calendar" (day: Day) {
  expect Int(weekday_of(day)) + 1 == date_of(day).weekday()
}
