import json { Json }
import time

// Days are numbered from January 1, 1970, so that a span of them is a subtraction.
pub type Day = time.DayNumber

pub table Weekday | label: Str {
  monday          | "Monday"
  tuesday         | "Tuesday"
  wednesday       | "Wednesday"
  thursday        | "Thursday"
  friday          | "Friday"
  saturday        | "Saturday"
  sunday          | "Sunday"
}

pub Weekday is Json

// Day 0 was a Thursday.
pub fn weekday_of(day: Day) -> Weekday { Weekday.all[(day + 3).floor_mod(7)] }

pub fn date_of(day: Day) -> time.Date { time.Date.from_day_number(day) }

pub fn short_date(day: Day) -> Text {
  date = date_of(day)
  "{time.month_names[date.month - 1].first_bytes(3)} {date.day}"
}

pub fn weekday_date(day: Day) -> Text {
  "{weekday_of(day).label.first_bytes(3)}, {short_date(day)}"
}

pub fn full_date(day: Day) -> Text {
  "{weekday_of(day).label}, {short_date(day)}, {date_of(day).year}"
}

// Names a rising list of days, and joins neighbors into spans, as in "Jan 2 and Jan 4–6".
pub fn list_days(days: [Day]) -> Text {
  var spans = List<Text>(), start = 0
  for at, day in days {
    if days.get(at + 1) is some(next) and next == day + 1 { continue }
    spans.push(span(days[start], day))
    start = at + 1
  }

  last = spans.pop() else return ""
  if spans.is_empty() { last } else { "{spans.join(", ")} and {last}" }
}

pub fn span(first: Day, last: Day) -> Text {
  if first == last { return short_date(first) }
  if date_of(first).year_month() == date_of(last).year_month() {
    return "{short_date(first)}–{date_of(last).day}"
  }

  "{short_date(first)}–{short_date(last)}"
}

expect weekday_date(0) == "Thu, Jan 1"
expect full_date(20_826) == "Friday, Jan 8, 2027"
expect list_days([]) == ""
expect list_days([1, 3, 4, 5]) == "Jan 2 and Jan 4–6"
expect list_days([0, 2, 30, 31]) == "Jan 1, Jan 3 and Jan 31–Feb 1"

test "weekdays agree with the calendar" (day: Day) {
  expect Int(weekday_of(day)) + 1 == date_of(day).weekday()
}
