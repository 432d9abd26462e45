import time

// Days are numbered from January 1, 1970, so that a figure's age is a subtraction.
pub type Day = time.DayNumber

const weekdays: [Str; 7] = [
  "Monday", "Tuesday", "Wednesday", "Thursday", "Friday", "Saturday", "Sunday",
]

pub fn date_of(day: Day) -> time.Date { time.Date.from_day_number(day) }

pub fn short_date(day: Day) -> Text {
  date = date_of(day)
  "{time.month_names[date.month - 1].first_bytes(3)} {date.day}"
}

pub fn weekday_date(day: Day) -> Text {
  "{weekdays[date_of(day).weekday() - 1].first_bytes(3)}, {short_date(day)}"
}

pub fn full_date(day: Day) -> Text {
  date = date_of(day)
  "{weekdays[date.weekday() - 1]}, {short_date(day)}, {date.year}"
}

// Names a rising list of days, and joins neighbors into spans, as in "Jan 2 and Jan 4–6".
pub fn list_days(days: [Day]) -> Text {
  var spans = List<Text>(), start = 0
  for at, day in days {
    if days.get(at + 1) is some(next) and next == day + 1 { continue }
    spans.push(span(days[start], day))
    start = at + 1
  }

  last = spans.pop() else return ""
  if spans.is_empty() { last } else { "{spans.join(", ")} and {last}" }
}

pub fn span(first: Day, last: Day) -> Text {
  if first == last { return short_date(first) }
  if date_of(first).year_month() == date_of(last).year_month() {
    return "{short_date(first)}–{date_of(last).day}"
  }

  "{short_date(first)}–{short_date(last)}"
}

expect weekday_date(0) == "Thu, Jan 1"
expect full_date(20_826) == "Friday, Jan 8, 2027"
expect list_days([]) == ""
expect list_days([1, 3, 4, 5]) == "Jan 2 and Jan 4–6"
expect list_days([0, 2, 30, 31]) == "Jan 1, Jan 3 and Jan 31–Feb 1"
