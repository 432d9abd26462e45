// Chooses the dates that the morning's form asks for.
import ./ages { oldest_within }
import ./calendar { Day }
import ./outlook { Outlook }

// Every date is asked for until it's at least this old.
const min_age_asked_for = 14

// A day that never became firm is asked for until it's this old.
const max_age_asked_for = 130

// The days to ask for, newest first, with any that the form has been given. They run a week past
// settling, since that's how the log goes on seeing that figures do settle.
pub fn dates_to_list(given: [Day], today: Outlook) -> List<Day> {
  age = max(min_age_asked_for, (today.learned?.settling_age() else 0) + 7)
  var days = Set.of(given)
  for day in oldest_within(age, today.morning, today.closed)..today.morning { days.add(day) }
  oldest = oldest_within(max_age_asked_for, today.morning, today.closed)
  for reading in today.readings {
    if not reading.is_firm() and reading.day >= oldest { days.add(reading.day) }
  }

  days.keys().sorted().reversed()
}

// The dates that "Add an earlier week" adds to these rows, newest first.
pub fn earlier_week(rows: [Day], today: Day) -> List<Day> {
  // They're the newest seven before today that the form lacks.
  claim result.size == 7
  claim every day: Day {
    result.has(day) == (result[6] <= day < today and not rows.has(day))
  }

  claim every i in 1..7 { result[i] < result[i - 1] }

  var week = List<Day>(), day: Day = today
  while week.size < 7 {
    invariant every other: Day {
      week.has(other) == (day <= other < today and not rows.has(other))
    }

    day -= 1
    if not rows.has(day) { week.push(day) }
  }

  week
}
