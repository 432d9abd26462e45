// A figure grows older only on the days when the office is open.
import ./calendar { Day }
import ./closed_days { ClosedDays }

// The number of open days from a figure's date up to the day before its morning, both included.
pub spec fn open_days(closed: ClosedDays, day: Day, morning: Day) -> Size {
  decreases max(0, morning - day)
  claim result <= max(0, morning - day)

  if morning <= day { return 0 }
  open_days(closed, day, morning - 1) + if closed.has(morning - 1) { 0 } else { 1 }
}

// A closed day never makes a figure older.
pub proof fn closing_never_ages(fewer: ClosedDays, more: ClosedDays, day: Day, morning: Day) {
  require every date: Day {
    if fewer.has(date) { more.has(date) }
  }

  decreases max(0, morning - day)
  claim open_days(more, day, morning) <= open_days(fewer, day, morning)

  if day < morning { closing_never_ages(fewer, more, day, morning - 1) }
}

// With no closed days, an age is in calendar days.
pub proof fn every_open_day_counts(closed: ClosedDays, day: Day, morning: Day) {
  require closed.is_empty() and day <= morning
  decreases morning - day
  claim open_days(closed, day, morning) == morning - day

  if day < morning { every_open_day_counts(closed, day, morning - 1) }
}

proof fn open_days_add_up(closed: ClosedDays, first: Day, middle: Day, last: Day) {
  require first <= middle <= last
  decreases last - middle
  claim open_days(closed, first, last)
    == open_days(closed, first, middle) + open_days(closed, middle, last)

  if middle < last { open_days_add_up(closed, first, middle, last - 1) }
}

// A running count of open days, so that a long log's ages take one subtraction each.
pub type Ages { pub readonly closed: ClosedDays, first: Day, open_before: List<Size> }
  claim every day: Day {
    if 0 <= day - @first < @open_before.size {
      @open_before[day - @first] == open_days(@closed, @first, day)
    }
  }

// It has the ages of figures whose dates and mornings are from `first` to `last`.
pub fn Ages.new(closed: ClosedDays, first: Day, last: Day) -> Ages {
  claim identical(result.closed, closed)

  var open_before: List<Size> = [0]
  for day in first..last {
    open_before.push(open_before[day - first] + if closed.has(day) { 0 } else { 1 })
  }

  Ages { closed, first, open_before }
}

pub fn Ages.of(self, day: Day, morning: Day) -> Size {
  require day <= morning
  claim result == open_days(@closed, day, morning)

  (before, after) = (@open_before[day - @first], @open_before[morning - @first])

  // The count up to the morning is the count up to the date, plus the figure's age.
  proof open_days_add_up(@closed, @first, day, morning)
  after - before
}

// The oldest date whose figure on this morning would be no older than `age`.
pub fn oldest_within(age: Size, morning: Day, closed: ClosedDays) -> Day {
  claim result <= morning and open_days(closed, result, morning) == age
  claim open_days(closed, result - 1, morning) == age + 1

  var oldest = morning, counted = 0
  loop {
    invariant oldest <= morning and counted == open_days(closed, oldest, morning) and counted <= age

    before: Day = oldest - 1
    if not closed.has(before) {
      if counted == age { return oldest }
      counted += 1
    }

    oldest = before
  }
}
