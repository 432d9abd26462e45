part of history

spec fn is_history_of(found: History?, day: Day, entered: [Version]) -> Bool {
  history = found else return entered.size == 0
  history.day == day and has_last_of_each_morning(history, entered)
}

spec fn is_up_to(morning: Day, history: History, day: Day, closed: ClosedDays) -> Bool {
  day <= history.latest.morning <= morning
    and history.latest.age == open_days(closed, day, history.latest.morning)
    and history.is_closed == closed.has(day)
}

// What was entered for a day, up to the first `done` figures of the edition at `at`.
pub spec fn entered_before(
  editions: [Edition],
  at: Int,
  done: Int,
  day: Day,
  closed: ClosedDays,
) -> [Version] {
  require 0 <= at < editions.size and 0 <= done <= editions[at].figures.size

  entered_for(day, editions[..at], closed)
    + versions_in(editions[at].figures[..done], day, editions[at].morning, closed)
}

proof fn one_more_version(before: History?, after: History, entered: [Version]) {
  require is_history_of(before, after.day, entered)
  require match before {
    none => after.earlier.is_empty()
    some(history) if history.latest.morning == after.latest.morning =>
      after.earlier == history.earlier
    some(history) =>
      history.latest.morning < after.latest.morning and after.earlier == history.versions()
  }

  claim has_last_of_each_morning(after, entered + [after.latest])
}

// A history's last earlier version is the last figure from the previous morning that had one.
pub proof fn previous_morning_agrees(history: History, entered: [Version]) {
  require has_last_of_each_morning(history, entered) and is_by_morning(entered)
  claim entered.filter(it => it.morning < history.latest.morning).last() == history.earlier.last()
}

pub spec fn is_by_morning(entered: [Version]) -> Bool {
  every i in 0..entered.size {
    every j in 0..i { entered[j].morning <= entered[i].morning }
  }
}

pub proof fn entered_by_morning(editions: [Edition], day: Day, closed: ClosedDays) {
  require is_in_order(editions)
  claim is_by_morning(entered_for(day, editions, closed))
  claim if editions.last() is some(last) {
    every version in entered_for(day, editions, closed) { version.morning <= last.morning }
  }

  if editions.size > 0 {
    entered_by_morning(editions[..editions.size - 1], day, closed)
  }
}

proof fn ages_are_open_days(editions: [Edition], day: Day, closed: ClosedDays) {
  claim every version in entered_for(day, editions, closed) {
    version.age == open_days(closed, day, version.morning)
  }

  if editions.size > 0 {
    ages_are_open_days(editions[..editions.size - 1], day, closed)
  }
}

pub proof fn last_is_oldest(editions: [Edition], day: Day, closed: ClosedDays) {
  require is_in_order(editions)

  spec entered = entered_for(day, editions, closed)
  claim if entered.last() is some(last) {
    every version in entered { version.age <= last.age }
  }

  entered_by_morning(editions, day, closed)
  ages_are_open_days(editions, day, closed)
}
