part of history

spec fn is_history_of(found: History?, day: Day, entered: [Version]) -> Bool {
  history = found else return entered.size == 0
  history.day == day and has_last_of_each_morning(history, entered)
}

// What was entered for a day, up to the first `done` figures of the edition at `at`.
pub spec fn entered_before(editions: [Edition], at: Int, done: Int, day: Day) -> [Version] {
  require 0 <= at < editions.size and 0 <= done <= editions[at].figures.size

  entered_for(day, editions[..at])
    + versions_in(editions[at].figures[..done], day, editions[at].morning)
}

proof fn one_more_version(before: History?, after: History, entered: [Version]) {
  require is_history_of(before, after.day, entered)
  require match before {
    none => after.earlier.is_empty()
    some(history) if history.latest.age == after.latest.age => after.earlier == history.earlier
    some(history) => history.latest.age < after.latest.age and after.earlier == history.versions()
  }

  claim has_last_of_each_morning(after, entered + [after.latest])
}
