// The days on which the desk says that the office is shut.
import json { Json }
import ./calendar { Day, Weekday, weekday_of }

const max_closure_days = 60

pub table Refusal | reason: Str {
  never_open      | "The office has to be open on at least one day of the week."
  backward        | "A closure can’t end before it starts."
  too_long        | "A closure can’t last over 60 days."
}

// Both ends are closed.
pub data Closure { first: Day, last: Day } where first <= last < first + max_closure_days

pub Closure is Json

pub fn Closure.new(first: Day, last: Day) -> Closure fails Refusal {
  claim succeeds == (1 <= last - first + 1 <= 60)
  claim if succeeds { result.first == first and result.last == last }

  if last < first { fail Refusal.backward }
  if last - first >= max_closure_days { fail Refusal.too_long }
  Closure { first, last }
}

pub type ClosedDays { pub readonly weekdays: List<Weekday>, pub readonly closures: List<Closure> }
  claim not Weekday.all.all(it => @weekdays.has(it))

pub ClosedDays is Json

pub fn ClosedDays.always_open() -> ClosedDays { ClosedDays { weekdays: [], closures: [] } }

// They're put in order, without repeats, so that the same choices always compare as equal.
pub fn ClosedDays.new(weekdays: [Weekday], closures: [Closure]) -> ClosedDays fails Refusal {
  claim fails == every weekday: Weekday { weekdays.has(weekday) }
  claim if succeeds {
    every day: Day {
      result.has(day)
        == (weekdays.has(weekday_of(day)) or closures.any(it => it.first <= day <= it.last))
    }
  }

  if Weekday.all.all(it => weekdays.has(it)) { fail Refusal.never_open }
  ClosedDays {
    weekdays: Weekday.all.filter(it => weekdays.has(it)),
    closures: Set.of(closures).keys().sorted_by(it => (it.first, it.last)),
  }
}

pub fn ClosedDays.is_empty(self) -> Bool { @weekdays.is_empty() and @closures.is_empty() }

pub fn ClosedDays.has(self, day: Day) -> Bool {
  @weekdays.has(weekday_of(day)) or @closures.any(it => it.first <= day <= it.last)
}
