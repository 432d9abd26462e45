// The figures can't tell a closed office from a day with nothing to count. So a morning on which
// none of them changed is set aside, until the silence has lasted too long to be a closure.
import ./calendar { Day }
import ./logbook { Count, Edition }

const max_days_closed = 14

// The mornings on which some figure changed. All the others are silent.
pub type Changes { mornings: Set<Day> }

pub fn Changes.new(editions: [Edition]) -> Changes {
  var mornings = Set<Day>(), before = Map<Day, Count>(), entered = Map<Day, Count>()
  for at, edition in editions {
    for figure in edition.figures { entered[figure.day] = figure.count }

    // A morning is judged once all its corrections are in.
    if editions.get(at + 1)?.morning == edition.morning { continue }
    for day, count in entered {
      if count == (before.get(day) else 0) { continue }
      before[day] = count
      mornings.add(edition.morning)
    }

    entered.clear()
  }

  Changes { mornings }
}

// For a morning that's set aside, this is the last one that wasn't silent.
pub fn Changes.closed_since(self, morning: Day) -> Day? {
  if @mornings.has(morning) { return none }
  for days in 1..=max_days_closed {
    if Day.of(morning - days) is some(earlier) and @mornings.has(earlier) { return earlier }
  }

  none
}

pub fn Changes.sets_aside(self, morning: Day) -> Bool { @closed_since(morning) is not none }
