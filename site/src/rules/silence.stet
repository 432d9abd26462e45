// The figures can't tell a closed office from a day with nothing to count. So a morning on which
// none of them changed is set aside, until the silence has lasted too long to be a closure.
import ./calendar { Day }
import ./closed_days { ClosedDays }
import ./history { entered_for }
import ./logbook { Count, Edition, Figure, is_in_order }

part proofs/silence

const max_days_silent = 14

// A date's figure at the end of a morning, or 0 if it had none.
spec fn figure_by(editions: [Edition], morning: Int, day: Day) -> Int {
  last_count(figures_in(editions.filter(it => it.morning <= morning)), day) else 0
}

spec fn figures_in(editions: [Edition]) -> [Figure] { editions.flat_map(it => it.figures) }

spec fn last_count(figures: [Figure], day: Day) -> Count? {
  figures.filter(it => it.day == day).last()?.count
}

spec fn is_silent(editions: [Edition], morning: Day) -> Bool {
  every day: Day {
    figure_by(editions, morning, day) == figure_by(editions, morning - 1, day)
  }
}

pub spec fn is_set_aside(editions: [Edition], morning: Day) -> Bool {
  is_silent(editions, morning) and any earlier: Day {
    morning - 14 <= earlier < morning and not is_silent(editions, earlier)
  }
}

// The editions of the mornings that are set aside.
pub spec fn set_aside_in(editions: [Edition]) -> [Edition] {
  editions.filter(it => is_set_aside(editions, it.morning))
}

// The log without the mornings that are set aside.
pub spec fn heeded(editions: [Edition]) -> [Edition] {
  claim if is_in_order(editions) { is_in_order(result) }

  editions.filter(it => not is_set_aside(editions, it.morning))
}

// Setting mornings aside hides no revision. Each date ends on the same count without them.
pub proof fn no_count_is_lost(editions: [Edition], day: Day, closed: ClosedDays) {
  require is_in_order(editions)
  claim (entered_for(day, heeded(editions), closed).last()?.count else 0)
    == (entered_for(day, editions, closed).last()?.count else 0)

  spec last = editions.last()?.morning else 0
  heeded_figures_agree(editions, last, day)

  // In each of the two logs, a day's figure by the last morning is the last that was entered.
  filter_all(editions, it => it.morning <= last)
  filter_all(heeded(editions), it => it.morning <= last)
  last_entered_is_last_count(editions, day, closed)
  last_entered_is_last_count(heeded(editions), day, closed)
}

// Whether a morning is set aside doesn't depend on anything that was entered after it.
pub proof fn later_mornings_have_no_say(editions: [Edition], last: Day, morning: Day) {
  require morning <= last
  claim is_set_aside(editions.filter(it => it.morning <= last), morning)
    == is_set_aside(editions, morning)

  spec by_then = editions.filter(it => it.morning <= last)
  prove every earlier: Day {
    if earlier <= last { is_silent(by_then, earlier) == is_silent(editions, earlier) }
  } by {
    entered_by_twice(editions, last, earlier)
    entered_by_twice(editions, last, earlier - 1)
  }
}

// The mornings on which some figure changed. All the others are silent.
pub type Changes { mornings: Set<Day> }

pub fn Changes.new(editions: [Edition]) -> Changes {
  proved require is_in_order(editions)
  claim every morning: Day {
    result.sets_aside(morning) == is_set_aside(editions, morning)
  }

  var mornings = Set<Day>(), counts = Map<Day, Count>(), start = 0
  for at, edition in editions {
    invariant starts_a_morning(editions, start, at)
    invariant every day: Day {
      counts.get(day) == last_count(figures_in(editions[..start]), day)
    }

    invariant every morning: Day {
      mornings.has(morning)
        == (editions[..start].any(it => it.morning == morning) and not is_silent(editions, morning))
    }

    // A morning is judged once all its corrections are in.
    if editions.get(at + 1)?.morning == edition.morning { continue }
    proof figures_across_a_morning(editions, start, at)
    figures = editions[start..at + 1].flat_map(it => it.figures)
    if revise(edit counts, figures) { mornings.add(edition.morning) }
    start = at + 1
  }

  prove every morning: Day { mornings.has(morning) != is_silent(editions, morning) } by {
    silent_if_unchecked(editions, morning)
  }

  Changes { mornings }
}

// Returns whether any date ends up with another count than it had.
fn revise(edit counts: Map<Day, Count>, figures: [Figure]) -> Bool {
  claim every day: Day {
    counts.get(day) == (last_count(figures, day) else (old counts).get(day))
  }

  claim result == any day: Day { (counts.get(day) else 0) != ((old counts).get(day) else 0) }

  before = figures.map(it => Figure { day: it.day, count: counts.get(it.day) else 0 })
  for at, figure in figures {
    invariant every day: Day {
      counts.get(day) == (last_count(figures[..at], day) else (old counts).get(day))
    }

    counts[figure.day] = figure.count
  }

  before.any(it => counts[it.day] != it.count)
}

// For a morning that's set aside, this is the last one that wasn't silent.
pub fn Changes.silent_since(self, morning: Day) -> Day? {
  claim (result is not none)
    == (not @mornings.has(morning)
      and any earlier: Day { morning - 14 <= earlier < morning and @mornings.has(earlier) })

  if @mornings.has(morning) { return none }
  for days in 1..=max_days_silent {
    invariant every earlier in @mornings { earlier <= morning - days or earlier > morning }

    if Day.of(morning - days) is some(earlier) and @mornings.has(earlier) { return earlier }
  }

  none
}

pub fn Changes.sets_aside(self, morning: Day) -> Bool { @silent_since(morning) is not none }
