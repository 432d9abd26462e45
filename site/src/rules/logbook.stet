// The log holds every figure that was ever entered, and every change to the closed days, each with
// the morning on which it was saved.
import json { Json }
import ./calendar { Day }
import ./closed_days { ClosedDays }

// The limit leaves room to scale a count up to an estimate without overflow.
pub const max_count = 999_999_999

pub type Count = Int where 0 <= it <= max_count

pub data Figure { day: Day, count: Count }
pub Figure is Json

// The figures that were saved together. A correction is another edition with the same morning.
pub data Edition { morning: Day, figures: List<Figure> }
  where every figure in figures { figure.day <= morning }

pub Edition is Json

pub spec fn is_in_order(editions: [Edition]) -> Bool {
  every i in 0..editions.size {
    every j in 0..i { editions[j].morning <= editions[i].morning }
  }
}

// All the closed days, as the views of this morning and later ones have them.
pub data Marking { morning: Day, closed: ClosedDays }
pub Marking is Json

pub fn closed_after(markings: [Marking]) -> ClosedDays {
  markings.last()?.closed else ClosedDays.always_open()
}

pub type Logbook { pub readonly editions: List<Edition>, pub readonly markings: List<Marking> = [] }
  claim every i in 1..@editions.size { @editions[i - 1].morning <= @editions[i].morning }
  claim every i in 1..@markings.size { @markings[i - 1].morning <= @markings[i].morning }

pub Logbook is Json

pub fn Logbook.new() -> Logbook { Logbook { editions: [] } }

// A save that's dated before one in the log would rewrite the past.
pub fn Logbook.accepts(self, morning: Day) -> Bool {
  claim result == not has_later_morning(self, morning)

  (@editions.last()?.morning else morning) <= morning
    and (@markings.last()?.morning else morning) <= morning
}

spec fn has_later_morning(log: Logbook, morning: Day) -> Bool {
  log.editions.any(it => it.morning > morning) or log.markings.any(it => it.morning > morning)
}

// Returns false if the log doesn't accept the edition's morning.
pub fn Logbook.add(edit self, edition: Edition) -> Bool {
  claim result == not has_later_morning(old self, edition.morning)
  claim if result { @editions == old @editions + [edition] } else { identical(self, old self) }
  claim identical(@markings, old @markings)

  if not @accepts(edition.morning) { return false }
  @editions.push(edition)
  true
}

// Returns false if the log doesn't accept the morning. A save that changes nothing isn't kept.
pub fn Logbook.mark(edit self, marking: Marking) -> Bool {
  claim result == not has_later_morning(old self, marking.morning)
  claim if result and marking.closed != closed_after(old @markings) {
    identical(@markings, old @markings + [marking]) and identical(@editions, old @editions)
  } else {
    identical(self, old self)
  }

  if not @accepts(marking.morning) { return false }
  if marking.closed != closed_after(@markings) { @markings.push(marking) }
  true
}

// Undoes a save of figures, unless another has followed it or its morning is over.
pub fn Logbook.take_back(edit self, edition: Edition, today: Day) -> Bool {
  claim result
    == ((old @editions).last() == edition
      and edition.morning >= today
      and not has_later_morning(old self, edition.morning))
  claim if result { old @editions == @editions + [edition] } else { identical(self, old self) }
  claim identical(@markings, old @markings)

  if @editions.last() != edition or edition.morning < today { return false }
  if not @accepts(edition.morning) { return false }
  _ = @editions.pop()
  true
}

pub fn Logbook.entered_by(self, morning: Day) -> List<Edition> {
  claim every edition in result { edition.morning <= morning }
  claim every edition in @editions {
    if edition.morning <= morning { result.has(edition) }
  }

  @editions.filter(edition => edition.morning <= morning)
}

pub fn Logbook.marked_by(self, morning: Day) -> List<Marking> {
  @markings.filter(marking => marking.morning <= morning)
}

// The mornings on which figures were entered or the closed days changed, oldest first.
pub fn Logbook.mornings(self) -> List<Day> {
  claim every day: Day {
    result.has(day)
      == (@editions.any(it => it.morning == day) or @markings.any(it => it.morning == day))
  }

  claim every i in 1..result.size { result[i - 1] < result[i] }

  var mornings = List<Day>()
  for edition in @editions {
    if mornings.last() != edition.morning { mornings.push(edition.morning) }
  }

  for marking in @markings {
    at = mornings.partition_point(it => it < marking.morning)
    if mornings.get(at) != marking.morning { mornings.insert(at, marking.morning) }
  }

  mornings
}
