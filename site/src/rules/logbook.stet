// The log holds every figure that was ever entered, with the morning on which it was.
import json { Json }
import ./calendar { Day }

// The limit leaves room to scale a count up to an estimate without overflow.
pub const max_count = 999_999_999

pub type Count = Int where 0 <= it <= max_count

pub data Figure { day: Day, count: Count }
pub Figure is Json

// The figures that were saved together. A correction is another edition with the same morning.
pub data Edition { morning: Day, figures: List<Figure> }
  where every figure in figures { figure.day <= morning }

pub Edition is Json

pub spec fn is_in_order(editions: [Edition]) -> Bool {
  every i in 0..editions.size {
    every j in 0..i { editions[j].morning <= editions[i].morning }
  }
}

pub type Logbook { pub readonly editions: List<Edition> }
  claim every i in 1..@editions.size { @editions[i - 1].morning <= @editions[i].morning }

pub Logbook is Json

pub fn Logbook.new() -> Logbook { Logbook { editions: [] } }

// An edition that's dated before one in the log would rewrite the past.
pub fn Logbook.accepts(self, morning: Day) -> Bool {
  claim result == every earlier in @editions { earlier.morning <= morning }

  (@editions.last()?.morning else morning) <= morning
}

// Returns false if the log doesn't accept the edition's morning.
pub fn Logbook.add(edit self, edition: Edition) -> Bool {
  claim result == every earlier in old @editions { earlier.morning <= edition.morning }
  claim if result { @editions == old @editions + [edition] } else { identical(self, old self) }

  if not @accepts(edition.morning) { return false }
  @editions.push(edition)
  true
}

// Undoes a save, unless another has followed it or its morning is over.
pub fn Logbook.take_back(edit self, edition: Edition, today: Day) -> Bool {
  claim result == ((old @editions).last() == edition and edition.morning >= today)
  claim if result { old @editions == @editions + [edition] } else { identical(self, old self) }

  if @editions.last() != edition or edition.morning < today { return false }
  _ = @editions.pop()
  true
}

pub fn Logbook.entered_by(self, morning: Day) -> List<Edition> {
  claim every edition in result { edition.morning <= morning }
  claim every edition in @editions {
    if edition.morning <= morning { result.has(edition) }
  }

  @editions.filter(edition => edition.morning <= morning)
}

// The mornings on which something was entered, oldest first.
pub fn Logbook.mornings(self) -> List<Day> {
  claim every day: Day { result.has(day) == @editions.any(it => it.morning == day) }
  claim every i in 1..result.size { result[i - 1] < result[i] }

  var mornings = List<Day>()
  for edition in @editions {
    if mornings.last() != edition.morning { mornings.push(edition.morning) }
  }

  mornings
}
