// Every version of one day's figure, including any that was corrected on the same morning.
import ./calendar { Day }
import ./history { entered_for }
import ./logbook { Count }
import ./outlook { Outlook }

pub data Revision { morning: Day, count: Count, was_corrected: Bool = false }

// A figure was corrected just when another count took its place on the same morning.
spec fn lists(revisions: [Revision], entered: [history.Version], day: Day) -> Bool {
  revisions.size == entered.size and every i, revision in revisions {
    revision.morning == day + entered[i].age
      and revision.count == entered[i].count
      and revision.was_corrected == any later in entered[i + 1..] {
        later.age == entered[i].age and later.count != entered[i].count
      }
  }
}

pub fn revisions_of(outlook: Outlook, day: Day) -> List<Revision> {
  claim lists(result, entered_for(day, outlook.editions), day)
  claim every revision in result { revision.morning <= outlook.morning }

  var revisions = List<Revision>()
  for at, edition in outlook.editions {
    invariant lists(revisions, entered_for(day, outlook.editions[..at]), day)

    for done, figure in edition.figures {
      invariant lists(revisions, history.entered_before(outlook.editions, at, done, day), day)

      if figure.day != day { continue }
      if revisions.last()?.morning == edition.morning {
        revisions[revisions.size - 1].was_corrected = true
      }

      revisions.push(Revision { morning: edition.morning, count: figure.count })
    }
  }

  revisions
}
