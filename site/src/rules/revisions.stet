// Every version of one day's figure, including any that was corrected on the same morning.
import ./calendar { Day }
import ./logbook { Count }
import ./outlook { Outlook }

pub data Revision { morning: Day, count: Count, was_corrected: Bool = false }

pub fn revisions_of(outlook: Outlook, day: Day) -> List<Revision> {
  var revisions = List<Revision>()
  for edition in outlook.editions {
    for figure in edition.figures {
      if figure.day != day { continue }
      if revisions.last()?.morning == edition.morning {
        revisions[revisions.size - 1].was_corrected = true
      }

      revisions.push(Revision { morning: edition.morning, count: figure.count })
    }
  }

  revisions
}
