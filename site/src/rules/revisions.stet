// Every version of one day's figure, including any that was corrected on the same morning.
import ./calendar { Day }
import ./history { entered_for }
import ./logbook { Count }
import ./outlook { Outlook }

pub data Revision { morning: Day, count: Count, was_corrected: Bool = false }

spec fn lists(revisions: [Revision], entered: [history.Version]) -> Bool {
  revisions.size == entered.size and every i, revision in revisions {
    revision.morning == entered[i].morning and revision.count == entered[i].count
  }
}

pub fn revisions_of(outlook: Outlook, day: Day) -> List<Revision> {
  spec entered = entered_for(day, outlook.editions, outlook.closed)
  claim lists(result, entered)
  claim every revision in result { revision.morning <= outlook.morning }

  // A figure was corrected just when another count took its place on the same morning.
  claim every i, revision in result {
    revision.was_corrected == any later in i + 1..entered.size {
      entered[later].morning == entered[i].morning and entered[later].count != entered[i].count
    }
  }

  var revisions = List<Revision>()
  for at, edition in outlook.editions {
    for done, figure in edition.figures {
      invariant lists(
        revisions,
        history.entered_before(outlook.editions, at, done, day, outlook.closed),
      )

      if figure.day == day {
        revisions.push(Revision { morning: edition.morning, count: figure.count })
      }
    }
  }

  List.filled_by(revisions.size, i => Revision {
    ..revisions[i],
    was_corrected: is_replaced(revisions, i),
  })
}

fn is_replaced(revisions: [Revision], at: Size) -> Bool {
  claim result == any later in at + 1..revisions.size {
    revisions[later].morning == revisions[at].morning
      and revisions[later].count != revisions[at].count
  }

  Revision { morning, count, .. } = revisions[at]
  revisions[at + 1..].any(later => later.morning == morning and later.count != count)
}
