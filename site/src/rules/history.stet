// The log is arranged by morning. This rearranges it by the day that was counted.
import ./calendar { Day }
import ./logbook { Count, Edition }

// A figure's age is the number of days from the day that it counts to the morning that it was
// entered. It doesn't get older while nobody checks it, so a stale figure never passes as firm.
pub data Version { age: Size, count: Count }

// One version for each morning on which the day had a figure, oldest first.
pub data History { day: Day, earlier: List<Version>, latest: Version }

pub fn History.first_from(self, age: Int) -> Version? {
  if @latest.age < age { return none }
  @earlier.first_where(version => version.age >= age) else @latest
}

fn History.revise(edit self, version: Version) {
  // A second figure on one morning corrects the first, and says nothing about delay.
  if version.age != @latest.age { @earlier.push(@latest) }
  @latest = version
}

// The history of each day that has a figure, oldest day first.
pub fn histories(editions: [Edition]) -> List<History> {
  var by_day = Map<Day, History>()
  for edition in editions {
    for figure in edition.figures {
      latest = Version { age: edition.morning - figure.day, count: figure.count }
      by_day.get_or_insert(figure.day, History { day: figure.day, earlier: [], latest })
        .revise(latest)
    }
  }

  by_day.values().sorted_by(history => history.day)
}
