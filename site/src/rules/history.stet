// The log is arranged by morning. This rearranges it by the day that was counted.
import ./calendar { Day }
import ./logbook { Count, Edition, Figure, is_in_order }

part proofs/history

// A figure's age is the number of days from the day that it counts to the morning that it was
// entered. It doesn't get older while nobody checks it, so a stale figure never passes as firm.
pub data Version { age: Size, count: Count }

// One version for each morning on which the day had a figure, oldest first.
pub type History {
  pub readonly day: Day,
  pub readonly earlier: List<Version>,
  pub readonly latest: Version,
}
  claim every i, version in @earlier {
    version.age < @latest.age and every j in 0..i { @earlier[j].age < version.age }
  }

pub spec fn History.versions(self) -> [Version] { @earlier + [@latest] }

pub fn History.first_from(self, age: Int) -> Version? {
  claim result == @versions().first_where(it => it.age >= age)

  if @latest.age < age { return none }
  @earlier.first_where(version => version.age >= age) else @latest
}

fn History.revise(edit self, version: Version) {
  proved require version.age >= @latest.age

  // A second figure on one morning corrects the first, and says nothing about delay.
  if version.age != @latest.age { @earlier.push(@latest) }
  @latest = version
}

// Every figure that was entered for a day, in order, even one that was then corrected.
pub spec fn entered_for(day: Day, editions: [Edition]) -> [Version] {
  editions.flat_map(edition => versions_in(edition.figures, day, edition.morning))
}

spec fn versions_in(figures: [Figure], day: Day, morning: Day) -> [Version] {
  figures
    .filter(it => it.day == day)
    .map(it => Version { age: max(0, morning - day), count: it.count })
}

// The history has the last of these figures from each morning, and no others.
pub spec fn has_last_of_each_morning(history: History, entered: [Version]) -> Bool {
  opaque

  claim if result { entered.last() == history.latest }

  entered.last() == history.latest
    and every age: Size { last_at(age, history.versions()) == last_at(age, entered) }
}

spec fn last_at(age: Int, versions: [Version]) -> Version? {
  versions.filter(it => it.age == age).last()
}

// The last of these figures is under 95% of the last one from an earlier morning.
pub spec fn ends_in_a_cut(entered: [Version]) -> Bool {
  opaque
  entered.last() is some(last)
    and entered.filter(it => it.age < last.age).last() is some(previous)
    and last.count * 100 < previous.count * 95
}

// The history of each day that has a figure, oldest day first.
pub fn histories(editions: [Edition]) -> List<History> {
  proved require is_in_order(editions)
  claim every i in 0..result.size {
    every j in 0..i { result[j].day < result[i].day }
  }

  claim every day: Day {
    result.any(it => it.day == day) == (entered_for(day, editions).size > 0)
  }

  claim every history in result {
    has_last_of_each_morning(history, entered_for(history.day, editions))
  }

  var by_day = Map<Day, History>()
  for at, edition in editions {
    invariant every day: Day {
      is_history_of(by_day.get(day), day, entered_for(day, editions[..at]))
    }

    invariant every day, history in by_day {
      at > 0 and day + history.latest.age <= editions[at - 1].morning
    }

    for done, figure in edition.figures {
      invariant every day: Day {
        is_history_of(by_day.get(day), day, entered_before(editions, at, done, day))
      }

      invariant every day, history in by_day { day + history.latest.age <= edition.morning }

      latest = Version { age: edition.morning - figure.day, count: figure.count }
      spec before = by_day.get(figure.day)
      by_day.get_or_insert(figure.day, History { day: figure.day, earlier: [], latest })
        .revise(latest)
      proof one_more_version(
        before,
        by_day[figure.day],
        entered_before(editions, at, done, figure.day),
      )
    }
  }

  by_day.values().sorted_by(history => history.day)
}
