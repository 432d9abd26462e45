// The log is arranged by morning. This rearranges it by the day that was counted.
import ./ages { Ages, open_days }
import ./calendar { Day }
import ./closed_days { ClosedDays }
import ./logbook { Count, Edition, Figure, is_in_order }

part proofs/history

// A figure's age is the number of open days from the day that it counts to the morning that it was
// entered. It doesn't get older while nobody checks it, so a stale figure never passes as firm.
pub data Version { morning: Day, age: Size, count: Count }

// One version for each morning on which the day had a figure, oldest first. Several may have one
// age.
pub type History {
  pub readonly day: Day,
  pub readonly is_closed: Bool,
  pub readonly earlier: List<Version>,
  pub readonly latest: Version,
}
  claim every i, version in @earlier {
    version.age <= @latest.age and every j in 0..i { @earlier[j].age <= version.age }
  }
  claim every i, version in @earlier {
    version.morning < @latest.morning and every j in 0..i { @earlier[j].morning < version.morning }
  }

pub spec fn History.versions(self) -> [Version] { @earlier + [@latest] }

// The version to learn from, at the first age from this one on that has any. It's the last of its
// age, and is never a closed date's of age 0.
pub spec fn History.lesson_from(self, age: Int) -> Version? {
  first = try @versions().first_where(it => it.age >= age and not (@is_closed and it.age == 0))
  @versions().last_where(it => it.age == first.age)
}

pub fn History.version_to_learn_from(self, age: Int) -> Version? {
  claim result == @lesson_from(age)

  youngest = if @is_closed { max(age, 1) } else { age }
  if @latest.age < youngest { return none }
  first = @earlier.first_where(version => version.age >= youngest) else @latest
  if first.age == @latest.age { @latest } else { @earlier.last_where(it => it.age == first.age) }
}

fn History.revise(edit self, version: Version) {
  proved require version.morning >= @latest.morning and version.age >= @latest.age

  // A second figure on one morning corrects the first, and says nothing about delay.
  if version.morning != @latest.morning { @earlier.push(@latest) }
  @latest = version
}

// Every figure that was entered for a day, in order, even one that was then corrected.
pub spec fn entered_for(day: Day, editions: [Edition], closed: ClosedDays) -> [Version] {
  editions.flat_map(edition => versions_in(edition.figures, day, edition.morning, closed))
}

spec fn versions_in(figures: [Figure], day: Day, morning: Day, closed: ClosedDays) -> [Version] {
  figures
    .filter(it => it.day == day)
    .map(it => Version { morning, age: open_days(closed, day, morning), count: it.count })
}

// The history has the last of these figures from each morning, and no others.
pub spec fn has_last_of_each_morning(history: History, entered: [Version]) -> Bool {
  opaque

  claim if result { entered.last() == history.latest }

  entered.last() == history.latest and every morning: Day {
    last_on(morning, history.versions()) == last_on(morning, entered)
  }
}

spec fn last_on(morning: Day, versions: [Version]) -> Version? {
  versions.filter(it => it.morning == morning).last()
}

// The last of these figures is under 95% of the last one from an earlier morning.
pub spec fn ends_in_a_cut(entered: [Version]) -> Bool {
  opaque
  entered.last() is some(last)
    and entered.filter(it => it.morning < last.morning).last() is some(previous)
    and last.count * 100 < previous.count * 95
}

// The history of each day that has a figure, oldest day first.
pub fn histories(editions: [Edition], closed: ClosedDays) -> List<History> {
  proved require is_in_order(editions)
  claim every i in 0..result.size {
    every j in 0..i { result[j].day < result[i].day }
  }

  claim every day: Day {
    result.any(it => it.day == day) == (entered_for(day, editions, closed).size > 0)
  }

  claim every history in result {
    has_last_of_each_morning(history, entered_for(history.day, editions, closed))
      and history.is_closed == closed.has(history.day)
  }

  ages = Ages(closed, oldest_day(editions), editions.last()?.morning else 0)
  var by_day = Map<Day, History>()
  for at, edition in editions {
    invariant every day: Day {
      is_history_of(by_day.get(day), day, entered_for(day, editions[..at], closed))
    }

    invariant every day, history in by_day {
      at > 0 and is_up_to(editions[at - 1].morning, history, day, closed)
    }

    for done, figure in edition.figures {
      invariant every day: Day {
        is_history_of(by_day.get(day), day, entered_before(editions, at, done, day, closed))
      }

      latest = Version {
        morning: edition.morning,
        age: ages.of(figure.day, edition.morning),
        count: figure.count,
      }

      spec before = by_day.get(figure.day)
      if edit by_day.get(figure.day) is some(history) {
        history.revise(latest)
      } else {
        by_day[figure.day] = History {
          day: figure.day,
          is_closed: closed.has(figure.day),
          earlier: [],
          latest,
        }
      }

      proof one_more_version(
        before,
        by_day[figure.day],
        entered_before(editions, at, done, figure.day, closed),
      )
    }
  }

  by_day.values().sorted_by(history => history.day)
}

fn oldest_day(editions: [Edition]) -> Day {
  editions.filter_map(edition => edition.figures.min_by(it => it.day)?.day).min() else 0
}
