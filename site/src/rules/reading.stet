// Decides whether a day is firm, and if it isn't, where it's likely to settle.
import ./calendar { Day }
import ./delays { Delays, Pace, firm_share, whole }
import ./history { History }
import ./logbook { Count }

// A figure has been cut if it's under this share of the one before it.
const cut_share = 9500

// A figure has stalled if it hasn't moved since an age when even fast days had less than this in.
const stalled_share = 8000

// A stalled figure is believed once it's this many days past the settling age.
const days_of_patience = 7

pub data Estimate { low: Int, likely: Int, high: Int } where low <= likely <= high

pub table Doubt  | reason: Str {
  still_learning | "The log hasn’t yet seen figures level off."
  unfamiliar_age | "Too few settled days were checked at this age."
  too_little_in  | "Too little is in at this age to scale up."
  just_jumped    | "Its last revision was unusually large, so it needs another check."
  just_cut       | "Its last revision was a sharp cut, so it needs another check."
  stalled        | "It stopped growing unusually early, so its reports may be held up."
  unheard        | "It was entered only on mornings when no figure changed."
  waiting        | "The office was closed, so its reports are still waiting."
}

pub type Standing = firm | growing(Estimate) | unknown(Doubt)

pub data Reading { key day: Day, reported: Count, standing: Standing }

pub spec fn is_by_day(readings: [Reading]) -> Bool {
  every i in 0..readings.size {
    every j in 0..i { readings[j].day < readings[i].day }
  }
}

pub fn Reading.is_firm(self) -> Bool { @standing is :firm }

pub fn Reading.is_waiting(self) -> Bool { @standing is :unknown(:waiting) }

pub fn Reading.estimate(self) -> Estimate? {
  if @standing is :growing(estimate) { estimate } else { none }
}

// The version before the last had a share of it that's over five points below the slow one.
spec fn is_after_a_jump(history: History, known: Delays) -> Bool {
  history.earlier.last() is some(previous)
    and known.pace_at(previous.age) is some(pace)
    and previous.count * 10_000 < history.latest.count * (pace.slow - 500)
}

// The last version is under 95% of the one before it.
spec fn is_after_a_cut(history: History) -> Bool {
  history.earlier.last() is some(previous) and history.latest.count * 100 < previous.count * 95
}

// The count is what it was at an age when fast days had under 80%, and isn't a week past settling.
spec fn is_stalled(history: History, known: Delays) -> Bool {
  history.latest.count > 0
    and history.latest.age < known.paces.size + 7
    and any version in history.earlier {
      version.count == history.latest.count
        and known.pace_at(version.age) is some(pace)
        and pace.fast < 8000
    }
}

// No whole number is nearer than `total` to the count divided by the share.
pub spec fn is_scaled_up(total: Int, count: Int, share: Int) -> Bool {
  share > 0 and (total * share - count * 10_000).abs() * 2 <= share
}

pub fn read_day(history: History, learned: Delays?) -> Reading {
  claim result.day == history.day and result.reported == history.latest.count

  // A closed date waits until it has a figure of age 1 or more.
  spec is_waiting = history.is_closed and history.versions().all(it => it.age < 1)
  claim (result.standing is :unknown(:waiting)) == is_waiting

  // A firm day has at most a twentieth of its total to come, even at the slow pace.
  claim if result.standing is :firm {
    learned is some(known)
      and known.pace_at(history.latest.age) is some(pace)
      and (whole - pace.slow) * 20 <= whole
  }

  // Any such day is firm, unless it's waiting, has just jumped, has just been cut or has stalled.
  claim if learned is some(known)
      and known.pace_at(history.latest.age) is some(pace)
      and pace.slow >= 9500 {
    (result.standing is :firm)
      == not (is_waiting
        or is_after_a_jump(history, known)
        or is_after_a_cut(history)
        or is_stalled(history, known))
  }

  // No day is held back for good. A week past settling, one check without growth or a sharp cut
  // makes it firm.
  claim if learned is some(known)
      and history.latest.age >= known.paces.size + 7
      and history.earlier.last() is some(previous)
      and previous.count >= history.latest.count
      and not is_after_a_cut(history) {
    result.standing is :firm
  }

  // A younger day has an estimate just when there's a count to scale up, and a share to do it by.
  spec pace_now = learned?.pace_at(history.latest.age)
  claim (result.standing is :growing(_))
    == (not is_waiting
      and pace_now is some(pace)
      and pace.slow < 9500
      and result.reported > 0
      and (pace.slow_once_begun else pace.slow) > 0)
  claim if result.standing is :growing(estimate) and pace_now is some(pace) {
    is_scaled_up(estimate.low, result.reported, pace.fast)
      and is_scaled_up(estimate.likely, result.reported, pace.usual)
      and is_scaled_up(estimate.high, result.reported, pace.slow_once_begun else pace.slow)
  }

  // No estimate takes away reports that are already in.
  claim if result.standing is :growing(estimate) { estimate.low >= result.reported }

  Reading {
    day: history.day,
    reported: history.latest.count,
    standing: standing_of(history, learned),
  }
}

fn standing_of(history: History, learned: Delays?) -> Standing {
  if history.is_closed and history.latest.age == 0 { return :unknown(:waiting) }
  known = learned else return :unknown(:still_learning)
  pace = known.pace_at(history.latest.age) else return :unknown(:unfamiliar_age)
  if pace.slow >= firm_share {
    if has_just_jumped(history, known) { return :unknown(:just_jumped) }
    if has_stalled(history, known) { return :unknown(:stalled) }
    if has_just_been_cut(history) { return :unknown(:just_cut) }
    return :firm
  }

  estimate = scale_up(history.latest.count, pace) else return :unknown(:too_little_in)
  :growing(estimate)
}

// Whether the last revision added clearly more than even a slow day had left to come. An office
// that's swamped does that, and then a day's age is no guide.
fn has_just_jumped(history: History, known: Delays) -> Bool {
  previous = history.earlier.last() else return false
  pace = known.pace_at(previous.age) else return false
  previous.count * whole < history.latest.count * (pace.slow - (whole - firm_share))
}

// A dropped digit looks just like a real cut, until the figure has been checked again.
fn has_just_been_cut(history: History) -> Bool {
  previous = history.earlier.last() else return false
  history.latest.count * whole < previous.count * cut_share
}

// When an office shuts for a holiday, its figures grow old without growing complete.
fn has_stalled(history: History, known: Delays) -> Bool {
  latest = history.latest
  if latest.count == 0 or latest.age >= known.settling_age() + days_of_patience { return false }
  history.earlier.any(version => {
    version.count == latest.count
      and known.pace_at(version.age) is some(pace)
      and pace.fast < stalled_share
  })
}

fn scale_up(count: Count, pace: Pace) -> Estimate? {
  slow = pace.slow_once_begun else pace.slow
  if count == 0 or slow == 0 { return none }
  Estimate {
    low: total_for(count, pace.fast),
    likely: total_for(count, pace.usual),
    high: total_for(count, slow),
  }
}

// The total of which `count` is this share, to the nearest whole number.
fn total_for(count: Count, share: Int) -> Int {
  claim if share > 0 { is_scaled_up(result, count, share) }

  (2 * count * whole / share + 1) / 2
}
