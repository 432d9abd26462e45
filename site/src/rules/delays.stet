// Learns how late the figures arrive, from the days that have stopped changing.
import ./history { History, Version }
import ./logbook { Count }

part proofs/delays

// Shares are in hundredths of a percent, so that all the arithmetic is exact.
pub const whole = 10_000

// A day is firm once even slow days have had 95% of their total in by its age.
pub const firm_share = 9500

// A week of mornings sees each weekday once.
const min_examples = 7

// Only the latest days are learned from, since an office's habits change.
const max_examples = 28

// The newest of the days that an age is judged by may hold still only because their growth is yet
// to come. So this many more are judged, and they don't help to excuse a day that has grown.
const newest_examples = 7

// A figure has held still if it moved by no more than this, over at least this many days.
const still_percent = 2
const still_days = 3

// A count that takes longer than this to settle is never learned.
const max_settling_age = 120

pub type Share = Int where 0 <= it <= whole

// How much of a day's total is in at some age. Only the odd day is slower than `slow`, or faster
// than `fast`. If slow days have nothing in at all, as at a weekend, `slow_once_begun` is how slow
// the others get.
pub data Pace { slow: Share, usual: Share, fast: Share, slow_once_begun: Share? = none }
  where slow <= (slow_once_begun else slow) <= usual <= fast

// There's a place for each age at which figures still change. It's none if too few days were seen
// at that age.
pub data Delays { paces: List<Pace?> }

pub fn Delays.settling_age(self) -> Size { @paces.size }

pub fn Delays.pace_at(self, age: Size) -> Pace? {
  claim if age < @paces.size { result == @paces[age] } else { result?.slow == 10_000 }

  if age < @paces.size { @paces[age] } else { Pace { slow: whole, usual: whole, fast: whole } }
}

// This is none until the figures have been seen to level off. Before that, the oldest figures would
// pass for complete just because nobody had watched them for longer.
pub fn learn(histories: [History]) -> Delays? {
  spec days = histories.filter(it => it.latest.count > 0)

  // The settling age is the first by which the days with reports have held still.
  claim (result is none) == every age in 0..=120 { not has_settled_by(days, age) }
  claim if result is some(Delays { paces }) {
    has_settled_by(days, paces.size)
      and every age in 0..paces.size { not has_settled_by(days, age) }
  }

  // Each younger age has the pace of the latest days that have reached it.
  claim if result is some(Delays { paces }) {
    every age, pace in paces {
      is_pace_of(pace, latest_shares(days.filter(it => it.latest.age >= paces.size), age))
    }
  }

  // No age is taken as firm if more than one in 14 of those days had under 95% in by then.
  claim if result is some(Delays { paces }) {
    every age, found in paces {
      shares = latest_shares(days.filter(it => it.latest.age >= paces.size), age)
      if found is some(pace) and pace.slow >= firm_share {
        shares.count(it => it < 9500) * 14 <= shares.size
      }
    }
  }

  // A day with no reports holds still whether or not its reports are on their way.
  counted = histories.filter(history => history.latest.count > 0)
  for settling_age in 0..=max_settling_age {
    invariant every age in 0..settling_age { not has_settled_by(counted, age) }

    if not holds_still_from(counted, settling_age) { continue }
    settled = counted.filter(history => history.latest.age >= settling_age)
    return Delays { paces: List.filled_by(settling_age, age => pace_among(settled, age)) }
  }

  none
}

// How many of these examples may be set aside as typos or freaks. It's fewer than one a week, or a
// weekday that's always late would be set aside too.
fn odd_ones(examples: Int) -> Int { examples / 14 }

// Of the days that were checked again after this age, four in five have to have held still, and
// only the odd one may have grown by more than a firm day can.
fn holds_still_from(histories: [History], age: Int) -> Bool {
  claim result == has_settled_by(histories, age)

  var checked = 0, checked_at_age = 0, still = 0, grown = 0
  for at, history in reverse histories {
    invariant checked == count_followed(histories[at..], age)
    invariant checked_at_age == count_followed_at(histories[at..], age)
    invariant still == count_still(histories[at..], age)
    invariant grown == count_grown(histories[at..], age)
    invariant not is_plenty(histories[at..], age)
    invariant first_judged(histories, age, histories.size) == first_judged(histories, age, at)

    version = history.version_to_learn_from(age) else continue
    if history.latest.age - version.age < still_days { continue }
    checked += 1
    if version.age == age { checked_at_age += 1 }
    if is_within(still_percent, version.count, history.latest.count) { still += 1 }
    if version.count * whole < history.latest.count * firm_share { grown += 1 }
    if checked >= max_examples + newest_examples and checked_at_age >= min_examples { break }
  }

  // Figures of exactly one age come from different mornings, so a quiet weekend isn't enough.
  checked_at_age >= min_examples
    and still * 5 >= checked * 4
    and grown <= odd_ones(checked_at_age - newest_examples)
}

fn is_within(percent: u8, earlier: Count, later: Count) -> Bool {
  (later - earlier).abs() * 100 <= later * percent
}

// The shares are ranked and not averaged, so that one mistyped figure teaches nothing.
fn pace_among(settled: [History], age: Int) -> Pace? {
  proved require every history in settled { history.latest.count > 0 }
  claim is_pace_of(result, latest_shares(settled, age))

  all_shares = settled.filter_map(history => share_at(history, age))
  prove all_shares == settled.filter_map(it => share_seen(it, age))
  if all_shares.size < min_examples { return none }
  shares = all_shares[max(0, all_shares.size - max_examples)..].sorted()
  prove shares == latest_shares(settled, age).sorted()
  (last, odd) = (shares.size - 1, odd_ones(shares.size))
  (slow, usual, fast) = (shares[odd], shares[last / 2], shares[last - odd])
  slow_once_begun = if slow == 0 { shares.first_where(share => 0 < share <= usual) } else { none }
  Pace { slow, usual, fast, slow_once_begun }
}

fn share_at(history: History, age: Int) -> Share? {
  claim result == share_seen(history, age)

  version = try history.version_to_learn_from(age)
  if version.age != age { return none }

  // A figure that was later revised downward had nothing more to come.
  min(whole, (2 * version.count * whole / history.latest.count + 1) / 2)
}

pub fn percent(share: Share) -> Int { (share + 50) / 100 }

// The rest defines the words that the claims use. It has README.md's numbers and not the constants
// above, so that a slip in one of those is caught.

// The version that's learned from, from this age on, if the day was checked again at least three
// days later.
spec fn followed_from(history: History, age: Int) -> Version? {
  version = try history.lesson_from(age)
  if history.latest.age >= version.age + 3 { version } else { none }
}

spec fn count_followed(days: [History], age: Int) -> Int {
  days.count(it => followed_from(it, age) is not none)
}

spec fn count_followed_at(days: [History], age: Int) -> Int {
  days.count(it => followed_from(it, age)?.age == age)
}

spec fn count_still(days: [History], age: Int) -> Int {
  days.count(
    it => followed_from(it, age) is some(then)
      and (it.latest.count - then.count).abs() * 50 <= it.latest.count
  )
}

spec fn count_grown(days: [History], age: Int) -> Int {
  days.count(it => followed_from(it, age) is some(then) and then.count * 100 < it.latest.count * 95)
}

spec fn is_plenty(days: [History], age: Int) -> Bool {
  count_followed(days, age) >= 35 and count_followed_at(days, age) >= 7
}

spec fn held_still(days: [History], age: Int) -> Bool {
  count_followed_at(days, age) >= 7
    and count_still(days, age) * 5 >= count_followed(days, age) * 4
    and count_grown(days, age) * 14 <= count_followed_at(days, age) - 7
}

// An age is judged by the latest days, going back only until there are plenty of them.
spec fn first_judged(days: [History], age: Int, from: Int) -> Int {
  require 0 <= from <= days.size
  claim 0 <= result <= from

  if from == 0 or is_plenty(days[from..], age) { from } else { first_judged(days, age, from - 1) }
}

spec fn has_settled_by(days: [History], age: Int) -> Bool {
  opaque
  held_still(days[first_judged(days, age, days.size)..], age)
}

// The share of its latest count that a day had at just this age, to the nearest and at most all.
spec fn share_seen(history: History, age: Int) -> Share? {
  if history.is_closed and age == 0 { return none }
  version = try history.versions().last_where(it => it.age == age)
  total = history.latest.count
  if total == 0 { none } else { min(10_000, (version.count * 20_000 + total) / (2 * total)) }
}

spec fn latest_shares(days: [History], age: Int) -> [Share] {
  shares = days.filter_map(it => share_seen(it, age))
  shares[max(0, shares.size - 28)..]
}

spec fn is_pace_of(found: Pace?, shares: [Share]) -> Bool {
  opaque

  claim if result and found is some(pace) {
    shares.count(it => it < pace.slow) * 14 <= shares.size
  } by {
    few_are_below(shares, shares.size / 14)
  }

  pace = found else return shares.size < 7
  (ranked, odd) = (shares.sorted(), shares.size / 14)
  shares.size >= 7
    and pace.slow == ranked[odd]
    and pace.usual == ranked[(shares.size - 1) / 2]
    and pace.fast == ranked[shares.size - 1 - odd]
    and pace.slow_once_begun
      == if pace.slow == 0 and pace.usual > 0 { ranked.first_where(it => it > 0) } else { none }
}
