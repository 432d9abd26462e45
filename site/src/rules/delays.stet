// Learns how late the figures arrive, from the days that have stopped changing.
import ./history { History }
import ./logbook { Count }

// Shares are in hundredths of a percent, so that all the arithmetic is exact.
pub const whole = 10_000

// A day is firm once even slow days have had 95% of their total in by its age.
pub const firm_share = 9500

// A week of mornings sees each weekday once.
const min_examples = 7

// Only the latest days are learned from, since an office's habits change.
const max_examples = 28

// A figure has held still if it moved by no more than this, over at least this many days.
const still_percent = 2
const still_days = 3

// A count that takes longer than this to settle is never learned.
const max_settling_age = 120

pub type Share = Int where 0 <= it <= whole

// How much of a day's total is in at some age. Only the odd day is slower than `slow`, or faster
// than `fast`. If slow days have nothing in at all, as at a weekend, `slow_once_begun` is how slow
// the others get.
pub data Pace { slow: Share, usual: Share, fast: Share, slow_once_begun: Share? = none }
  where slow <= (slow_once_begun else slow) <= usual <= fast

// There's a place for each age at which figures still change. It's none if too few days were seen
// at that age.
pub data Delays { paces: List<Pace?> }

pub fn Delays.settling_age(self) -> Size { @paces.size }

pub fn Delays.pace_at(self, age: Size) -> Pace? {
  claim if age < @paces.size { result == @paces[age] } else { result?.slow == 10_000 }

  if age < @paces.size { @paces[age] } else { Pace { slow: whole, usual: whole, fast: whole } }
}

// This is none until the figures have been seen to level off. Before that, the oldest figures would
// pass for complete just because nobody had watched them for longer.
pub fn learn(histories: [History]) -> Delays? {
  // A day with no reports holds still whether or not its reports are on their way.
  counted = histories.filter(history => history.latest.count > 0)
  for settling_age in 0..=max_settling_age {
    if not holds_still_from(counted, settling_age) { continue }
    settled = counted.filter(history => history.latest.age >= settling_age)
    return Delays { paces: List.filled_by(settling_age, age => pace_among(settled, age)) }
  }

  none
}

// How many of these examples may be set aside as typos or freaks. It's fewer than one a week, or a
// weekday that's always late would be set aside too.
fn odd_ones(examples: Int) -> Int { examples / 14 }

// Of the days that were checked again after this age, four in five have to have held still, and
// only the odd one may have grown by more than a firm day can.
fn holds_still_from(histories: [History], age: Int) -> Bool {
  var checked = 0, checked_at_age = 0, still = 0, grown = 0
  for _, history in reverse histories {
    version = history.first_from(age) else continue
    if history.latest.age - version.age < still_days { continue }
    checked += 1
    if version.age == age { checked_at_age += 1 }
    if is_within(still_percent, version.count, history.latest.count) { still += 1 }
    if version.count * whole < history.latest.count * firm_share { grown += 1 }
    if checked >= max_examples and checked_at_age >= min_examples { break }
  }

  // Figures of exactly one age come from different mornings, so a quiet weekend isn't enough.
  checked_at_age >= min_examples and still * 5 >= checked * 4 and grown <= odd_ones(checked_at_age)
}

fn is_within(percent: u8, earlier: Count, later: Count) -> Bool {
  (later - earlier).abs() * 100 <= later * percent
}

// The shares are ranked and not averaged, so that one mistyped figure teaches nothing.
fn pace_among(settled: [History], age: Int) -> Pace? {
  all_shares = settled.filter_map(history => share_at(history, age))
  if all_shares.size < min_examples { return none }
  shares = all_shares[max(0, all_shares.size - max_examples)..].sorted()
  (last, odd) = (shares.size - 1, odd_ones(shares.size))
  (slow, usual, fast) = (shares[odd], shares[last / 2], shares[last - odd])
  slow_once_begun = if slow == 0 { shares.first_where(share => 0 < share <= usual) } else { none }
  Pace { slow, usual, fast, slow_once_begun }
}

fn share_at(history: History, age: Int) -> Share? {
  version = try history.first_from(age)
  if version.age != age { return none }

  // A figure that was later revised downward had nothing more to come.
  min(whole, (2 * version.count * whole / history.latest.count + 1) / 2)
}

pub fn percent(share: Share) -> Int { (share + 50) / 100 }
