import ./helpers { edition, never_closed }
import ./history { histories }
import ./logbook { Edition }
import ./offices { office }

fn usual_shares(editions: [Edition]) -> List<Int?>? {
  delays = try learn(histories(editions, never_closed))
  delays.paces.map(pace => pace.map(it => percent(it.usual)))
}

const learned: List<Int?> = [none, 40, 80, 96]

test "it learns the share that's in at each age" {
  expect usual_shares(office(List.filled(20, 100))) == learned
}

test "it waits until seven days have held still for three more" {
  expect usual_shares([]) is none
  expect usual_shares(office(List.filled(12, 100))) is none
  expect usual_shares(office(List.filled(13, 100))) == learned
}

test "it learns nothing from days that were dropped while they were still growing" {
  editions = office(List.filled(60, 100), percents: [10, 20, 30, 40, 50, 60, 70], days_back: 7)
  expect usual_shares(editions) is none
}

test "days of silence before the first reports aren't taken for settling" {
  editions = office(List.filled(20, 100), percents: [0, 0, 0, 0, 0, 0], days_back: 6)
  expect usual_shares(editions) is none
}

test "a long weekend with no revisions isn't taken for settling" {
  figures = List.filled_by(20, day => (Int(day), 100))
  expect usual_shares([edition(20, figures), edition(23, figures)]) is none
}

test "a mistyped figure doesn't change what's learned" {
  clean = office(List.filled(20, 100))
  var mistyped = copy clean
  mistyped[0].figures[0].count = each(4, 4000)
  expect learn(histories(mistyped, never_closed)) == learn(histories(clean, never_closed))
}

// On the last morning, these days are revised up by half.
fn shares_after_revising(mornings: Int, days: [Int]) -> List<Int?>? {
  revision = edition(mornings, days.map(day => (day, 150)))
  usual_shares(office(List.filled(mornings, 100)) + [revision])
}

test "one day that grew late is put down as odd among 21, and two among 35" {
  // The six newest days haven't yet been followed from the settling age.
  expect shares_after_revising(26, [10]) is none
  expect shares_after_revising(27, [10]) == learned
  expect shares_after_revising(40, [10, 11]) is none
  expect shares_after_revising(41, [10, 11]) == learned
}

test "mornings that were skipped don't change what's learned" {
  weekdays = office(List.filled(30, 100)).filter(it => it.morning % 7 < 5)
  expect usual_shares(weekdays) == learned
}

test "slow and fast leave out two each of the latest 28 settled days" {
  // Day 0 has 10% in on its first morning, day 1 has 11%, and so on. Days 9 to 36 are learned from.
  var editions = office(List.filled(40, 100))
  for day in 0..40 { editions[day].figures[min(day, 6)].count = 10 + day }
  delays = learn(histories(editions, never_closed)) else panic("the figures level off")
  expect delays.pace_at(1) == Pace { slow: 2100, usual: 3200, fast: 4400 }
  expect delays.pace_at(4) == Pace { slow: whole, usual: whole, fast: whole }
}
