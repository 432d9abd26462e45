import ./helpers { edition, never_closed }
import ./history { histories }

const known = Delays {
  paces: [
    none,
    Pace { slow: 0, usual: 1000, fast: 2000 },
    Pace { slow: 3000, usual: 4000, fast: 6000 },
    Pace { slow: 9499, usual: 9900, fast: whole },
    Pace { slow: 9500, usual: 9900, fast: whole },
  ],
}

data Version { age: Size, count: Count }

fn standing(age: Size, count: Count, earlier: List<Version> = []) -> Standing {
  versions = earlier + [Version { age, count }]
  read_day(
    histories(versions.map(it => edition(it.age, [(0, it.count)])), never_closed)[0],
    known,
  ).standing
}

expect standing(0, 50) == :unknown(:unfamiliar_age)
expect standing(1, 50) == :unknown(:too_little_in)
expect standing(2, 0) == :unknown(:too_little_in)
expect standing(2, 50) == :growing(Estimate { low: 83, likely: 125, high: 167 })
expect standing(3, 99) == :growing(Estimate { low: 99, likely: 100, high: 104 })
expect standing(4, 99) == :firm
expect standing(30, 0) == :firm

test "an old day that has just jumped isn't firm until it's been checked again" {
  expect standing(9, 100, earlier: [Version { age: 8, count: 95 }]) == :firm
  expect standing(9, 100, earlier: [Version { age: 8, count: 94 }]) == :unknown(:just_jumped)
  checked = [Version { age: 8, count: 94 }, Version { age: 9, count: 100 }]
  expect standing(10, 100, earlier: checked) == :firm
}

test "a day of any age that has just been cut isn't firm until it's been checked again" {
  age = each(4, 9, 500)
  before = [Version { age, count: 100 }]
  expect standing(age + 1, 95, earlier: before) == :firm
  expect standing(age + each(1, 30), each(94, 0), earlier: before) == :unknown(:just_cut)
  expect standing(age + 2, 94, earlier: before + [Version { age: age + 1, count: 94 }]) == :firm
}

test "a cut is measured between the last versions of two mornings" {
  mended_today = [Version { age: 8, count: 100 }, Version { age: 9, count: 10 }]
  expect standing(9, 100, earlier: mended_today) == :firm
  expect standing(9, 10, earlier: mended_today) == :unknown(:just_cut)
  mended_then = [Version { age: 8, count: 1000 }, Version { age: 8, count: 100 }]
  expect standing(9, 100, earlier: mended_then) == :firm
}

test "a cut changes nothing for a day that wouldn't have been firm" {
  expect standing(2, 50, earlier: [Version { age: 1, count: 90 }]) == standing(2, 50)
  stuck = [Version { age: 2, count: 40 }, Version { age: 3, count: 400 }]
  expect standing(4, 40, earlier: stuck) == :unknown(:stalled)
}

test "a large revision is no surprise if the figure before it was young" {
  expect standing(9, 100, earlier: [Version { age: 2, count: 35 }]) == :firm
}

test "a figure that stopped growing early isn't believed until a week past settling" {
  stuck = [Version { age: 2, count: 40 }, Version { age: 3, count: 40 }]
  expect standing(each(4, 11), 40, earlier: stuck) == :unknown(:stalled)
  expect standing(12, 40, earlier: stuck) == :firm
}
