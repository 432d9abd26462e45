// These give the nearest whole number, and round a half up.

// The gap between two counts as a percentage of the earlier, whichever way it goes.
pub fn percent_gap(earlier: Int, later: Int) -> Int {
  ((later - earlier).abs() * 200 / earlier + 1) / 2
}

pub fn average(counts: [Int]) -> Int { (counts.sum() + counts.size / 2) / counts.size }

expect percent_gap(200, 175) == 13 and percent_gap(200, 225) == 13 and percent_gap(201, 200) == 0
expect average([1, 2]) == 2 and average([1, 1, 2]) == 1
