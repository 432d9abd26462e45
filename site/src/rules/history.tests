import ./helpers { edition, never_closed, shut }

test "each day has its last figure from each morning" {
  found = histories(
    [edition(5, [(4, 100), (3, 20)]), edition(5, [(4, 10)]), edition(8, [(4, 30)])],
    never_closed,
  )
  expect found == [
    History {
      day: 3,
      is_closed: false,
      earlier: [],
      latest: Version { morning: 5, age: 2, count: 20 },
    },
    History {
      day: 4,
      is_closed: false,
      earlier: [Version { morning: 5, age: 1, count: 10 }],
      latest: Version { morning: 8, age: 4, count: 30 },
    },
  ]
  expect found[1].version_to_learn_from(1)?.count == 10
  expect found[1].version_to_learn_from(2)?.count == 30
  expect found[1].version_to_learn_from(5) is none
}

test "the last figure of each age is learned from, unless it's a closed date's of age 0" {
  // Days 2, 3 and 5 are closed. Each figure's count is its morning.
  editions = [2, 3, 4, 5, 6, 7].map(morning => edition(morning, [(1, morning), (2, morning)]))
  [open, closed] = histories(editions, shut([(2, 3), (5, 5)])) else panic("there are two days")
  expect open.earlier.map(it => it.age) == [1, 1, 1, 2, 2]
  expect [0, 1, 2, 3, 4].filter_map(age => open.version_to_learn_from(age)?.count) == [4, 4, 6, 7]
  expect closed.earlier.map(it => it.age) == [0, 0, 0, 1, 1]
  expect [0, 1, 2, 3].filter_map(age => closed.version_to_learn_from(age)?.count) == [6, 6, 7]
}
