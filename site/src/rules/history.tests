import ./helpers { edition }

test "each day has its last figure from each morning" {
  found = histories([edition(5, [(4, 100), (3, 20)]), edition(5, [(4, 10)]), edition(8, [(4, 30)])])
  expect found == [
    History { day: 3, earlier: [], latest: Version { age: 2, count: 20 } },
    History {
      day: 4,
      earlier: [Version { age: 1, count: 10 }],
      latest: Version { age: 4, count: 30 },
    },
  ]
  expect found[1].first_from(1)?.count == 10
  expect found[1].first_from(2)?.count == 30
  expect found[1].first_from(5) is none
}
