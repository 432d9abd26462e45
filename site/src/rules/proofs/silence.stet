part of silence

// `start` is the first edition of the morning that `at` is in, or else both are at the end.
spec fn starts_a_morning(editions: [Edition], start: Int, at: Int) -> Bool {
  if at == editions.size { return start == at }
  0 <= start <= at < editions.size
    and editions[start].morning == editions[at].morning
    and (start == 0 or editions[start - 1].morning < editions[at].morning)
}

proof fn figures_across_a_morning(editions: [Edition], first: Int, last: Int) {
  require is_in_order(editions) and last < editions.size and starts_a_morning(editions, first, last)
  require editions.get(last + 1)?.morning != editions[last].morning

  spec morning = editions[last].morning
  claim every day: Day {
    figure_by(editions, morning - 1, day) == (last_count(figures_in(editions[..first]), day) else 0)
  }

  claim every day: Day {
    figure_by(editions, morning, day) == (last_count(figures_in(editions[..last + 1]), day) else 0)
  }

  claim every day: Day {
    last_count(figures_in(editions[..last + 1]), day)
      == (last_count(figures_in(editions[first..last + 1]), day)
        else last_count(figures_in(editions[..first]), day))
  }

  entered_by_is_a_prefix(editions, morning - 1, first)
  entered_by_is_a_prefix(editions, morning, last + 1)
  prove editions[..last + 1] == editions[..first] + editions[first..last + 1]
}

proof fn entered_by_is_a_prefix(editions: [Edition], morning: Int, size: Int) {
  require 0 <= size <= editions.size
  require every i in 0..editions.size { (editions[i].morning <= morning) == (i < size) }
  claim editions.filter(it => it.morning <= morning) == editions[..size]
}

proof fn silent_if_unchecked(editions: [Edition], morning: Day) {
  claim editions.any(it => it.morning == morning) or is_silent(editions, morning)

  if not editions.any(it => it.morning == morning) {
    filter_same(editions, it => it.morning <= morning, it => it.morning <= morning - 1)
  }
}

pub proof fn entered_by_twice(editions: [Edition], later: Int, earlier: Int) {
  require earlier <= later
  claim identical(
    editions.filter(it => it.morning <= later).filter(it => it.morning <= earlier),
    editions.filter(it => it.morning <= earlier),
  )

  if editions.size > 0 {
    entered_by_twice(editions[..editions.size - 1], later, earlier)
  }
}
