part of silence

// `start` is the first edition of the morning that `at` is in, or else both are at the end.
spec fn starts_a_morning(editions: [Edition], start: Int, at: Int) -> Bool {
  if at == editions.size { return start == at }
  0 <= start <= at < editions.size
    and editions[start].morning == editions[at].morning
    and (start == 0 or editions[start - 1].morning < editions[at].morning)
}

proof fn figures_across_a_morning(editions: [Edition], first: Int, last: Int) {
  require is_in_order(editions) and last < editions.size and starts_a_morning(editions, first, last)
  require editions.get(last + 1)?.morning != editions[last].morning

  spec morning = editions[last].morning
  claim every day: Day {
    figure_by(editions, morning - 1, day) == (last_count(figures_in(editions[..first]), day) else 0)
  }

  claim every day: Day {
    figure_by(editions, morning, day) == (last_count(figures_in(editions[..last + 1]), day) else 0)
  }

  claim every day: Day {
    last_count(figures_in(editions[..last + 1]), day)
      == (last_count(figures_in(editions[first..last + 1]), day)
        else last_count(figures_in(editions[..first]), day))
  }

  entered_by_is_a_prefix(editions, morning - 1, first)
  entered_by_is_a_prefix(editions, morning, last + 1)
}

proof fn entered_by_is_a_prefix(editions: [Edition], morning: Int, size: Int) {
  require 0 <= size <= editions.size
  require every i in 0..editions.size { (editions[i].morning <= morning) == (i < size) }
  claim editions.filter(it => it.morning <= morning) == editions[..size]
}

proof fn silent_if_unchecked(editions: [Edition], morning: Day) {
  claim editions.any(it => it.morning == morning) or is_silent(editions, morning)

  if not editions.any(it => it.morning == morning) {
    filter_same(editions, it => it.morning <= morning, it => it.morning <= morning - 1)
  }
}

pub proof fn entered_by_twice(editions: [Edition], later: Int, earlier: Int) {
  require earlier <= later
  claim identical(
    editions.filter(it => it.morning <= later).filter(it => it.morning <= earlier),
    editions.filter(it => it.morning <= earlier),
  )

  if editions.size > 0 {
    entered_by_twice(editions[..editions.size - 1], later, earlier)
  }
}

proof fn last_entered_is_last_count(editions: [Edition], day: Day, closed: ClosedDays) {
  claim entered_for(day, editions, closed).last()?.count == last_count(figures_in(editions), day)

  if editions.size > 0 {
    last_entered_is_last_count(editions[..editions.size - 1], day, closed)
  }
}

proof fn one_more_morning(editions: [Edition], morning: Int) {
  require is_in_order(editions)
  claim identical(
    editions.filter(it => it.morning <= morning),
    editions.filter(it => it.morning <= morning - 1) + editions.filter(it => it.morning == morning),
  )

  if editions.size > 0 { one_more_morning(editions[..editions.size - 1], morning) }
}

proof fn figure_after_a_morning(editions: [Edition], morning: Int, day: Day) {
  require is_in_order(editions)
  claim figure_by(editions, morning, day)
    == (last_count(figures_in(editions.filter(it => it.morning == morning)), day)
      else figure_by(editions, morning - 1, day))

  one_more_morning(editions, morning)
}

proof fn heeded_on(editions: [Edition], among: [Edition], morning: Day) {
  claim identical(
    among.filter(it => not is_set_aside(editions, it.morning)).filter(it => it.morning == morning),
    if is_set_aside(editions, morning) { [] } else { among.filter(it => it.morning == morning) },
  )

  if among.size > 0 { heeded_on(editions, among[..among.size - 1], morning) }
}

proof fn heeded_figures_agree(editions: [Edition], morning: Int, day: Day) {
  require is_in_order(editions) and morning <= (editions.last()?.morning else 0)
  decreases max(0, morning + 1 - (editions.first()?.morning else 0))
  claim figure_by(heeded(editions), morning, day) == figure_by(editions, morning, day)

  if editions.first() is some(first) and first.morning <= morning {
    heeded_figures_agree(editions, morning - 1, day)
    figure_after_a_morning(editions, morning, day)
    figure_after_a_morning(heeded(editions), morning, day)
    heeded_on(editions, editions, morning)
  } else {
    filter_none(editions, it => it.morning <= morning)
    filter_none(heeded(editions), it => it.morning <= morning)
  }
}
