part of outlook

// Nothing here is from after the morning, and the changes are those of these editions.
spec fn is_known_on(
  morning: Day,
  changes: Changes,
  editions: [Edition],
  markings: [Marking],
) -> Bool {
  is_in_order(editions)
    and (every edition in editions { edition.morning <= morning })
    and (every marking in markings { marking.morning <= morning })
    and every earlier: Day {
      if earlier <= morning {
        changes.sets_aside(earlier) == is_set_aside(editions, earlier)
      }
    }
}

proof fn the_same_mornings_are_set_aside(editions: [Edition], last: Day) {
  claim every morning: Day {
    if morning <= last {
      is_set_aside(editions.filter(it => it.morning <= last), morning)
        == is_set_aside(editions, morning)
    }
  } by {
    silence.later_mornings_have_no_say(editions, last, morning)
  }
}

proof fn changes_part_the_log(changes: Changes, editions: [Edition]) {
  require every edition in editions {
    changes.sets_aside(edition.morning) == is_set_aside(editions, edition.morning)
  }

  claim identical(editions.filter(it => not changes.sets_aside(it.morning)), heeded(editions))
  claim identical(editions.filter(it => changes.sets_aside(it.morning)), set_aside_in(editions))
}

// What an Outlook claims of its readings follows from the steps of `work_out`.
proof fn readings_follow_the_log(
  readings: [Reading],
  editions: [Edition],
  closed: ClosedDays,
  days: [History],
  learned: Delays?,
) {
  require is_in_order(editions)
  require every day: Day {
    days.any(it => it.day == day) == (entered_for(day, heeded(editions), closed).size > 0)
  }

  require every day in days {
    history.has_last_of_each_morning(day, entered_for(day.day, heeded(editions), closed))
      and day.is_closed == closed.has(day.day)
  }

  require every i in 0..days.size {
    every j in 0..i { days[j].day < days[i].day }
  }

  require every day in days { read_day(day, learned) returns _ }
  require has_unheard_days(
    readings,
    days.map(day => read_day(day, learned)),
    days_in(set_aside_in(editions)),
    closed,
  )

  claim every day: Day {
    readings.any(it => it.day == day) == (entered_for(day, editions, closed).size > 0)
  } by {
    heeded_or_set_aside(editions, day, closed)
  }

  claim every shown in readings { is_from_last_figure(shown, editions, closed, learned) } by {
    silence.no_count_is_lost(editions, shown.day, closed)
  }

  claim every shown in readings {
    if shown.standing is :firm {
      not ends_in_a_cut(entered_for(shown.day, heeded(editions), closed))
    }
  } by {
    if days.first_where(it => it.day == shown.day) is some(day) {
      firm_days_are_not_cut(heeded(editions), closed, day, learned)
    }
  }

  claim every shown in readings {
    (shown.standing is :unknown(:waiting)) == is_waiting(shown.day, editions, closed)
  } by {
    if days.first_where(it => it.day == shown.day) is some(day) {
      waits_until_it_has_aged(editions, closed, day, learned)
    }
  }
}

spec fn days_in(editions: [Edition]) -> [Day] {
  editions.flat_map(edition => edition.figures.map(figure => figure.day))
}

// `all` is `heard`, with a reading of 0 put in its place for each of these days that had none.
spec fn has_unheard_days(
  all: [Reading],
  heard: [Reading],
  days: [Day],
  closed: ClosedDays,
) -> Bool {
  is_by_day(all)
    and (every day: Day {
      all.any(it => it.day == day) == (heard.any(it => it.day == day) or days.has(day))
    })
    and every shown in all {
      heard.has(shown)
        or (shown.reported == 0
          and shown.standing is :unknown(_)
          and (shown.standing is :unknown(:waiting)) == closed.has(shown.day)
          and not heard.any(it => it.day == shown.day))
    }
}

proof fn heeded_or_set_aside(editions: [Edition], day: Day, closed: ClosedDays) {
  claim (entered_for(day, editions, closed).size > 0)
    == (entered_for(day, heeded(editions), closed).size > 0
      or days_in(set_aside_in(editions)).has(day))

  entered_in_some_edition(editions, day, closed)
  entered_in_some_edition(heeded(editions), day, closed)
  entered_in_some_edition(set_aside_in(editions), day, closed)
}

proof fn entered_in_some_edition(editions: [Edition], day: Day, closed: ClosedDays) {
  spec is_entered = any edition in editions { edition.figures.any(it => it.day == day) }
  claim (entered_for(day, editions, closed).size > 0) == is_entered
  claim days_in(editions).has(day) == is_entered

  if editions.size > 0 {
    entered_in_some_edition(editions[..editions.size - 1], day, closed)
  }
}

proof fn firm_days_are_not_cut(
  editions: [Edition],
  closed: ClosedDays,
  day: History,
  learned: Delays?,
) {
  require is_in_order(editions)
  require history.has_last_of_each_morning(day, entered_for(day.day, editions, closed))
  claim if read_day(day, learned).standing is :firm {
    not ends_in_a_cut(entered_for(day.day, editions, closed))
  }

  history.entered_by_morning(editions, day.day, closed)
  history.previous_morning_agrees(day, entered_for(day.day, editions, closed))
}

proof fn waits_until_it_has_aged(
  editions: [Edition],
  closed: ClosedDays,
  day: History,
  learned: Delays?,
) {
  require is_in_order(editions) and day.is_closed == closed.has(day.day)
  require history.has_last_of_each_morning(day, entered_for(day.day, heeded(editions), closed))
  claim (read_day(day, learned).standing is :unknown(:waiting))
    == is_waiting(day.day, editions, closed)

  history.last_is_oldest(heeded(editions), day.day, closed)
}

proof fn marked_by_twice(markings: [Marking], later: Day, earlier: Day) {
  require earlier <= later
  claim identical(
    markings.filter(it => it.morning <= later).filter(it => it.morning <= earlier),
    markings.filter(it => it.morning <= earlier),
  )

  if markings.size > 0 {
    marked_by_twice(markings[..markings.size - 1], later, earlier)
  }
}
