// All that was known on one morning. The chart, the note and the panels are drawn from an Outlook,
// and never from the log, so none of them can look ahead.
import ./calendar { Day }
import ./delays { Delays }
import ./dips { Recent, find_dips }
import ./history { History, ends_in_a_cut, entered_for, histories }
import ./logbook { Edition, Logbook, is_in_order }
import ./reading { Reading, is_by_day, is_scaled_up, read_day }
import ./silence { Changes, heeded, is_set_aside }
import ./trend { Trend, firm_trend }

part proofs/outlook

pub type Outlook {
  pub readonly morning: Day,
  pub readonly editions: List<Edition>,
  pub readonly learned: Delays?,
  pub readonly readings: List<Reading>,
  pub readonly recent: Recent?,
  pub readonly trend: Trend?,
  changes: Changes,
}
  claim every edition in @editions { edition.morning <= @morning }
  claim is_in_order(@editions)
  claim every morning: Day {
    if morning <= @morning {
      @changes.sets_aside(morning) == is_set_aside(@editions, morning)
    }
  }

  // The shares, firm days, estimates and trend are those of the mornings that aren't set aside.
  claim @learned == delays.learn(histories(heeded(@editions)))
  claim @readings
    == with_unheard_days(read_days(histories(heeded(@editions)), @learned), set_aside(@editions))
  claim @recent == find_dips(@readings)
  claim @trend == firm_trend(@readings)

  // Each day that has been entered is there once, in order, and no other day is.
  claim is_by_day(@readings)
  claim every day: Day {
    @readings.any(it => it.day == day) == (entered_for(day, @editions).size > 0)
  }
  claim every shown in @readings { is_from_last_figure(shown, @editions, @learned) }

  // A day that has just been cut is never firm, so it has no say in the trend.
  claim every shown in @readings {
    if shown.standing is :firm { not ends_in_a_cut(entered_for(shown.day, heeded(@editions))) }
  }

// The count is the last that was entered for the day. It's judged at the age that the day had on
// the last morning when it was entered, leaving out those that are set aside.
spec fn is_from_last_figure(shown: Reading, editions: [Edition], learned: Delays?) -> Bool {
  opaque

  age = entered_for(shown.day, heeded(editions)).last()?.age
  found = if age is some(days) { learned?.pace_at(days) } else { none }
  entered_for(shown.day, editions).last()?.count == shown.reported and match shown.standing {
    :firm => found is some(pace) and pace.slow >= 9500
    :growing(estimate) =>
      found is some(pace) and is_scaled_up(estimate.likely, shown.reported, pace.usual)
    :unknown(_) => true
  }
}

spec fn set_aside(editions: [Edition]) -> [Edition] {
  editions.filter(it => is_set_aside(editions, it.morning))
}

spec fn is_judged_from(outlook: Outlook, editions: [Edition]) -> Bool {
  require is_in_order(editions)

  days = histories(editions)
  readings = days.map(day => read_day(day, outlook.learned))
  outlook.learned == delays.learn(days)
    and outlook.readings.filter(it => it.standing is :firm)
      == readings.filter(it => it.standing is :firm)
    and outlook.readings.filter(it => it.standing is :growing(_))
      == readings.filter(it => it.standing is :growing(_))
    and outlook.trend == firm_trend(readings)
}

pub fn Outlook.new(log: Logbook, morning: Day) -> Outlook {
  claim result.morning == morning and result.editions == log.entered_by(morning)

  // The shares, firm days, estimates and trend are those of the mornings that aren't set aside.
  claim is_judged_from(
    result,
    result.editions.filter(it => not is_set_aside(result.editions, it.morning)),
  )

  editions = log.entered_by(morning)
  work_out(Changes(editions), editions, morning)
}

// The changes needn't be found again, since later ones have no say in which mornings are set aside.
pub fn Outlook.back_on(self, morning: Day) -> Outlook {
  proved require morning <= @morning

  claim result.morning == morning
    and result.editions == @editions.filter(it => it.morning <= morning)

  prove every earlier: Day {
    if earlier <= morning {
      is_set_aside(@editions.filter(it => it.morning <= morning), earlier)
        == is_set_aside(@editions, earlier)
    }
  } by {
    silence.later_mornings_have_no_say(@editions, morning, earlier)
  }

  work_out(@changes, @editions.filter(edition => edition.morning <= morning), morning)
}

fn work_out(take changes: Changes, take editions: List<Edition>, morning: Day) -> Outlook {
  proved require is_in_order(editions)
  proved require every edition in editions { edition.morning <= morning }
  proved require every earlier: Day {
    if earlier <= morning {
      changes.sets_aside(earlier) == is_set_aside(editions, earlier)
    }
  }

  claim result.morning == morning and result.editions == editions
  claim is_judged_from(result, heeded(editions))

  proof filter_same(
    editions,
    it => not changes.sets_aside(it.morning),
    it => not is_set_aside(editions, it.morning),
  )
  proof filter_same(
    editions,
    it => changes.sets_aside(it.morning),
    it => is_set_aside(editions, it.morning),
  )
  days = histories(editions.filter(it => not changes.sets_aside(it.morning)))
  learned = delays.learn(days)
  prove every day in days {
    if read_day(day, learned).standing is :firm {
      not ends_in_a_cut(entered_for(day.day, heeded(editions)))
    }
  } by {
    firm_days_are_not_cut(heeded(editions), day, learned)
  }

  readings = with_unheard_days(
    read_days(days, learned),
    editions.filter(it => changes.sets_aside(it.morning)),
  )
  prove every day: Day {
    readings.any(it => it.day == day) == (entered_for(day, editions).size > 0)
  } by {
    heeded_or_set_aside(editions, day)
  }

  prove every shown in readings { is_from_last_figure(shown, editions, learned) } by {
    heeded_or_set_aside(editions, shown.day)
    silence.no_count_is_lost(editions, shown.day)
  }

  Outlook {
    morning,
    editions,
    learned,
    readings,
    recent: find_dips(readings),
    trend: firm_trend(readings),
    changes,
  }
}

fn read_days(days: [History], learned: Delays?) -> List<Reading> {
  days.map(day => read_day(day, learned))
}

// A date that's only in editions that are set aside stands at 0, since anything else is a change.
fn with_unheard_days(take readings: List<Reading>, unheeded: [Edition]) -> List<Reading> {
  claim result.filter(it => it.standing is :firm)
    == (old readings).filter(it => it.standing is :firm)
  claim result.filter(it => it.standing is :growing(_))
    == (old readings).filter(it => it.standing is :growing(_))

  claim if is_by_day(old readings) { has_unheard_days(result, old readings, days_in(unheeded)) }

  days = unheeded.flat_map(edition => edition.figures.map(figure => figure.day))
  for done, day in days {
    invariant if is_by_day(old readings) { has_unheard_days(readings, old readings, days[..done]) }

    at = readings.partition_point(it => it.day < day)
    if readings.get(at)?.day == day { continue }
    readings.insert(at, Reading { day, reported: 0, standing: :unknown(:unheard) })
  }

  readings
}

pub fn Outlook.reading_for(self, day: Int) -> Reading? { @readings.last_where(it => it.day == day) }

// If this morning is set aside, this is the last one on which a figure changed.
pub fn Outlook.unchanged_since(self) -> Day? { @changes.closed_since(@morning) }

// Nothing that's entered after a morning changes anything in the outlook for that morning.
pub proof fn the_past_stays_as_it_was(
  then: Logbook,
  now: Logbook,
  since: List<Edition>,
  morning: Day,
) {
  require now.editions == then.editions + since
  require every edition in since { edition.morning > morning }
  claim Outlook(now, morning) == Outlook(then, morning)

  // What was entered by the morning is picked from each part of the log, and the later has none.
  filter_join(then.editions, since, it => it.morning <= morning)
  filter_none(since, it => it.morning <= morning)
  prove identical(now.entered_by(morning), then.entered_by(morning))
}

// Looking back from a later morning gives the view that the earlier one really had.
pub proof fn looking_back_is_faithful(log: Logbook, today: Day, morning: Day) {
  require morning <= today
  claim if Outlook(log, today) returns now
      and now.back_on(morning) returns recalled
      and Outlook(log, morning) returns then {
    recalled.morning == then.morning
      and recalled.editions == then.editions
      and recalled.learned == then.learned
      and recalled.readings == then.readings
      and recalled.recent == then.recent
      and recalled.trend == then.trend
  }

  silence.entered_by_twice(log.editions, today, morning)
  if Outlook(log, today) returns now
      and now.back_on(morning) returns recalled
      and Outlook(log, morning) returns then {
    prove identical(now.editions, log.editions.filter(it => it.morning <= today))
    prove identical(then.editions, log.editions.filter(it => it.morning <= morning))
    prove identical(recalled.editions, now.editions.filter(it => it.morning <= morning))
    prove identical(recalled.editions, then.editions)
  }
}
