// All that was known on one morning. The chart, the note and the panels are drawn from an Outlook,
// and never from the log, so none of them can look ahead. `work_out` has the steps that make one.
import ./calendar { Day }
import ./closed_days { ClosedDays }
import ./delays { Delays }
import ./dips { Recent, find_dips }
import ./history { History, ends_in_a_cut, entered_for, histories }
import ./logbook { Edition, Logbook, Marking, closed_after, is_in_order }
import ./reading { Reading, Standing, is_by_day, is_scaled_up, read_day }
import ./silence { Changes, heeded, is_set_aside, set_aside_in }
import ./trend { Trend, firm_trend }

part proofs/outlook

pub type Outlook {
  pub readonly morning: Day,
  pub readonly editions: List<Edition>,
  pub readonly markings: List<Marking>,
  pub readonly closed: ClosedDays,
  pub readonly learned: Delays?,
  pub readonly readings: List<Reading>,
  pub readonly recent: Recent?,
  pub readonly trend: Trend?,
  changes: Changes,
}
  claim every edition in @editions { edition.morning <= @morning }
  claim every marking in @markings { marking.morning <= @morning }
  claim identical(@closed, closed_after(@markings))
  claim is_in_order(@editions)
  claim every morning: Day {
    if morning <= @morning {
      @changes.sets_aside(morning) == is_set_aside(@editions, morning)
    }
  }

  // The shares, firm days, estimates and trend are those of the mornings that aren't set aside.
  claim @learned == delays.learn(histories(heeded(@editions), @closed))
  claim @readings == with_unheard_days(
    read_days(histories(heeded(@editions), @closed), @learned),
    set_aside_in(@editions),
    @closed,
  )
  claim @recent == find_dips(@readings, @closed)
  claim @trend == firm_trend(@readings)

  // Each day that has been entered is there once, in order, and no other day is.
  claim is_by_day(@readings)
  claim every day: Day {
    @readings.any(it => it.day == day) == (entered_for(day, @editions, @closed).size > 0)
  }
  claim every shown in @readings { is_from_last_figure(shown, @editions, @closed, @learned) }

  // A day that has just been cut is never firm, so it has no say in the trend.
  claim every shown in @readings {
    if shown.standing is :firm {
      not ends_in_a_cut(entered_for(shown.day, heeded(@editions), @closed))
    }
  }

  // A date says that it's waiting just when it is, so such a date is never firm or estimated.
  claim every shown in @readings {
    (shown.standing is :unknown(:waiting)) == is_waiting(shown.day, @editions, @closed)
  }

pub fn Outlook.new(log: Logbook, morning: Day) -> Outlook {
  claim result.morning == morning and result.editions == log.entered_by(morning)
  claim identical(result.markings, log.markings.filter(it => it.morning <= morning))

  // The shares, firm days, estimates and trend are those of the mornings that aren't set aside.
  claim is_judged_from(
    result,
    result.editions.filter(it => not is_set_aside(result.editions, it.morning)),
  )

  editions = log.entered_by(morning)
  work_out(Changes(editions), editions, log.marked_by(morning), morning)
}

// The changes needn't be found again, since later ones have no say in which mornings are set aside.
pub fn Outlook.back_on(self, morning: Day) -> Outlook {
  proved require morning <= @morning

  claim result.morning == morning
    and result.editions == @editions.filter(it => it.morning <= morning)
  claim identical(result.markings, @markings.filter(it => it.morning <= morning))

  proof the_same_mornings_are_set_aside(@editions, morning)
  work_out(
    @changes,
    @editions.filter(edition => edition.morning <= morning),
    @markings.filter(marking => marking.morning <= morning),
    morning,
  )
}

// The main path, from what had been saved by a morning to all that's said about it.
fn work_out(
  take changes: Changes,
  take editions: List<Edition>,
  take markings: List<Marking>,
  morning: Day,
) -> Outlook {
  proved require is_known_on(morning, changes, editions, markings)
  claim result.morning == morning and result.editions == editions
  claim identical(result.markings, markings)
  claim is_judged_from(result, heeded(editions))

  closed = closed_after(markings)
  set_aside = editions.filter(it => changes.sets_aside(it.morning))
  days = histories(editions.filter(it => not changes.sets_aside(it.morning)), closed)
  learned = delays.learn(days)
  readings = with_unheard_days(read_days(days, learned), set_aside, closed)
  recent = find_dips(readings, closed)
  trend = firm_trend(readings)

  proof changes_part_the_log(changes, editions)
  proof readings_follow_the_log(readings, editions, closed, days, learned)
  Outlook { morning, editions, markings, closed, learned, readings, recent, trend, changes }
}

fn read_days(days: [History], learned: Delays?) -> List<Reading> {
  days.map(day => read_day(day, learned))
}

// A date that's only in editions that are set aside stands at 0, since anything else is a change.
fn with_unheard_days(
  take readings: List<Reading>,
  set_aside: [Edition],
  closed: ClosedDays,
) -> List<Reading> {
  claim result.filter(it => it.standing is :firm)
    == (old readings).filter(it => it.standing is :firm)
  claim result.filter(it => it.standing is :growing(_))
    == (old readings).filter(it => it.standing is :growing(_))

  claim if is_by_day(old readings) {
    has_unheard_days(result, old readings, days_in(set_aside), closed)
  }

  days = set_aside.flat_map(edition => edition.figures.map(figure => figure.day))
  for done, day in days {
    invariant if is_by_day(old readings) {
      has_unheard_days(readings, old readings, days[..done], closed)
    }

    at = readings.partition_point(it => it.day < day)
    if readings.get(at)?.day == day { continue }
    standing: Standing = :unknown(if closed.has(day) { :waiting } else { :unheard })
    readings.insert(at, Reading { day, reported: 0, standing })
  }

  readings
}

pub fn Outlook.reading_for(self, day: Int) -> Reading? { @readings.last_where(it => it.day == day) }

// The place of the last firm day in `readings`.
pub fn Outlook.last_firm_at(self) -> Size? { @readings.find_last_where(it => it.is_firm()) }

// If this morning is set aside, this is the last one on which a figure changed. A morning with no
// figures isn't a silent one.
pub fn Outlook.unchanged_since(self) -> Day? {
  if @editions.last()?.morning == @morning { @changes.silent_since(@morning) } else { none }
}

// The rest defines the words that the claims use, and proves two rules about the past.

// A closed date waits until it has a figure of age 1 or more, from a morning that isn't set aside.
spec fn is_waiting(day: Day, editions: [Edition], closed: ClosedDays) -> Bool {
  opaque
  closed.has(day) and entered_for(day, heeded(editions), closed).all(it => it.age < 1)
}

// The count is the last that was entered for the day. It's judged at the age that the day had on
// the last morning when it was entered, leaving out those that are set aside.
spec fn is_from_last_figure(
  shown: Reading,
  editions: [Edition],
  closed: ClosedDays,
  learned: Delays?,
) -> Bool {
  opaque

  age = entered_for(shown.day, heeded(editions), closed).last()?.age
  found = if age is some(days) { learned?.pace_at(days) } else { none }
  entered_for(shown.day, editions, closed).last()?.count == shown.reported
    and match shown.standing {
      :firm => found is some(pace) and pace.slow >= 9500
      :growing(estimate) =>
        found is some(pace) and is_scaled_up(estimate.likely, shown.reported, pace.usual)
      :unknown(_) => true
    }
}

spec fn is_judged_from(outlook: Outlook, editions: [Edition]) -> Bool {
  require is_in_order(editions)

  days = histories(editions, outlook.closed)
  readings = days.map(day => read_day(day, outlook.learned))
  outlook.learned == delays.learn(days)
    and outlook.readings.filter(it => it.standing is :firm)
      == readings.filter(it => it.standing is :firm)
    and outlook.readings.filter(it => it.standing is :growing(_))
      == readings.filter(it => it.standing is :growing(_))
    and outlook.trend == firm_trend(readings)
}

// No figure that's entered after a morning, and no later change to the closed days, changes
// anything in the outlook for that morning.
pub proof fn the_past_stays_as_it_was(
  then: Logbook,
  now: Logbook,
  since: List<Edition>,
  marked_since: List<Marking>,
  morning: Day,
) {
  require now.editions == then.editions + since
  require every edition in since { edition.morning > morning }
  require identical(now.markings, then.markings + marked_since)
  require every marking in marked_since { marking.morning > morning }
  claim if Outlook(now, morning) returns after and Outlook(then, morning) returns before {
    after == before
  }

  // What was entered by the morning is picked from each part of the log, and the later has none.
  filter_join(then.editions, since, it => it.morning <= morning)
  filter_none(since, it => it.morning <= morning)
  prove identical(now.entered_by(morning), then.entered_by(morning))

  // The same goes for the changes to the closed days.
  filter_join(then.markings, marked_since, it => it.morning <= morning)
  filter_none(marked_since, it => it.morning <= morning)
  prove identical(now.marked_by(morning), then.marked_by(morning))
}

// Looking back from a later morning gives the view that the earlier one really had.
pub proof fn looking_back_is_faithful(log: Logbook, today: Day, morning: Day) {
  require morning <= today
  claim if Outlook(log, today) returns now
      and now.back_on(morning) returns recalled
      and Outlook(log, morning) returns then {
    recalled.morning == then.morning
      and recalled.editions == then.editions
      and recalled.closed == then.closed
      and recalled.learned == then.learned
      and recalled.readings == then.readings
      and recalled.recent == then.recent
      and recalled.trend == then.trend
  }

  silence.entered_by_twice(log.editions, today, morning)
  marked_by_twice(log.markings, today, morning)
  if Outlook(log, today) returns now
      and now.back_on(morning) returns recalled
      and Outlook(log, morning) returns then {
    prove identical(now.editions, log.editions.filter(it => it.morning <= today))
    prove identical(then.editions, log.editions.filter(it => it.morning <= morning))
    prove identical(recalled.editions, now.editions.filter(it => it.morning <= morning))
    prove identical(recalled.editions, then.editions)
    prove identical(recalled.markings, then.markings)
  }
}
