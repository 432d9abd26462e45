// All that was known on one morning. The chart, the note and the panels are drawn from an Outlook,
// and never from the log, so none of them can look ahead.
import ./calendar { Day }
import ./delays { Delays }
import ./dips { Recent, find_dips }
import ./history { histories }
import ./logbook { Edition, Logbook, is_in_order }
import ./reading { Reading, read_day }
import ./silence { Changes, is_set_aside }
import ./trend { Trend, firm_trend }

pub type Outlook {
  pub readonly morning: Day,
  pub readonly editions: List<Edition>,
  pub readonly learned: Delays?,
  pub readonly readings: List<Reading>,
  pub readonly recent: Recent?,
  pub readonly trend: Trend?,
  changes: Changes,
}
  claim every edition in @editions { edition.morning <= @morning }
  claim is_in_order(@editions)
  claim @trend == firm_trend(@readings)

spec fn is_judged_from(outlook: Outlook, heeded: [Edition]) -> Bool {
  require is_in_order(heeded)

  days = histories(heeded)
  readings = days.map(day => read_day(day, outlook.learned))
  outlook.learned == delays.learn(days)
    and outlook.readings.filter(it => it.standing is :firm)
      == readings.filter(it => it.standing is :firm)
    and outlook.readings.filter(it => it.standing is :growing(_))
      == readings.filter(it => it.standing is :growing(_))
    and outlook.trend == firm_trend(readings)
}

pub fn Outlook.new(log: Logbook, morning: Day) -> Outlook {
  claim result.morning == morning and result.editions == log.entered_by(morning)

  // The shares, firm days, estimates and trend are those of the mornings that aren't set aside.
  claim is_judged_from(
    result,
    result.editions.filter(it => not is_set_aside(result.editions, it.morning)),
  )

  editions = log.entered_by(morning)
  work_out(Changes(editions), editions, morning)
}

// The changes needn't be found again, since later ones have no say in which mornings are set aside.
pub fn Outlook.back_on(self, morning: Day) -> Outlook {
  work_out(@changes, @editions.filter(edition => edition.morning <= morning), morning)
}

fn work_out(take changes: Changes, take editions: List<Edition>, morning: Day) -> Outlook {
  proved require is_in_order(editions)
  proved require every edition in editions { edition.morning <= morning }
  claim result.morning == morning and result.editions == editions
  claim is_judged_from(result, editions.filter(it => not changes.sets_aside(it.morning)))

  days = histories(editions.filter(it => not changes.sets_aside(it.morning)))
  learned = delays.learn(days)
  var readings = days.map(day => read_day(day, learned))
  add_unheard_days(edit readings, editions.filter(it => changes.sets_aside(it.morning)))
  Outlook {
    morning,
    editions,
    learned,
    readings,
    recent: find_dips(readings),
    trend: firm_trend(readings),
    changes,
  }
}

// A date that's only in editions that are set aside stands at 0, since anything else is a change.
fn add_unheard_days(edit readings: List<Reading>, set_aside: [Edition]) {
  claim readings.filter(it => it.standing is :firm)
    == (old readings).filter(it => it.standing is :firm)
  claim readings.filter(it => it.standing is :growing(_))
    == (old readings).filter(it => it.standing is :growing(_))

  for day in set_aside.flat_map(edition => edition.figures.map(figure => figure.day)) {
    at = readings.partition_point(it => it.day < day)
    if readings.get(at)?.day == day { continue }
    readings.insert(at, Reading { day, reported: 0, standing: :unknown(:unheard) })
  }
}

pub fn Outlook.reading_for(self, day: Int) -> Reading? { @readings.last_where(it => it.day == day) }

// If this morning is set aside, this is the last one on which a figure changed.
pub fn Outlook.unchanged_since(self) -> Day? { @changes.closed_since(@morning) }

// Nothing that's entered after a morning changes anything in the outlook for that morning.
pub proof fn the_past_stays_as_it_was(
  then: Logbook,
  now: Logbook,
  since: List<Edition>,
  morning: Day,
) {
  require now.editions == then.editions + since
  require every edition in since { edition.morning > morning }
  claim Outlook(now, morning) == Outlook(then, morning)

  prove identical(now.entered_by(morning), then.entered_by(morning))
}
