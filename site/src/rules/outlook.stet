// All that was known on one morning. The chart, the note and the panels are drawn from an Outlook,
// and never from the log, so none of them can look ahead.
import ./calendar { Day }
import ./delays { Delays }
import ./dips { Recent, find_dips }
import ./history { histories }
import ./logbook { Edition, Logbook }
import ./reading { Reading, read_day }
import ./trend { Trend, firm_trend }

pub type Outlook {
  pub readonly morning: Day,
  pub readonly editions: List<Edition>,
  pub readonly learned: Delays?,
  pub readonly readings: List<Reading>,
  pub readonly recent: Recent?,
  pub readonly trend: Trend?,
}
  claim every edition in @editions { edition.morning <= @morning }
  claim @trend == firm_trend(@readings)

pub fn Outlook.new(log: Logbook, morning: Day) -> Outlook {
  claim result.morning == morning and result.editions == log.entered_by(morning)

  work_out(log.entered_by(morning), morning)
}

pub fn Outlook.back_on(self, morning: Day) -> Outlook {
  work_out(@editions.filter(edition => edition.morning <= morning), morning)
}

fn work_out(take editions: List<Edition>, morning: Day) -> Outlook {
  proved require every edition in editions { edition.morning <= morning }

  days = histories(editions)
  learned = delays.learn(days)
  readings = days.map(day => read_day(day, learned))
  Outlook {
    morning,
    editions,
    learned,
    readings,
    recent: find_dips(readings),
    trend: firm_trend(readings),
  }
}

pub fn Outlook.reading_for(self, day: Int) -> Reading? { @readings.last_where(it => it.day == day) }

// Nothing that's entered after a morning changes anything in the outlook for that morning.
pub proof fn the_past_stays_as_it_was(
  then: Logbook,
  now: Logbook,
  since: List<Edition>,
  morning: Day,
) {
  require now.editions == then.editions + since
  require every edition in since { edition.morning > morning }
  claim Outlook(now, morning) == Outlook(then, morning)
}
