import ./day_rows { rows_for }
import ./helpers { dec, long_weekend, marked, nov, oct, shut, weekends }
import ./logbook { Edition }
import ./note { note_for }
import ./offices { entered_as, holiday_office, steady_office, weekday_office }
import ./outlook { Outlook }

const only_delay = "The recent dip is probably only reporting delay"

fn with_weekends(editions: [Edition], morning: Day) -> Outlook {
  Outlook(marked(editions, [(oct(6), weekends())]), morning)
}

test "a waiting date counts as delay, and has a sentence of its own" {
  note = note_for(with_weekends(weekday_office(nov(23)), nov(23)))
  expect note.headline == only_delay
  expect note.recent
    == "The last seven firm days averaged 200 on open days and 200 on closed ones. Late reports should lift Nov 19–20 to about that level or above. The office was closed on Nov 21–22."
}

test "waiting dates are the only delay that a headline needs" {
  var editions = entered_as(weekday_office(nov(23)), nov(19), 110, nov(23), nov(23))
  editions = entered_as(editions, nov(20), 50, nov(23), nov(23))
  note = note_for(with_weekends(editions, nov(23)))
  expect note.headline == "Delay probably explains part of the recent dip"
  expect note.recent.ends_with(
    "ones. It’s too early to say whether Nov 19–20 will catch up. The office was closed on Nov 21–22."
  )

  prompt = steady_office(nov(23), percents: [], first_day: oct(5), closed: weekends())
  expect note_for(with_weekends(prompt, nov(23))).headline == only_delay
}

test "a quiet weekend is set against other weekends" {
  editions = weekday_office(nov(24), weekend_total: 80)
  outlook = with_weekends(editions, nov(24))
  expect note_for(outlook).recent
    == "The last seven firm days averaged 200 on open days and 80 on closed ones. Late reports should lift Nov 20–23 to about that level or above."
  expect note_for(outlook).trend
    == "On firm days the count shows no clear change: 1,160 for Nov 6–12, then 1,160 for Nov 13–19."
  expect rows_for(outlook)
    .last_items(3)[..2]
    .all(it => it.reported == 40 and it.estimate == 80 and it.status == "Probably delay")

  lower = with_weekends(entered_as(editions, nov(21), 30, nov(24), nov(24)), nov(24))
  saturday = rows_for(lower).last_items(3)[0]
  expect saturday.estimate == 60 and saturday.status == "Too early to call"
  expect note_for(lower).headline == "Delay probably explains part of the recent dip"
}

test "a waiting date that isn't a dip gets no sentence" {
  outlook = with_weekends(weekday_office(nov(23), weekend_total: 0), nov(23))
  expect note_for(outlook).recent
    == "The last seven firm days averaged 200 on open days and 0 on closed ones. Late reports should lift Nov 19–20 to about that level or above."
  expect rows_for(outlook).last()?.status == "Office closed"
}

test "a marked holiday isn't a fall" {
  editions = holiday_office(dec(2))
  expect note_for(Outlook(marked(editions, []), nov(30))).headline
    == "The count fell 45% in the week to Nov 28"
  log = marked(editions, [
    (nov(30), each(long_weekend(), shut([(nov(26), nov(28)), (nov(28), nov(29))]))),
  ])
  expect note_for(Outlook(log, nov(30))).headline == only_delay
  expect note_for(Outlook(log, nov(30))).recent
    == "The last seven firm days averaged 199. Late reports should lift Nov 25 to about that level or above. The office was closed on Nov 26–29."
  expect Outlook(log, dec(2)).recent?.level == :by_kind(198, 194)
}

test "seven firm days that were all closed give the average for open dates too" {
  week = List.filled_by(7, day => Reading { day, reported: 80, standing: :firm })
  open =
    [71, 72].map(count => Reading { day: count, reported: count, standing: :unknown(:just_cut) })
  expect find_dips(week + open, shut([(0, 6)]))
    == Recent { last_firm: 6, level: :shared(80), dips: [Dip { day: 71, cause: :unclear }] }
}
