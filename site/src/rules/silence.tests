import ./calendar { Day, date_of, short_date }
import ./day_rows { rows_for }
import ./delays
import ./helpers { dec, edition, log_of, never_closed, nov, oct, seen_on }
import ./history { histories }
import ./logbook { Edition }
import ./note { Note, note_for }
import ./offices {
  Percent, frozen, office, quick_office, quick_percents, rising, steady_office, thanksgiving,
}
import ./outlook { Outlook }
import ./reading { read_day }
import ./trend { firm_trend }

fn note_on(morning: Day, editions: [Edition]) -> Note { note_for(seen_on(morning, editions)) }

test "a holiday's zeros aren't firm, and aren't a fall" {
  holiday = seen_on(nov(30), thanksgiving(nov(30)))
  expect note_for(holiday).trend
    == "On firm days the count shows no clear change: 1,400 for Nov 11–17, then 1,394 for Nov 18–24."
  expect note_for(holiday).firm
    == "Figures are firm through Nov 24. Reports for Nov 25–29 are still coming in. No figure has changed since Nov 26."

  rows = rows_for(holiday).filter(row => row.date >= date_of(nov(25)))
  expect rows.map(row => row.reported) == [170, 0, 0, 0, 0]
  expect rows[0].estimate == 200 and rows[0].status == "Probably delay"
  expect rows[1..].all(row => row.estimate is none and row.status == "Too early to call")
  expect rows.all(row => row.last_checked == date_of(nov(30)))
}

test "a holiday's days are firm as soon as their reports are in" {
  editions = thanksgiving(dec(1))
  reopened = note_on(dec(1), editions)
  expect reopened.firm == "Figures are firm through Nov 29. Reports for Nov 30 are still coming in."
  expect reopened.trend
    == "On firm days the count shows no clear change: 1,400 for Nov 16–22, then 1,394 for Nov 23–29."
  expect seen_on(nov(30), editions) == seen_on(nov(30), thanksgiving(nov(30)))
}

test "a typo that's corrected the same morning doesn't break the silence" {
  clean = thanksgiving(nov(30))

  // The form saves a correction as another edition, and an import puts both versions in one.
  typed = clean + [edition(nov(30), [(nov(25), 1700)]), edition(nov(30), [(nov(25), 170)])]
  imported = clean + [edition(nov(30), [(nov(25), 1700), (nov(25), 170)])]
  corrected = seen_on(nov(30), each(typed, imported))
  expect note_for(corrected) == note_on(nov(30), clean)
  expect corrected.readings == seen_on(nov(30), clean).readings
  expect corrected.reading_for(nov(25))?.estimate()?.likely == 200
}

test "a holiday isn't a fall at an office that reports each day all at once" {
  prompt = steady_office(nov(30), percents: [], first_day: oct(25))
  note = note_on(nov(30), frozen(prompt, nov(27), nov(30)))
  expect note.trend
    == "On firm days the count shows no clear change: 1,400 for Nov 12–18, then 1,400 for Nov 19–25."
  expect note.firm.starts_with("Figures are firm through Nov 25. ")
}

test "two weeks' closure isn't a fall at a slow office" {
  slow = steady_office(dec(11), percents: [25, 50, 75, 90, 97], first_day: oct(25))
  editions = frozen(slow, nov(27), dec(10))
  expect note_on(dec(10), editions).trend
    == "On firm days the count shows no clear change: 1,400 for Nov 8–14, then 1,394 for Nov 15–21."
  expect note_on(dec(10), editions).firm.starts_with("Figures are firm through Nov 21. ")
  expect note_on(dec(11), editions).firm.starts_with("Figures are firm through Dec 6. ")
}

test "a count that has really stopped is believed after 14 days of silence" {
  editions = quick_office(dec(13), later_total: 0)
  expect note_on(dec(12), editions).firm
    == "Figures are firm through Nov 26. Reports for Nov 27–Dec 11 are still coming in. No figure has changed since Nov 28."
  expect note_on(dec(13), editions).firm
    == "Figures are firm through Dec 11. Reports for Dec 12 are still coming in."
}

type ClosingDay = Int where 2 <= it <= 30
type DaysShut = Int where 1 <= it <= 14

test "no closure of up to 14 days makes an incomplete day firm, or a steady count fall" (
  arrivals: [Percent; 6],
  days_to_arrive: u8,
  closing: ClosingDay,
  days_shut: DaysShut,
) {
  percents = rising(arrivals[..days_to_arrive % 7])
  editions = office(List.filled(55, 1000), percents: percents, days_back: percents.size + 21)
  log = log_of(frozen(editions, closing, closing + days_shut - 1))
  for morning in closing..closing + days_shut + 7 {
    outlook = Outlook(log, morning)
    expect outlook.trend?.direction != :fell
    expect outlook.readings.all(it => it.reported >= 950 or not it.is_firm())
  }

  expect Outlook(log, 55).trend is not none
}

// A plain model of the rule, which shares no code with it.
fn figure_by(editions: [Edition], morning: Int, day: Day) -> Int {
  for _, saved in reverse editions {
    if saved.morning > morning { continue }
    if saved.figures.last_where(it => it.day == day) is some(figure) { return figure.count }
  }

  0
}

fn mornings_with_a_change(editions: [Edition]) -> List<Day> {
  changed = editions.filter(saved => {
    saved.figures.any(it => {
      figure_by(editions, saved.morning, it.day) != figure_by(editions, saved.morning - 1, it.day)
    })
  })

  changed.map(saved => saved.morning)
}

// The last morning with a change, if this morning is set aside.
fn silent_since(changes: [Day], morning: Day) -> Day? {
  if changes.has(morning) { return none }
  changes.last_where(change => morning - 14 <= change < morning)
}

type Age = Int where 0 <= it <= 4
type Days = Int where 1 <= it <= 16

table Entry | count: Int {
  zero      | 0
  partial   | 170
  complete  | 200
}

// Only `enter` stays on the same morning, so two in a row may be a correction.
type Step = enter(Age, Entry) | repeat_figures(Days) | stay_away(Days)
type Steps = List<Step> where it.size <= 8

fn editions_after(days_open: Int, steps: Steps) -> List<Edition> {
  var editions = office(List.filled(days_open, 200), percents: quick_percents, days_back: 6)
  var today = days_open
  for step in steps {
    match step {
      :enter(age, entry) => editions.push(edition(today, [(today - age, entry.count)]))
      :stay_away(days) => today += days
      :repeat_figures(days) => for _ in 0..days {
        today += 1
        recent = List.filled_by(6, i => today - 1 - i)
        editions.push(edition(today, recent.map(day => (day, figure_by(editions, today, day)))))
      }
    }
  }

  editions
}

test "a morning that's set aside is kept, but is judged as if nobody had checked" (
  is_new_log: Bool,
  steps: Steps,
) {
  days_open = if is_new_log { 0 } else { 16 }
  log = log_of(editions_after(days_open, steps))
  changes = mornings_with_a_change(log.editions)
  for morning in log.mornings().filter(it => it >= days_open) {
    (outlook, entered) = (Outlook(log, morning), log.entered_by(morning))
    days = histories(entered.filter(it => silent_since(changes, it.morning) is none), never_closed)
    learned = delays.learn(days)
    judged = days.map(day => read_day(day, learned))
    expect outlook.learned == learned and outlook.trend == firm_trend(judged)
    expect Outlook(log, 999).back_on(morning).readings == outlook.readings
    for shown in outlook.readings {
      if judged.first_where(it => it.day == shown.day) is some(expected) {
        expect shown.standing == expected.standing
      } else {
        expect shown.reported == 0 and shown.standing is :unknown(_)
      }
    }

    expect rows_for(outlook).map(row => (row.date, row.reported, row.last_checked))
      == histories(entered, never_closed)
        .map(it => (date_of(it.day), Int(it.latest.count), date_of(it.day + it.latest.age)))
    firm = note_for(outlook).firm
    if silent_since(changes, morning) is some(change) {
      expect firm.ends_with(". No figure has changed since {short_date(change, morning)}.")
    } else {
      expect not firm.contains("No figure")
    }
  }
}
