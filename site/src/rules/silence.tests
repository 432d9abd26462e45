import ./calendar { Day, date_of }
import ./day_rows { rows_for }
import ./helpers { claims_office, dec, edition, frozen, log_of, nov, quick_percents, thanksgiving }
import ./logbook { Edition }
import ./note { Note, note_for }
import ./outlook { Outlook }

fn seen_on(morning: Day, editions: [Edition]) -> Outlook { Outlook(log_of(editions), morning) }
fn note_on(morning: Day, editions: [Edition]) -> Note { note_for(seen_on(morning, editions)) }

test "a holiday's zeros aren't firm, and aren't a fall" {
  holiday = seen_on(nov(30), thanksgiving(nov(30)))
  expect note_for(holiday).trend
    == "On firm days the count shows no clear change: 1,400 for Nov 11–17, then 1,394 for Nov 18–24."
  expect note_for(holiday).firm
    == "Figures are firm through Nov 24. Reports for Nov 25–29 are still coming in. No figure has changed since Nov 26."

  rows = rows_for(holiday).filter(row => row.date >= date_of(nov(25)))
  expect rows.map(row => row.reported) == [170, 0, 0, 0, 0]
  expect rows[0].estimate == 200 and rows[0].status == "Probably delay"
  expect rows[1..].all(row => row.estimate is none and row.status == "Too early to call")
  expect rows.all(row => row.last_checked == date_of(nov(30)))
}

test "a holiday's days are firm as soon as their reports are in" {
  editions = thanksgiving(dec(1))
  reopened = note_on(dec(1), editions)
  expect reopened.firm == "Figures are firm through Nov 29. Reports for Nov 30 are still coming in."
  expect reopened.trend
    == "On firm days the count shows no clear change: 1,400 for Nov 16–22, then 1,394 for Nov 23–29."
  expect seen_on(nov(30), editions) == seen_on(nov(30), thanksgiving(nov(30)))
}

test "a typo that's corrected the same morning doesn't break the silence" {
  clean = thanksgiving(nov(30))

  // The form saves a correction as another edition, and an import puts both versions in one.
  typed = clean + [edition(nov(30), [(nov(25), 1700)]), edition(nov(30), [(nov(25), 170)])]
  imported = clean + [edition(nov(30), [(nov(25), 1700), (nov(25), 170)])]
  corrected = seen_on(nov(30), each(typed, imported))
  expect note_for(corrected) == note_on(nov(30), clean)
  expect corrected.readings == seen_on(nov(30), clean).readings
  expect corrected.reading_for(nov(25))?.estimate()?.likely == 200
}

test "a holiday isn't a fall at an office that reports each day all at once" {
  note = note_on(nov(30), frozen(claims_office([], nov(30)), nov(27), nov(30)))
  expect note.trend
    == "On firm days the count shows no clear change: 1,400 for Nov 12–18, then 1,400 for Nov 19–25."
  expect note.firm.starts_with("Figures are firm through Nov 25. ")
}

test "two weeks' closure isn't a fall at a slow office" {
  editions = frozen(claims_office([25, 50, 75, 90, 97], dec(11)), nov(27), dec(10))
  expect note_on(dec(10), editions).trend
    == "On firm days the count shows no clear change: 1,400 for Nov 8–14, then 1,394 for Nov 15–21."
  expect note_on(dec(10), editions).firm.starts_with("Figures are firm through Nov 21. ")
  expect note_on(dec(11), editions).firm.starts_with("Figures are firm through Dec 6. ")
}

test "a count that has really stopped is believed after 14 days of silence" {
  editions = claims_office(quick_percents, dec(13), later_total: 0)
  expect note_on(dec(12), editions).firm
    == "Figures are firm through Nov 26. Reports for Nov 27–Dec 11 are still coming in. No figure has changed since Nov 28."
  expect note_on(dec(13), editions).firm
    == "Figures are firm through Dec 11. Reports for Dec 12 are still coming in."
}
