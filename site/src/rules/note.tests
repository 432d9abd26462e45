import ./helpers {
  SummerMorning, dec, edition, last_seasons_dates, log_of, marked, nov, seen_on, shut,
}
import ./logbook { Edition, Figure }
import ./offices { entered_as, frozen, last_season, office, outlook_for, quick_office }

fn note_after(last_totals: [Int]) -> Note {
  note_for(outlook_for(List.filled(18, 100) + last_totals))
}

test "a steady count's dip is put down to delay" {
  expect note_after([100, 100]) == Note {
    headline: "The recent dip is probably only reporting delay",
    firm: "Figures are firm through Jan 18. Reports for Jan 19–20 are still coming in.",
    recent: "The last seven firm days averaged 99. Late reports should lift Jan 19–20 to about that level or above.",
    trend: "On firm days the count shows no clear change: 700 for Jan 5–11, then 696 for Jan 12–18.",
  }
}

test "a real collapse isn't announced until its days are firm" {
  early = note_after([25, 25])
  expect early.headline == "It’s too early to call the recent dip"
  expect early.recent.ends_with("It’s too early to say whether Jan 19–20 will catch up.")
  expect not early.text().contains("fell")
  expect note_after([25, 25, 25, 25]).trend
    == "On firm days the count fell 22%: 700 for Jan 7–13, then 549 for Jan 14–20."
}

test "the headline follows the dips" {
  expect note_after([100, 25]).headline == "Delay probably explains part of the recent dip"
  expect note_after([300, 300]).headline == "The incomplete days show no dip"
  prompt = Outlook(log_of(office(List.filled(20, 100), percents: [], days_back: 4)), 20)
  expect note_for(prompt).headline == "The latest figures are firm"
  expect note_for(prompt).firm == "Figures are firm through Jan 20."
}

test "a fall that ends on the last firm day is the headline" {
  log = log_of(quick_office(dec(4), later_total: 100))
  expect note_for(Outlook(log, nov(28))).headline == "It’s too early to call the recent dip"
  expect note_for(Outlook(log, nov(29))).headline == "The count fell 15% in the week to Nov 27"
  expect note_for(Outlook(log, dec(4))).headline == "The count fell 50% in the week to Dec 2"
}

test "a fall that ends before the last firm day isn't the headline" {
  var editions = quick_office(dec(8), later_total: 100)
  for edit saved in editions { saved.figures.retain(figure => figure.day != dec(3)) }
  note = note_for(Outlook(log_of(editions), dec(8)))
  expect note.firm.starts_with("Figures are firm through Dec 6. ")
  expect note.trend
    == "On firm days the count fell 50%: 1,400 for Nov 19–25, then 700 for Nov 26–Dec 2."
  expect note.headline == "The recent dip is probably only reporting delay"
}

test "the headline and the trend agree about a fall, whatever the incomplete days show" (
  later_totals: [u8; 10],
) {
  totals = List.filled(16, 200) + later_totals.map(it => Int(it))
  log = log_of(office(totals))
  for morning in log.mornings() {
    outlook = Outlook(log, morning)
    note = note_for(outlook)
    expect note.text().contains("fell") == (outlook.trend?.direction == :fell)
    if note.trend.strip_prefix("On firm days the count fell ") is some(rest)
        and outlook.recent is some(recent)
        and outlook.trend?.later.last == recent.last_firm {
      expect note.headline
        == "The count fell {rest.cut(':').0} in the week to {short_date(recent.last_firm, morning)}"
    } else {
      expect not note.headline.contains("fell")
    }
  }
}

test "a young log says that it's still learning" {
  note = note_for(outlook_for([100, 100, 100]))
  expect note.headline == "Still learning how late these figures arrive"
  expect note.firm == "No day is firm yet."
  expect note.trend == "It takes 14 firm days in a row to call a rise or a fall."
}

test "with shares learned but under seven firm days, no dip is judged" {
  // Just seven days are followed. Each later one has a figure on its own date, which isn't firm.
  var editions = office(List.filled(10, 100), percents: [], days_back: 4)
  for edit saved in editions {
    saved.figures.retain(figure => figure.day < 7)
    if saved.morning > 7 { saved.figures.push(Figure { day: saved.morning, count: 5 }) }
  }

  expect note_for(Outlook(log_of(editions), 10)).headline == "It’s too early to call the recent dip"

  // Now the first day's last revision is a jump.
  editions[2].figures[0].count = 50
  note = note_for(Outlook(log_of(editions), 10))
  expect note.headline == "Too few days are firm to judge the rest"
  expect note.recent == "It takes seven firm days to tell what counts as a dip."
}

test "an older day that isn't firm is named" {
  editions = office(List.filled(27, 100)) + [edition(27, [(2, 150)])]
  expect note_for(Outlook(log_of(editions), 27)).firm
    .starts_with("Figures are firm through Jan 25, except for Jan 3.")
}

// The quick office, at which a day is entered as `count` from November 30 to the `last` morning.
fn cut_to(count: Int, day: Day = nov(25), last: Day = nov(30)) -> List<Edition> {
  entered_as(quick_office(dec(2)), day, count, nov(30), last)
}

test "a dropped digit in a firm day's figure isn't a fall" {
  expect note_for(seen_on(nov(30), cut_to(20))) == Note {
    headline: "The recent dip is probably only reporting delay",
    firm: "Figures are firm through Nov 28, except for Nov 25. Reports for Nov 29 are still coming in.",
    recent: "The last seven firm days averaged 199. Late reports should lift Nov 29 to about that level or above.",
    trend: "On firm days the count shows no clear change: 1,400 for Nov 11–17, then 1,400 for Nov 18–24.",
  }
}

test "a dropped digit that's mended is firm that morning, or after the next if it jumps back" {
  mended = entered_as(quick_office(nov(30)), nov(25), 20, nov(30), nov(30))
    + [edition(nov(30), [(nov(25), 200)])]
  expect seen_on(nov(30), mended).reading_for(nov(25))?.standing == :firm
  expect seen_on(dec(1), cut_to(20)).reading_for(nov(25))?.standing == :unknown(:just_jumped)
  expect seen_on(dec(2), cut_to(20)).reading_for(nov(25))?.standing == :firm
}

test "a real cut is announced once it's been checked again" {
  editions = cut_to(20, last: dec(2))
  expect note_for(seen_on(nov(30), editions)) == note_for(seen_on(nov(30), cut_to(20)))
  checked = seen_on(dec(1), editions)
  expect checked.reading_for(nov(25))?.standing == :firm
  expect note_for(checked).headline == "The count fell 13% in the week to Nov 29"
  expect note_for(checked).trend.ends_with(": 1,400 for Nov 16–22, then 1,214 for Nov 23–29.")
}

test "a morning that's set aside doesn't confirm a cut" {
  editions = frozen(cut_to(20, last: dec(2)), dec(1), dec(1))
  expect seen_on(dec(1), editions).reading_for(nov(25))?.standing == :unknown(:just_cut)
  expect note_for(seen_on(dec(2), editions)).headline == "The count fell 13% in the week to Nov 30"
}

test "a cut is sharp only if it's over a twentieth" {
  expect note_for(seen_on(nov(30), cut_to(190))).trend
    == "On firm days the count shows no clear change: 1,400 for Nov 15–21, then 1,384 for Nov 22–28."
  expect note_for(seen_on(nov(30), cut_to(189))) == note_for(seen_on(nov(30), cut_to(20)))
}

test "a day that's cut as it comes of age is too early to call" {
  outlook = seen_on(nov(30), cut_to(19, day: nov(28)))
  expect outlook.reading_for(nov(28))?.standing == :unknown(:just_cut)
  expect outlook.recent?.cause_for(nov(28)) == :unclear
  expect note_for(outlook).firm.starts_with("Figures are firm through Nov 27. ")
  expect note_for(outlook).headline == "Delay probably explains part of the recent dip"
}

test "a rise from nothing has no percentage" {
  totals = List.filled(10, 100) + List.filled(7, 0) + List.filled(9, 100)
  expect note_for(outlook_for(totals)).trend
    == "On firm days the count rose: 0 for Jan 11–17, then 696 for Jan 18–24."
}

type DaysBack = Int where 0 <= it <= 54

test "the note gives a date its year just when it's over 300 days old" (
  morning: SummerMorning,
  checked_once: List<DaysBack>,
  closed: DaysBack,
  last_count: u8,
) {
  newest = nov(24) - 365
  var editions = entered_as(last_season(), newest, last_count, newest, newest + 1)
  for edit saved in editions {
    yesterday = saved.morning - 1
    saved.figures.retain(
      it => it.day == yesterday or not checked_once.any(back => it.day == newest - back)
    )
  }

  log = marked(editions, [(morning, shut([(newest - closed, newest - closed)]))])
  for (day, has_year) in last_seasons_dates(note_for(Outlook(log, morning)).text()) {
    expect has_year == (morning - day > 300)
  }
}

expect briefly([0, 2, 4, 6, 8, 10, 12, 14], 15) == "8 days between Jan 1 and Jan 15"
expect briefly([0, 2, 4, 6, 8, 10, 12, 14], 301) == "8 days between Jan 1, 1970 and Jan 15"
expect briefly([0, 2, 4, 6], 400) == "Jan 1, 1970, Jan 3, 1970, Jan 5, 1970 and Jan 7, 1970"
