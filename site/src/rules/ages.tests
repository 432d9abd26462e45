import ./day_rows { rows_for }
import ./delays { percent }
import ./helpers { dec, edition, long_weekend, marked, nov, oct, shut, weekends }
import ./logbook { Logbook }
import ./note { note_for }
import ./offices { holiday_office, quick_percents, steady_office, weekday_office }
import ./outlook { Outlook }
import ./track_record { checks_for }

test "a weekend's dates are as old as the Monday after them" {
  ages = Ages(weekends(), nov(19), nov(24))
  expect [19, 20, 21, 22, 23].map(day => ages.of(nov(day), nov(23))) == [2, 1, 0, 0, 0]
  expect [19, 20, 21, 22, 23, 24].map(day => ages.of(nov(day), nov(24))) == [3, 2, 1, 1, 1, 0]
}

test "a day that's in two closures is left out once" {
  ages = Ages(shut([(nov(26), nov(28)), (nov(28), nov(29))]), nov(24), dec(1))
  expect [25, 26, 27, 30, 31].map(morning => ages.of(nov(24), nov(morning))) == [1, 2, 2, 2, 3]
}

// The table's last rows, each with its reported count, estimate and status.
fn last_rows(outlook: Outlook, count: Size) -> List<Text> {
  rows_for(outlook)
    .last_items(count)
    .map(row => "{row.reported}|{row.estimate else 0}|{row.status}")
}

fn firm_on(morning: Day, log: Logbook) -> Text { note_for(Outlook(log, morning)).firm }

test "marking weekends mends today's estimates, and leaves yesterday's as they were" {
  editions = weekday_office(nov(24))
  (before, after) = (marked(editions, []), marked(editions, [(nov(24), weekends())]))
  expect last_rows(Outlook(before, nov(24)), 3)[..2]
    == List<Text>.filled(2, "100|125|Too early to call")

  today = Outlook(after, nov(24))
  expect today.learned?.paces.map(pace => pace.map(it => percent(it.usual))) == some([none, 50, 80])
  expect last_rows(today, 5)
    == ["200|0|Firm", "160|200|Probably delay"] + List<Text>.filled(3, "100|200|Probably delay")
  expect note_for(today).headline == "The recent dip is probably only reporting delay"
  expect checks_for(today).first_where(it => it.day == nov(13))?.estimate.likely == 125
  expect Outlook(after, nov(23)) == Outlook(before, nov(23))
  expect Outlook(after, nov(23)).reading_for(nov(20))?.estimate()?.likely == 125
}

test "a weekend's dates wait until an open day has passed" {
  log = marked(weekday_office(nov(23)), [(oct(6), weekends())])
  expect firm_on(nov(23), log).starts_with("Figures are firm through Nov 18. ")
  expect last_rows(Outlook(log, nov(23)), 2) == List<Text>.filled(2, "0|0|Office closed")

  // They do even before anything has been learned.
  expect last_rows(Outlook(log, oct(12)), 3)
    == ["100|0|Not firm"] + List<Text>.filled(2, "0|0|Office closed")
}

test "a closure's dates grow from the day that the office reopens" {
  log = marked(holiday_office(dec(2)), [(nov(30), long_weekend())])
  expect firm_on(nov(30), log).starts_with("Figures are firm through Nov 24. ")
  expect last_rows(Outlook(log, nov(30)), 5)
    == ["170|200|Probably delay"] + List<Text>.filled(4, "0|0|Office closed")
  expect last_rows(Outlook(log, dec(1)), 5) == List<Text>.filled(5, "170|200|Probably delay")
  expect firm_on(dec(2), log).starts_with("Figures are firm through Nov 30. ")
}

test "a morning that's set aside doesn't end a date's wait" {
  // November 30 is an open day, but the next morning's only figures are zeros.
  silent = edition(dec(1), [(nov(28), 0), (nov(29), 0), (nov(30), 0)])
  var editions = holiday_office(nov(30)) + [silent]
  for edit saved in editions[..editions.size - 1] { saved.figures.retain(it => it.day != nov(29)) }
  outlook = Outlook(marked(editions, [(nov(30), long_weekend())]), dec(1))
  expect outlook.readings.last_items(3).map(it => it.standing)
    == [:unknown(:waiting), :unknown(:waiting), :unknown(:unheard)]
}

// The desk checks on November 26, and the next morning gives November 24 this count.
fn revised_while_closed(count: Int) -> Logbook {
  editions =
    steady_office(nov(26), percents: quick_percents, first_day: oct(25), closed: long_weekend())
  marked(editions + [edition(nov(27), [(nov(24), count)])], [(nov(20), long_weekend())])
}

test "a cut or a jump is judged from morning to morning, even at one age" {
  expect last_rows(Outlook(revised_while_closed(175), nov(26)), 2)[0] == "194|0|Firm"
  expect firm_on(nov(27), revised_while_closed(175))
    .starts_with("Figures are firm through Nov 23. ")
  standings = [175, 195, 250].filter_map(
    count => Outlook(revised_while_closed(count), nov(27)).reading_for(nov(24))?.standing
  )
  expect standings == [:unknown(:just_cut), :firm, :unknown(:just_jumped)]
}

test "a stall is seen in a figure that isn't the last of its age" {
  // Friday has 100 on Saturday and again on Wednesday. Monday's figure has the same age as
  // Saturday's.
  stuck = [(21, 100), (23, 101), (25, 100)].map(((morning, count)) => edition(nov(morning), [
    (nov(20), count),
  ]))
  log = marked(weekday_office(nov(20)) + stuck, [(oct(6), weekends())])
  expect Outlook(log, nov(25)).reading_for(nov(20))?.standing == :unknown(:stalled)
}
