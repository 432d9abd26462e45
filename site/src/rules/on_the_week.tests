import ./helpers { dec, edition, log_of, long_weekend, marked, nov, oct, seen_on, shut }
import ./logbook { Edition, max_count }
import ./offices {
  Percent, entered_as, holiday_office, office, outlook_for, quick_office, rising, steady_office,
  swinging_office, thanksgiving, with_total,
}

fn changes(outlook: Outlook, days: [Day]) -> List<Int?> {
  days.map(day => change_on_week(outlook, outlook.reading_for(day) else panic("it was entered")))
}

expect [12, -8, 0, 1900].map(change_in_words) == ["up 12%", "down 8%", "level", "up 1,900%"]
expect change_sentence(12, nov(9), nov(24)) == "That’s up 12% on Mon, Nov 2."
expect change_sentence(-11, nov(16), nov(24)) == "That’s down 11% on Mon, Nov 9."
expect change_sentence(0, nov(11), nov(24)) == "That’s level with Wed, Nov 4."

expect percent_change(200, 201) == 1 and percent_change(200, 199) == -1
expect percent_change(201, 202) == 0 and percent_change(201, 200) == 0
expect percent_change(1, max_count) == 99_999_999_800 and percent_change(max_count, 0) == -100

test "the gap is a share of the earlier count, with a half rounded up" {
  outlook = seen_on(nov(24), swinging_office())
  expect changes(outlook, [nov(9), nov(16), nov(23)]) == [12, -11, 0]
  expect changes(outlook, [nov(10), nov(17), nov(11)]) == [-1, 1, 0]
  expect changes(outlook, [nov(4), nov(5), nov(13), nov(18)]) == [400, -100, 1900, -80]
}

test "there's no comparison with a date that has no figure, or has 0" {
  outlook = seen_on(nov(24), swinging_office())
  expect outlook.readings.filter(it => change_on_week(outlook, it) is none).map(it => it.day)
    == List.filled_by(7, i => oct(5 + i)) + [oct(27), nov(12)]
  expect changes(outlook, [oct(12), oct(26), oct(28)]) == [0, 0, 0]
}

test "a revision changes both of its comparisons, from its own morning on" {
  expect changes(seen_on(nov(24), swinging_office()), [nov(14), nov(21)]) == [4, -4]
  expect changes(seen_on(nov(23), swinging_office()), [nov(14), nov(21)]) == [0, 0]
}

test "a week is seven calendar days, open or closed" {
  log = marked(swinging_office(), [(nov(24), shut([(nov(9), nov(9))]))])
  expect changes(Outlook(log, nov(24)), [nov(9), nov(16)]) == [12, -11]
}

test "a date isn't down until it's firm" {
  halved = quick_office(dec(4), later_total: 100)
  expect changes(seen_on(nov(27), halved), [nov(26)]) == [none]
  expect changes(seen_on(nov(28), halved), [nov(26), nov(27)]) == [-52, none]
}

test "a date that's still growing isn't compared, however much of it is in" {
  for total in [500, 250, 249] {
    outlook = outlook_for(List.filled(20, 100) + [total])
    expect outlook.reading_for(20)?.estimate() is not none
    expect changes(outlook, [20]) == [none]
  }
}

test "no date is compared while the log is still learning" {
  outlook = seen_on(9, office(List.filled(7, 100) + [50, 150], percents: [], days_back: 1))
  expect outlook.learned is none and changes(outlook, [7, 8]) == [none, none]

  first = edition(8, [(0, 100), (7, 400)])
  for revision in [(7, 380), (7, 379), (0, 94), (7, 100)] {
    expect changes(seen_on(9, [first, edition(9, [revision])]), [7]) == [none]
  }
}

test "a holiday's zeros aren't down, whether or not it's marked" {
  log = each(
    log_of(thanksgiving(nov(30))),
    marked(holiday_office(nov(30)), [(nov(30), long_weekend())]),
  )
  outlook = Outlook(log, nov(30))
  expect outlook.reading_for(nov(28))?.reported == 0
  expect changes(outlook, [nov(28), nov(29)]) == [none, none]
}

test "a date that has just jumped isn't compared, with the week before or the week after" {
  outlook = seen_on(nov(24), entered_as(swinging_office(), nov(14), 400, nov(24), nov(24)))
  expect outlook.reading_for(nov(14))?.standing == :unknown(:just_jumped)
  expect changes(outlook, [nov(14), nov(21)]) == [none, none]
}

test "a day that has just been cut is behind no rise or fall until it's checked again" {
  prompt = steady_office(dec(1), percents: [], first_day: oct(25))
  slipped = entered_as(prompt, nov(18), 20, nov(30), dec(1))
  expect changes(seen_on(nov(30), slipped), [nov(18), nov(25)]) == [none, none]
  expect changes(seen_on(dec(1), slipped), [nov(18), nov(25)]) == [-90, 900]
}

test "a sharp cut in either of two firm dates ends their comparison, even if it's to level" {
  doubled = with_total(steady_office(dec(1), percents: []), 400, day => day == nov(25))
  expect changes(seen_on(nov(29), doubled), [nov(25)]) == [100]

  // A cut of a twentieth isn't sharp.
  cuts: List<(Int, Int, Int?)> = [
    (25, 380, 90), (25, 379, none), (18, 190, 111), (18, 189, none), (25, 200, none),
  ]
  for (day, count, change) in cuts {
    cut = entered_as(doubled, nov(day), count, nov(30), nov(30))
    expect changes(seen_on(nov(30), cut), [nov(25)]) == [change]
  }

  checked_again = entered_as(doubled, nov(25), 200, nov(30), dec(1))
  expect changes(seen_on(dec(1), checked_again), [nov(25)]) == [0]
}

test "a steady count is never down by more than a firm day can have to come" (
  arrivals: [Percent; 5],
) {
  log = log_of(office(List.filled(26, 1000), percents: rising(arrivals), days_back: 11))
  for morning in log.mornings() {
    outlook = Outlook(log, morning)
    expect outlook.readings.all(it => (change_on_week(outlook, it) else 0) >= -5)
  }
}
