import ./helpers { log_of, office, outlook_for }
import ./outlook { Outlook }

expect direction_of(1000, 900) == :fell
expect direction_of(1000, 901) == :unclear
expect direction_of(1000, 1100) == :rose
expect direction_of(10, 7) == :unclear
expect direction_of(0, 0) == :unclear
expect direction_of(6_999_999_993, 0) == :fell

test "it compares the last two firm weeks" {
  totals = [900] + List.filled(7, 200) + List.filled(7, 100) + [500, 500]
  expect outlook_for(totals).trend == Trend {
    earlier: Week { first: 1, last: 7, total: 1400 },
    later: Week { first: 8, last: 14, total: 696 },
    direction: :fell,
  }
}

test "a missing day isn't counted as zero" {
  readings = outlook_for(List.filled(24, 100)).readings
  expect firm_trend(readings.filter(it => it.day != 16))?.later
    == Week { first: 9, last: 15, total: 700 }
  expect firm_trend(readings.filter(it => it.day != 10)) is none
}

type Percent = Int where 0 <= it <= 100

test "a count that never falls is never said to, however late it arrives" (
  arrivals: [Percent; 9],
  rises: [u8; 30],
) {
  totals = List.filled_by(30, day => 1000 + rises[..day].sum(rise => Int(rise)))
  log = log_of(office(totals, arrivals.map(it => Int(it)).sorted() + List.filled(12, 100)))
  for morning in log.mornings() { expect Outlook(log, morning).trend?.direction != :fell }

  expect Outlook(log, 30).trend is not none
}
