import ./helpers { log_of, marked, nov, oct, weekends }
import ./offices { office, outlook_for, weekday_office }

test "the axis has round steps, and room for the estimates" {
  plot = Plot(outlook_for(List.filled(19, 100) + [330]))
  expect plot.grid_counts() == [0, 100, 200, 300, 400]
  expect plot.y(100) == 75.0
  expect plot.mondays() == [4, 11, 18, 25, 32, 39, 46]
}

test "a past morning's axis doesn't give away a later peak" {
  log = log_of(office(List.filled(10, 100) + List.filled(10, 9000)))
  expect Plot(Outlook(log, 10)).top == 100
}

test "a long log shows its latest seven weeks" {
  plot = Plot(outlook_for(List.filled(60, 100)))
  expect plot.first_day == 11 and plot.readings.size == 49
}

test "a log of zeros still has an axis" { expect Plot(outlook_for([0, 0])).grid_counts() == [0, 1] }

expect [0, 1500, 15_000, 1_500_000, 2_000_000].map(axis_label)
  == ["0", "1,500", "15k", "1.5M", "2M"]

test "the average's line follows each date's own average" {
  outlook =
    Outlook(marked(weekday_office(nov(24), weekend_total: 80), [(oct(6), weekends())]), nov(24))
  plot = Plot(outlook)
  expect plot.average_line(outlook.recent else panic("seven days are firm"))
    == [(13, 13, 200), (14, 15, 80), (16, 20, 200), (21, 22, 80), (23, 23, 200)].map(
      ((first, last, count)) => Stretch {
        left: plot.left_of(nov(first)),
        right: plot.left_of(nov(last + 1)),
        count,
      }
    )
}
