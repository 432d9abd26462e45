import ./helpers { edition, log_of, marked, never_closed, weekends }
import ./history { histories }
import ./logbook { Count }

test "columns are found by name, and rows are put in order" {
  text = "Count\tnote\t Date\tMorning\n1,200\tx\t1970-01-02\t1970-01-04\n\t\t\t\n7\t\t1970-01-02\t1970-01-03\n"
  expect from_csv(text, 9).editions == [edition(2, [(1, 7)]), edition(3, [(1, 1200)])]
}

fn refusal(rows: Str) -> Text {
  _ = from_csv("morning,date,count\n{rows}", 9) catch e { return e.why }
  "accepted"
}

expect refusal("") == "There are no figures in it."
expect refusal("1970-01-11,1970-01-02,7") == "Line 2: 1970-01-11 hasn’t happened yet."

expect refusal("1970-01-02,1970-01-03,7")
  == "Line 2: 1970-01-03 is after the morning that reports it."

expect refusal("1970-01-02,0970-01-01,7") == "Line 2: 0970-01-01 is before 1900."

expect refusal("1970-01-03,1970-01-02,-7")
  == "Line 2: The count has to be a whole number, under a billion."

expect refusal("1970-01-03,1970-01-02,1,200").starts_with("Line 2: ")

test "a log reads back with every version" (first: (u8, Count), rest: List<(Bool, u8, Count)>) {
  var morning = 300, editions: List<Edition> = [edition(300, [(300 - Int(first.0), first.1)])]
  for (is_next_morning, age, count) in rest {
    if is_next_morning { morning += 1 }
    editions.push(edition(morning, [(morning - age % 4, count)]))
  }

  text = to_csv(log_of(editions))
  expect to_csv(from_csv(text, morning)) == text
  expect histories(from_csv(text, morning).editions, never_closed)
    == histories(editions, never_closed)
}

test "a log without closed days has the backup that it always had" {
  expect to_csv(log_of([edition(2, [(1, 7)])]))
    == "morning,date,count\r\n1970-01-03,1970-01-02,7\r\n"
}

test "a backup has each change of the closed days" {
  both = ClosedDays([:sunday], [Closure(-719_528, -719_528), Closure(2_932_837, 2_932_896)])
  log = marked(
    [edition(2, [(1, 7)]), edition(5, [(1, 9)])],
    [(2, weekends()), (3, both), (3, never_closed)],
  )
  expect to_csv(log).lines() == [
    "morning,date,count,closed_days",
    "1970-01-03,1970-01-02,7,",
    "1970-01-06,1970-01-02,9,",
    "1970-01-03,,,Saturday Sunday",
    "1970-01-04,,,Sunday 0000-01-01/0000-01-01 9999-11-02/9999-12-31",
    "1970-01-04,,,none",
  ]
  expect from_csv(to_csv(log), 5) == log
}

test "a row may have both a figure and closed days" {
  text = "morning,date,count,Closed_Days\n1970-01-03,1970-01-02,7, sunday  SATURDAY"
  expect from_csv(text, 9) == marked([edition(2, [(1, 7)])], [(2, weekends())])
}

fn closed_refusal(cell: Str, morning: Str = "1970-01-03") -> Text {
  _ = from_csv("morning,date,count,closed_days\n{morning},,,{cell}", 9) catch e { return e.why }
  "accepted"
}

test "an import refuses the closed days that the form would" {
  expect closed_refusal("Sunday") == "There are no figures in it."
  expect closed_refusal("Sunday", morning: "1970-01-11")
    == "Line 2: 1970-01-11 hasn’t happened yet."
  expect closed_refusal("1970-01-02/1970-01-01") == "Line 2: A closure can’t end before it starts."
  expect closed_refusal("1970-01-01/1970-03-02") == "Line 2: A closure can’t last over 60 days."
  expect closed_refusal("Monday Tuesday Wednesday Thursday Friday Saturday Sunday")
    == "Line 2: The office has to be open on at least one day of the week."
  word = each("Sat", "none", "1970-01-02", "1970-01-02/1970-02-30")
  expect closed_refusal("Sunday {word}")
    == "Line 2: “{word}” isn’t a weekday, or a closure such as 2026-11-26/2026-11-29."
}
