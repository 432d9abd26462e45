import ./helpers { edition, log_of }
import ./history { histories }
import ./logbook { Count }

test "columns are found by name, and rows are put in order" {
  text = "Count\tnote\t Date\tMorning\n1,200\tx\t1970-01-02\t1970-01-04\n\t\t\t\n7\t\t1970-01-02\t1970-01-03\n"
  expect from_csv(text, 9).editions == [edition(2, [(1, 7)]), edition(3, [(1, 1200)])]
}

fn refusal(rows: Str) -> Text {
  _ = from_csv("morning,date,count\n{rows}", 9) catch e { return e.why }
  "accepted"
}

expect refusal("") == "There are no figures in it."
expect refusal("1970-01-11,1970-01-02,7") == "Line 2: 1970-01-11 hasn’t happened yet."

expect refusal("1970-01-02,1970-01-03,7")
  == "Line 2: 1970-01-03 is after the morning that reports it."

expect refusal("1970-01-02,0970-01-01,7") == "Line 2: 0970-01-01 is before 1900."

expect refusal("1970-01-03,1970-01-02,-7")
  == "Line 2: The count has to be a whole number, under a billion."

expect refusal("1970-01-03,1970-01-02,1,200").starts_with("Line 2: ")

test "a log reads back with every version" (first: (u8, Count), rest: List<(Bool, u8, Count)>) {
  var morning = 300, editions: List<Edition> = [edition(300, [(300 - Int(first.0), first.1)])]
  for (is_next_morning, age, count) in rest {
    if is_next_morning { morning += 1 }
    editions.push(edition(morning, [(morning - age % 4, count)]))
  }

  text = to_csv(log_of(editions))
  expect to_csv(from_csv(text, morning)) == text
  expect histories(from_csv(text, morning).editions) == histories(editions)
}
