import ./note { note_for }
import ./outlook { Outlook }

test "the sample has a real rise, a real fall, and at last a dip that's only delay" {
  log = log_before(100)
  trends = log.mornings().filter_map(morning => Outlook(log, morning).trend?.direction)
  expect trends.has(:rose) and trends.has(:fell) and trends.last() == :unclear
  expect note_for(Outlook(log, 99)).headline == "The recent dip is probably only reporting delay"
}
