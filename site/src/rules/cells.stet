// Reads one count or one date, wherever it was typed, pasted or imported.
import time
import ./calendar { Day }
import ./logbook { Count }

pub data Unreadable { why: Text }

// Reads 1204 or 1,204, but not 1,2 or 1.204, which may have been meant as something else.
pub fn read_count(text: Str) -> Count? {
  groups = text.trim().split(',').list()
  if groups.size > 1 and (groups[0].size is not 1..=3 or groups[1..].any(it => it.size != 3)) {
    return none
  }

  Count.of(try groups.join("").parse_digits(10))
}

pub fn read_day_up_to(today: Day, text: Str) -> Day {
  date = time.Date.parse(text.trim())
    else fail Unreadable { why: "“{text.first_bytes(30)}” isn’t a date such as 2027-01-31." }
  if date.year < 1900 { fail Unreadable { why: "{date} is before 1900." } }
  if date.day_number() > today { fail Unreadable { why: "{date} hasn’t happened yet." } }
  date.day_number()
}
