// Works out which date each line of a paste is for.
import time
import ./calendar { Day, short_date }
import ./cells { Unreadable, read_count, read_day_up_to }

spec fn is_dated_line_for(day: Day, count: Str, line: Str) -> Bool {
  split_off_date(line) is some(Dated { date, rest, .. })
    and time.Date.parse(date.trim())?.day_number() == day
    and count == rest.trim()
}

// A count is for the date on its line. In a column without dates, it's for the day before that of
// the line above.
pub spec fn is_pasted_for(day: Day, count: Str, text: Str, rows: [Day]) -> Bool {
  lines = lines_of(text)
  if has_dates(lines) {
    return lines.any(line => is_dated_line_for(day, count, line))
  }

  any index, line in lines { rows.first() == day + index and count == line.trim() }
}

// Either every count has its date, or none has and they run down `rows`, for as long as those skip
// no date.
pub fn read_paste(text: Str, rows: [Day], today: Day) -> Map<Day, Text> {
  claim if succeeds {
    every day, count in result { is_pasted_for(day, count, text, rows) }
  }

  lines = lines_of(text)
  if has_dates(lines) { read_dated_lines(lines, today) } else { read_column(lines, rows, today) }
}

// Text that has no date and no second row is just for the field that it's pasted in.
pub fn is_for_one_field(text: Str) -> Bool {
  lines = lines_of(text)
  lines.size <= 1 and not has_dates(lines)
}

// Blank lines at the end aren't rows, but any others are.
fn lines_of(text: Str) -> List<Str> {
  var lines = text.lines()
  lines.truncate((lines.find_last_where(line => not line.is_blank()) else -1) + 1)
  lines
}

fn has_dates(lines: [Str]) -> Bool { lines.any(line => split_off_date(line) is not none) }

fn read_column(lines: [Str], rows: [Day], today: Day) -> Map<Day, Text> {
  claim if succeeds {
    every day, count in result {
      any index, line in lines { rows.first() == day + index and count == line.trim() }
    }
  }

  var pasted = Map<Day, Text>()
  for index, line in lines {
    row = rows.get(index) else fail Unreadable { why: "There are more figures than rows." }
    day = rows[0] - index
    if row != day {
      fail Unreadable { why: "The form has no row for {short_date(day, today)}." }
    }

    pasted[day] = read_cell(line)
  }

  pasted
}

fn read_dated_lines(lines: [Str], today: Day) -> Map<Day, Text> {
  claim if succeeds {
    every day, count in result { lines.any(line => is_dated_line_for(day, count, line)) }
  }

  // These two faults are told only if no line has any other. So a column that ends in "Total 240"
  // is refused for that line, and not for the counts above it.
  var pasted = Map<Day, Text>(), ambiguous: Text? = none, undated: Text? = none
  for line in lines {
    if line.is_blank() { continue }
    Dated { date, separator, rest } = split_off_date(line) else {
      count = read_cell(line)
      if undated is none { undated = count }
      continue
    }

    // Where commas part the columns, one in a count may part two more.
    if ambiguous is none and separator == ',' and rest.has(',') { ambiguous = rest.trim() }

    // A spreadsheet's total has an empty cell in place of its date.
    if date.is_empty() and read_count(rest) is not none {
      if undated is none { undated = rest.trim() }
      continue
    }

    (day, count) = (read_day_up_to(today, date), read_cell(rest))
    if pasted.has(day) {
      fail Unreadable { why: "{short_date(day, today)} is there twice." }
    }

    pasted[day] = count
  }

  if ambiguous is some(cell) { fail fault_in(cell, "could be one count or two") }
  if undated is some(cell) { fail fault_in(cell, "has no date") }
  pasted
}

fn read_cell(cell: Str) -> Text {
  if not cell.is_blank() and read_count(cell) is none { fail fault_in(cell, "isn’t a count") }
  cell.trim()
}

fn fault_in(cell: Str, fault: Str) -> Unreadable {
  Unreadable { why: "“{cell.trim().first_bytes(30)}” {fault}." }
}

const separators = ascii_set("\t,; ")

data Dated { date: Str, separator: u8, rest: Str }

fn split_off_date(line: Str) -> Dated? {
  trimmed = line.trim_start()
  at = try trimmed.bytes.find_in(separators)
  if read_count(trimmed[..at]) is not none { return none }
  Dated { date: trimmed[..at], separator: trimmed[at], rest: trimmed[at + 1..] }
}
