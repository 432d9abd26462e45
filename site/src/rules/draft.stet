// A morning's figures, while they're being typed or pasted.
import time
import ./calendar { Day, short_date }
import ./cells { Unreadable, read_count, read_day_up_to }
import ./form_rows { dates_to_list }
import ./logbook { Count, Figure }
import ./outlook { Outlook }
import ./reading { Reading }

// A blank means that the day wasn't checked, and not that it's zero or unchanged.
pub type Draft { typed: Map<Day, Text>, begun_on: Day? }
  claim (@begun_on is none) == @typed.all((_, text) => text.is_blank())

pub fn Draft.new() -> Draft { Draft { typed: Map(), begun_on: none } }

pub fn Draft.text_for(self, day: Day) -> Text { @typed.get(day) else "" }

pub fn Draft.is_blank(self) -> Bool { @begun_on is none }

// If it has held figures since a day before today, this is that day.
pub fn Draft.held_since(self, today: Day) -> Day? {
  claim result == if @begun_on is some(day) and day < today { @begun_on } else { none }

  day = try @begun_on
  if day < today { day } else { none }
}

// Until a draft is wholly blank, it keeps the earliest day on which it held anything.
spec fn is_dated_from(after: Draft, before: Draft, today: Day) -> Bool {
  after.is_blank() or after.begun_on == min(before.begun_on else today, today)
}

// The entries go in at once, so a paste that replaces old figures never leaves the draft blank.
pub fn Draft.enter(edit self, entries: [(Day, Text)], today: Day) {
  claim is_dated_from(self, old self, today)
  claim every day: Day {
    @text_for(day) == old @text_for(day) or entries.has((day, @text_for(day)))
  }

  for (day, text) in entries {
    invariant every other: Day {
      @typed.get(other) == (old @typed).get(other)
        or entries.has((other, @typed.get(other) else ""))
    }

    @typed[day] = text
  }

  is_blank = @typed.all((_, text) => text.is_blank())
  @begun_on = if is_blank { none } else { min(@begun_on else today, today) }
}

pub fn Draft.rows(self, today: Outlook) -> List<Day> { dates_to_list(@typed.keys(), today) }

// This is none if any entry can't be read, so that a morning is never saved in part.
pub fn Draft.figures(self) -> List<Figure>? {
  var figures = List<Figure>()
  for day, text in @typed {
    if not text.is_blank() { figures.push(Figure { day, count: try read_count(text) }) }
  }

  figures.sorted_by(figure => figure.day)
}

pub fn Draft.mark_rest_unchanged(edit self, today: Outlook) {
  claim is_dated_from(self, old self, today.morning)

  rest =
    @rows(today).filter(day => @text_for(day).is_blank()).filter_map(day => today.reading_for(day))
  @enter(rest.map(before => (before.day, "{before.reported}")), today.morning)
}

spec fn is_dated_line_for(day: Day, count: Str, line: Str) -> Bool {
  split_off_date(line) is some(Dated { date, rest, .. })
    and time.Date.parse(date.trim())?.day_number() == day
    and count == rest.trim()
}

// A count is for the date on its line. In a column without dates, it's for the day before that of
// the line above.
spec fn is_pasted_for(day: Day, count: Str, lines: [Str], rows: [Day]) -> Bool {
  if has_dates(lines) {
    return lines.any(line => is_dated_line_for(day, count, line))
  }

  any index, line in lines { rows.first() == day + index and count == line.trim() }
}

// Either every count has its date, or none has and they run down `rows`, for as long as those skip
// no date. If any line can't be read or placed, nothing is pasted.
pub fn Draft.paste(edit self, text: Str, rows: [Day], today: Day) {
  claim if fails { identical(self, old self) } else { is_dated_from(self, old self, today) }

  // A field changes only to what a line says about its date.
  claim every day: Day {
    @text_for(day) == old @text_for(day) or is_pasted_for(day, @text_for(day), lines_of(text), rows)
  }

  lines = lines_of(text)
  pasted = if has_dates(lines) {
    read_dated_lines(lines, today)
  } else {
    read_column(lines, rows, today)
  }

  @enter(pasted.map((day, count) => (day, count)), today)
}

// Text that has no date and no second row is just for the field that it's pasted in.
pub fn is_for_one_field(text: Str) -> Bool {
  lines = lines_of(text)
  lines.size <= 1 and not has_dates(lines)
}

// Blank lines at the end aren't rows, but any others are.
fn lines_of(text: Str) -> List<Str> {
  var lines = text.lines()
  lines.truncate((lines.find_last_where(line => not line.is_blank()) else -1) + 1)
  lines
}

fn has_dates(lines: [Str]) -> Bool { lines.any(line => split_off_date(line) is not none) }

fn read_column(lines: [Str], rows: [Day], today: Day) -> Map<Day, Text> {
  claim if succeeds {
    every day, count in result {
      any index, line in lines { rows.first() == day + index and count == line.trim() }
    }
  }

  var pasted = Map<Day, Text>()
  for index, line in lines {
    row = rows.get(index) else fail Unreadable { why: "There are more figures than rows." }
    day = rows[0] - index
    if row != day {
      fail Unreadable { why: "The form has no row for {short_date(day, today)}." }
    }

    pasted[day] = read_cell(line)
  }

  pasted
}

fn read_dated_lines(lines: [Str], today: Day) -> Map<Day, Text> {
  claim if succeeds {
    every day, count in result { lines.any(line => is_dated_line_for(day, count, line)) }
  }

  var pasted = Map<Day, Text>()
  for line in lines {
    if line.is_blank() or lone_count(line) is not none { continue }
    Dated { date, rest, .. } = split_off_date(line) else fail not_a_count(line)
    (day, count) = (read_day_up_to(today, date), read_cell(rest))
    if pasted.has(day) {
      fail Unreadable { why: "{short_date(day, today)} is there twice." }
    }

    pasted[day] = count
  }

  // Where commas part the columns, one in a count may part two more. Any other fault is told first.
  for Dated { separator, rest, .. } in lines.filter_map(split_off_date) {
    if separator == ',' and rest.has(',') {
      fail Unreadable { why: "“{rest.trim().first_bytes(30)}” could be one count or two." }
    }
  }

  // This comes last, so that a column which ends in "Total 240" is refused for that line.
  if lines.filter_map(lone_count).first() is some(count) {
    fail Unreadable { why: "“{count.first_bytes(30)}” has no date." }
  }

  pasted
}

fn read_cell(cell: Str) -> Text {
  if not cell.is_blank() and read_count(cell) is none { fail not_a_count(cell) }
  cell.trim()
}

fn not_a_count(cell: Str) -> Unreadable {
  Unreadable { why: "“{cell.trim().first_bytes(30)}” isn’t a count." }
}

// A count that stands alone, or after an empty cell, as a spreadsheet's total does.
fn lone_count(line: Str) -> Str? {
  cell = if split_off_date(line) is some(Dated { date: "", rest, .. }) { rest } else { line }
  if read_count(cell) is none { none } else { cell.trim() }
}

const separators = ascii_set("\t,; ")

data Dated { date: Str, separator: u8, rest: Str }

fn split_off_date(line: Str) -> Dated? {
  trimmed = line.trim_start()
  at = try trimmed.bytes.find_in(separators)
  if read_count(trimmed[..at]) is not none { return none }
  Dated { date: trimmed[..at], separator: trimmed[at], rest: trimmed[at + 1..] }
}

// Figures do sometimes fall or leap, so these are pointed out and not refused.
pub fn surprise(before: Reading, count: Count) -> Text? {
  if count < before.reported { return "Lower than before" }
  ceiling = match before.standing {
    :firm => Int(before.reported)
    :growing(estimate) => estimate.high
    :unknown(_) => return none
  }

  if count > ceiling * 3 / 2 + 10 { "Far above what was expected" } else { none }
}
