// A whole log as CSV, with a row for each version of each figure and each change of the closed
// days.
import csv
import time
import ./calendar { Day, Weekday, date_of }
import ./cells { Unreadable, read_count, read_day_up_to }
import ./closed_days { ClosedDays, Closure, Refusal }
import ./logbook { Edition, Figure, Logbook, Marking }

const columns: List<Text> = ["morning", "date", "count"]

// Only a log that has had closed days has this column.
const closed_column = "closed_days"

data Row { morning: Day, figure: Figure?, closed: ClosedDays? }

pub fn to_csv(log: Logbook) -> Text {
  var out = csv.Writer.for_people(',')
  has_markings = not log.markings.is_empty()
  out.write_row(if has_markings { columns + [closed_column] } else { columns })
  for edition in log.editions {
    for figure in edition.figures {
      var cells: List<Text> = [
        "{date_of(edition.morning)}",
        "{date_of(figure.day)}",
        "{figure.count}",
      ]
      if has_markings { cells.push("") }
      out.write_row(cells)
    }
  }

  for Marking { morning, closed } in log.markings {
    out.write_row(["{date_of(morning)}", "", "", closed_cell(closed)])
  }

  out.take_text()
}

// As in "Saturday Sunday 2026-11-26/2026-11-29".
fn closed_cell(closed: ClosedDays) -> Text {
  if closed.is_empty() { return "none" }
  weekdays = closed.weekdays.map(it => "{it.label}")
  (weekdays + closed.closures.map(it => "{date_of(it.first)}/{date_of(it.last)}")).join(" ")
}

// Rows may be in any order. Of two with the same morning and date, the lower is a correction.
pub fn from_csv(text: Str, today: Day) -> Logbook fails Unreadable {
  rows = read_rows(text, today) catch csv.ParseError(e) {
    fail Unreadable { why: "Line {e.line}: {e.kind.message()}." }
  }

  if rows.all(it => it.figure is none) { fail Unreadable { why: "There are no figures in it." } }
  var by_morning = Map<Day, List<Row>>()
  for row in rows.sorted_by(it => it.morning) {
    by_morning.get_or_insert(row.morning, []).push(row)
  }

  var log = Logbook()
  for morning, saved in by_morning {
    figures = saved.filter_map(it => it.figure)
    if not figures.is_empty() and not log.add(Edition { morning, figures }) {
      panic("the mornings were sorted")
    }

    for closed in saved.filter_map(it => it.closed) {
      if not log.mark(Marking { morning, closed }) { panic("the mornings were sorted") }
    }
  }

  log
}

fn read_rows(text: Str, today: Day) -> List<Row> {
  var reader = csv.named_reader(text, csv.guess_separator(text))
  reader.rename_columns(name => name.trim().lower_ascii())
  if not columns.all(name => reader.names.has(name)) {
    fail Unreadable { why: "The first line has to name the columns morning, date and count." }
  }

  var rows = List<Row>()
  while reader.next() {
    // As in the form, a blank count means that the date wasn't checked.
    if is_blank(reader, "count") and is_blank(reader, closed_column) { continue }
    row = read_row(reader, today) catch e { fail Unreadable { why: "Line {reader.line}: {e.why}" } }
    rows.push(row)
  }

  rows
}

fn is_blank(reader: csv.Reader, column: Str) -> Bool { (reader.get(column) else "").is_blank() }

fn read_row(reader: csv.Reader, today: Day) -> Row {
  morning = read_day_up_to(today, reader.get("morning") else "")
  var row = Row { morning, figure: none, closed: none }
  if not is_blank(reader, "count") { row.figure = read_figure(reader, morning, today) }
  if reader.get(closed_column) is some(cell) and not cell.is_blank() {
    row.closed = read_closed(cell) catch Refusal(e) { fail Unreadable { why: e.reason } }
  }

  row
}

fn read_figure(reader: csv.Reader, morning: Day, today: Day) -> Figure {
  day = read_day_up_to(today, reader.get("date") else "")
  if day > morning {
    fail Unreadable { why: "{date_of(day)} is after the morning that reports it." }
  }

  count = read_count(reader.get("count") else "")
    else fail Unreadable { why: "The count has to be a whole number, under a billion." }
  Figure { day, count }
}

fn read_closed(cell: Str) -> ClosedDays {
  if cell.trim().equals_no_case_ascii("none") { return ClosedDays.always_open() }
  var weekdays = List<Weekday>(), closures = List<Closure>()
  for word in cell.words() {
    if Weekday.from_name(word.lower_ascii()) is some(weekday) {
      weekdays.push(weekday)
    } else if word.cut('/') is (from, some(to))
        and time.Date.parse(from) is some(first)
        and time.Date.parse(to) is some(last) {
      closures.push(Closure(first.day_number(), last.day_number()))
    } else {
      fail Unreadable {
        why: "“{word.first_bytes(30)}” isn’t a weekday, or a closure such as 2026-11-26/2026-11-29.",
      }
    }
  }

  ClosedDays(weekdays, closures)
}
