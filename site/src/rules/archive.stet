// A whole log as CSV, with a row for each version of each figure.
import csv
import ./calendar { Day, date_of }
import ./draft { Unreadable, read_count, read_day_up_to }
import ./logbook { Edition, Figure, Logbook }

const columns: List<Text> = ["morning", "date", "count"]

data Row { morning: Day, figure: Figure }

pub fn to_csv(log: Logbook) -> Text {
  var out = csv.Writer.for_people(',')
  out.write_row(columns)
  for edition in log.editions {
    for figure in edition.figures {
      out.write_row(["{date_of(edition.morning)}", "{date_of(figure.day)}", "{figure.count}"])
    }
  }

  out.take_text()
}

// Rows may be in any order. Of two with the same morning and date, the lower is a correction.
pub fn from_csv(text: Str, today: Day) -> Logbook fails Unreadable {
  rows = read_rows(text, today) catch csv.ParseError(e) {
    fail Unreadable { why: "Line {e.line}: {e.kind.message()}." }
  }

  if rows.is_empty() { fail Unreadable { why: "There are no figures in it." } }
  var by_morning = Map<Day, List<Figure>>()
  for row in rows.sorted_by(it => it.morning) {
    by_morning.get_or_insert(row.morning, []).push(row.figure)
  }

  var log = Logbook()
  for morning, figures in by_morning {
    if not log.add(Edition { morning, figures }) { panic("the mornings were sorted") }
  }

  log
}

fn read_rows(text: Str, today: Day) -> List<Row> {
  var reader = csv.named_reader(text, csv.guess_separator(text))
  reader.rename_columns(name => name.trim().lower_ascii())
  if not columns.all(name => reader.names.has(name)) {
    fail Unreadable { why: "The first line has to name the columns morning, date and count." }
  }

  var rows = List<Row>()
  while reader.next() {
    // As in the form, a blank count means that the date wasn't checked.
    if (reader.get("count") else "").is_blank() { continue }
    row = read_row(reader, today) catch e { fail Unreadable { why: "Line {reader.line}: {e.why}" } }
    rows.push(row)
  }

  rows
}

fn read_row(reader: csv.Reader, today: Day) -> Row {
  morning = read_day_up_to(today, reader.get("morning") else "")
  day = read_day_up_to(today, reader.get("date") else "")
  if day > morning {
    fail Unreadable { why: "{date_of(day)} is after the morning that reports it." }
  }

  count = read_count(reader.get("count") else "")
    else fail Unreadable { why: "The count has to be a whole number, under a billion." }
  Row { morning, figure: Figure { day, count } }
}
