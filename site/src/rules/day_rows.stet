// An outlook as rows, for the table and for a spreadsheet. Estimates have columns of their own.
import csv
import fields
import time
import ./calendar { Day, date_of }
import ./dips { Cause }
import ./on_the_week { change_on_week }
import ./outlook { Outlook }
import ./reading { Estimate, Reading }

pub data DayRow {
  date: time.Date,
  reported: Int,
  estimate: Int?,
  estimate_low: Int?,
  estimate_high: Int?,
  status: Text,
  last_checked: time.Date,
  change_on_week: Int?,
}

pub DayRow is fields.Fields
DayRow is csv.Csv

pub fn rows_for(outlook: Outlook) -> List<DayRow> {
  claim result.size == outlook.readings.size
  claim every i, row in result {
    shown = outlook.readings[i]
    row.reported == shown.reported and match shown.standing {
      :growing(Estimate { low, likely, high }) =>
        row.estimate == likely and row.estimate_low == low and row.estimate_high == high
      else => row.estimate is none and row.estimate_low is none and row.estimate_high is none
    }
  }

  claim every i, row in result {
    (row.status == "Firm") == (outlook.readings[i].standing is :firm)
  }

  claim every i, row in result {
    shown = outlook.readings[i]
    row.date == date_of(shown.day) and row.change_on_week == change_on_week(outlook, shown)
  }

  checked = last_checks(outlook)
  outlook.readings.map(reading => DayRow {
    date: date_of(reading.day),
    reported: reading.reported,
    estimate: reading.estimate()?.likely,
    estimate_low: reading.estimate()?.low,
    estimate_high: reading.estimate()?.high,
    status: status_of(outlook, reading),
    last_checked: date_of(checked[reading.day]),
    change_on_week: change_on_week(outlook, reading),
  })
}

// The last morning on which each day was entered, even if that morning is set aside.
fn last_checks(outlook: Outlook) -> Map<Day, Day> {
  var checked = Map<Day, Day>()
  for edition in outlook.editions {
    for figure in edition.figures { checked[figure.day] = edition.morning }
  }

  checked
}

fn status_of(outlook: Outlook, reading: Reading) -> Text {
  claim if outlook.readings.has(reading) { (result == "Firm") == (reading.standing is :firm) }

  if reading.is_waiting() { return Cause.closure.label }
  if outlook.recent?.cause_for(reading.day) is some(cause) { return cause.label }
  match reading.standing {
    :firm => "Firm"
    :growing(_) => "Still growing"
    :unknown(_) => "Not firm"
  }
}

// The writer for people would quote each row that has a minus sign. No cell here needs its guard
// against formulas, since each is a date, a number or one of the page's own statuses.
pub fn to_csv(rows: [DayRow]) -> Text {
  var out = csv.Writer.for_programs(',')
  out.write_header<DayRow>()
  for row in rows {
    out.write_record(row) catch _ { panic("each field fits in a cell") }
  }

  out.take_text()
}
