import ./draft { Draft }
import ./logbook { Count }

fn pasted(text: Str) -> List<Text> {
  var draft = Draft()
  draft.paste(text, [9, 8, 7], 10)
  [9, 8, 7].map(day => draft.text_for(day))
}

expect pasted("1,204\r\n\r\n7\r\n") == ["1,204", "", "7"]
expect pasted("1970-01-08\t1,204\n1970-01-10,5") == ["5", "", "1,204"]
expect pasted("1\n2\n3\n4") fails Unreadable { why: "There are more figures than rows." }
expect pasted("1\t2") fails Unreadable { why: "“1\t2” isn’t a count." }
expect pasted("1/9/70\t2") fails Unreadable { why: "“1/9/70” isn’t a date such as 2027-01-31." }
expect pasted("1970-01-12 2") fails Unreadable { why: "1970-01-12 hasn’t happened yet." }
expect pasted("1970-01-09 2\n1970-01-09 3") fails Unreadable { why: "Jan 9 is there twice." }
expect pasted("1969-01-09 2\n1969-01-09 3") fails Unreadable { why: "Jan 9, 1969 is there twice." }
expect pasted("1970-01-09, 1,204") fails Unreadable { why: "“1,204” could be one count or two." }
expect pasted("1970-01-09,1204") == ["", "1204", ""]
expect pasted("1970-01-09,97,12") fails Unreadable { why: "“97,12” isn’t a count." }
expect pasted("1970-01-09,97,120\n1970-01-08,n/a") fails Unreadable { why: "“n/a” isn’t a count." }
expect pasted("1970-01-09 2\n1970-01-08") fails Unreadable { why: "“1970-01-08” isn’t a count." }
expect pasted("1970-01-09 2\n,1,232") fails Unreadable { why: "“1,232” could be one count or two." }
expect pasted("1970-01-09 2\n7\n\t8") fails Unreadable { why: "“7” has no date." }
expect pasted("1\n2\nSum 3") fails Unreadable { why: "“Sum” isn’t a date such as 2027-01-31." }

expect ["", "97", "1,204", " 97\t\r\n\r\n", "n/a"].all(is_for_one_field)

// What the form's four fields hold after a paste in the first, if 5 had been typed in the second.
fn after_pasting(text: Str) -> List<Text> {
  rows: List<Day> = [19, 18, 17, 16]
  var draft = Draft()
  draft.enter([(18, "5")], 20)
  if is_for_one_field(text) {
    draft.enter([(19, text.trim())], 20)
  } else {
    draft.paste(text, rows, 20)
  }

  rows.map(day => draft.text_for(day))
}

type Cell = Count?
type FewCells = List<Cell> where it.size <= 3

// A line that's spaced has a blank one before it.
data DatedLine { cell: Cell, is_spaced: Bool }

table Separator | text: Str {
  tab           | "\t"
  comma         | ","
  semicolon     | ";"
  space         | " "
}

fn written(cell: Cell) -> Text {
  if cell is some(count) { "{count}" } else { "" }
}

test "each cell of a pasted column goes to its own row" (
  above: FewCells,
  last: Count,
  ends_in_newline: Bool,
) {
  cells = (above + [last]).map(cell => written(cell))
  ending = if ends_in_newline { "\n" } else { "" }
  expect after_pasting(cells.join("\n") + ending)
    == cells + ["", "5", "", ""][cells.size..].map(it => "{it}")
}

test "a column is pasted just when the form has each of its dates" (
  is_listed: [Bool; 6],
  above: FewCells,
  last: Count,
) {
  rows = List.filled_by(7, back => Day(20 - back)).filter(day => day == 20 or is_listed[19 - day])
  cells = (above + [last]).map(cell => written(cell))
  dates = List.filled_by(cells.size, back => Day(20 - back))
  var draft = Draft()
  if dates.first_where(day => not rows.has(day)) is some(missing) {
    why: Text = if rows.any(day => day < missing) {
      "The form has no row for Jan {missing + 1}."
    } else {
      "There are more figures than rows."
    }

    expect draft.paste(cells.join("\n"), rows, 21) fails Unreadable { why }
  } else {
    draft.paste(cells.join("\n"), rows, 21)
    expect dates.map(day => draft.text_for(day)) == cells
  }
}

test "each pasted date gets its own cell, and no other date changes" (
  lines: [DatedLine?; 4],
  separator: Separator,
) {
  var text = "", expected: List<Text> = ["", "5", "", ""]
  for row, found in lines {
    line = found else continue
    if line.is_spaced { text.add("\n") }
    text.add("1970-01-{20 - row}{separator.text}{written(line.cell)}\n")
    expected[row] = written(line.cell)
  }

  expect after_pasting(text) == expected
}

test "a count without a date is refused wherever it stands among dated lines" (
  above: FewCells,
  below: FewCells,
  total: Count,
  separator: Separator,
  has_empty_cell: Bool,
) {
  cells = above + below
  if cells.is_empty() { return }
  var lines = List.filled_by(cells.size, i => "1970-01-{20 - i}{separator.text}{written(cells[i])}")
  lines.insert(above.size, if has_empty_cell { "{separator.text}{total}" } else { "{total}" })
  expect after_pasting(lines.join("\n")) fails Unreadable { why: "“{total}” has no date." }
}

type Column = Int where 0 <= it <= 999

test "a date with several columns of counts is never pasted" (
  first: Column,
  second: Column,
  third: Column?,
  separator: Separator,
) {
  counts = [first, second, third].filter_map(it => it).map(it => "{it}")
  line = "1970-01-18{separator.text}{counts.join(separator.text)}"
  expect after_pasting(line) fails Unreadable { .. }
}

test "a count may have commas, unless a comma follows its date" (
  count: Count,
  separator: Separator,
) {
  line = "1970-01-18{separator.text}{count.with_commas()}"
  if separator is :comma and count >= 1000 {
    expect after_pasting(line) fails Unreadable {
      why: "“{count.with_commas()}” could be one count or two.",
    }
  } else {
    expect after_pasting(line) == ["", "5", count.with_commas(), ""]
  }
}
