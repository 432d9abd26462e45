// Holds what's been typed or pasted in a morning's form, until it's saved.
import ./calendar { Day }
import ./cells { read_count }
import ./form_rows { dates_to_list }
import ./logbook { Count, Figure }
import ./outlook { Outlook }
import ./paste { is_pasted_for, read_paste }
import ./reading { Reading }

// A blank means that the day wasn't checked, and not that it's zero or unchanged.
pub type Draft { typed: Map<Day, Text>, begun_on: Day? }
  claim (@begun_on is none) == @typed.all((_, text) => text.is_blank())

pub fn Draft.new() -> Draft { Draft { typed: Map(), begun_on: none } }

pub fn Draft.text_for(self, day: Day) -> Text { @typed.get(day) else "" }

pub fn Draft.is_blank(self) -> Bool { @begun_on is none }

// If it has held figures since a day before today, this is that day.
pub fn Draft.held_since(self, today: Day) -> Day? {
  claim result == if @begun_on is some(day) and day < today { @begun_on } else { none }

  day = try @begun_on
  if day < today { day } else { none }
}

// Until a draft is wholly blank, it keeps the earliest day on which it held anything.
spec fn is_dated_from(after: Draft, before: Draft, today: Day) -> Bool {
  after.is_blank() or after.begun_on == min(before.begun_on else today, today)
}

// The entries go in at once, so a paste that replaces old figures never leaves the draft blank.
pub fn Draft.enter(edit self, entries: [(Day, Text)], today: Day) {
  claim is_dated_from(self, old self, today)
  claim every day: Day {
    @text_for(day) == old @text_for(day) or entries.has((day, @text_for(day)))
  }

  for (day, text) in entries {
    invariant every other: Day {
      @typed.get(other) == (old @typed).get(other)
        or entries.has((other, @typed.get(other) else ""))
    }

    @typed[day] = text
  }

  is_blank = @typed.all((_, text) => text.is_blank())
  @begun_on = if is_blank { none } else { min(@begun_on else today, today) }
}

pub fn Draft.rows(self, today: Outlook) -> List<Day> { dates_to_list(@typed.keys(), today) }

// This is none if any entry can't be read, so that a morning is never saved in part.
pub fn Draft.figures(self) -> List<Figure>? {
  var figures = List<Figure>()
  for day, text in @typed {
    if not text.is_blank() { figures.push(Figure { day, count: try read_count(text) }) }
  }

  figures.sorted_by(figure => figure.day)
}

pub fn Draft.mark_rest_unchanged(edit self, today: Outlook) {
  claim is_dated_from(self, old self, today.morning)

  rest =
    @rows(today).filter(day => @text_for(day).is_blank()).filter_map(day => today.reading_for(day))
  @enter(rest.map(before => (before.day, "{before.reported}")), today.morning)
}

// `rows` are the form's dates, from the field that's pasted in downward. If any line can't be read
// or placed, nothing is pasted.
pub fn Draft.paste(edit self, text: Str, rows: [Day], today: Day) {
  claim if fails { identical(self, old self) } else { is_dated_from(self, old self, today) }

  // A field changes only to what a line says about its date.
  claim every day: Day {
    @text_for(day) == old @text_for(day) or is_pasted_for(day, @text_for(day), text, rows)
  }

  @enter(read_paste(text, rows, today).map((day, count) => (day, count)), today)
}

// Figures do sometimes fall or leap, so these are pointed out and not refused.
pub fn surprise(before: Reading, count: Count) -> Text? {
  if count < before.reported { return "Lower than before" }
  ceiling = match before.standing {
    :firm => Int(before.reported)
    :growing(estimate) => estimate.high
    :unknown(_) => return none
  }

  if count > ceiling * 3 / 2 + 10 { "Far above what was expected" } else { none }
}
