// Decides what the chart draws, and where. Places are percentages of the plot's width and height.
import ./calendar { Day, date_of }
import ./closed_days { ClosedDays }
import ./dips { Recent }
import ./outlook { Outlook }
import ./reading { Reading }

// Reported counts are solid and blue. Estimates are orange, dashed and never solid, so the two can
// be told apart in black and white too.
pub table Ink | label: Str        | fill: Literal    | stroke: Literal | dashes: Literal {
  firm        | "Reported, firm"  | "#33597f"        | "none"          | "none"
  incomplete  | "Reported so far" | "#8fb0cf"        | "none"          | "none"
  estimate    | "Estimate"        | "url(#hatching)" | "#d2641c"       | "3 2"
  range       | "Likely range"    | "none"           | "#d2641c"       | "2 1"
}

pub fn Ink.is_solid(self) -> Bool { @dashes == "none" }

// Closed dates get a pale wash with no outline, in a hue that no ink has.
pub const shading_label = "Office closed"
pub const shading_fill: Literal = "#e8efe9"

claim every ink: Ink { ink.fill != shading_fill and ink.stroke != shading_fill }

// A mark covers the counts from `from` up to `to`.
pub data Mark { ink: Ink, from: Int, to: Int }

pub fn marks_for(reading: Reading) -> List<Mark> {
  // A day has one solid bar, which is exactly as tall as its reported count.
  claim result.count(mark => mark.ink.is_solid()) == 1
  claim every mark in result {
    if mark.ink.is_solid() { mark.from == 0 and mark.to == reading.reported }
  }

  claim every mark in result {
    if mark.ink is :firm { reading.standing is :firm }
  }

  // An estimate is always drawn in its own ink, on top of the reported count and with its range.
  // Nothing else is drawn like one.
  claim if reading.standing is :growing(estimate) {
    result.has(Mark { ink: :estimate, from: reading.reported, to: estimate.likely })
      and result.has(Mark { ink: :range, from: estimate.low, to: estimate.high })
      and result.size == 3
  } else {
    result.size == 1
  }

  bar = Mark {
    ink: if reading.is_firm() { :firm } else { :incomplete },
    from: 0,
    to: reading.reported,
  }

  estimate = reading.estimate() else return [bar]
  [
    bar,
    Mark { ink: :estimate, from: reading.reported, to: estimate.likely },
    Mark { ink: :range, from: estimate.low, to: estimate.high },
  ]
}

// The solid inks are just those of reported counts.
claim every ink: Ink { ink.is_solid() == (ink is :firm | :incomplete) }

// No estimate has the fill or the outline of a reported count.
claim every reported: Ink {
  every estimated: Ink {
    if reported.is_solid() and not estimated.is_solid() {
      reported.fill != estimated.fill and reported.stroke != estimated.stroke
    }
  }
}

pub data Plot {
  first_day: Day,
  weeks: Size,
  readings: List<Reading>,
  closed: ClosedDays,
  step: Int,
  top: Int,
}

pub data Area { x: F64, y: F64, width: F64, height: F64 }

// The days hold their places until the plot is full, so that a replay shows each bar growing. The
// scale comes from the outlook alone, or a tall axis would give away a peak that's still to come.
pub fn Plot.new(outlook: Outlook, weeks: Size = 7) -> Plot {
  oldest = outlook.readings.first()?.day else outlook.morning
  newest = outlook.readings.last()?.day else outlook.morning
  first_day = max(oldest, newest - weeks * 7 + 1)
  readings = outlook.readings.filter(it => it.day >= first_day)
  tallest = room_needed(readings)
  step = round_step(tallest)
  Plot {
    first_day,
    weeks,
    readings,
    closed: outlook.closed,
    step,
    top: tallest.ceil_div(step) * step,
  }
}

// A very wide range runs off the top, so that it doesn't flatten the bars.
fn room_needed(readings: [Reading]) -> Int {
  bars = readings.map(it => it.estimate()?.likely else it.reported).max() else 0
  ranges = readings.filter_map(it => it.estimate()?.high).max() else 0
  max(1, ranges.clamp(bars, bars * 2))
}

// The smallest round number of which five reach `tallest`.
fn round_step(tallest: Int) -> Int {
  var power = 1
  loop {
    for digit in [1, 2, 5] {
      if digit * power * 5 >= tallest { return digit * power }
    }

    power *= 10
  }
}

pub fn Plot.day_width(self) -> F64 { 100.0 / F64(@weeks * 7) }

pub fn Plot.left_of(self, day: Int) -> F64 { F64(day - @first_day) * @day_width() }

// The middle of a day's column.
pub fn Plot.x(self, day: Int) -> F64 { (F64(day - @first_day) + 0.5) * @day_width() }

pub fn Plot.y(self, count: Int) -> F64 { 100.0 - F64(min(count, @top)) * 100.0 / F64(@top) }

pub fn Plot.area(self, day: Day, mark: Mark) -> Area {
  width = if mark.ink is :range { 0.0 } else { @day_width() * 0.78 }
  Area { x: @x(day) - width / 2.0, y: @y(mark.to), width, height: @y(mark.from) - @y(mark.to) }
}

pub fn Plot.grid_counts(self) -> List<Int> { List.filled_by(@top / @step + 1, i => i * @step) }

pub fn Plot.mondays(self) -> List<Day> {
  first = @first_day + (8 - date_of(@first_day).weekday()) % 7
  List.filled_by(@weeks, week => Day(first + week * 7))
}

// The left edge of a day's column, and the right edge of the newest day's.
pub fn Plot.span_from(self, day: Int) -> (F64, F64) {
  newest = @readings.last()?.day else @first_day
  (@left_of(max(day, @first_day)), @left_of(newest + 1))
}

// The wash runs past both ends of the axis, so that it can't be read as a count.
pub fn Plot.shading(self, day: Day) -> Area {
  Area { x: @left_of(day), y: -6.0, width: @day_width(), height: 109.0 }
}

// The closed dates on the axis, whether or not they have figures.
pub fn Plot.closed_dates(self) -> List<Day> {
  claim every day: Day {
    result.has(day) == (@first_day <= day < @first_day + @weeks * 7 and @closed.has(day))
  }

  var dates = List<Day>()
  for date in @first_day..@first_day + @weeks * 7 {
    invariant every day: Day {
      dates.has(day) == (@first_day <= day < date and @closed.has(day))
    }

    if @closed.has(date) { dates.push(date) }
  }

  dates
}

// A level stretch of the average's line.
pub data Stretch { left: F64, right: F64, count: Int }

// The line starts six days before the last firm one, and follows each date's own average.
pub fn Plot.average_line(self, recent: Recent) -> List<Stretch> {
  var line = List<Stretch>()
  newest = @readings.last()?.day else return line
  for day in max(@first_day, recent.last_firm - 6)..=newest {
    (count, right) = (recent.level.of(@closed.has(day)), @left_of(day + 1))
    if line.last()?.count == count {
      line[line.size - 1].right = right
    } else {
      line.push(Stretch { left: @left_of(day), right, count })
    }
  }

  line.filter(it => it.count <= @top)
}

pub fn axis_label(count: Int) -> Text {
  if count >= 1_000_000 { return "{F64(count) / 1e6}M" }
  if count >= 10_000 { "{count / 1000}k" } else { count.with_commas() }
}
