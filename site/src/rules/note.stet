// Puts an outlook into words that could run beside the chart.
import ./calendar { Day, list_days, short_date, span }
import ./dips { Level, Recent }
import ./outlook { Outlook }
import ./rounding { percent_gap }
import ./trend { Trend, Week, firm_trend }

pub data Note { headline: Text, firm: Text, recent: Text, trend: Text }

// The size of the change as a percentage of the earlier week, to the nearest whole number.
spec fn unsigned_percent(trend: Trend) -> Int {
  (earlier, later) = (trend.earlier.total, trend.later.total)
  if earlier <= 0 { 0 } else { ((later - earlier).abs() * 200 + earlier) / (2 * earlier) }
}

spec fn week_in_words(week: Week, morning: Day) -> [u8] {
  "{week.total.with_commas()} for {span(week.first, week.last, morning)}"
}

spec fn fall_in_words(trend: Trend, morning: Day) -> [u8] {
  "On firm days the count fell {unsigned_percent(trend)}%: "
    + week_in_words(trend.earlier, morning)
    + ", then "
    + week_in_words(trend.later, morning)
    + "."
}

pub fn note_for(outlook: Outlook) -> Note {
  // The headline announces a fall just when firm days show one that ends on the last of them.
  claim result.headline.starts_with("The count fell")
    == (firm_trend(outlook.readings) is some(trend)
      and trend.direction is :fell
      and outlook.readings.last_where(it => it.standing is :firm)?.day == trend.later.last)

  claim if result.headline.starts_with("The count fell") and outlook.trend is some(trend) {
    result.headline
      == "The count fell {unsigned_percent(trend)}% in the week to {short_date(trend.later.last, outlook.morning)}"
  }

  // The trend's sentence announces a fall or a rise just when firm days show one.
  spec direction = firm_trend(outlook.readings)?.direction
  claim result.trend.starts_with("On firm days the count fell") == (direction == :fell)
  claim result.trend.starts_with("On firm days the count rose") == (direction == :rose)
  claim if outlook.trend is some(trend) and trend.direction is :fell {
    result.trend == fall_in_words(trend, outlook.morning)
  }

  // The headline blames delay alone only if every dip is put down to it, or is a waiting date.
  claim if result.headline == "The recent dip is probably only reporting delay" {
    outlook.recent is some(recent)
      and recent.dips.size > 0
      and recent.dips.all(it => it.cause is :delay | :closure)
  }

  claim match outlook.readings.last_where(it => it.standing is :firm) {
    some(last) =>
      result.firm.starts_with("Figures are firm through {short_date(last.day, outlook.morning)}")
    none => result.firm.starts_with("No day is firm yet.")
  }

  Note {
    headline: headline(outlook),
    firm: firm_days(outlook) + silence_so_far(outlook.unchanged_since(), outlook.morning),
    recent: recent_days(outlook),
    trend: trend_so_far(outlook.trend, outlook.morning),
  }
}

pub fn Note.text(self) -> Text { "{@headline}. {@firm} {@recent} {@trend}" }

fn headline(outlook: Outlook) -> Text {
  if outlook.trend is some(trend) and trend.direction is :fell and is_current(trend, outlook) {
    return "The count {describe_change(trend)} in the week to {short_date(trend.later.last, outlook.morning)}"
  }

  if outlook.learned is none { return "Still learning how late these figures arrive" }
  recent = outlook.recent else return "Too few days are firm to judge the rest"
  if recent.dips.is_empty() {
    is_all_firm = outlook.readings.last()?.day == recent.last_firm
    return if is_all_firm {
      "The latest figures are firm"
    } else {
      "The incomplete days show no dip"
    }
  }

  if recent.days_with(:unclear).is_empty() {
    return "The recent dip is probably only reporting delay"
  }

  if recent.dips.all(it => it.cause is :unclear) { return "It’s too early to call the recent dip" }
  "Delay probably explains part of the recent dip"
}

// A gap in the firm days leaves the trend behind, since it needs fourteen in a row.
fn is_current(trend: Trend, outlook: Outlook) -> Bool {
  outlook.last_firm_at() is some(last) and outlook.readings[last].day == trend.later.last
}

fn firm_days(outlook: Outlook) -> Text {
  last = outlook.last_firm_at() else return "No day is firm yet."
  readings = outlook.readings
  morning = outlook.morning
  exceptions = readings[..last].filter(it => not it.is_firm()).map(it => it.day)
  except = if exceptions.is_empty() { "" } else { ", except for {briefly(exceptions, morning)}" }
  firm = "Figures are firm through {short_date(readings[last].day, morning)}{except}."
  rest = readings[last + 1..].map(it => it.day)
  if rest.is_empty() {
    firm
  } else {
    "{firm} Reports for {list_days(rest, morning)} are still coming in."
  }
}

// A patchy archive can leave more days unchecked than a sentence can name.
fn briefly(days: [Day], morning: Day) -> Text {
  // It's measured without years, so that a date which is named doesn't drop out as it grows old.
  if list_days(days, days[0]).size <= 50 { return list_days(days, morning) }
  "{days.size} days between {short_date(days[0], morning)} and {short_date(days[days.size - 1], morning)}"
}

fn silence_so_far(unchanged_since: Day?, morning: Day) -> Text {
  last_change = unchanged_since else return ""
  " No figure has changed since {short_date(last_change, morning)}."
}

fn recent_days(outlook: Outlook) -> Text {
  if outlook.learned is none {
    return "Any dip may only be delay. Estimates begin once seven days have been followed until they stop growing."
  }

  recent = outlook.recent else return "It takes seven firm days to tell what counts as a dip."
  level = "The last seven firm days averaged {describe_level(recent.level)}."
  if recent.dips.is_empty() {
    return "{level} No day since is more than a tenth below that."
  }

  "{level} {explain_dips(recent, outlook.morning)}"
}

fn describe_level(level: Level) -> Text {
  match level {
    :shared(average) => average.with_commas()
    :by_kind(open, closed) =>
      "{open.with_commas()} on open days and {closed.with_commas()} on closed ones"
  }
}

fn explain_dips(recent: Recent, morning: Day) -> Text {
  (delayed, unclear) = (recent.days_with(:delay), recent.days_with(:unclear))
  var sentences = List<Text>()
  if not delayed.is_empty() {
    sentences.push(
      "Late reports should lift {list_days(delayed, morning)} to about that level or above."
    )
  }

  if not unclear.is_empty() {
    sentences.push("It’s too early to say whether {list_days(unclear, morning)} will catch up.")
  }

  waiting = recent.days_with(:closure)
  if not waiting.is_empty() {
    sentences.push("The office was closed on {list_days(waiting, morning)}.")
  }

  sentences.join(" ")
}

fn trend_so_far(found: Trend?, morning: Day) -> Text {
  claim result.starts_with("On firm days the count fell") == (found?.direction == :fell)
  claim result.starts_with("On firm days the count rose") == (found?.direction == :rose)
  claim if found is some(fall) and fall.direction is :fell and fall.earlier.total > 0 {
    result == fall_in_words(fall, morning)
  }

  trend = found else return "It takes 14 firm days in a row to call a rise or a fall."
  "On firm days the count {describe_change(trend)}: {describe_week(trend.earlier, morning)}, then {describe_week(trend.later, morning)}."
}

fn describe_week(week: Week, morning: Day) -> Text {
  "{week.total.with_commas()} for {span(week.first, week.last, morning)}"
}

fn describe_change(trend: Trend) -> Text {
  claim result.starts_with("fell") == (trend.direction is :fell)
  claim result.starts_with("rose") == (trend.direction is :rose)
  claim if trend.direction is :fell and trend.earlier.total > 0 {
    result == "fell {unsigned_percent(trend)}%"
  }

  Trend { earlier, later, direction } = trend
  size = if earlier.total == 0 { "" } else { " {percent_gap(earlier.total, later.total)}%" }
  match direction {
    :fell => "fell{size}"
    :rose => "rose{size}"
    :unclear => "shows no clear change"
  }
}
