// The chart as an SVG file, for the graphics desk to finish. It has the same marks and inks as the
// page, and carries the note about firm days with it.
import markup
import unicode/wrapping
import ./calendar { month_and_day }
import ./note { note_for }
import ./outlook { Outlook }
import ./plot { Area, Ink, Plot, axis_label, marks_for, shading_fill, shading_label }

const plot_area = Area { x: 70.0, y: 130.0, width: 900.0, height: 300.0 }
const letters_in_line = 150.0
const line_height = 18

pub fn to_svg(outlook: Outlook, dateline: Str) -> Text {
  (frame, words) = (Plot(outlook), note_for(outlook))
  note = note_lines(words.firm)
  height = 492 + line_height * note.size
  drawing: Html = """
    <svg xmlns="http://www.w3.org/2000/svg" viewBox="0 0 1000 {height}" font-family="Helvetica, Arial, sans-serif" font-size="13" fill="#555">
    <defs><pattern id="hatching" width="4" height="4" patternUnits="userSpaceOnUse" patternTransform="rotate(45)">
    <rect width="1.2" height="4" fill="{Ink.estimate.stroke}" opacity="0.5"/>
    </pattern></defs>
    <rect width="1000" height="{height}" fill="white"/>
    <text x="30" y="46" font-family="Georgia, serif" font-size="28" font-weight="bold" fill="#111">{words.headline}</text>
    <text x="30" y="70">{dateline}</text>
    <g id="legend">{legend(frame)}</g>{shading(frame)}
    <g id="axes">{axes(frame)}</g>
    <g id="days">{days(frame)}</g>
    {note}
    </svg>
    """
  drawing.text()
}

// SVG doesn't wrap text, so a long note would run off the edge.
fn note_lines(note: Str) -> List<Html> {
  var parts = List<Html>()
  for i, line in wrapping.at_spaces(note, letters_in_line, word => F64(word.char_count())) {
    parts.push("<text x='30' y='{488 + line_height * i}'>{line}</text>")
  }

  parts
}

fn across(percent: F64) -> F64 { plot_area.x + percent * plot_area.width / 100.0 }
fn down(percent: F64) -> F64 { plot_area.y + percent * plot_area.height / 100.0 }

fn placed(area: Area) -> Area {
  (x, y) = (across(area.x), down(area.y))
  Area { x, y, width: across(area.x + area.width) - x, height: down(area.y + area.height) - y }
}

fn legend(frame: Plot) -> List<Html> {
  var parts = List<Html>()
  for i, ink in Ink.all {
    (right, width) = (42.0 + 130.0 * F64(i), if ink is :range { 0.0 } else { 12.0 })
    parts.push(shape(ink, Area { x: right - width, y: 91.0, width, height: 12.0 }))
    parts.push("<text x='{right + 6.0}' y='102'>{ink.label}</text>")
  }

  if not frame.closed_dates().is_empty() {
    right = 42.0 + 130.0 * F64(Ink.all.size)
    parts.push("<rect x='{right - 12.0}' y='91' width='12' height='12' fill='{shading_fill}'/>")
    parts.push("<text x='{right + 6.0}' y='102'>{shading_label}</text>")
  }

  parts
}

fn shading(frame: Plot) -> Html {
  var parts = List<Html>()
  for day in frame.closed_dates() {
    Area { x, y, width, height } = placed(frame.shading(day))
    parts.push(
      "\n<rect x='{x.to_fixed(2)}' y='{y.to_fixed(1)}' width='{width.to_fixed(2)}' height='{height.to_fixed(1)}'/>"
    )
  }

  if parts.is_empty() {
    ""
  } else {
    "\n<g id='closed' fill='{shading_fill}' shape-rendering='crispEdges'>{parts}</g>"
  }
}

fn axes(frame: Plot) -> List<Html> {
  var parts = List<Html>()
  for count in frame.grid_counts() {
    y = down(frame.y(count))
    parts.push("<line x1='{across(0.0)}' x2='{across(100.0)}' y1='{y}' y2='{y}' stroke='#ddd'/>")
    parts.push(
      "<text x='{across(-1.0)}' y='{y + 4.0}' text-anchor='end'>{axis_label(count)}</text>"
    )
  }

  for day in frame.mondays() {
    parts.push(
      "<text x='{across(frame.x(day))}' y='450' text-anchor='middle'>{month_and_day(day)}</text>"
    )
  }

  parts
}

fn days(frame: Plot) -> List<Html> {
  var parts = List<Html>()
  for reading in frame.readings {
    for mark in marks_for(reading) {
      parts.push(shape(mark.ink, placed(frame.area(reading.day, mark))))
    }
  }

  parts
}

fn shape(ink: Ink, area: Area) -> Html {
  (x, y) = (area.x.to_fixed(1), area.y.to_fixed(1))
  outline: Html = if ink is :range {
    "<line x1='{x}' x2='{x}' y1='{y}' y2='{(area.y + area.height).to_fixed(1)}' stroke-width='2'/>"
  } else {
    "<rect x='{x}' y='{y}' width='{area.width.to_fixed(1)}' height='{area.height.to_fixed(1)}'/>"
  }

  "\n<g fill='{ink.fill}' stroke='{ink.stroke}' stroke-dasharray='{ink.dashes}'>{outline}</g>"
}
