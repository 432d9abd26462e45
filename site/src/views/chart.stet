import ../rules/calendar { Day, month_and_day, short_date, weekday_date }
import ../rules/dips { Recent }
import ../rules/outlook { Outlook }
import ../rules/plot { Area, Ink, Plot }
import ../rules/reading { Reading }

// The drawing is placed in percentages and has no viewBox, so its text is one size at any width.
pub view Chart(outlook: Outlook, followed: Day?, on.pick: Day) {
  var weeks = weeks_that_fit()

  live frame = Plot(outlook, weeks: @weeks)
  live shaded = @frame.closed_dates()

  task follow_the_window {
    loop {
      await Window.wait_for(["resize"])
      @weeks = weeks_that_fit()
    }
  }

  <Legend has_shading={not @shaded.is_empty()}/>
  <div class="plot">
    <svg id="chart" role="img" aria-label="Daily counts. The table below has the same figures.">
      <pattern
        id="hatching"
        width="4"
        height="4"
        patternUnits="userSpaceOnUse"
        patternTransform="rotate(45)"
      >
        <rect width="1.2" height="4" fill={Ink.estimate.stroke} opacity="0.5"/>
      </pattern>
      if outlook.recent is some(recent) {
        <IncompleteZone frame={@frame} recent={recent} morning={outlook.morning}/>
      }
      for day in @shaded {
        Area { x, y, width, height } = @frame.shading(day)
        <rect class="shading" x="{x}%" y="{y}%" width="{width}%" height="{height}%"/>
      }
      <Axes frame={@frame}/>
      for reading in @frame.readings {
        <Column
          frame={@frame}
          reading={reading}
          morning={outlook.morning}
          class.followed={followed == reading.day}
          on.click={on.pick(reading.day)}
        />
      }
      if outlook.recent is some(recent) { <Level frame={@frame} recent={recent}/> }
    </svg>
  </div>
}

fn weeks_that_fit() -> Size {
  if Window.size().0 < 640 { 3 } else { 7 }
}

view Legend(has_shading: Bool) {
  <ul class="legend">
    for ink in Ink.all {
      width = if ink is :range { 0.0 } else { 100.0 }
      <li>
        <svg aria-hidden="true">
          <Shape ink={ink} area={Area { x: 50.0 - width / 2.0, y: 0.0, width, height: 100.0 }}/>
        </svg>
        {ink.label}
      </li>
    }
    <li>
      <svg aria-hidden="true"><line class="level" x1="0" x2="100%" y1="50%" y2="50%"/></svg>
      "Average of last 7 firm days"
    </li>
    if has_shading {
      <li>
        <svg aria-hidden="true"><rect class="shading" width="100%" height="100%"/></svg>
        {plot.shading_label}
      </li>
    }
  </ul>
}

view Axes(frame: Plot) {
  for count in frame.grid_counts() {
    y = frame.y(count)
    <line class="grid" x1="0" x2="100%" y1="{y}%" y2="{y}%"/>
    <text class="count-label" x="-8" y="{y}%" dy="0.32em" text-anchor="end">
      {plot.axis_label(count)}
    </text>
  }
  for day in frame.mondays() {
    <text class="day-label" x="{frame.x(day)}%" y="100%" dy="1.5em" text-anchor="middle">
      {month_and_day(day)}
    </text>
  }
}

view IncompleteZone(frame: Plot, recent: Recent, morning: Day) {
  (left, right) = frame.span_from(recent.last_firm + 1)

  if left >= right { return }
  <rect class="zone" x="{left}%" width="{right - left}%" y="0" height="100%"/>
  <line class="divider" x1="{left}%" x2="{left}%" y1="-20" y2="100%"/>

  is_near_left = left < 40.0

  <text
    class="zone-label"
    x="{left}%"
    dx={if is_near_left { 6 } else { -6 }}
    y="-9"
    text-anchor={if is_near_left { "start" } else { "end" }}
  >
    "Last firm day: {short_date(recent.last_firm, morning)}"
  </text>
}

view Level(frame: Plot, recent: Recent) {
  for i, stretch in frame.average_line(recent) key i {
    y = frame.y(stretch.count)
    <line class="level" x1="{stretch.left}%" x2="{stretch.right}%" y1="{y}%" y2="{y}%"/>
  }
}

view Column(frame: Plot, reading: Reading, morning: Day, ...g) {
  // A click is only a shortcut. The keyboard reaches each day through the panel of versions.
  <g class="day" role="presentation" data-tip={describe(reading, morning)} ...>
    <rect
      class="backdrop"
      x="{frame.x(reading.day) - frame.day_width() / 2.0}%"
      width="{frame.day_width()}%"
      height="100%"
    />
    for mark in plot.marks_for(reading) key mark.ink {
      <Shape ink={mark.ink} area={frame.area(reading.day, mark)}/>
    }
  </g>
}

view Shape(ink: Ink, area: Area) {
  Area { x, y, width, height } = area

  <g class="ink-{ink.name}" fill={ink.fill} stroke={ink.stroke} stroke-dasharray={ink.dashes}>
    if ink is :range {
      <line x1="{x}%" x2="{x}%" y1="{y}%" y2="{y + height}%" stroke-width="2"/>
    } else {
      <rect x="{x}%" y="{y}%" width="{width}%" height="{height}%"/>
    }
  </g>
}

fn describe(reading: Reading, morning: Day) -> Text {
  standing: Text = match reading.standing {
    :firm => "firm"
    :growing(estimate) => "estimated to settle near {estimate.likely.with_commas()}"
    :unknown(_) => "not firm"
  }

  "{weekday_date(reading.day, morning)}: {reading.reported.with_commas()} reported, {standing}"
}
