import icons { Icon }
import ../rules/calendar { Day, short_date, weekday_date }
import ../rules/on_the_week { change_on_week, change_sentence }
import ../rules/outlook { Outlook }
import ../rules/reading { Reading }
import ../rules/revisions { revisions_of }
import ./bars { Bar, Bars }

pub view DayPanel(outlook: Outlook, reading: Reading, on.pick: Day) {
  live previous = outlook.readings.last_where(it => it.day < reading.day)?.day
  live next = outlook.readings.first_where(it => it.day > reading.day)?.day

  <section id="versions" class="panel">
    <header>
      <h2>"Every version of {weekday_date(reading.day, outlook.morning)}"</h2>
      <button
        class="icon ghost small"
        aria-label="Previous day"
        disabled={@previous is none}
        on.click={on.pick(@previous else return)}
      >
        <Icon name={icons.chevron_left}/>
      </button>
      <button
        class="icon ghost small"
        aria-label="Next day"
        disabled={@next is none}
        on.click={on.pick(@next else return)}
      >
        <Icon name={icons.chevron_right}/>
      </button>
    </header>
    <p>
      match reading.standing {
        :firm => "It’s firm at {reading.reported.with_commas()}."
        :growing(
          estimate
        ) => "It’s likely to settle between {estimate.low.with_commas()} and {estimate.high.with_commas()}."
        :unknown(doubt) => "There’s no estimate. {doubt.reason}"
      }
      if change_on_week(outlook, reading) is some(percent) {
        " {change_sentence(percent, reading.day, outlook.morning)}"
      }
      " Pick any bar in the chart to follow that day instead."
    </p>
    <Versions outlook={outlook} reading={reading}/>
  </section>
}

view Versions(outlook: Outlook, reading: Reading) {
  live versions = revisions_of(outlook, reading.day)
  live longest =
    max(@versions.map(it => Int(it.count)).max() else 0, reading.estimate()?.likely else 0)

  <Bars label="The figure on each morning">
    for i, version in @versions key i {
      <Bar
        label="On {short_date(version.morning, outlook.morning)}"
        reported={version.count}
        longest={@longest}
        is_firm={reading.is_firm() and i == @versions.size - 1}
      >
        if version.was_corrected {
          <small class="muted">"corrected "</small><del>{version.count.with_commas()}</del>
        } else {
          {version.count.with_commas()}
        }
      </Bar>
    }
    if reading.estimate() is some(estimate) {
      <Bar
        label="Estimate"
        reported={reading.reported}
        estimated={estimate.likely}
        longest={@longest}
      >
        <span class="estimated">"≈ {estimate.likely.with_commas()}"</span>
      </Bar>
    }
  </Bars>
}
