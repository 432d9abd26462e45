import ../rules/calendar { Day, short_date }
import ../rules/outlook { Outlook }
import ../rules/track_record { Check, checks_for, summary }
import ./bars { Bar, Bars }

pub view RecordPanel(outlook: Outlook) {
  live checks = checks_for(outlook)

  <section id="record" class="panel">
    <h2>"How earlier estimates did"</h2>
    <p>{summary(@checks)}</p>
    if not @checks.is_empty() { <Checks checks={@checks} morning={outlook.morning}/> }
  </section>
}

view Checks(checks: List<Check>, morning: Day) {
  live longest = checks.map(it => max(it.estimate.likely, it.firm)).max() else 0

  <Bars label="First estimates and firm counts">
    for check in checks {
      <Bar
        label={short_date(check.day, morning)}
        reported={check.first}
        estimated={check.estimate.likely}
        outcome={check.firm}
        longest={@longest}
      >
        <span class="estimated">"≈ {check.estimate.likely.with_commas()}"</span>
        <small class="muted">" firm at "</small>
        <strong>{check.firm.with_commas()}</strong>
      </Bar>
    }
  </Bars>
}
