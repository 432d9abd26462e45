import ../rules/delays { Delays, firm_share, percent, whole }
import ./bars { Bar, Bars }

pub view PacePanel(learned: Delays?, has_closed_days: Bool) {
  unit: Str = if has_closed_days { "open day" } else { "day" }

  <section id="pace" class="panel">
    <h2>"How late the figures arrive"</h2>
    if learned is some(known) {
      <p>
        "The share of a day’s total that’s usually in, and the range from slow days to fast. A day is firm once even slow days have {percent(firm_share)}%."
      </p>
      <Paces known={known} unit={unit}/>
    } else {
      <p>
        "Nothing has been learned yet. Keep entering each date until its figure has held still for at least three {unit}s. It takes seven such dates."
      </p>
    }
  </section>
}

view Paces(known: Delays, unit: Str) {
  <Bars label="Share that’s in, by age">
    for age in 0..=known.settling_age() {
      pace = known.pace_at(age) else continue
      label: Text = if age == 0 { "Same day" } else { "After {age.with_noun(unit, "{unit}s")}" }
      <Bar label={label} reported={pace.usual} longest={whole} is_firm={pace.slow >= firm_share}>
        if age == known.settling_age() {
          "settled"
        } else {
          <strong>"{percent(pace.usual)}% "</strong>
          // This is rounded down, or a day that just misses being firm would seem to qualify.
          <small class="muted">"({pace.slow / 100}–{percent(pace.fast)})"</small>
        }
      </Bar>
    }
  </Bars>
}
