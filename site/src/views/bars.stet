// The small bar charts in the panels.

pub view Bars(label: Str, children: view()) {
  <ul aria-label={label} tabindex="0">children()</ul>
}

// The numbers are out of `longest`. As in the chart, an estimate is hatched. An outcome is a tick.
pub view Bar(
  label: Str,
  reported: Int,
  estimated: Int? = none,
  outcome: Int? = none,
  longest: Int,
  is_firm: Bool = false,
  children: view(),
) {
  live scale = 100.0 / F64(max(1, longest))

  <li>
    <span>"{label} "</span>
    <span class="track">
      <span class="solid" class.firm={is_firm} style.width="{F64(reported) * @scale}%"></span>
      if estimated is some(total) {
        <span class="hatched" style.width="{F64(total - reported) * @scale}%"></span>
      }
      if outcome is some(count) {
        <span class="tick" style.left="{F64(count) * @scale}%"></span>
      }
    </span>
    <span class="figure">children()</span>
  </li>
}
