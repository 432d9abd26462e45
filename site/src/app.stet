import widgets/toasts
import widgets/tooltips
import ./rules/sample
import ./state/clock
import ./views/story { Story }

view Page() {
  <div class="page">
    <main>
      <Story name={sample.name} log={sample.log_before(clock.today)}/>
    </main>
    <toasts.ToastList/>
    <tooltips.Tooltips delay={80ms}/>
  </div>
}
