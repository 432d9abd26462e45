import widgets/toasts
import widgets/tooltips
import ./rules/outlook { Outlook }
import ./rules/sample
import ./state/clock
import ./views/story { Story }

view Page() {
  <div class="page">
    <main>
      <Story name={sample.name} outlook={Outlook(sample.log_before(clock.today), clock.today - 1)}/>
    </main>
    <toasts.ToastList/>
    <tooltips.Tooltips delay={80ms}/>
  </div>
}
