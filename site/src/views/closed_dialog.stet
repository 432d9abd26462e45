import icons { Icon }
import time
import widgets/dialog
import ../rules/calendar { Weekday, date_of }
import ../rules/closed_days { ClosedDays, Closure }
import ../state/shelf

data Dates { first: time.Date? = none, last: time.Date? = none }

pub view ClosedDialog(saved: ClosedDays, on.close) {
  var weekdays: List<Weekday> = saved.weekdays
  var rows: List<Dates> =
    saved.closures.map(it => Dates { first: date_of(it.first), last: date_of(it.last) })
  var problem = ""

  fn tick(weekday: Weekday, is_closed: Bool) {
    if is_closed { @weekdays.push(weekday) } else { @weekdays.retain(it => it != weekday) }
  }

  fn add_row() {
    @rows.push(Dates {})
    Window.focus("first-{@rows.size - 1}")
  }

  fn remove_row(at: Size) {
    _ = @rows.remove(at)
    @problem = ""
    Window.focus("add-closure")
  }

  fn save() {
    var closures = List<Closure>()
    for at, row in @rows {
      if row == (Dates {}) { continue }
      Dates { first: some(first), last: some(last) } =
        row else return refuse("Closure {at + 1} needs a first and a last date.")
      closure = Closure(first.day_number(), last.day_number()) catch e {
        return refuse("{e.reason} Mend closure {at + 1}.")
      }

      closures.push(closure)
    }

    closed = ClosedDays(@weekdays, closures) catch e { return refuse(e.reason) }
    shelf.mark(shelf.open_id, closed) catch e { return refuse(e.reason) }
    on.close()
  }

  fn refuse(why: Str) { @problem = "Nothing was saved. {why}" }

  <dialog.Dialog class="closed-days" aria-label="Closed days" on.close={on.close()}>
    <form on.submit={save()} on.input={@problem = ""}>
      <hgroup>
        <h2>"Closed days"</h2>
        <p>
          "Figures don’t grow older while the office is shut. A change applies to all dates, from today’s view on. Earlier mornings stay as they were."
        </p>
      </hgroup>
      <fieldset>
        <legend>"Always closed on"</legend>
        <div class="weekdays">
          for weekday in Weekday.all {
            <label>
              <input
                type="checkbox"
                checked={@weekdays.has(weekday)}
                on.change={tick(weekday, checked)}
              />
              {weekday.label}
            </label>
          }
        </div>
      </fieldset>
      <fieldset>
        <legend>"Closures, with their first and last dates"</legend>
        for at, _ in @rows key at {
          <div class="closure">
            <span class="muted">"{at + 1}"</span>
            <input
              id="first-{at}"
              type="date"
              aria-label="First date of closure {at + 1}"
              value={edit @rows[at].first}
            />
            <input
              type="date"
              aria-label="Last date of closure {at + 1}"
              value={edit @rows[at].last}
            />
            <button
              type="button"
              class="icon ghost"
              aria-label="Remove closure {at + 1}"
              on.click={remove_row(at)}
            >
              <Icon name={icons.x}/>
            </button>
          </div>
        }
        <div class="row">
          <button id="add-closure" type="button" class="small" on.click={add_row()}>
            "Add a closure"
          </button>
        </div>
      </fieldset>
      if not @problem.is_empty() { <p class="alert danger" role="alert">{@problem}</p> }
      <footer>
        <button type="button" on.click={on.close()}>"Cancel"</button>
        <button class="primary">"Save the closed days"</button>
      </footer>
    </form>
  </dialog.Dialog>
}
