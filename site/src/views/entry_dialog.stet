import widgets/dialog
import widgets/toasts
import ../rules/calendar { Day, full_date, weekday_date }
import ../rules/draft { Draft }
import ../rules/logbook { Edition }
import ../rules/outlook { Outlook }
import ../rules/reading { Reading }
import ../state/clock
import ../state/shelf

action offer_undo(id: Text, edition: Edition) {
  restart if running

  message = "Added {edition.figures.size.with_noun("figure", "figures")} to the log."
  if not await toasts.show_with_button(message, "Undo", kind: :success) { return }
  clock.catch_up()
  if not shelf.take_back(id, edition) { toasts.show("That can no longer be undone.", kind: :error) }
}

pub view EntryDialog(edit unsaved: Draft, on.close) {
  var problem = ""

  live known = Outlook(shelf.current.log, clock.today)
  live rows = @unsaved.rows(@known)

  fn save() {
    // There's no choice of morning, since a backdated figure would change how the past looked.
    clock.catch_up()
    figures =
      @unsaved.figures() else return refuse("Nothing was saved. Mend the marked figures first.")
    if figures.is_empty() { return refuse("Enter at least one figure.") }
    too_early = "This device’s date is earlier than the figures’. Check its clock."
    if figures.any(figure => figure.day > clock.today) { return refuse(too_early) }
    edition = Edition { morning: clock.today, figures }
    if not shelf.add_edition(shelf.open_id, edition) { return refuse(too_early) }
    @unsaved = Draft {}
    offer_undo(shelf.open_id, edition)
    on.close()
  }

  fn refuse(why: Str) { @problem = why }

  fn paste_at(row: Size, text: Str) {
    @problem = ""
    rows_below = @rows[row..].list()
    @unsaved.paste(text, rows_below, clock.today) catch e { refuse("Nothing was pasted. {e.why}") }
  }

  fn add_week() {
    oldest = @rows.last() else return
    for day in oldest - 7..oldest { @unsaved.typed[day] = "" }
  }

  fn fill_from_bulletin() {
    for figure in shelf.sample_bulletin().figures { @unsaved.typed[figure.day] = "{figure.count}" }
  }

  <dialog.Dialog class="entry" aria-label="Today’s figures" on.close={on.close()}>
    <form on.submit={save()}>
      <hgroup>
        <h2>"Figures as of {full_date(clock.today)}"</h2>
        <p>
          "Type each date’s latest total, or paste from a spreadsheet. A blank means that you didn’t check that date."
        </p>
      </hgroup>
      <div class="row">
        if shelf.is_sample {
          <button type="button" class="small" on.click={fill_from_bulletin()}>
            "Fill in the sample’s bulletin"
          </button>
        }
        if not @known.readings.is_empty() {
          <button type="button" class="small" on.click={@unsaved.mark_rest_unchanged(@known)}>
            "Mark the rest unchanged"
          </button>
        }
      </div>
      <div class="lines">
        <div class="line eyebrow" aria-hidden="true">
          <span>"Date"</span><span class="before">"Before"</span><span class="now">"Now"</span>
        </div>
        for row, day in @rows key day {
          <Line
            day={day}
            before={@known.reading_for(day)}
            text={@unsaved.text_for(day)}
            is_first={row == 0}
            on.type={
              @unsaved.typed[day] = value
              @problem = ""
            }
            on.next={Window.focus(
              if @rows.get(row + 1) is some(next) { "count-{next}" } else { "save" }
            )}
            on.paste_lines={paste_at(row, value)}
          />
        }
        <div class="row more">
          <button type="button" class="link" on.click={add_week()}>"Add an earlier week"</button>
          if not @rows.has(clock.today) {
            <button type="button" class="link" on.click={@unsaved.typed[clock.today] = ""}>
              "Add today’s date"
            </button>
          }
        </div>
      </div>
      if not @problem.is_empty() { <p class="alert danger" role="alert">{@problem}</p> }
      <footer>
        <button type="button" on.click={on.close()}>"Close"</button>
        <button id="save" class="primary">"Save the figures"</button>
      </footer>
    </form>
  </dialog.Dialog>
}

view Line(
  day: Day,
  before: Reading?,
  text: Text,
  is_first: Bool,
  on.type: Text,
  on.next,
  on.paste_lines: Text,
) {
  live count = draft.read_count(text)
  live is_wrong = @count is none and not text.is_blank()

  <div class="line">
    <label for="count-{day}">{weekday_date(day)}</label>
    <span class="before">{before?.reported.with_commas() else "–"}</span>
    <input
      id="count-{day}"
      inputmode="numeric"
      autocomplete="off"
      autofocus={is_first}
      aria-invalid={@is_wrong}
      aria-describedby="remark-{day}"
      value={text}
      on.input={on.type(value)}
      // As in a spreadsheet, Enter goes down a row. It would otherwise save half a morning.
      on.keydown.enter.prevent={on.next()}
      on.paste={
        if not draft.is_for_one_field(event.text) {
          event.prevent_default()
          on.paste_lines(event.text)
        }
      }
    />
    <small id="remark-{day}" class="remark">
      if @is_wrong {
        <span class="danger">"Use a whole number, under a billion"</span>
      }
      if @count is some(now) and before is some(earlier) {
        if draft.surprise(earlier, now) is some(warning) {
          <span class="warning">{warning}</span>
        } else if now == earlier.reported {
          "Unchanged"
        } else {
          "+{(now - earlier.reported).with_commas()}"
        }
      }
    </small>
  </div>
}
