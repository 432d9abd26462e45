import widgets/dialog
import widgets/toasts
import ../rules/calendar { Day, full_date, short_date, weekday_date }
import ../rules/cells { read_count }
import ../rules/draft { Draft }
import ../rules/form_rows { earlier_week }
import ../rules/logbook { Edition, Figure }
import ../rules/outlook { Outlook }
import ../rules/paste { is_for_one_field }
import ../rules/reading { Reading }
import ../state/clock
import ../state/shelf

// Every way in which the editor changes what the form holds.
type Change =
  | enter(Day, Text)
  | paste(Text, rows_below: List<Day>)
  | mark_rest_unchanged
  | add_week
  | fill_from_bulletin

action offer_undo(id: Text, edition: Edition) {
  restart if running

  message = "Added {edition.figures.size.with_noun("figure", "figures")} to the log."
  if not await toasts.show_with_button(message, "Undo", kind: :success) { return }
  shelf.take_back(id, edition) catch e { toasts.show(e.reason, kind: :error) }
}

pub view EntryDialog(edit unsaved: Draft, on.close) {
  var problem = ""
  var day_in_question: Day? = none

  live known = Outlook(shelf.current.log, clock.today)
  live rows = @unsaved.rows(@known)

  fn save(is_confirmed: Bool = false) {
    // There's no choice of morning, since a backdated figure would change how the past looked.
    today = clock.catch_up()
    figures =
      @unsaved.figures() else return refuse("Nothing was saved. Mend the marked figures first.")
    if figures.is_empty() { return refuse("Enter at least one figure.") }
    add_or_ask(figures, today, is_confirmed) catch e {
      refuse(if e is :locked { "Nothing was saved. {e.reason}" } else { e.reason })
    }
  }

  fn add_or_ask(figures: List<Figure>, today: Day, is_confirmed: Bool) {
    // This comes before the question, so that nobody is asked about figures that can't be saved.
    edition = shelf.checked_edition(figures, today)
    if not is_confirmed and @unsaved.held_since(edition.morning) is some(day) {
      @day_in_question = day
      return
    }

    shelf.add_edition(shelf.open_id, edition)
    @unsaved = Draft()
    offer_undo(shelf.open_id, edition)
    on.close()
  }

  // This is a task so that the question goes with the form, if another tab deletes the log.
  task confirm_old_figures {
    run while @day_in_question is some(day)

    question =
      "You began these figures on {short_date(day, clock.today)}. Are they still the latest today?"
    is_confirmed =
      await dialog.confirm(question, accept: "Save as today’s", decline: "Keep editing")
    @day_in_question = none

    // The save starts over, since midnight may have passed while the question was open.
    if is_confirmed { save(is_confirmed: true) }
  }

  fn refuse(why: Str) { @problem = why }

  // The clock is read anew, so that a change just after midnight isn't taken for yesterday's.
  fn apply(change: Change) {
    today = clock.catch_up()
    match change {
      :enter(day, text) => @unsaved.enter([(day, text)], today)
      :paste(text, rows_below) => @unsaved.paste(text, rows_below, today) catch e {
        refuse("Nothing was pasted. {e.why}")
      }
      :mark_rest_unchanged => @unsaved.mark_rest_unchanged(@known)
      :add_week => @unsaved.enter(earlier_week(@rows, today).map(day => (day, "")), today)
      :fill_from_bulletin =>
        @unsaved.enter(shelf.sample_bulletin().figures.map(it => (it.day, "{it.count}")), today)
    }
  }

  <dialog.Dialog class="entry" aria-label="Today’s figures" on.close={on.close()}>
    <form on.submit={save()}>
      <hgroup>
        <h2>"Figures as of {full_date(clock.today)}"</h2>
        <p>
          "Type each date’s latest total, or paste from a spreadsheet. A blank means that you didn’t check that date."
        </p>
      </hgroup>
      <div class="row">
        if shelf.is_sample {
          <button type="button" class="small" on.click={apply(:fill_from_bulletin)}>
            "Fill in the sample’s bulletin"
          </button>
        }
        if not @known.readings.is_empty() {
          <button type="button" class="small" on.click={apply(:mark_rest_unchanged)}>
            "Mark the rest unchanged"
          </button>
        }
      </div>
      <div class="lines">
        <div class="line eyebrow" aria-hidden="true">
          <span>"Date"</span><span class="before">"Before"</span><span class="now">"Now"</span>
        </div>
        for row, day in @rows key day {
          <Line
            day={day}
            before={@known.reading_for(day)}
            text={@unsaved.text_for(day)}
            is_first={row == 0}
            on.type={
              apply(:enter(day, value))
              @problem = ""
            }
            on.next={Window.focus(
              if @rows.get(row + 1) is some(next) { "count-{next}" } else { "save" }
            )}
            on.paste_lines={
              @problem = ""
              apply(:paste(value, @rows[row..].list()))
            }
          />
        }
        <div class="row more">
          <button type="button" class="link" on.click={apply(:add_week)}>
            "Add an earlier week"
          </button>
          if not @rows.has(clock.today) {
            <button type="button" class="link" on.click={apply(:enter(clock.today, ""))}>
              "Add today’s date"
            </button>
          }
        </div>
      </div>
      if not @problem.is_empty() { <p class="alert danger" role="alert">{@problem}</p> }
      <footer>
        <button type="button" on.click={on.close()}>"Close"</button>
        <button id="save" class="primary">"Save the figures"</button>
      </footer>
    </form>
  </dialog.Dialog>
}

view Line(
  day: Day,
  before: Reading?,
  text: Text,
  is_first: Bool,
  on.type: Text,
  on.next,
  on.paste_lines: Text,
) {
  live count = read_count(text)
  live is_wrong = @count is none and not text.is_blank()

  <div class="line">
    <label for="count-{day}">{weekday_date(day, clock.today)}</label>
    <span class="before">{before?.reported.with_commas() else "–"}</span>
    <input
      id="count-{day}"
      inputmode="numeric"
      autocomplete="off"
      autofocus={is_first}
      aria-invalid={@is_wrong}
      aria-describedby="remark-{day}"
      value={text}
      on.input={on.type(value)}
      // As in a spreadsheet, Enter goes down a row. It would otherwise save half a morning.
      on.keydown.enter.prevent={on.next()}
      on.paste={
        if not is_for_one_field(event.text) {
          event.prevent_default()
          on.paste_lines(event.text)
        }
      }
    />
    <small id="remark-{day}" class="remark">
      if @is_wrong {
        <span class="danger">"Use a whole number, under a billion"</span>
      }
      if @count is some(now) and before is some(earlier) {
        if draft.surprise(earlier, now) is some(warning) {
          <span class="warning">{warning}</span>
        } else if now == earlier.reported {
          "Unchanged"
        } else {
          "+{(now - earlier.reported).with_commas()}"
        }
      }
    </small>
  </div>
}
