import icons { Icon }
import router
import widgets/dialog
import widgets/toasts
import widgets/tooltips
import ./rules/artwork
import ./rules/calendar
import ./rules/logbook { Logbook, closed_after }
import ./rules/draft { Draft }
import ./state/clock
import ./state/refusal { Refusal }
import ./state/shelf
import ./state/store
import ./views/chart
import ./views/closed_dialog { ClosedDialog }
import ./views/entry_dialog { EntryDialog }
import ./views/import_dialog { ImportDialog }
import ./views/log_menu { LogMenu }
import ./views/name_dialog { NameDialog }
import ./views/story { Story }

// Figures that were begun on an earlier day are never saved unless the editor confirms them.
claim before shelf.add_edition(_, edition) {
  Draft.held_since(_, edition.morning) returned none or dialog.confirm returned true
}

// Except on the chart's axis, no date is spelled without asking whether it needs its year.
claim never uses calendar.month_and_day except [
  calendar.short_date,
  calendar.span,
  calendar.full_date,
  chart.Axes,
  artwork.axes,
]

type Form = new_log | past_figures | entry(log_id: Text) | closed_days(log_id: Text)

var form: Form? = none

// Each log's draft outlives its dialog, so that a stray Escape or a look at another log loses
// nothing.
var drafts = Map<Text, Draft>()

fn open_entry() {
  if not @drafts.has(shelf.open_id) { @drafts[shelf.open_id] = Draft() }
  @form = :entry(shelf.open_id)
}

fn create_log(name: Str) {
  shelf.create(name, Logbook()) catch e { toasts.show(e.reason, kind: :error) }
}

task guard_unsaved_figures {
  run while @drafts.any((id, draft) => shelf.is_kept(id) and not draft.is_blank())

  await router.ask_before_leaving("Leave without saving the figures?")
}

view Page() {
  <div class="page">
    // Until the logs have been read, the sample would stand in for the one that's wanted.
    if not store.is_loading {
      <Masthead/>
      <main>
        <Notices/>
        <OpenLog/>
      </main>
      <OpenForm key={shelf.open_id}/>
    }
    <dialog.ConfirmDialog/>
    <toasts.ToastList/>
    <tooltips.Tooltips delay={80ms}/>
  </div>
}

view Masthead() {
  live is_up_to_date = shelf.current.log.editions.last()?.morning == clock.today

  <header class="masthead">
    <span class="title"><Icon name={icons.hourglass}/>"Late Reports Tracker"</span>
    <LogMenu
      on.start={@form = :new_log}
      on.import_figures={@form = :past_figures}
      on.mark_closed={@form = :closed_days(shelf.open_id)}
    />
    <button class="enter" class.primary={not @is_up_to_date} on.click={open_entry()}>
      <Icon name={icons.pencil_line}/>
      if @is_up_to_date { "Correct today’s figures" } else { "Enter today’s figures" }
    </button>
  </header>
}

view Notices() {
  if store.is_locked {
    <p class="alert danger">
      "{Refusal.locked.reason} To keep what wasn’t saved, download a backup first."
    </p>
  }
  if store.unreadable_count > 0 {
    <p class="alert warning">
      "{store.unreadable_count.with_noun("saved log", "saved logs")} couldn’t be read."
    </p>
  }
  if shelf.is_sample {
    <p class="notice">
      "This is a sample, with made-up figures. Changes to it aren’t kept. "
      <button class="link" on.click={@form = :new_log}>"Start your own log"</button>
    </p>
  }
}

view OpenLog() {
  store.NamedLog { name, log } = shelf.current

  if shelf.is_empty {
    <div class="first-morning">
      <h1>{name}</h1>
      <p>
        "There are no figures yet. Each morning, enter the latest official count for every recent date, including those that haven’t changed."
      </p>
      <p>
        "Estimates begin once seven days have been followed until they stop growing. The log is kept in this browser."
      </p>
      <div class="row">
        <button on.click={open_entry()}>"Enter the first figures"</button>
        <button class="ghost" on.click={@form = :past_figures}>"Import old bulletins"</button>
      </div>
    </div>
  } else {
    <Story key={(shelf.open_id, log.editions.size, log.markings.size)} name={name} log={log}/>
  }
}

view OpenForm() {
  match @form {
    none => {}
    some(:past_figures) => <ImportDialog on.close={@form = none}/>
    // Another tab may have deleted the log.
    some(:entry(id)) => if id == shelf.open_id {
      <EntryDialog unsaved={edit @drafts[id]} on.close={@form = none}/>
    }
    // It starts over if another tab changes them, so that a save can't undo what it never showed.
    some(:closed_days(id)) => if id == shelf.open_id {
      markings = shelf.current.log.markings
      <ClosedDialog key={markings.size} saved={closed_after(markings)} on.close={@form = none}/>
    }
    some(:new_log) => <NameDialog
      title="Start a new log"
      accept="Start the log"
      on.name={create_log(value)}
      on.close={@form = none}
    />
  }
}
