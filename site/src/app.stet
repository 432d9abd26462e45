import icons { Icon }
import widgets/dialog
import widgets/toasts
import widgets/tooltips
import ./rules/logbook { Logbook }
import ./state/shelf
import ./views/log_menu { LogMenu }
import ./views/name_dialog { NameDialog }
import ./views/story { Story }

type Form = new_log

var form: Form? = none

view Page() {
  <div class="page">
    // Until the logs have been read, the sample would stand in for the one that's wanted.
    if not shelf.is_loading {
      <Masthead/>
      <main>
        <Notices/>
        <OpenLog/>
      </main>
      <OpenForm key={shelf.open_id}/>
    }
    <dialog.ConfirmDialog/>
    <toasts.ToastList/>
    <tooltips.Tooltips delay={80ms}/>
  </div>
}

view Masthead() {
  <header class="masthead">
    <span class="title"><Icon name={icons.hourglass}/>"Late Reports Tracker"</span>
    <LogMenu on.start={@form = :new_log}/>
  </header>
}

view Notices() {
  if shelf.unreadable_count > 0 {
    <p class="alert warning">
      "{shelf.unreadable_count.with_noun("saved log", "saved logs")} couldn’t be read."
    </p>
  }
  if shelf.is_sample {
    <p class="notice">
      "This is a sample, with made-up figures. Changes to it aren’t kept. "
      <button class="link" on.click={@form = :new_log}>"Start your own log"</button>
    </p>
  }
}

view OpenLog() {
  shelf.NamedLog { name, log } = shelf.current

  if log.editions.is_empty() {
    <div class="first-morning">
      <h1>{name}</h1>
      <p>
        "There are no figures yet. Each morning, enter the latest official count for every recent date, including those that haven’t changed."
      </p>
      <p>
        "Estimates begin once five days have been followed until they stop growing. The log is kept in this browser."
      </p>
    </div>
  } else {
    <Story key={(shelf.open_id, log.editions.size)} name={name} log={log}/>
  }
}

view OpenForm() {
  match @form {
    none => {}
    some(:new_log) => <NameDialog
      title="Start a new log"
      accept="Start the log"
      on.name={shelf.create(value, Logbook())}
      on.close={@form = none}
    />
  }
}
