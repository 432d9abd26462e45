import browser
import icons { Icon }
import widgets/dialog
import widgets/menus
import widgets/toasts
import ../rules/archive
import ../state/shelf
import ./name_dialog { NameDialog }

action delete_open_log() {
  skip if running

  id = shelf.open_id
  detail = "Every version of its figures will be gone for good."
  if await dialog.confirm(
    "Delete “{shelf.current.name}”?",
    detail: detail,
    accept: "Delete",
    is_destructive: true,
  ) {
    shelf.delete(id) catch e { toasts.show(e.reason, kind: :error) }
  }
}

fn rename_open_log(name: Str) {
  shelf.rename(shelf.open_id, name) catch e { toasts.show(e.reason, kind: :error) }
}

fn download_backup() {
  Files.download(File([archive.to_csv(shelf.current.log)], "{shelf.current.name}.csv"))
}

pub view LogMenu(on.start, on.import_figures, on.mark_closed) {
  var is_renaming = false

  <menus.Menu>
    view label() { "Logs" <Icon name={icons.chevron_down}/> }
    for (id, name) in shelf.names key id {
      <menus.RadioItem checked={id == shelf.open_id} on.click={shelf.open(id)}>
        {name}
      </menus.RadioItem>
    }
    <menus.RadioItem checked={shelf.is_sample} on.click={shelf.open(shelf.sample_id)}>
      "The sample"
    </menus.RadioItem>
    <hr/>
    <menus.MenuItem on.click={on.start()}>"Start a new log…"</menus.MenuItem>
    <menus.MenuItem on.click={on.import_figures()}>"Import past figures…"</menus.MenuItem>
    if not shelf.is_empty {
      <menus.MenuItem on.click={on.mark_closed()}>"Closed days…"</menus.MenuItem>
    }
    <menus.MenuItem on.click={download_backup()}>"Download a backup (CSV)"</menus.MenuItem>
    if not shelf.is_sample {
      <hr/>
      <menus.MenuItem on.click={@is_renaming = true}>"Rename this log…"</menus.MenuItem>
      <menus.MenuItem class="danger" on.click={delete_open_log()}>
        "Delete this log…"
      </menus.MenuItem>
    }
  </menus.Menu>
  if @is_renaming {
    <NameDialog
      title="Rename this log"
      first_name={shelf.current.name}
      accept="Rename"
      on.name={rename_open_log(value)}
      on.close={@is_renaming = false}
    />
  }
}
