import uploads
import widgets/dialog
import ../rules/archive
import ../state/clock
import ../state/shelf

const max_file_bytes = 5_000_000

const example =
  "morning,date,count\n2027-01-05,2027-01-04,48\n2027-01-06,2027-01-04,97\n2027-01-06,2027-01-05,51"

pub view ImportDialog(on.close) {
  var name: Text = if shelf.is_empty { shelf.current.name } else { "" }
  var rows = ""
  var problem = ""

  fn import_log(text: Str, default_name: Str) {
    log = archive.from_csv(text, clock.today) catch e {
      @problem = "Nothing was imported. {e.why}"
      return
    }

    shelf.import_log(if @name.is_blank() { default_name } else { @name.trim() }, log) catch e {
      @problem = "Nothing was imported. {e.reason}"
      return
    }

    on.close()
  }

  action import_file(files: List<File>) {
    restart if running

    file = files.first() else return
    if Files.size(file) > max_file_bytes {
      @problem = "That file is over 5 MB. Keep just the recent dates from each morning."
    } else if await Files.read_text(file) is some(text) {
      import_log(text, Files.name(file).replace(".csv", ""))
    } else {
      @problem = "That file isn’t text. Save it as CSV first."
    }
  }

  <dialog.Dialog aria-label="Import past figures" on.close={on.close()}>
    <uploads.DropZone on.files={import_file(value)}>
      <form on.submit={import_log(@rows, "Imported log")}>
        <hgroup>
          <h2>"Import past figures"</h2>
          <p>
            "Old bulletins let a new log estimate right away. Each row needs the morning that a figure came out, the date that it counts, and the count."
          </p>
        </hgroup>
        <label>"What’s being counted?" <input maxlength="80" value={edit @name}/></label>
        <label>
          "Rows of CSV"
          <textarea
            placeholder={example}
            spellcheck="false"
            value={edit @rows}
            on.input={@problem = ""}
          ></textarea>
        </label>
        if not @problem.is_empty() { <p class="alert danger" role="alert">{@problem}</p> }
        <footer>
          <button type="button" on.click={on.close()}>"Cancel"</button>
          <uploads.FileButton
            accept=".csv,.tsv,.txt"
            multiple={false}
            on.files={import_file(value)}
          >
            "Import a file…"
          </uploads.FileButton>
          <button class="primary" disabled={@rows.is_blank()}>"Import the rows"</button>
        </footer>
      </form>
    </uploads.DropZone>
  </dialog.Dialog>
}
