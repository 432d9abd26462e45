import icons { Icon }
import widgets/toasts
import ../rules/note { Note }

pub view DeskNote(note: Note, dateline: Str) {
  action copy_note() {
    skip if running

    if await Clipboard.write("{dateline}: {note.text()}") {
      toasts.show("The note was copied.", kind: :success)
    } else {
      toasts.show("This browser wouldn’t copy the note.", kind: :error)
    }
  }

  <aside aria-label="Note">
    <h2 class="eyebrow">"Which days are firm"</h2>
    <p id="firm-note">{note.firm}</p>
    <h2 class="eyebrow">"The latest days"</h2>
    <p id="recent-note">{note.recent}</p>
    <h2 class="eyebrow">"The trend"</h2>
    <p id="trend-note">{note.trend}</p>
    <button class="small" on.click={copy_note()}>
      <Icon name={icons.clipboard}/>"Copy the note"
    </button>
  </aside>
}
