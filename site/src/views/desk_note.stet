import browser
import icons { Icon }
import widgets/toasts
import ../rules/artwork
import ../rules/note { note_for }
import ../rules/outlook { Outlook }

pub view DeskNote(outlook: Outlook, dateline: Str) {
  live words = note_for(outlook)

  fn download_chart() {
    Files.download(File([artwork.to_svg(outlook, dateline)], "{dateline}.svg"))
  }

  action copy_note() {
    skip if running

    if await Clipboard.write("{dateline}: {@words.text()}") {
      toasts.show("The note was copied.", kind: :success)
    } else {
      toasts.show("This browser wouldn’t copy the note.", kind: :error)
    }
  }

  <aside aria-label="Note">
    <h2 class="eyebrow">"Which days are firm"</h2>
    <p id="firm-note">{@words.firm}</p>
    <h2 class="eyebrow">"The latest days"</h2>
    <p id="recent-note">{@words.recent}</p>
    <h2 class="eyebrow">"The trend"</h2>
    <p id="trend-note">{@words.trend}</p>
    <div class="row">
      <button class="small" on.click={copy_note()}>
        <Icon name={icons.clipboard}/>"Copy the note"
      </button>
      <button class="small" on.click={download_chart()}>
        <Icon name={icons.download}/>"Download the chart"
      </button>
    </div>
  </aside>
}
