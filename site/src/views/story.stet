// One log, as it stood on one morning.
import ../rules/calendar { full_date }
import ../rules/logbook { Logbook }
import ../rules/note { note_for }
import ../rules/outlook { Outlook }
import ./chart { Chart }
import ./desk_note { DeskNote }
import ./timeline { Timeline }

// The log can't be empty. Give this a key that changes with the log, to return to its last morning.
pub view Story(name: Str, log: Logbook) {
  var position: Int = log.mornings().size - 1

  live mornings = log.mornings()
  live known = Outlook(log, @mornings[@position])
  live words = note_for(@known)
  live dateline = "{name}, as of {full_date(@known.morning)}"

  <hgroup>
    <p id="dateline" class="eyebrow">{@dateline}</p>
    <h1>{@words.headline}</h1>
  </hgroup>
  <div class="lead">
    <div>
      <Chart outlook={@known}/>
      <Timeline mornings={@mornings} position={edit @position}/>
    </div>
    <DeskNote note={@words} dateline={@dateline}/>
  </div>
}
