// One log, as it stood on one morning.
import ../rules/calendar { full_date }
import ../rules/note { note_for }
import ../rules/outlook { Outlook }
import ./chart { Chart }
import ./desk_note { DeskNote }

pub view Story(name: Str, outlook: Outlook) {
  live words = note_for(outlook)
  live dateline = "{name}, as of {full_date(outlook.morning)}"

  <hgroup>
    <p id="dateline" class="eyebrow">{@dateline}</p>
    <h1>{@words.headline}</h1>
  </hgroup>
  <div class="lead">
    <div><Chart outlook={outlook}/></div>
    <DeskNote note={@words} dateline={@dateline}/>
  </div>
}
