// One log, as it stood on one morning.
import ../rules/calendar { Day, full_date }
import ../rules/logbook { Logbook }
import ../rules/note { note_for }
import ../rules/outlook { Outlook }
import ../rules/reading { Reading }
import ./chart { Chart }
import ./day_panel { DayPanel }
import ./day_table { DayTable }
import ./desk_note { DeskNote }
import ./pace_panel { PacePanel }
import ./record_panel { RecordPanel }
import ./timeline { Timeline }

// The log can't be empty. Give this a key that changes with the log, to return to its last morning.
pub view Story(name: Str, log: Logbook) {
  var position: Int = log.mornings().size - 1
  var picked: Day? = none

  live mornings = log.mornings()
  live known = Outlook(log, @mornings[@position])
  live followed = day_to_follow(@known, @picked)
  live words = note_for(@known)
  live dateline = "{name}, as of {full_date(@known.morning)}"

  <hgroup>
    <p id="dateline" class="eyebrow">{@dateline}</p>
    <h1>{@words.headline}</h1>
  </hgroup>
  <div class="lead">
    <div>
      <Chart outlook={@known} followed={@followed?.day} on.pick={@picked = value}/>
      <Timeline mornings={@mornings} position={edit @position}/>
    </div>
    <DeskNote outlook={@known} dateline={@dateline}/>
  </div>
  <div class="panels">
    <PacePanel learned={@known.learned} has_closed_days={not @known.closed.is_empty()}/>
    if @followed is some(followed) {
      <DayPanel outlook={@known} reading={followed} on.pick={@picked = value}/>
    }
    <RecordPanel outlook={@known}/>
  </div>
  <DayTable name={name} outlook={@known}/>
}

// Unless one was picked, it's the first day after the firm ones, which has the most growth to show.
fn day_to_follow(known: Outlook, picked: Day?) -> Reading? {
  if picked is some(day) and known.reading_for(day) is some(found) { return found }
  after_firm = (known.last_firm_at() else -1) + 1
  if after_firm < known.readings.size { known.readings[after_firm] } else { known.readings.last() }
}
