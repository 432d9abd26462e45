// The desk's logs, which are saved in the browser, and the sample, which lasts only for a visit.
import json { Json }
import page
import storage
import ../rules/logbook { Edition, Logbook, Marking }
import ../rules/sample
import ./clock

pub data NamedLog { name: Text, log: Logbook }
NamedLog is Json

pub const sample_id = "sample"

pub data Locked {}

pub const why_locked =
  "This tab can’t change your logs until it’s reloaded, since one of its saves failed."

live saved = storage.records<NamedLog>("logs")
live last_opened = storage.slot<Text>("last-opened", sample_id)

var sample_made_on = clock.today
var sample_log = sample.log_before(@sample_made_on)

// Each tab has its own, so that another tab can't switch logs under someone who's typing.
var chosen_id: Text = @last_opened.value

pub live is_loading = @saved.is_loading
pub live unreadable_count = @saved.unreadable.size
pub live open_id: Text = if @saved.all.has(@chosen_id) { @chosen_id } else { sample_id }
pub live is_sample = @open_id == sample_id
pub live current = @saved.all.get(@open_id) else NamedLog { name: sample.name, log: @sample_log }
pub live is_empty = @current.log.editions.is_empty()

// After a failed save, this tab keeps its own copy of that log, and misses what other tabs save to
// it. Its next change, even to another log, would write that copy over theirs.
pub live is_locked = @saved.has_failed

// The id and the name of each saved log, in order of name.
pub live names = @saved.all.map((id, it) => (id, it.name)).sorted_by(pair => pair.1.lower_ascii())

pub fn is_kept(id: Str) -> Bool { @saved.all.has(id) }

pub fn open(id: Str) {
  @chosen_id = id
  @last_opened.set(id)
}

// Every change to a saved log has to begin with this.
fn refuse_if_locked() {
  if @is_locked { fail Locked {} }
}

pub fn create(name: Str, log: Logbook) {
  refuse_if_locked()
  id = "{page.uuid()}"
  @saved.set(id, NamedLog { name, log })
  open(id)
}

// Past figures fill the open log if it's empty. They're never merged into one that has a past.
pub fn import_log(name: Str, log: Logbook) {
  refuse_if_locked()
  if @is_empty { @saved.set(@open_id, NamedLog { name, log }) } else { create(name, log) }
}

pub fn rename(id: Str, name: Str) {
  refuse_if_locked()
  @saved.change(id, it => it.name = name)
}

pub fn delete(id: Str) {
  refuse_if_locked()
  @saved.remove(id)
}

pub fn add_edition(id: Str, edition: Edition) -> Bool {
  if id == sample_id { return @sample_log.add(edition) }
  refuse_if_locked()
  var is_added = false
  @saved.change(id, it => is_added = it.log.add(edition))
  is_added
}

pub fn mark(id: Str, marking: Marking) -> Bool {
  if id == sample_id { return @sample_log.mark(marking) }
  refuse_if_locked()
  var is_accepted = false
  @saved.change(id, it => is_accepted = it.log.mark(marking))
  is_accepted
}

pub fn take_back(id: Str, edition: Edition) -> Bool {
  today = clock.today
  if id == sample_id { return @sample_log.take_back(edition, today) }
  refuse_if_locked()
  var is_taken = false
  @saved.change(id, it => is_taken = it.log.take_back(edition, today))
  is_taken
}

pub fn sample_bulletin() -> Edition { sample.bulletin_for(@sample_made_on, clock.today) }
