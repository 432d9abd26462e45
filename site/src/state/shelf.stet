// The desk's logs, which are saved in the browser, and the sample, which lasts only for a visit.
import page
import storage
import ../rules/calendar { Day }
import ../rules/closed_days { ClosedDays }
import ../rules/logbook { Edition, Figure, Logbook, Marking }
import ../rules/sample
import ./clock
import ./refusal { Refusal }
import ./store { NamedLog }

pub const sample_id = "sample"

live last_opened = storage.slot<Text>("last-opened", sample_id)

var sample_made_on = clock.today
var sample_log = sample.log_before(@sample_made_on)

// Each tab has its own, so that another tab can't switch logs under someone who's typing.
var chosen_id: Text = @last_opened.value

pub live open_id: Text = if store.logs.has(@chosen_id) { @chosen_id } else { sample_id }
pub live is_sample = @open_id == sample_id
pub live current = store.logs.get(@open_id) else NamedLog { name: sample.name, log: @sample_log }
pub live is_empty = @current.log.editions.is_empty()

// The id and the name of each saved log, in order of name.
pub live names = store.logs.map((id, it) => (id, it.name)).sorted_by(pair => pair.1.lower_ascii())

pub fn is_kept(id: Str) -> Bool { store.logs.has(id) }

pub fn open(id: Str) {
  @chosen_id = id
  @last_opened.set(id)
}

pub fn create(name: Str, log: Logbook) {
  id = "{page.uuid()}"
  store.set(id, NamedLog { name, log })
  open(id)
}

// Past figures fill the open log if it's empty. They're never merged into one that has a past.
pub fn import_log(name: Str, log: Logbook) {
  if @is_empty { store.set(@open_id, NamedLog { name, log }) } else { create(name, log) }
}

pub fn rename(id: Str, name: Str) { store.change(id, it => it.name = name) }

pub fn delete(id: Str) { store.remove(id) }

// Makes today's edition of these figures, and fails if adding it to the open log would.
pub fn checked_edition(figures: List<Figure>, today: Day) -> Edition {
  if not @is_sample { store.refuse_if_locked() }
  if not @current.log.accepts(today) or figures.any(it => it.day > today) {
    fail Refusal.figures_too_early
  }

  Edition { morning: today, figures }
}

pub fn add_edition(id: Str, edition: Edition) {
  change_log(id, :figures_too_early, log => log.add(edition))
}

// There's no choice of morning, since an earlier one's view has to stay as it was.
pub fn mark(id: Str, closed: ClosedDays) {
  marking = Marking { morning: clock.catch_up(), closed }
  change_log(id, :marking_too_early, log => log.mark(marking))
}

pub fn take_back(id: Str, edition: Edition) {
  today = clock.catch_up()
  change_log(id, :too_late_to_undo, log => log.take_back(edition, today))
}

// If the log won't take the change, this fails with `refusal`. The sample is never locked.
fn change_log(id: Str, refusal: Refusal, change: fn(edit Logbook) -> Bool) {
  var is_changed = false
  if id == sample_id {
    is_changed = change(edit @sample_log)
  } else {
    store.change(id, it => is_changed = change(edit it.log))
  }

  if not is_changed { fail refusal }
}

pub fn sample_bulletin() -> Edition { sample.bulletin_for(@sample_made_on, clock.today) }
