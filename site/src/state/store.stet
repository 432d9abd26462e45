// The logs that are saved in the browser. No other file can reach the storage that they're in, so
// no change to them can skip the lock.
import json { Json }
import storage
import ../rules/logbook { Logbook }
import ./refusal { Refusal }

pub data NamedLog { name: Text, log: Logbook }
NamedLog is Json

live saved = storage.records<NamedLog>("logs")

pub live logs = @saved.all
pub live is_loading = @saved.is_loading
pub live unreadable_count = @saved.unreadable.size

// After a failed save, this tab keeps its own copy of that log, and misses what other tabs save to
// it. Its next change, even to another log, would write that copy over theirs.
pub live is_locked = @saved.has_failed

pub fn refuse_if_locked() {
  if @is_locked { fail Refusal.locked }
}

pub fn set(id: Str, named: NamedLog) {
  refuse_if_locked()
  @saved.set(id, named)
}

pub fn change(id: Str, make_change: fn(edit NamedLog)) {
  refuse_if_locked()
  @saved.change(id, it => make_change(edit it))
}

pub fn remove(id: Str) {
  refuse_if_locked()
  @saved.remove(id)
}
