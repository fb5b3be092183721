// The record of every answer that has been handed in.
import json { Json, RawJson }
import ./jobs { Job }
import ./verdict { Grade }

// No reading is larger than 20 cycles in a nanosecond, which is 20 GHz, in millihertz.
pub type Amount = Int where 0 <= it <= 20_000_000_000_000

// `misled_by` has each misleading setting, in the debrief's words.
pub data Entry { job: Job, answer: Amount, truth: Amount, grade: Grade, misled_by: List<Text> }
pub Entry is Json

// What could be read of a saved list of entries.
pub data Log { entries: List<Entry> = [], unreadable_count: Int = 0 }
pub Log is Json

// This is none if the text isn't a list.
pub fn from_text(saved: Str) -> Log? {
  // Reading the whole list is also what has Stet check Entry against the layout in saved/.
  entries = json.decode_saved<List<Entry>>(saved) catch _ { return salvage(saved) }
  Log { entries }
}

// Reads each entry by itself, so that a damaged one can't take the others with it.
fn salvage(saved: Str) -> Log? {
  items = try json.try_decode<List<RawJson>>(saved)
  entries = items.filter_map(item => json.try_decode<Entry>(item.text()))
  Log { entries, unreadable_count: items.size - entries.size }
}

// Only the entries are saved, so a damaged one is gone after the next save.
pub fn to_text(log: Log) -> Text { json.encode(log.entries) }

pub fn is_done(entries: [Entry], job: Job) -> Bool {
  entries.any(entry => entry.job == job and entry.grade == :trusted)
}

pub fn count_done(entries: [Entry]) -> Int { Job.all.count(job => is_done(entries, job)) }

pub fn count_done_first_time(entries: [Entry]) -> Int {
  Job.all.count(job => entries.first_where(entry => entry.job == job)?.grade == :trusted)
}

pub fn first_undone(entries: [Entry]) -> Job? {
  Job.all.first_where(job => not is_done(entries, job))
}
