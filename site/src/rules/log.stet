// The record of every answer that has been handed in.
import json { Json }
import ./jobs { Job }
import ./verdict { Grade }

// No reading is larger than 1 GHz, in millihertz.
pub type Amount = Int where 0 <= it <= 1_000_000_000_000

// `misled_by` has each misleading setting, in the debrief's words.
pub data Entry { job: Job, answer: Amount, truth: Amount, grade: Grade, misled_by: List<Text> }
pub Entry is Json

pub fn is_done(entries: [Entry], job: Job) -> Bool {
  entries.any(entry => entry.job == job and entry.grade == :trusted)
}

pub fn count_done(entries: [Entry]) -> Int { Job.all.count(job => is_done(entries, job)) }

pub fn count_done_first_time(entries: [Entry]) -> Int {
  Job.all.count(job => entries.first_where(entry => entry.job == job)?.grade == :trusted)
}

pub fn first_undone(entries: [Entry]) -> Job? {
  Job.all.first_where(job => not is_done(entries, job))
}
