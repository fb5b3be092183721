// The log, as it's kept in the browser.
import storage
import ./findings { findings_of }
import ./rules/jobs { Job }
import ./rules/log { Entry, Log }
import ./rules/verdict { Verdict }

live saved = storage.slot("logbook", Log {}, from_text: log.from_text, to_text: log.to_text)

pub live entries = @saved.value.entries
pub live unreadable_count = @saved.value.unreadable_count
pub live is_unreadable = @saved.is_unreadable
pub live jobs_done = log.count_done(@entries)
pub live is_complete = @jobs_done == Job.all.size

pub fn record(job: Job, given: Verdict) {
  // One setting can be behind several flaws.
  var misled_by = List<Text>()
  for finding in findings_of(given) {
    if not misled_by.has(finding.setting) { misled_by.push(finding.setting) }
  }

  entry = Entry { job, answer: given.answer, truth: given.truth, grade: given.grade, misled_by }
  @saved.change(it => it.entries.push(copy entry))
}
