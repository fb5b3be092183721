// The log, as it's kept in the browser.
import storage
import ./findings { findings_of }
import ./rules/jobs { Job }
import ./rules/log { Entry }
import ./rules/verdict { Verdict }

live saved = storage.slot("logbook", List<Entry>())

pub live entries = @saved.value
pub live jobs_done = log.count_done(@entries)
pub live is_complete = @jobs_done == Job.all.size

pub fn record(job: Job, given: Verdict) {
  // One setting can be behind several flaws.
  var misled_by = List<Text>()
  for finding in findings_of(given) {
    if not misled_by.has(finding.setting) { misled_by.push(finding.setting) }
  }

  entry = Entry { job, answer: given.answer, truth: given.truth, grade: given.grade, misled_by }
  @saved.change(it => it.push(copy entry))
}
