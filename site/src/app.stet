// An oscilloscope to practice on, with ten signals to measure.
import icons { Icon }
import widgets/tabs
import widgets/tooltips
import ./bench
import ./job_card { JobCard }
import ./masthead { Masthead }
import ./progress
import ./rules/attempt { Attempt }
import ./rules/jobs { Job }
import ./rules/log
import ./scope { Scope }

// Whatever handler is added later, only an answer that was just accepted goes in the logbook.
claim before progress.record(_, _) { Attempt.hand_in returned true }

view Page() {
  <div class="page dark">
    <Masthead/>
    <JobTabs/>
    <main>
      <tabs.Panel id="jobs" class="bench"><JobCard/><Scope/></tabs.Panel>
    </main>
    <tooltips.Tooltips/>
  </div>
}

view JobTabs() {
  <tabs.Tabs
    id="jobs"
    aria-label="Jobs"
    items={Job.all}
    selected={bench.job}
    on.select={bench.open(value)}
  >
    view label(job) {
      if log.is_done(progress.entries, job) {
        <span class="job-number done" role="img" aria-label="Done"><Icon name={icons.check}/></span>
      } else {
        <span class="job-number" aria-hidden="true">"{job.number()}"</span>
      }
      {job.title}
    }
  </tabs.Tabs>
}
